// Picks out the writer's own words from a document, and says where a phrase has to stop.
import ./blocks
import ./words

// A range of a document's bytes.
pub data Span { start: Int, end: Int }

pub type Token = word(Span) | stop

// Every word is followed by a `:stop` sooner or later, and there may be several in a row.
pub fn each_token(text: Str, visit: fn(Token)) {
  var at = blocks.start_of_body(text)
  while at < text.size {
    block = blocks.block_at(text, at)
    if block.is_prose { scan_block(text[..block.end], at, visit) }
    at = block.end
  }
}

fn scan_block(text: Str, start: Int, visit: fn(Token)) {
  var at = start
  while text.decode_char(at) is some((c, size)) {
    end = words.end_of_word(text, at)
    if end > at {
      visit(:word(Span { start: at, end }))
      owns_period = text.get(end) == '.' and words.is_abbreviation(text[at..end], text[end + 1..])
      at = end + Int(owns_period)
    } else {
      if ends_sentence(c) or c == '|' { visit(:stop) }
      at += size
    }
  }

  visit(:stop)
}

fn ends_sentence(c: Char) -> Bool {
  c is '.' | '!' | '?' | '…' | '‽' | '‼' | '⁇' | '⁈' | '⁉' | '。' | '！' | '？' | '؟' | '।'
    | '\u{2029}'
}
