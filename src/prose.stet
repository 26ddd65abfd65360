// Picks out the writer's own words from a document, and says where a phrase has to stop.
import ./blocks
import ./markup
import ./quotes { Quotes }
import ./words

// A range of a document's bytes.
pub data Span { start: Int, end: Int }

pub type Token = word(Span) | stop

// Every word is followed by a `:stop` sooner or later, and there may be several in a row.
pub fn each_token(text: Str, visit: fn(Token)) {
  var at = blocks.start_of_body(text)
  while at < text.size {
    block = blocks.block_at(text, at)
    at = if block.is_prose { scan_block(text, at, block.end, visit) } else { block.end }
  }
}

// Returns where it got to, which is past the block's end if some markup is.
fn scan_block(document: Str, start: Int, block_end: Int, visit: fn(Token)) -> Int {
  text = document[..block_end]
  var at = start, quotation = Quotes.new()
  while text.decode_char(at) is some((c, size)) {
    end = words.end_of_word(text, at)
    if end > at and markup.end_of_url(text, end) is some(url_end) {
      visit(:stop)
      at = url_end
    } else if end > at {
      if not quotation.is_inside() { visit(:word(Span { start: at, end })) }
      owns_period = text.get(end) == '.' and words.is_abbreviation(text[at..end], text[end + 1..])
      at = end + Int(owns_period)
    } else if markup.markup_at(document, at, block_end) is some(skipped) {
      if skipped.stops { visit(:stop) }
      at = skipped.end
    } else {
      quotation.see(c, text, at)
      if quotation.is_inside() or ends_sentence(c) or c == '|' { visit(:stop) }
      at += size
    }
  }

  visit(:stop)
  at
}

fn ends_sentence(c: Char) -> Bool {
  c is '.' | '!' | '?' | '…' | '‽' | '‼' | '⁇' | '⁈' | '⁉' | '。' | '！' | '？' | '؟' | '।'
    | '\u{2029}'
}
