// Picks out the writer's own words from a document, and says where a phrase has to stop.
import unicode
import ./blocks { Block }
import ./chars
import ./items
import ./layout { Layout }
import ./markup { Markup }
import ./quotes { Quotes }
import ./styling
import ./warnings { Unclosed }
import ./words

// The periods, question marks and the like of all scripts.
const terminals: List<Int> =
  unicode.property_ranges("Sentence_Terminal") else panic("Unicode has that property")

// A range of a document's bytes.
pub data Span { start: Int, end: Int }

pub type Token = word(Span) | stop

// Each run of words is followed by one `:stop`.
pub fn each_token(text: Str, visit: fn(Token)) {
  var layout = Layout.new()
  _ = lay_out(text, edit layout)
  visit_tokens(text, layout, visit)
}

// Returns the words of a line, or none if it has no words, a second sentence, or anything that
// doesn't count.
pub fn one_phrase(line: Str) -> List<Str>? {
  var layout = Layout.new(), found = List<Str>(), sentences = 0
  _ = lay_out(line, edit layout)
  visit_tokens(line, layout, token => match token {
    :word(span) => found.push(line[span.start..span.end])
    :stop => sentences += 1
  })

  if sentences == 1 and not layout.has_cut { found } else { none }
}

fn visit_tokens(text: Str, layout: Layout, visit: fn(Token)) {
  limit = text.size + 1
  var at = 0
  while at < limit {
    start = layout.next_set(at, limit, row => row.word | row.stop)
    if start == limit { break }
    end = layout.end_of_word(start)
    visit(if end > start { :word(Span { start, end }) } else { :stop })
    at = max(end, start + 1)
  }
}

pub fn find_unclosed(text: Str) -> List<Unclosed> {
  var layout = Layout.new()
  lay_out(text, edit layout)
}

// Replaces the layout with one that has just the tokens of `each_token`. Returns what leaves out
// text because it isn't closed, in order.
pub simd fn lay_out(text: Str, edit layout: Layout) -> List<Unclosed> {
  layout.guess(text)
  var at = blocks.start_of_body(text), is_in_table = false, unclosed = List<Unclosed>()
  layout.erase(0, at)
  while at < text.size {
    block = blocks.block_at(text, at, is_in_table, start => layout.next_line(start))
    is_in_table = block.is_in_table
    if block.is_prose {
      at = scan_block(text, at, block, edit layout, edit unclosed)
    } else {
      if block.is_unclosed_fence { unclosed.push(Unclosed { opener: :code_fence, at }) }
      layout.erase(at, block.end)
      at = block.end
    }
  }

  layout.finish()

  // A quotation is only found at its block's end, after any markup that's in it.
  unclosed.sort_by(found => found.at)
  unclosed
}

// Returns where it got to, which is past the block's end if some markup is.
simd fn scan_block(
  document: Str,
  start: Int,
  block: Block,
  edit layout: Layout,
  edit unclosed: List<Unclosed>,
) -> Int {
  block_end = block.end
  text = document[..block_end]
  var at = start, quotation = Quotes.new()
  while at < block_end {
    plain_end = layout.end_of_plain(at, block_end)
    if quotation.is_inside() { layout.erase(at, plain_end) }
    at = plain_end

    item = items.item_at(document, text, at) else break
    match item {
      :word(word) => {
        end = word.end
        if quotation.is_inside() {
          layout.erase(at, end)
        } else {
          layout.add_word(at, text[at..end])
        }

        quotation.see_word(word)
        at = words.end_of_own_period(text, word) else word.reach
        if at > end { layout.erase(end, at) }
      }
      :address(end) => {
        layout.has_cut = true
        at = skip(edit layout, at, end, stops: true)
      }
      :markup(skipped) => {
        if skipped.unclosed is some(opener) { unclosed.push(Unclosed { opener, at }) }
        if skipped.stops { layout.has_cut = true }
        if skipped.is_paragraph_tag
            and quotation.end_paragraph(text, at)
            and not is_carried_on_after_tag(document, at, block) {
          unclosed.push(Unclosed { opener: :quotation, at: quotation.opened_at })
        }

        at = skip(edit layout, at, end_of_skipped(document, skipped, block_end), skipped.stops)
      }
      :character(c, end) => {
        quotation.see(c, text, at, end)
        if quotation.is_inside() { layout.has_cut = true }
        at = skip(edit layout, at, end, quotation.is_inside() or ends_sentence(c) or c == '|')
      }
    }
  }

  if quotation.is_inside() and not is_carried_on(document, at, block.is_in_table) {
    unclosed.push(Unclosed { opener: :quotation, at: quotation.opened_at })
  }

  // Only the last block can lack a line break, and there the stop goes just past the end.
  layout.add_stop(if block_end < document.size { block_end - 1 } else { block_end })
  at
}

// Says whether the next thing from `from` on is a paragraph that begins with a quotation mark, as
// each one of a long quotation does.
fn is_carried_on(document: Str, from: Int, was_in_table: Bool) -> Bool {
  var at = from, is_in_table = was_in_table
  while at < document.size {
    block = blocks.block_at(document, at, is_in_table, start => blocks.next_line(document, start))
    if not unicode.trim(document[at..block.end]).is_empty() {
      return block.is_prose and not block.is_in_table and opens_quotation(document[..block.end], at)
    }

    (at, is_in_table) = (block.end, block.is_in_table)
  }

  false
}

// The same, from a `<p>` or `</p>` in the block.
fn is_carried_on_after_tag(document: Str, at: Int, block: Block) -> Bool {
  text = document[..block.end]
  if first_shown(text, at) < block.end { return opens_quotation(text, at) }
  is_carried_on(document, block.end, block.is_in_table)
}

// Says whether the first character that's shown from `start` on opens a quotation.
fn opens_quotation(text: Str, start: Int) -> Bool {
  at = first_shown(text, start)
  (c, size) = chars.char_at(text, at) else return false
  var quotation = Quotes.new()
  quotation.see(c, text, at, at + size)
  quotation.is_inside()
}

fn first_shown(text: Str, start: Int) -> Int {
  var at = start
  while chars.char_at(text, at) is some((c, size)) {
    at += if c.is_space() { size } else { styling.size_before_paragraph(text[at..]) else break }
  }

  at
}

// A footer that runs past its block may be closed in a quotation, and the rest of that isn't prose.
inline fn end_of_skipped(document: Str, skipped: Markup, block_end: Int) -> Int {
  if skipped.is_footer and skipped.end > block_end {
    blocks.past_quoted_line(document, skipped.end)
  } else {
    skipped.end
  }
}

// Returns `end`.
inline fn skip(edit layout: Layout, start: Int, end: Int, stops: Bool) -> Int {
  layout.erase(start, end)
  if stops { layout.add_stop(start) }
  end
}

fn ends_sentence(c: Char) -> Bool {
  if c.utf8_size() == 1 { return c is '.' | '!' | '?' }
  chars.is_in(c, terminals) or c is '…' | '\u{2029}'
}
