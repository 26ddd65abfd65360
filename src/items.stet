// Says what comes next in a block of prose. Reading a block and looking ahead in it both step by
// these items, so they agree on which characters are hidden in an address or in markup.
import ./chars
import ./markup { Markup }
import ./words { Word }

pub type Item =
  | word(Word)
  | address(end: Int)  // A bare one, such as https://example.com.
  | markup(Markup)
  | character(c: Char, end: Int)  // Any other, such as a space, a period or a quotation mark.

// Returns the item that begins at `at`, or none if the block ends there. `to_block_end` is the
// document up to the block's end. A comment or an element may run on past that.
pub inline fn item_at(document: Str, to_block_end: Str, at: Int) -> Item? {
  (c, size) = try chars.char_at(to_block_end, at)
  if words.word_at(to_block_end, at) is some(word) {
    if markup.end_of_url(to_block_end, at, word.end) is some(end) { return :address(end) }
    return :word(word)
  }

  if markup.markup_at(document, at, to_block_end.size) is some(found) { return :markup(found) }
  :character(c, at + size)
}
