// Searches ahead in a block for the mark that closes a quotation.
//
// A search may run to the block's end, and a block may ask for one at each of its marks or tags.
// So the latest are remembered, or a long paragraph of 'tis or dogs' would take quadratic time.
import ./items
import ./quote_marks { Mark, kind_of }
import ./words { Word }

// It's for one block, and has to be asked in the order of the text.
pub type Lookahead { in_paragraph: Search? = none, in_block: Search? = none }

// `end` is where the search stopped. Its answer is used for any that would begin before that.
data Search { end: Int, found_closer: Bool }

pub fn Lookahead.new() -> Lookahead { Lookahead {} }

// Says whether a mark that can only be a closing one comes before any other quotation does, and
// before any `<p>` or `</p>`.
pub fn Lookahead.is_closed_in_paragraph(edit self, opener: Char, block: Str, from: Int) -> Bool {
  if @in_paragraph is some(known) and from <= known.end { return known.found_closer }
  search = search_from(opener, block, from, passes_paragraphs: false)
  @in_paragraph = search
  search.found_closer
}

// The same, past any `<p>` or `</p>`. A search that fails isn't used again, since its quotation
// ends there, and the next one may have other marks.
pub fn Lookahead.is_closed_in_block(edit self, opener: Char, block: Str, from: Int) -> Bool {
  if @in_block is some(known) and from <= known.end and known.found_closer { return true }
  search = search_from(opener, block, from, passes_paragraphs: true)
  @in_block = search
  search.found_closer
}

fn search_from(opener: Char, block: Str, from: Int, passes_paragraphs: Bool) -> Search {
  var at = from, last_word: Word? = none
  while items.item_at(block, block, at) is some(item) {
    match item {
      :word(word) => (at, last_word) = (word.reach, word)
      :address(end) => at = end
      :markup(skipped) => {
        if skipped.is_paragraph_tag and not passes_paragraphs { break }
        at = skipped.end
      }
      :character(c, end) => {
        if kind_of(c) is some(kind) and kind == kind_of(opener) {
          role = Mark.new(c, kind, block, at, end, last_word).role_ahead(opener)
          if role != :nothing {
            return Search { end: at, found_closer: role == :surely_closes }
          }
        }

        at = end
      }
    }
  }

  Search { end: at, found_closer: false }
}
