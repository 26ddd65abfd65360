// Follows the quotation marks through one block. A quotation that isn't closed runs to the block's
// end, as each paragraph of a long one does by custom.
import ./items
import ./quote_marks { Kind, Mark, kind_of }
import ./words { Word }

// Inside a quotation, only marks of its own kind matter.
pub type Quotes {
  pub readonly opened_at: Int = 0,  // Where the latest quotation's outermost mark is.
  kind: Kind = :double,
  openers: List<Char> = [],  // The mark of each quotation that's open, from the outermost in.
  doubts: Size = 0,  // How many inner quotations were closed by what may be an apostrophe.
  search: Search = Search {},  // The latest search for a closing mark.
  later_closer: Int = -1,  // The latest one that was found past a paragraph's tag.
  last_word: Word? = none,
}

pub fn Quotes.new() -> Quotes { Quotes {} }

pub fn Quotes.is_inside(self) -> Bool { not @openers.is_empty() }

// Takes in a word. Only one that a mark or markup comes right after is needed.
pub inline fn Quotes.see_word(edit self, word: Word) { @last_word = word }

// Takes in the character `c`, which runs from `at` to `end` in the block and isn't part of a word.
pub inline fn Quotes.see(edit self, c: Char, block: Str, at: Int, end: Int) {
  kind = kind_of(c) else return
  if @is_inside() and kind != @kind { return }

  mark = Mark.new(c, kind, block, at, end, @last_word)
  opener = @openers.last() else {
    opens = match mark.role_outside() {
      :opens => true
      :opens_or_apostrophe => @is_closed_later(c, block, end)
      :nothing => false
    }

    if opens {
      (@opened_at, @kind, @doubts) = (at, kind, 0)
      @openers.push(c)
    }

    return
  }

  role = mark.role_inside(opener)
  if role == :opens_inner {
    @openers.push(c)
  } else if role != :nothing {
    is_unsure = role == :closes_or_apostrophe
    if @openers.size > 1 {
      @doubts += Int(is_unsure)
    } else if (is_unsure or @doubts > 0) and @is_closed_later(opener, block, end) {
      // Either this is an apostrophe, or one of those was and this ends its inner quotation.
      if not is_unsure { @doubts -= 1 }
      return
    }

    _ = @openers.pop()
  }
}

// Takes in the `<p>` or `</p>` at `at`, and returns true if it leaves a quotation unclosed. One
// whose next mark closes it goes on.
pub fn Quotes.end_paragraph(edit self, block: Str, at: Int) -> Bool {
  opener = @openers.last() else return false
  if @later_closer < at {
    search = search_from(opener, block, at, passes_paragraphs: true)
    if search.found_closer { @later_closer = search.end } else { @openers.clear() }
  }

  not @is_inside()
}

// Says whether a mark that can only be a closing one comes before any other quotation does, in the
// same paragraph.
fn Quotes.is_closed_later(edit self, opener: Char, block: Str, from: Int) -> Bool {
  if @search.end < from {
    @search = search_from(opener, block, from, passes_paragraphs: false)
  }

  @search.found_closer
}

// `end` is where the search stopped. One that began anywhere before that would give the same.
data Search { end: Int = -1, found_closer: Bool = false }

// The marks in code, tags and addresses aren't prose.
fn search_from(opener: Char, block: Str, from: Int, passes_paragraphs: Bool) -> Search {
  var at = from, last_word: Word? = none
  while items.item_at(block, block, at) is some(item) {
    match item {
      :word(word) => (at, last_word) = (word.reach, word)
      :address(end) => at = end
      :markup(skipped) => {
        if skipped.is_paragraph_tag and not passes_paragraphs { break }
        at = skipped.end
      }
      :character(c, end) => {
        if kind_of(c) is some(kind) and kind == kind_of(opener) {
          match Mark.new(c, kind, block, at, end, last_word).role_ahead(opener) {
            :may_open_another => break
            :surely_closes => return Search { end: at, found_closer: true }
            :nothing => {}
          }
        }

        at = end
      }
    }
  }

  Search { end: at }
}
