// Follows the open quotations through one block. A quotation that isn't closed runs to the block's
// end, as each paragraph of a long one does by custom.
import ./lookahead { Lookahead }
import ./quote_marks { Kind, Mark, kind_of }
import ./words { Word }

// Inside a quotation, only marks of its own kind matter.
pub type Quotes {
  pub readonly opened_at: Int = 0,  // Where the latest quotation's outermost mark is.
  kind: Kind = :double,
  openers: List<Char> = [],   // The mark of each quotation that's open, from the outermost in.
  doubtful_closes: Size = 0,  // How many inner quotations were closed by what may be an apostrophe.
  ahead: Lookahead = Lookahead.new(),
  last_word: Word? = none,
}

pub fn Quotes.new() -> Quotes { Quotes {} }

pub fn Quotes.is_inside(self) -> Bool { not @openers.is_empty() }

// Takes in a word. Only one that a mark or markup comes right after is needed.
pub inline fn Quotes.see_word(edit self, word: Word) { @last_word = word }

// Takes in the character `c`, which runs from `at` to `end` in the block and isn't part of a word.
pub inline fn Quotes.see(edit self, c: Char, block: Str, at: Int, end: Int) {
  kind = kind_of(c) else return
  if @is_inside() and kind != @kind { return }

  mark = Mark.new(c, kind, block, at, end, @last_word)
  if @openers.last() is some(opener) {
    match mark.role_inside(opener) {
      :opens_inner => @openers.push(c)
      :closes => @close(opener, block, end)
      :closes_or_apostrophe => @close_unless_apostrophe(opener, block, end)
      :nothing => {}
    }
  } else {
    match mark.role_outside() {
      :opens => @open(c, kind, at)
      :opens_or_apostrophe => if @ahead.is_closed_in_paragraph(c, block, end) { @open(c, kind, at) }
      :nothing => {}
    }
  }
}

fn Quotes.open(edit self, opener: Char, kind: Kind, at: Int) {
  (@opened_at, @kind, @doubtful_closes) = (at, kind, 0)
  @openers.push(opener)
}

// In ‘She said ‘the dogs’ tea’ twice,’ the inner quotation was taken to close at dogs’. The spare
// mark at the end shows that it didn't, so the one after "tea" leaves the outer quotation open.
fn Quotes.close(edit self, opener: Char, block: Str, end: Int) {
  may_close_inner = @openers.size == 1 and @doubtful_closes > 0
  if may_close_inner and @ahead.is_closed_in_paragraph(opener, block, end) {
    @doubtful_closes -= 1
  } else {
    _ = @openers.pop()
  }
}

// In ‘The dogs’ tea was cold,’ a later mark closes the quotation, so this one is an apostrophe.
// That's no evidence in an inner quotation, since the later mark may be the outer one's.
fn Quotes.close_unless_apostrophe(edit self, opener: Char, block: Str, end: Int) {
  if @openers.size > 1 {
    @doubtful_closes += 1
    _ = @openers.pop()
  } else if not @ahead.is_closed_in_paragraph(opener, block, end) {
    _ = @openers.pop()
  }
}

// Takes in the `<p>` or `</p>` at `at`, and returns true if it leaves a quotation unclosed. One
// whose next mark closes it goes on.
pub fn Quotes.end_paragraph(edit self, block: Str, at: Int) -> Bool {
  opener = @openers.last() else return false
  if @ahead.is_closed_in_block(opener, block, at) { return false }
  @openers.clear()
  true
}
