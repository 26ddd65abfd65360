// Follows the quotation marks through one block. A quotation that isn't closed runs to the block's
// end, as each paragraph of a long one does by custom.
import ./chars
import ./markup
import ./words { Word, is_letter_or_digit }

// An apostrophe that begins one of these may stand for missing letters. The second row has the ends
// of contractions, which code can part from their words.
const elisions: List<Text> = [
  "bout", "cause", "em", "n", "til", "till", "tis", "twas",
  "d", "ll", "m", "re", "s", "t", "ve",
]

const leading_punctuation = ascii_set("*_~([\\")

type Kind = single | double

// Inside a quotation, only marks of its own kind matter.
pub type Quotes {
  pub readonly opened_at: Int = 0,  // Where the latest quotation's outermost mark is.
  kind: Kind = :double,
  depth: Size = 0,
  closer: Int = 0,  // Where the latest search found a closing mark.
  last_word: Word? = none,
}

pub fn Quotes.new() -> Quotes { Quotes {} }

pub fn Quotes.is_inside(self) -> Bool { @depth > 0 }

// Takes in a word. Only one that a mark or markup comes right after is needed.
pub inline fn Quotes.see_word(edit self, word: Word) { @last_word = word }

// Takes in the character `c`, which runs from `at` to `end` in the block and isn't part of a word.
pub inline fn Quotes.see(edit self, c: Char, block: Str, at: Int, end: Int) {
  kind = kind_of(c) else return
  if @is_inside() and kind != @kind { return }

  mark = Mark.new(c, kind, block, at, end, @last_word)
  if not @is_inside() {
    if mark.may_open() and (not mark.may_begin_word() or @is_closed_later(block, end)) {
      (@opened_at, @kind, @depth) = (at, kind, 1)
    }
  } else if mark.may_begin_inner() {
    if mark.may_open() and not mark.may_begin_word() { @depth += 1 }
  } else if mark.may_close() and not (mark.may_end_word() and @is_closed_later(block, end)) {
    @depth -= 1
  }
}

// Says whether a single mark that can only be a closing one comes before any other quotation does.
// It gives up at code and at tags that don't just style, whose marks aren't prose.
fn Quotes.is_closed_later(edit self, block: Str, from: Int) -> Bool {
  if @closer >= from { return true }
  var at = from, last_word: Word? = none
  while chars.char_at(block, at) is some((c, size)) {
    word = words.word_at(block, at)
    last_word = word else last_word
    skipped = word?.reach else markup.styling_at(block, at).end
    if skipped == at and block[at] is '`' | '<' { break }
    if kind_of(c) == :single {
      mark = Mark.new(c, :single, block, at, at + size, last_word)
      if mark.may_open() { return false }
      if mark.may_close() and not mark.may_end_word() {
        @closer = at
        return true
      }
    }

    at = max(skipped, at + size)
  }

  false
}

fn kind_of(c: Char) -> Kind? {
  match c {
    '"' | '“' | '”' | '„' | '\u{201f}' | '\u{ff02}' | '«' | '»' | '「' | '」' | '『' | '』' =>
      :double
    '\'' | '‘' | '’' | '‚' | '‹' | '›' => :single
    else => none
  }
}

// A quotation mark or an apostrophe. Languages disagree on which way a mark faces, so it's mostly
// judged by what's on each side of it.
type Mark { c: Char, kind: Kind, before: Char, next: Char, after: Str }

// Styling doesn't part a mark from a word on either side.
inline fn Mark.new(c: Char, kind: Kind, block: Str, at: Int, end: Int, last_word: Word?) -> Mark {
  earlier = block[..if last_word is some(word) and word.reach == at { word.end } else { at }]
  unstyled = block[markup.styling_at(block, end).end..]
  after = if is_letter_or_digit(first_char(unstyled)) { unstyled } else { block[end..] }
  before = or_space(chars.last_char(earlier.trim_end_chars(leading_punctuation)))
  Mark { c, kind, before, next: first_char(after), after }
}

fn Mark.only_opens(self) -> Bool { @c is '„' | '「' | '『' }

fn Mark.may_open(self) -> Bool {
  match @kind {
    :double => {
      if @only_opens() or @c == '«' or @before.is_space() { return true }
      if @before.is_digit() { return false }  // It means inches or seconds.
      is_letter_or_digit(@next) or not (@next.is_space() or is_letter_or_digit(@before))
    }
    :single => {
      if @c == '’' or @next.is_space() { return false }
      if @before.is_space() { return true }
      @before is '-' | '–' | '—' | ':' | '>' | '|' | '/' | '…'
        and @next is not ('.' | ',' | ';' | ':' | '!' | '?' | ')')
    }
  }
}

fn Mark.may_begin_inner(self) -> Bool {
  @only_opens()
    or ((@before.is_space() or @before is '–' | '—')
      and is_letter_or_digit(first_char(@after.trim_start_chars(leading_punctuation))))
}

fn Mark.may_close(self) -> Bool { @kind == :double or not is_letter_or_digit(@next) }

fn Mark.may_begin_word(self) -> Bool {
  @c is '\'' | '‘' and is_elision(@after[..words.word_at(@after, 0)?.end else 0])
}

// As in the dogs' dinner, nothin' much and 6' tall.
fn Mark.may_end_word(self) -> Bool {
  @c is '\'' | '’' and (@before is 's' | 'S' | 'n' or @before.is_digit())
}

// As in 'tis, '09, the '90s or '90's, a '90s-era film and the '09-10 season.
fn is_elision(word: Str) -> Bool {
  key = words.key(word)
  if key.bytes is not ['0'..='9', '0'..='9', ..] { return elisions.has(key) }
  key.bytes[2..] is [] | ['s'] | ['\'', 's'] | ['s', '-', ..] | ['-', '0'..='9', '0'..='9']
}

fn first_char(text: Str) -> Char { or_space(chars.char_at(text, 0).map(((c, _)) => c)) }

// Each end of the text acts as a space, and so does a byte-order mark.
fn or_space(c: Char?) -> Char {
  if c == '\u{feff}' { ' ' } else { c else ' ' }
}
