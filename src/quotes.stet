// Follows the quotation marks through one block. A quotation that isn't closed runs to the block's
// end, as each paragraph of a long one does by custom.
import ./words

// An apostrophe that begins one of these stands for missing letters, and doesn't open a quotation.
const elisions: List<Text> = ["bout", "cause", "em", "n", "s", "til", "till", "tis", "twas"]

const leading_punctuation = ascii_set("*_([")

type Kind = single | double

// Inside a quotation, only marks of its own kind matter.
pub type Quotes { kind: Kind, depth: Size }

pub fn Quotes.new() -> Quotes { Quotes { kind: :double, depth: 0 } }

pub fn Quotes.is_inside(self) -> Bool { @depth > 0 }

// Takes in the character `c`, which is at `at` in the block and isn't part of a word.
pub inline fn Quotes.see(edit self, c: Char, block: Str, at: Int) {
  kind = kind_of(c) else return
  if @is_inside() and kind != @kind { return }

  before = last_char(block[..at].trim_end_chars(leading_punctuation))
  after = block[at + c.utf8_size()..]
  if not @is_inside() {
    if opens(c, kind, before, after) { self = Quotes { kind, depth: 1 } }
  } else if before.is_space() and words.is_letter_or_digit(first_char(after)) {
    if opens(c, kind, before, after) { @depth += 1 }
  } else if kind == :double or not words.is_letter_or_digit(first_char(after)) {
    @depth -= 1
  }
}

fn kind_of(c: Char) -> Kind? {
  match c {
    '"' | '“' | '”' | '„' | '«' | '»' | '「' | '」' => :double
    '\'' | '‘' | '’' | '‚' => :single
    else => none
  }
}

// Languages disagree on which way a mark faces, so this mostly goes by what's on each side of it.
fn opens(c: Char, kind: Kind, before: Char, after: Str) -> Bool {
  next = first_char(after)
  match kind {
    :double => {
      if c is '„' | '«' | '「' or before.is_space() { return true }
      if before.is_digit() { return false }  // It means inches or seconds.
      words.is_letter_or_digit(next) or not (next.is_space() or words.is_letter_or_digit(before))
    }
    :single => c != '’'
      and (before.is_space() or before is '-' | '–' | '—' | ':' | '>' | '|')
      and not next.is_space()
      and not is_elision(after[..words.end_of_word(after, 0)])
  }
}

// As in 'tis, '09 and the '90s.
fn is_elision(word: Str) -> Bool {
  year = word.trim_suffix("s")
  elisions.has(word.lower_ascii()) or (year.size == 2 and year.bytes.all(byte => byte.is_digit()))
}

// Each end of the text acts as a space, and so does a byte-order mark.
fn first_char(text: Str) -> Char {
  (c, _) = text.decode_char(0) else return ' '
  if c == '\u{feff}' { ' ' } else { c }
}

fn last_char(text: Str) -> Char {
  start = text.bytes.find_last_where(byte => byte is not 0x80..=0xbf) else return ' '
  first_char(text[start..])
}
