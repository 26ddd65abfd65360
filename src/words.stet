// What a word is, when two words are the same, and which periods belong to one.
import unicode
import ./chars { char_at, is_accent, is_letter_or_digit }
import ./styling { Styling, styling_at }

const ascii_letters_and_digits = ascii_set_where(c => c is 'a'..='z' | 'A'..='Z' | '0'..='9')
const unshown_starts = ascii_set_where(c => chars.escape_starts.has(c) or styling.starts.has(c))
const digits = ascii_set("0123456789")
const blanks = ascii_set(" \t\r\n")

// These lead into more of their sentence. Case matters, since "ms." can end one.
const leading_abbreviations: List<Text> = [
  "Mr", "Mrs", "Ms", "Dr", "Prof", "e.g", "E.g", "i.e", "I.e", "vs", "cf",
]

// These may also be the last word of a sentence.
const other_abbreviations: List<Text> = ["etc", "approx", "Inc", "Ltd", "Jr", "Sr", "St"]

// Bit n of `endings[k][byte]` is set if abbreviation n could have that byte k places before its
// last.
const endings: [[u32; 256]; 3] = [bytes_at(0), bytes_at(1), bytes_at(2)]

fn bytes_at(places_back: Int) -> [u32; 256] {
  var table = [u32(0); 256]
  for number, word in leading_abbreviations + other_abbreviations {
    for byte in 0..256 {
      if (word.get(word.size - 1 - places_back) else u8(byte)) == byte {
        table[byte] |= u32(1) << number
      }
    }
  }

  table
}

// Emphasis, a styling tag or a link may begin or end inside a word. `reach` is where any that comes
// right after it ends.
pub data Word { start: Int, end: Int, reach: Int }

// Returns the word that begins at `start`, if one does.
pub fn word_at(text: Str, start: Int) -> Word? {
  var last = try piece_at(text, start)
  while joiner_after(text, last) is some((joiner, next_start)) {
    next = piece_at(text, next_start) else break
    if not joins(text[last.start..last.end], joiner, text[next.start..next.end]) { break }
    last = next
  }

  Word { start, end: last.end, reach: last.gap.end }
}

// A piece of a word is shown as just letters and digits. `gap` is the styling after it.
data Piece { start: Int, end: Int, gap: Styling }

inline fn piece_at(text: Str, start: Int) -> Piece? {
  var end = end_of_letters(text, start, is_in_word: false)
  if end == start { return none }
  loop {
    gap = styling_at(text, end)
    next = if gap.end > end { end_of_letters(text, gap.end, is_in_word: true) } else { end }
    if next == gap.end
        or is_underscore(gap)
        or is_times(text, end, gap)
        or is_footnote(text, end, gap) {
      return Piece { start, end, gap }
    }

    end = next
  }
}

// If a mark that may be inside a word is shown after the piece, returns it and what it leads to.
inline fn joiner_after(text: Str, piece: Piece) -> (Str, Int)? {
  at = piece.gap.end
  (c, size) = try char_at(text, at)
  joiner = joiner_of(c) else return if is_underscore(piece.gap) { ("_", at) } else { none }
  gap = styling_at(text, at + size)
  if joiner is "." | "," and is_footnote(text, piece.end, gap) { none } else { (joiner, gap.end) }
}

// Between letters or digits, any `*` or `_` is taken for emphasis, except as in snake_case and 2*3.
inline fn is_underscore(gap: Styling) -> Bool { gap.underscores == 1 }

fn is_times(text: Str, end: Int, gap: Styling) -> Bool {
  gap.stars == 1 and ends_in_digit(text[..end]) and text[gap.end].is_digit()
}

// Says whether the gap opens a link that's just a number, and no part of the word up to `end`.
fn is_footnote(text: Str, end: Int, gap: Styling) -> Bool {
  if not gap.opens_link { return false }
  rest = text[text.skip(gap.end, digits)..]
  link_end = styling_at(rest, 0).end
  gap.end + rest.size < text.size
    and end_of_letters(rest, link_end, is_in_word: true) == link_end
    and (not ends_in_digit(text[..end]) or rest.starts_with("][") or rest.starts_with("](#"))
}

fn ends_in_digit(text: Str) -> Bool { text.bytes is [.., '0'..='9'] }

pub inline fn may_be_shown_otherwise(word: Str) -> Bool { word.find_in(unshown_starts) is not none }

// Returns the word without its styling, and with each character typed as itself.
pub fn shown(word: Str) -> Text {
  if not may_be_shown_otherwise(word) { return word }
  var text = "", at = 0, last = ' '
  loop {
    gap = styling_at(word, at, is_word: true)
    (c, size) = char_at(word, gap.end) else return text
    if is_underscore(gap) and joiner_of(last) is none and joiner_of(c) is none { text.push('_') }
    text.push_char(c)
    (at, last) = (gap.end + size, c)
  }
}

// Two words are the same if their keys are.
pub fn key(word: Str) -> Text {
  if word.bytes.is_ascii() and not may_be_shown_otherwise(word) { return word.lower_ascii() }
  var plain = ""
  for c in shown(word).chars {
    if joiner_of(c) is some(joiner) { plain.add(joiner) } else { plain.push_char(c) }
  }

  unicode.name_key(plain)
}

// Returns a way to type these keys that's read as the same keys. A few aren't, as they stand, since
// a key has "ŉ" as an apostrophe and an n, and any accent after that as part of the n.
pub fn typed_from_keys(keys: Str) -> Text { unicode.nfd(keys).replace("\u{2bc}n", "ŉ") }

// Says how a key has each mark that may be inside a word.
table joiner_of(c: Char) -> Str? {
  '\'' or '’' or '‘' or '´' or '\u{2bc}' => "'"
  '-' or '\u{2010}' or '\u{2011}'        => "-"
  '\u{ad}'                               => ""  // A soft hyphen.
  '_'                                    => "_"
  '@'                                    => "@"
  '.'                                    => "."
  ','                                    => ","
  else                                   => none
}

// Returns where the period after a word ends, if it has one that ends no sentence.
pub inline fn end_of_own_period(text: Str, word: Word) -> Int? {
  some(('.', size)) = char_at(text, word.reach) else return none
  end = word.reach + size
  if is_abbreviation(shown(text[word.start..word.end]), text[end..]) { end } else { none }
}

// Says whether the period between `word` and `rest` only shortens the word. Where that's unclear it
// says no, since a phrase must never cross into the next sentence.
fn is_abbreviation(word: Str, rest: Str) -> Bool {
  if leading_abbreviations.has(word) { return true }
  if not other_abbreviations.has(word) and not is_initials(word) { return false }
  after_blanks = rest.skip(styling_at(rest, 0).end, blanks)
  (next, _) = char_at(rest, styling_at(rest, after_blanks).end) else return false
  unicode.is_lower(next) or next is ',' | ';' | ':'
}

// A quick test that passes every listed abbreviation, and few other words.
pub inline fn may_end_in_abbreviation(text: [u8]) -> Bool {
  [.., third, second, last] = text else return true
  endings[0][last] & endings[1][second] & endings[2][third] != 0
}

// An accent that's typed as a character of its own belongs to the letter before it.
inline fn end_of_letters(text: Str, start: Int, is_in_word: Bool) -> Int {
  var end = start
  loop {
    end = text.skip(end, ascii_letters_and_digits)
    if end == text.size or (text[end] < 0x80 and text[end] != '&') { return end }
    (c, size) = char_at(text, end) else panic("a word begins at a character")
    if not (is_letter_or_digit(c) or ((is_in_word or end > start) and is_accent(c))) { return end }
    end += size
  }
}

// "1,000", "3.5", "example.com" and "U.S" are each one word, but "done.Then" and "fin.été" are two.
fn joins(before: Str, joiner: Str, after: Str) -> Bool {
  match joiner {
    "," => before[before.size - 1].is_digit() and after[0].is_digit()
    "." => after[0].is_digit()
      or (after[0] is 'a'..='z' and chars.begins_with_plain_letter(shown(after)))
      or (before.size == 1 and after.size == 1)
    else => true
  }
}

fn is_initials(word: Str) -> Bool {
  word.has('.') and word.split('.').all(piece => piece.size == 1 and piece[0].is_letter())
}
