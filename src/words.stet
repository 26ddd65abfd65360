// What a word is, when two words are the same, and which periods belong to one.
import unicode
import ./chars { char_at }

const ascii_letters_and_digits = ascii_set_where(c => c is 'a'..='z' | 'A'..='Z' | '0'..='9')
const blanks = ascii_set(" \t\r\n")

// These lead into more of their sentence. Case matters, since "ms." can end one.
const leading_abbreviations: List<Text> = [
  "Mr", "Mrs", "Ms", "Dr", "Prof", "e.g", "E.g", "i.e", "I.e", "vs", "cf",
]

// These may also be the last word of a sentence.
const other_abbreviations: List<Text> = ["etc", "approx", "Inc", "Ltd", "Jr", "Sr", "St"]

// Bit n of `endings[k][byte]` is set if abbreviation n could have that byte k places before its
// last.
const endings: [[u32; 256]; 3] = [bytes_at(0), bytes_at(1), bytes_at(2)]

fn bytes_at(places_back: Int) -> [u32; 256] {
  var table = [u32(0); 256]
  for number, word in leading_abbreviations + other_abbreviations {
    for byte in 0..256 {
      if (word.get(word.size - 1 - places_back) else u8(byte)) == byte {
        table[byte] |= u32(1) << number
      }
    }
  }

  table
}

// Returns the end of the word that begins at `start`, or `start` if none does.
pub fn end_of_word(text: Str, start: Int) -> Int {
  var end = end_of_letters(text, start), piece_size = end - start
  while piece_size > 0 and char_at(text, end) is some((c, size)) {
    joiner = joiner_of(c) else break
    next = text[end + size..end_of_letters(text, end + size)]
    if next.is_empty() or not joins(text[end - piece_size..end], joiner, next) { break }
    end += size + next.size
    piece_size = next.size
  }

  end
}

// Two words are the same if their keys are.
pub fn key(word: Str) -> Text {
  if word.bytes.is_ascii() and not chars.may_have_escapes(word) { return word.lower_ascii() }
  var plain = ""
  for c in chars.unescaped(word).chars {
    if joiner_of(c) is some(joiner) { plain.add(joiner) } else { plain.push_char(c) }
  }

  unicode.name_key(plain)
}

// Returns a way to type these keys that's read as the same keys. A few aren't, as they stand. A key
// has "ŉ" as an apostrophe and an n, and a period doesn't join "é" as it does "e" and an accent.
pub fn typed_from_keys(keys: Str) -> Text { unicode.nfd(keys).replace("\u{2bc}n", "ŉ") }

// Says how a key has each mark that may be inside a word.
table joiner_of(c: Char) -> Str? {
  '\'' or '’' or '‘' or '´' or '\u{2bc}' => "'"
  '-' or '\u{2010}' or '\u{2011}'        => "-"
  '\u{ad}'                               => ""  // A soft hyphen.
  '_'                                    => "_"
  '@'                                    => "@"
  '.'                                    => "."
  ','                                    => ","
  else                                   => none
}

// Returns where the period after a word ends, if it has one that ends no sentence.
pub inline fn end_of_own_period(text: Str, start: Int, end: Int) -> Int? {
  some(('.', size)) = char_at(text, end) else return none
  if is_abbreviation(chars.unescaped(text[start..end]), text[end + size..]) {
    end + size
  } else {
    none
  }
}

// Says whether the period between `word` and `rest` only shortens the word. Where that's unclear it
// says no, since a phrase must never cross into the next sentence.
fn is_abbreviation(word: Str, rest: Str) -> Bool {
  if leading_abbreviations.has(word) { return true }
  if not other_abbreviations.has(word) and not is_initials(word) { return false }
  (next, _) = char_at(rest, rest.skip(0, blanks)) else return false
  unicode.is_lower(next) or next is ',' | ';' | ':'
}

// A quick test that passes every listed abbreviation, and few other words.
pub inline fn may_end_in_abbreviation(text: [u8]) -> Bool {
  [.., third, second, last] = text else return true
  endings[0][last] & endings[1][second] & endings[2][third] != 0
}

// Unicode calls one of the apostrophes a letter.
pub fn is_letter_or_digit(c: Char) -> Bool {
  (unicode.is_letter(c) and c != '\u{2bc}') or unicode.is_digit(c)
}

// An accent that's typed as a character of its own belongs to the letter before it.
inline fn end_of_letters(text: Str, start: Int) -> Int {
  var end = start
  loop {
    end = text.skip(end, ascii_letters_and_digits)
    if end == text.size or (text[end] < 0x80 and text[end] != '&') { return end }
    (c, size) = char_at(text, end) else panic("a word begins at a character")
    if not (is_letter_or_digit(c) or (end > start and is_accent(c))) { return end }
    end += size
  }
}

pub fn is_accent(c: Char) -> Bool { unicode.category(c) is :nonspacing_mark | :spacing_mark }

// "1,000", "3.5", "example.com" and "U.S" are each one word, but "done.Then" is two.
fn joins(before: Str, joiner: Str, after: Str) -> Bool {
  match joiner {
    "," => before[before.size - 1].is_digit() and after[0].is_digit()
    "." => after[0] is 'a'..='z' | '0'..='9' or (before.size == 1 and after.size == 1)
    else => true
  }
}

fn is_initials(word: Str) -> Bool {
  word.has('.') and word.split('.').all(piece => piece.size == 1 and piece[0].is_letter())
}
