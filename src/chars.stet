// Reads characters as they'd be shown, and says which are letters. In Markdown, one may be typed as
// an HTML entity or after a backslash, and then it's never markup.
import html
import unicode

// A character that isn't typed as itself begins with one of these.
pub const escape_starts = ascii_set("&\\")

const entity_bytes = ascii_set_where(c => c is 'a'..='z' | 'A'..='Z' | '0'..='9' | '#')
const escapable = ascii_set_where(c => c is '!'..='/' | ':'..='@' | '['..='`' | '{'..='~')

// Returns the character that begins at `at`, and how many bytes it was typed in.
pub inline fn char_at(text: Str, at: Int) -> (Char, Int)? {
  typed = try text.decode_char(at)
  match typed.0 {
    '&' => entity_at(text[at..]) else typed
    '\\' if text.get(at + 1) is some(next) and escapable.has(next) => (Char(next), 2)
    else => typed
  }
}

pub fn last_char(text: Str) -> Char? {
  if text.ends_with(";")
      and text[..text.size - 1].trim_end_chars(entity_bytes).strip_suffix("&") is some(before)
      and entity_at(text[before.size..]) is some((c, _)) {
    return c
  }

  start = try text.bytes.find_last_where(byte => byte is not 0x80..=0xbf)
  (try text.decode_char(start)).0
}

// `ranges` has each range's first and last code, as Unicode's properties do.
pub fn is_in(c: Char, ranges: [Int]) -> Bool {
  below = ranges.partition_point(code => code < Int(c))
  below % 2 == 1 or ranges.get(below) == Int(c)
}

// Markdown needs the semicolon. Of the few entities that are two characters, this gives the first.
fn entity_at(rest: Str) -> (Char, Int)? {
  size = rest.skip(1, entity_bytes) + 1
  if rest.get(size - 1) != ';' { return none }
  (shown, used) = try html.parse_reference(rest[1..size], in_attribute: false)
  if used == size - 1 { ((try shown.decode_char(0)).0, size) } else { none }
}

// Unicode calls one of the apostrophes a letter.
pub fn is_letter_or_digit(c: Char) -> Bool {
  (unicode.is_letter(c) and c != '\u{2bc}') or unicode.is_digit(c)
}

pub fn is_alphanumeric_or_accent(c: Char) -> Bool { is_letter_or_digit(c) or is_accent(c) }

pub fn is_accent(c: Char) -> Bool { unicode.category(c) is :nonspacing_mark | :spacing_mark }

// Says whether the first letter is ASCII, and stays so if any accent is typed as part of it.
pub fn begins_with_plain_letter(text: Str) -> Bool {
  text.get(0) is some(first)
    and first.is_letter()
    and not (char_at(text, 1) is some((next, _)) and is_accent(next))
}
