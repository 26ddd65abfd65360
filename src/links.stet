// Recognizes the brackets of a Markdown link.

const address_ends = ascii_set(" ()")

pub fn begins_link(rest: Str) -> Bool {
  not rest.starts_with("[^")
    and size_of_brackets(rest, '[', ']') is some(size)
    and size_of_target(rest[size..]) is not none
}

// `rest` is what follows a link's text.
pub fn size_of_target(rest: Str) -> Int? {
  size_with_title(rest) else size_of_brackets(rest, '(', ')') else size_of_brackets(rest, '[', ']')
}

// As in (https://example.com "Hello :)"), where the title's brackets needn't pair up.
fn size_with_title(rest: Str) -> Int? {
  if not rest.starts_with("(") { return none }
  gap = 1 + try rest[1..].find_in(address_ends)
  [' ', '"' | '\'', ..] = rest.bytes[gap..] else return none
  close = gap + 2 + try rest[gap + 2..].find(rest[gap + 1])
  if rest.get(close + 1) == ')' { close + 2 } else { none }
}

// Brackets may nest once, as in a link to "Stet_(disambiguation)". Giving up at a third level keeps
// a run of unclosed ones from taking quadratic time.
pub fn size_of_brackets(rest: Str, opener: u8, closer: u8) -> Int? {
  if rest.get(0) != opener { return none }
  var depth = 0
  for at, byte in rest.bytes {
    depth += Int(byte == opener) - Int(byte == closer)
    if depth == 0 { return at + 1 }
    if depth == 3 { break }
  }

  none
}
