// Recognizes the markup that only styles or links the text beside it. `*`, `_` and `~~` always do.
// The rest depends on where it is:
//
//                                   ==    lone =   lone ~   [          ]          styling tag
//   in or beside a word             no    no       no       a link's   a link's   yes
//   before a paragraph's text       yes   no       yes      any        no         yes
//   before a quotation mark         yes   no       yes      any        no         no
//   from an inner mark to its word  no    no       yes      any        no         no
//   after a closing mark            yes   yes      yes      a link's   any        yes
//   at the end of an address        yes   yes      yes      no         no         no
//
// These differences are meant:
// - The first row is strict, since what it takes for styling joins two words into one. So a==b,
//   a~b and rained[1] are two words each.
// - A highlight may go around a quotation or an address, so `==` counts on the outside of those.
// - A tag before a quotation mark is kept, since its `>` is evidence that the mark opens.
//
// No rule asks for the others. A lone `=`, a lone `~` and a bracket that's no link's count where
// the text is looked at one character at a time, and the fourth row just lacks `==`.
import ./links
import ./tags { Tag }

// The characters of `*`, `_` and `~~`, and these others.
fn emphasis_and(others: Str) -> AsciiSet {
  ascii_set_where(c => c is '*' | '_' | '~' or others.bytes.has(c))
}

// Styling that's in or beside a word begins with one of these.
pub const starts = emphasis_and("[]<")

const paragraph_lead_in = emphasis_and("[")

// A parenthesis and an escape's backslash aren't styling, but say as little about a quotation mark.
const mark_lead_in = emphasis_and("[(\\")

const address_trailers = emphasis_and("=")

const styling_tags: List<Text> = ["a", "b", "em", "i", "mark", "span", "strong", "u"]

// A sentence carries on through such a tag, and stops at any other.
pub fn is_styling_tag(tag: Tag) -> Bool { styling_tags.has(tag.name) }

// A run of markup that only styles or links the text beside it, and so may be inside a word. It may
// be empty.
pub data Styling { end: Int, stars: Int = 0, underscores: Int = 0, opens_link: Bool = false }

// A word may end before its link does. So `is_word` says that the text is one word, in which any
// bracket is a link's.
pub inline fn styling_at(text: Str, at: Int, is_word: Bool = false) -> Styling {
  may_begin = text.get(at) is some(byte) and starts.has(byte)
  if may_begin { read_styling(text, at, is_word) } else { Styling { end: at } }
}

fn read_styling(text: Str, at: Int, is_word: Bool) -> Styling {
  var styling = Styling { end: at }
  loop {
    rest = text[styling.end..]
    styling.end += match rest.bytes {
      ['*', ..] => {
        styling.stars += 1
        1
      }
      ['_', ..] => {
        styling.underscores += 1
        1
      }
      ['~', '~', ..] => 2
      ['[', ..] if is_word or links.begins_link(rest) => {
        styling.opens_link = true
        1
      }
      [']', ..] => 1 + (links.size_of_target(rest[1..]) else break)
      ['<', ..] if tags.tag_at(rest) is some(tag) and is_styling_tag(tag) => {
        if tag.name == "a" and not tag.is_closing { styling.opens_link = true }
        tag.size
      }
      else => break
    }
  }

  styling
}

// Takes off that run from the text's start.
pub fn past(text: Str) -> Str { text[styling_at(text, 0).end..] }

// If `rest` begins with markup that shows nothing before a paragraph's text, returns its size. That
// includes the paragraph's own `<p>`, and the closing tags of what came before.
pub fn size_before_paragraph(rest: Str) -> Int? {
  if rest.get(0) is some(byte) and paragraph_lead_in.has(byte) { return 1 }
  if rest.starts_with("==") { return 2 }
  if not rest.starts_with("<") { return none }
  tag = try tags.tag_at(rest)
  if tag.is_closing or tag.name == "p" or is_styling_tag(tag) { tag.size } else { none }
}

// Takes the styling off the end of the text before a quotation mark.
pub fn trim_before_mark(text: Str) -> Str {
  var rest = text.trim_end_chars(mark_lead_in)
  while rest.strip_suffix("==") is some(more) { rest = more.trim_end_chars(mark_lead_in) }
  rest
}

// Takes it off the start of the text after a mark that may open an inner quotation.
pub fn trim_after_inner_mark(text: Str) -> Str { text.trim_start_chars(mark_lead_in) }

// Says whether it may be part of the styling after a closing mark, besides what `past` takes off.
pub fn may_trail_mark(c: Char) -> Bool { c is '~' | '=' | ']' }

pub inline fn may_trail_address(c: Char) -> Bool {
  u8.of(Int(c)) is some(byte) and address_trailers.has(byte)
}
