// Recognizes the markup that only styles or links the text beside it.
import ./links
import ./tags

const styling_starts = ascii_set("*_~[]<")

// A sentence carries on through these tags, and stops at any other.
pub const styling_tags: List<Text> = ["a", "b", "em", "i", "mark", "span", "strong", "u"]

// A run of markup that only styles or links the text beside it, and so may be inside a word. It may
// be empty.
pub data Styling { end: Int, stars: Int = 0, underscores: Int = 0, opens_link: Bool = false }

// A word may end before its link does. So `is_word` says that the text is one word, in which any
// bracket is a link's.
pub inline fn styling_at(text: Str, at: Int, is_word: Bool = false) -> Styling {
  may_begin = text.get(at) is some(byte) and styling_starts.has(byte)
  if may_begin { read_styling(text, at, is_word) } else { Styling { end: at } }
}

fn read_styling(text: Str, at: Int, is_word: Bool) -> Styling {
  var styling = Styling { end: at }
  loop {
    rest = text[styling.end..]
    styling.end += match rest.bytes {
      ['*', ..] => {
        styling.stars += 1
        1
      }
      ['_', ..] => {
        styling.underscores += 1
        1
      }
      ['~', '~', ..] => 2
      ['[', ..] if is_word or links.begins_link(rest) => {
        styling.opens_link = true
        1
      }
      [']', ..] => 1 + (links.size_of_target(rest[1..]) else break)
      ['<', ..] if tags.tag_at(rest) is some(tag) and styling_tags.has(tag.name) => {
        if tag.name == "a" and not tag.is_closing { styling.opens_link = true }
        tag.size
      }
      else => break
    }
  }

  styling
}

// If `rest` begins with markup that shows nothing before a paragraph's first word, returns its
// size.
pub fn size_of_lead_in(rest: Str) -> Int? {
  if rest.get(0) is some('*' | '_' | '~' | '[') { return 1 }
  if rest.starts_with("==") { return 2 }
  if not rest.starts_with("<") { return none }
  tag = try tags.tag_at(rest)
  if tag.is_closing or tag.name == "p" or styling_tags.has(tag.name) { tag.size } else { none }
}
