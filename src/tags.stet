// Recognizes one HTML tag.
import ./chars

const after_tag_name = ascii_set(" \t\r\n\u{c}/>")

pub data Tag { name: Text, is_closing: Bool, size: Int }

// As in a browser, the whole name counts, so <style@example.com> isn't a <style>.
pub fn tag_at(rest: Str) -> Tag? {
  is_closing = rest.starts_with("</")
  name_start = 1 + Int(is_closing)
  if not chars.begins_with_plain_letter(rest[name_start..]) { return none }
  inside = rest[name_start..].cut('<').0
  size = name_start + try size_of_tag(inside)
  name = inside[..try inside.find_in(after_tag_name)]
  Tag { name: name.lower_ascii(), is_closing, size }
}

// Counts up to and including the `>`. If a sentence ends first, outside any attribute's value, the
// `<` was only a less-than sign.
fn size_of_tag(inside: Str) -> Int? {
  var at = 0
  loop {
    match inside.bytes[at..] {
      [] => return none
      ['>', ..] => return at + 1
      ['.' | '?' | '!', next, ..] if next.is_space() => return none
      ['=', '"' | '\'', ..] => at += 2 + (inside.bytes[at + 2..].find(inside[at + 1]) else 0)
      else => at += 1
    }
  }
}
