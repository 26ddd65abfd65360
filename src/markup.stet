// Recognizes the Markdown and HTML inside a block that isn't the writer's prose.
import ./chars
import ./links
import ./styling
import ./tags
import ./warnings { Opener }

const indent = ascii_set(" \t")

// All that's inside these elements is left out.
const skipped_elements: List<Text> = ["blockquote", "code", "footer", "pre", "q", "script", "style"]

// These hold no HTML, so what looks like an opening tag inside one isn't.
const raw_elements: List<Text> = ["script", "style"]

// If `stops` is false, a phrase may have words on both sides of the markup. A footer needn't be
// closed, so it's never `unclosed`.
pub data Markup {
  end: Int,
  stops: Bool,
  is_footer: Bool = false,
  is_paragraph_tag: Bool = false,
  unclosed: Opener? = none,
}

// Returns the markup that begins at `at`, if any does. A comment or an element may run past the end
// of the block, and one that's never closed runs to the end of the document.
pub fn markup_at(document: Str, at: Int, block_end: Int) -> Markup? {
  rest = document[at..block_end]
  match rest[0] {
    '<' if rest.starts_with("<!--") => comment_at(document, at)
    '<' => {
      tag = try tags.tag_at(rest)
      end = at + tag.size
      if not tag.is_closing and skipped_elements.has(tag.name) {
        return element_from(document, end, tag.name)
      }

      Markup { end, stops: not styling.is_styling_tag(tag), is_paragraph_tag: tag.name == "p" }
    }
    '`' => {
      ticks = rest.skip(0, "`")
      Markup { end: at + (size_of_code(rest, ticks) else ticks), stops: true }
    }
    // This leaves a picture's closing bracket, so that its address is skipped as a link's is.
    '!' => Markup { end: at + try links.size_of_brackets(rest[1..], '[', ']'), stops: true }
    '[' if rest.starts_with("[^") => {
      Markup { end: at + try links.size_of_brackets(rest, '[', ']'), stops: false }
    }
    // This is where a link leads. Its text has already been read as prose.
    ']' => Markup { end: at + 1 + try links.size_of_target(rest[1..]), stops: false }
    else => none
  }
}

// If a footer's mark is at `at`, returns where the footer ends.
pub fn end_of_footer(document: Str, at: Int, block_end: Int) -> Int? {
  // Other markup is only followed within the block, or a lot of it could take quadratic time.
  if not (try markup_at(document[..block_end], at, block_end)).is_footer { return none }
  markup_at(document, at, block_end)?.end
}

// If the line at `line` begins with the `>` of a tag that opens after `from`, returns the tag's
// end.
pub inline fn end_of_broken_tag(text: Str, from: Int, line: Int) -> Int? {
  end = text.skip(line, indent) + 1
  if text.get(end - 1) != '>' { return none }
  start = from + try text[from..line].find_last('<')
  if is_broken_tag(text[..start], text[start..end]) { end } else { none }
}

// It may only be a less-than sign above a quotation, so it has to be laid out as HTML is.
fn is_broken_tag(before: Str, typed: Str) -> Bool {
  tag = tags.tag_at(typed) else return false
  if tag.size < typed.size or typed.has('`') or before.ends_with("\\") { return false }
  if tag.is_closing or typed.contains("=\"") { return true }
  if chars.last_char(before) is some(c) and chars.is_alphanumeric_or_accent(c) { return false }
  begins_line = before.trim_end_chars(indent).bytes is [] | [.., '\n']
  name_ends_line = typed.cut('\n').0.trim().size == "<".size + tag.name.size
  begins_line or name_ends_line or typed.has('=') or skipped_elements.has(tag.name)
}

// If the word from `start` to `word_end` begins a bare URL, returns where the URL ends.
pub inline fn end_of_url(block: Str, start: Int, word_end: Int) -> Int? {
  rest = block.bytes[word_end..]
  is_url = rest.starts_with("://")
    or (rest.starts_with("/") and block.bytes[start..].starts_with_no_case_ascii("www."))
  if not is_url { return none }

  // Punctuation and styling at its end belong to the sentence.
  var at = word_end, end = word_end
  while chars.char_at(block, at) is some((c, size)) and may_be_in_url(c) {
    at += size
    is_punctuation = c is '\'' | '.' | ',' | ';' | ':' | '!' | '?' | ')'
    if not is_punctuation and not styling.may_trail_address(c) { end = at }
  }

  end
}

fn may_be_in_url(c: Char) -> Bool {
  match c {
    '"' | '<' | '>' | '`' | '|' => false
    '!'..='~' => true
    else => chars.is_alphanumeric_or_accent(c)
  }
}

// A footer runs from `<!-- footer -->` to `<!-- /footer -->`, and is skipped with them.
fn comment_at(document: Str, start: Int) -> Markup {
  unclosed = Markup { end: document.size, stops: true, unclosed: :comment }
  (comment, end) = read_comment(document, start) else return unclosed

  // The `-->` of a footer's mark belongs to that mark, and doesn't close an earlier `<!--`.
  if comment.cut_last_text("<!--").1 is some(last) and last.trim().equals_no_case_ascii("footer") {
    return unclosed
  }

  if not comment.equals_no_case_ascii("footer") { return Markup { end, stops: true } }
  Markup {
    end: end_of_footer_comments(document, end) else document.size,
    stops: true,
    is_footer: true,
  }
}

fn end_of_footer_comments(document: Str, from: Int) -> Int? {
  var at = from
  loop {
    (comment, end) = try read_comment(document, at + try document[at..].find_bytes("<!--"))
    if comment.equals_no_case_ascii("/footer") { return end }
    at = end
  }
}

// Returns what the comment says and where it ends, if it's closed.
fn read_comment(document: Str, start: Int) -> (Str, Int)? {
  (comment, rest) = document[start + "<!--".size..].cut_text("-->")
  (comment.trim(), document.size - (try rest).size)
}

// `from` is just after the opening tag.
fn element_from(document: Str, from: Int, name: Str) -> Markup {
  end = end_of_element(document, from, name)
  is_footer = name == "footer"
  unclosed: Opener? = if end is none and not is_footer { :element(name) } else { none }
  Markup { end: end else document.size, stops: true, is_footer, unclosed }
}

// The element may have others of its kind inside it.
fn end_of_element(document: Str, from: Int, name: Str) -> Int? {
  var at = from, depth = 1
  while depth > 0 {
    at += try document[at..].find('<')
    if tags.tag_at(document[at..]) is some(tag) and tag.name == name {
      depth += if tag.is_closing { -1 } else { Int(not raw_elements.has(name)) }
      at += tag.size
    } else {
      at += 1
    }
  }

  at
}

// Code ends at the next run of just as many backticks.
fn size_of_code(rest: Str, ticks: Int) -> Int? {
  var at = ticks
  loop {
    start = at + try rest[at..].find('`')
    at = rest.skip(start, "`")
    if at - start == ticks { return at }
  }
}
