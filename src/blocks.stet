// Divides a Markdown or plain-text document into blocks, such as paragraphs and headings. No
// sentence runs from one block into the next.
import unicode
import ./markup

const digits = ascii_set("0123456789")
const quote_marks = ascii_set("> \t")
const rule_marks = ascii_set("-*_=+ \t")
const table_rule_marks = ascii_set("-:| \t")
const html_openers: List<Text> = ["<!--", "<blockquote", "<footer"]

// In front matter, these begin a blank line, a comment, a section, or more of a setting's value.
const other_settings_starts = ascii_set(" \t\r\n#-[]\{}")

pub data Block {
  end: Int,
  is_prose: Bool,
  is_in_table: Bool = false,
  is_unclosed_fence: Bool = false,
}

type Line =
  | text
  | blank       // It may have a rule, or a heading's underline.
  | alone       // A heading or a table's row, which the next line doesn't continue.
  | table_rule  // The line under a table's first row.
  | quoted(has_text: Bool)
  | item(marker_size: Int)  // Of a list, or a footnote.
  | fence(marks: Str)
  | link_definition
  | signature

// Returns where the document's text begins, after any byte-order mark and front matter.
pub fn start_of_body(text: Str) -> Int {
  start = if text.starts_with("\u{feff}") { 3 } else { 0 }
  match line_at(text, start) {
    "---" => end_of_settings(text, next_line(text, start), ":", ["---", "..."]) else start
    "+++" => end_of_settings(text, next_line(text, start), "=", ["+++"]) else start
    else => start
  }
}

// Front matter is YAML or TOML. Its opening line may only be a rule, so it has to have a setting
// such as "title: Issue 9", and no line that could only be prose.
fn end_of_settings(text: Str, from: Int, separator: Str, closers: [Str]) -> Int? {
  var at = from, has_setting = false
  while at < text.size {
    (line, next) = (line_at(text, at), next_line(text, at))
    if closers.has(line) {
      return if has_setting { next } else { none }
    }

    if not other_settings_starts.has(text[at]) {
      (name, some(_)) = line.cut_text(separator) else return none
      has_setting = has_setting or not name.trim().has(' ')
    }

    at = next
  }

  none
}

// Returns the block that begins at `start`. It's never empty. `is_in_table` is that of the block
// before, and `after` is a faster `next_line`.
pub inline fn block_at(text: Str, start: Int, is_in_table: Bool, after: fn(Int) -> Int) -> Block {
  require 0 <= start < text.size

  if text[start] == '\n' { return Block { end: start + 1, is_prose: false } }
  next = after(start)
  match classify(text[start..next]) {
    :signature => Block { end: text.size, is_prose: false }
    :text if not is_in_table => {
      Block { end: end_of_paragraph(text, start, next, after), is_prose: true }
    }
    :text | :alone => Block { end: next, is_prose: true, is_in_table }
    :table_rule => Block { end: next, is_prose: false, is_in_table: true }
    :quoted(true) => {
      end = end_of_quoted_paragraph(text, next, after)
      Block { end: end_of_quoted_footer(text, start, next, end) else end, is_prose: false }
    }
    :blank | :link_definition | :quoted(false) => Block { end: next, is_prose: false }
    // What follows a list's marker is a block of its own.
    :item(size) => Block { end: next - after_marker(text[start..next], size).size, is_prose: false }
    :fence(_) if is_divider(text, start, next) => Block { end: next, is_prose: false }
    :fence(marks) => {
      end = after_line_where(
        text,
        next,
        line => line.starts_with(marks) and line == run_of_first(line),
      )
      Block { end: end else text.size, is_prose: false, is_unclosed_fence: end is none }
    }
  }
}

inline fn classify(whole_line: Str) -> Line {
  if whole_line[0].is_letter() { :text } else { classify_by_marks(whole_line) }
}

fn classify_by_marks(whole_line: Str) -> Line {
  // This is e-mail's mark for a signature. Without its space, it may only be a divider.
  if whole_line is "-- \n" | "-- \r\n" { return :signature }

  line = unicode.trim(whole_line)
  if line.skip(0, rule_marks) == line.size { return :blank }
  if line.skip(0, table_rule_marks) == line.size and line.has('|') { return :table_rule }
  marks = run_of_first(line)
  rest = line[marks.size..]
  match line[0] {
    '#' if starts_with_gap(rest) => :alone
    '|' => :alone
    '>' => :quoted(not rest.trim_chars(quote_marks).is_empty())
    '-' | '*' | '+' if marks.size == 1 and starts_with_gap(rest) => :item(1)
    '0'..='9' => {
      // A longer number is more likely a year that ends a sentence.
      size = line.skip(0, digits)
      if size <= 3 and line.get(size) is some('.' | ')') and starts_with_gap(line[size + 1..]) {
        :item(size + 1)
      } else {
        :text
      }
    }
    // Plain text uses tildes for dividers and around headings.
    '~' if rest.is_empty() and marks.size is not 3..=4 => :blank
    '~' if marks.size >= 3 and rest.has('~') => :alone
    '`' | '~' if marks.size >= 3 and not rest.has('`') => :fence(marks)
    '[' if line.starts_with("[^") => {
      (label, rest_of_line) = line.cut(']')
      if (rest_of_line else "").starts_with(":") { :item(label.size + "]:".size) } else { :text }
    }
    '[' if is_link_definition(line) => :link_definition
    else => match line.decode_char(0) {
      some(('•' | '◦' | '▪' | '‣' | '⁃' | '●' | '○' | '■' | '·', size)) => :item(size)
      else => :text
    }
  }
}

fn after_marker(item: Str, marker_size: Int) -> Str {
  unicode.split_prefix_where(item, c => c.is_space()).1[marker_size..]
}

// Says whether the line at `start` is only tildes, and has a blank one under it.
fn is_divider(text: Str, start: Int, next: Int) -> Bool {
  line_at(text, start) is "~~~" | "~~~~" and line_at(text, next).is_empty()
}

fn starts_with_gap(text: Str) -> Bool { text.get(0) is some(' ' | '\t') }

// As in "[home]: https://example.com", which only a title may follow.
fn is_link_definition(line: Str) -> Bool {
  (_, some(rest)) = line.cut(']') else return false
  if not rest.starts_with(": ") { return false }
  target = rest[2..].trim()
  (address, title) = if target.starts_with("<") { target.cut('>') } else { target.cut(' ') }
  address.has('/') and (title else "").trim().bytes is [] | ['"' | '\'' | '(', .., '"' | '\'' | ')']
}

// Its first line runs from `start` to `next`. A tag's `>` may begin one of its later lines.
inline fn end_of_paragraph(text: Str, start: Int, next: Int, after: fn(Int) -> Int) -> Int {
  var from = start, end = next
  loop {
    end = end_of_lines_where(text, end, after, line => classify(line) is :text)
    if markup.end_of_broken_tag(text, from, end) is none { return end }
    (from, end) = (end, after(end))
  }
}

// As in Markdown, it carries on through lines that lack the mark. But it mustn't swallow the start
// of a footer or another quotation, since the rest of that would then be counted.
inline fn end_of_quoted_paragraph(text: Str, from: Int, after: fn(Int) -> Int) -> Int {
  end_of_lines_where(text, from, after, line => classify(line) is :text and not opens_html(line))
}

// If a footer's mark is the first thing after the `>` marks of the line from `start` to `next`,
// returns where the footer ends, or the quotation that it's closed in.
fn end_of_quoted_footer(text: Str, start: Int, next: Int, paragraph_end: Int) -> Int? {
  (_, rest) = unicode.split_prefix_where(text[start..next], c => c == '>' or c.is_space())
  if not rest.starts_with("<") { return none }
  limit = markup.end_of_broken_tag(text, start, paragraph_end) else paragraph_end
  past_quotation(text, start, try markup.end_of_footer(text, next - rest.size, limit))
}

// If the mark that ends at `at` begins on a `>` line, returns where that quotation ends, and
// otherwise `at`.
pub fn past_quoted_line(text: Str, at: Int) -> Int {
  line = (text[..at].cut_last('<').0.find_last('\n') else -1) + 1
  if is_quoted(text[line..next_line(text, line)]) { past_quotation(text, line, at) } else { at }
}

// The same, for any quotation that begins on a line from `first_line` on.
fn past_quotation(text: Str, first_line: Int, at: Int) -> Int {
  var end = first_line
  while end < at {
    next = next_line(text, end)
    if is_quoted(text[end..next]) {
      end = end_of_quoted_paragraph(text, next, start => next_line(text, start))
    } else {
      end = min(next, at)
    }
  }

  end
}

fn is_quoted(line: Str) -> Bool {
  var rest = line
  while not rest.is_empty() and classify(rest) is :item(size) { rest = after_marker(rest, size) }
  not rest.is_empty() and classify(rest) is :quoted(true)
}

fn opens_html(line: Str) -> Bool {
  line.trim().starts_with("<") and html_openers.any(opener => line.lower_ascii().contains(opener))
}

inline fn end_of_lines_where(
  text: Str,
  from: Int,
  after: fn(Int) -> Int,
  belongs: fn(Str) -> Bool,
) -> Int {
  var at = from
  while at < text.size and text[at] != '\n' {
    next = after(at)
    if not belongs(text[at..next]) { break }
    at = next
  }

  at
}

fn after_line_where(text: Str, from: Int, is_wanted: fn(Str) -> Bool) -> Int? {
  var at = from
  while at < text.size {
    line = line_at(text, at)
    at = next_line(text, at)
    if is_wanted(line) { return at }
  }

  none
}

// Returns the repeats of the line's first character, or nothing if that isn't ASCII.
fn run_of_first(line: Str) -> Str {
  line[..line.bytes.find_where(byte => byte != line[0] or byte >= 0x80) else line.size]
}

fn line_at(text: Str, start: Int) -> Str { text[start..next_line(text, start)].trim() }

pub fn next_line(text: Str, start: Int) -> Int {
  if text[start..].find('\n') is some(size) { start + size + 1 } else { text.size }
}
