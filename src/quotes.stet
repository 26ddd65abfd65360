// Follows the quotation marks through one block. A quotation that isn't closed runs to the block's
// end, as each paragraph of a long one does by custom.
import unicode
import ./chars
import ./markup
import ./words { Word, is_letter_or_digit }

// An apostrophe that begins one of these may stand for missing letters.
const elisions: List<Text> = ["bout", "cause", "em", "n", "til", "till", "tis", "twas"]

// Code can part these from their words.
const contraction_ends: List<Text> = ["d", "ll", "m", "re", "s", "t", "ve"]

// An apostrophe that ends one of these may stand for a missing letter.
const clipped_words: List<Text> = ["o", "ol"]

const leading_punctuation = ascii_set("*_~([\\")

const emoji: List<Int> = unicode.property_ranges("Emoji") else panic("Unicode has that property")

const emoji_parts: List<Int> =
  unicode.property_ranges("Emoji_Component") else panic("Unicode has that property")

type Kind = single | double

// Inside a quotation, only marks of its own kind matter.
pub type Quotes {
  pub readonly opened_at: Int = 0,  // Where the latest quotation's outermost mark is.
  kind: Kind = :double,
  openers: List<Char> = [],  // The mark of each quotation that's open, from the outermost in.
  doubts: Size = 0,  // How many inner quotations were closed by what may be an apostrophe.
  search: Search = Search {},  // The latest search for a closing mark.
  later_closer: Int = -1,  // The latest one that was found past a paragraph's tag.
  last_word: Word? = none,
}

pub fn Quotes.new() -> Quotes { Quotes {} }

pub fn Quotes.is_inside(self) -> Bool { not @openers.is_empty() }

// Takes in a word. Only one that a mark or markup comes right after is needed.
pub inline fn Quotes.see_word(edit self, word: Word) { @last_word = word }

// Takes in the character `c`, which runs from `at` to `end` in the block and isn't part of a word.
pub inline fn Quotes.see(edit self, c: Char, block: Str, at: Int, end: Int) {
  kind = kind_of(c) else return
  if @is_inside() and kind != @kind { return }

  mark = Mark.new(c, kind, block, at, end, @last_word)
  opener = @openers.last() else {
    if mark.may_open() and (not mark.may_begin_word() or @is_closed_later(c, block, end)) {
      (@opened_at, @kind, @doubts) = (at, kind, 0)
      @openers.push(c)
    }

    return
  }

  if mark.may_begin_inner(opener) {
    if not mark.may_begin_word() { @openers.push(c) }
  } else if mark.may_close(opener) {
    is_unsure = mark.may_end_word()
    if @openers.size > 1 {
      @doubts += Int(is_unsure)
    } else if (is_unsure or @doubts > 0) and @is_closed_later(opener, block, end) {
      // Either this is an apostrophe, or one of those was and this ends its inner quotation.
      if not is_unsure { @doubts -= 1 }
      return
    }

    _ = @openers.pop()
  }
}

// Takes in the `<p>` or `</p>` at `at`, and returns true if it leaves a quotation unclosed. One
// whose next mark closes it goes on.
pub fn Quotes.end_paragraph(edit self, block: Str, at: Int) -> Bool {
  opener = @openers.last() else return false
  if @later_closer < at {
    search = search_from(opener, block, at, passes_paragraphs: true)
    if search.found_closer { @later_closer = search.end } else { @openers.clear() }
  }

  not @is_inside()
}

// Says whether a mark that can only be a closing one comes before any other quotation does, in the
// same paragraph.
fn Quotes.is_closed_later(edit self, opener: Char, block: Str, from: Int) -> Bool {
  if @search.end < from {
    @search = search_from(opener, block, from, passes_paragraphs: false)
  }

  @search.found_closer
}

// `end` is where the search stopped. One that began anywhere before that would give the same.
data Search { end: Int = -1, found_closer: Bool = false }

// The marks in code, tags and addresses aren't prose.
fn search_from(opener: Char, block: Str, from: Int, passes_paragraphs: Bool) -> Search {
  var at = from, last_word: Word? = none
  while chars.char_at(block, at) is some((c, size)) {
    if words.word_at(block, at) is some(word) {
      last_word = word
      at = markup.end_of_url(block, at, word.end) else word.reach
      continue
    }

    if kind_of(c) is some(kind) and kind == kind_of(opener) {
      mark = Mark.new(c, kind, block, at, at + size, last_word)
      if mark.may_begin_another(opener) { break }
      if mark.may_close(opener) and not mark.may_end_word() {
        return Search { end: at, found_closer: true }
      }
    }

    skipped = markup.markup_at(block, at, block.size)
    if skipped?.is_paragraph_tag == true and not passes_paragraphs { break }
    at = skipped?.end else (at + size)
  }

  Search { end: at }
}

fn kind_of(c: Char) -> Kind? {
  match c {
    '"' | '“' | '”' | '„' | '\u{201f}' | '\u{ff02}' | '«' | '»' | '「' | '」' | '『' | '』' =>
      :double
    '\'' | '‘' | '’' | '‚' | '‹' | '›' => :single
    else => none
  }
}

// The usual closing mark for each opening one, where the two differ.
table partner_of(opener: Char) -> Char? {
  '“' or '\u{201f}' => '”'
  '„'               => '“'
  '‚'               => '‘'
  '«'               => '»'
  '»'               => '«'
  '‹'               => '›'
  '›'               => '‹'
  else              => none
}

// A quotation mark or an apostrophe. Languages disagree on which way a mark faces, so it's mostly
// judged by what's on each side of it.
type Mark { c: Char, kind: Kind, word: Str, before: Char, next: Char, after: Str }

// Styling doesn't part a mark from a word on either side. `word` is the one that ends at it, if
// any.
inline fn Mark.new(c: Char, kind: Kind, block: Str, at: Int, end: Int, last_word: Word?) -> Mark {
  (word, earlier) = match last_word {
    some(last) if last.reach == at => (block[last.start..last.end], block[..last.end])
    else => ("", block[..at])
  }

  unstyled = past_styling(block[end..])
  after = if is_letter_or_digit(first_char(unstyled)) { unstyled } else { block[end..] }
  before = or_space(chars.last_char(without_lead_in(earlier)))
  Mark { c, kind, word, before, next: first_char(after), after }
}

fn Mark.only_opens(self) -> Bool { @c is '„' | '「' | '『' }

// What picks an emoji's style is an accent to Unicode.
fn Mark.is_after_word(self) -> Bool {
  words.is_alphanumeric_or_accent(@before) and not is_emoji(@before)
}

fn Mark.may_open(self) -> Bool {
  match @kind {
    :double => {
      if @only_opens() or @c == '«' or @before.is_space() { return true }
      if @before.is_digit() { return false }  // It means inches or seconds.
      is_letter_or_digit(@next) or not (@next.is_space() or @is_after_word())
    }
    :single => {
      if @c == '’' or @next.is_space() { return false }
      if @before.is_space() { return true }
      if is_emoji(@before) {
        return @leads_into_text() and not contraction_ends.has(@next_key())
      }

      @before is '-' | '–' | '—' | ':' | '>' | '|' | '/' | '…'
        and (@next is not ('.' | ',' | ';' | ':' | '!' | '?' | ')') or @leads_into_text())
    }
  }
}

// `opener` is the mark of the quotation that it's in.
fn Mark.may_begin_inner(self, opener: Char) -> Bool {
  is_before_word = is_letter_or_digit(first_char(@after.trim_start_chars(leading_punctuation)))
  if @c == partner_of(opener) { return @before.is_space() and is_before_word }
  if @only_opens() or @c == '«' { return true }
  if @c is '’' | '」' | '』' or not @leads_into_text() { return false }

  // A dash is as likely to come after a closing mark, unless the mark's shape says otherwise.
  faces_forward = @c is '“' | '‘'
  is_apart = @before.is_space() or @before == opener
  if first_char(past_styling(@after)) is '-' | '–' | '—' { return is_apart and faces_forward }
  is_apart
    or (is_before_word and @before is '–' | '—' | '>')
    or (faces_forward and not @is_after_word() and @before is not '.' | ',' | '!' | '?')
}

// Says whether it may begin a quotation, inside that of `opener` or after it.
fn Mark.may_begin_another(self, opener: Char) -> Bool {
  if @kind == :double {
    return @may_begin_inner(opener) or (@before == '>' and @leads_into_text())
  }

  if @c == '’' or (not @before.is_space() and contraction_ends.has(@next_key())) { return false }
  (@may_open() and (@before.is_space() or @leads_into_text()))
    or @may_begin_inner(opener)
    or is_letter_or_digit(@next)
}

// What follows a closing mark is a blank or the end of a line, after any punctuation.
fn Mark.leads_into_text(self) -> Bool {
  var rest = past_styling(@after)
  if begins_with_periods(rest) { return true }
  while chars.char_at(rest, 0) is some((c, size)) and is_trailing_punctuation(c) {
    rest = past_styling(rest[size..])
  }

  not (first_char(rest).is_space() or ["</", "<br", "[^"].any(end => rest.starts_with(end)))
}

fn is_trailing_punctuation(c: Char) -> Bool {
  c is '~' | '=' | ')' | ']' | '|' | '.' | ',' | ';' | ':' | '!' | '?'
}

// As an ellipsis may be typed, with or without spaces.
fn begins_with_periods(text: Str) -> Bool {
  some(('.', size)) = chars.char_at(text, 0) else return false
  first_char(text[size..].trim_prefix(" ")) == '.'
}

// A straight mark after a number means inches or feet, unless the quotation's own are straight.
fn Mark.may_close(self, opener: Char) -> Bool {
  is_after_number = @before.is_digit() or @before is '¼'..='¾' | '⅐'..='⅞'
  if is_after_number and is_straight(@c) and not is_straight(opener) { return false }
  @kind == :double or not is_letter_or_digit(@next)
}

fn is_straight(c: Char) -> Bool { c is '"' | '\'' }

fn Mark.may_begin_word(self) -> Bool { @c is '\'' | '‘' and is_elision(@next_key()) }

fn Mark.next_key(self) -> Text { words.key(@after[..words.word_at(@after, 0)?.end else 0]) }

// As in the dogs' dinner, nothin' much, 6' tall, good ol' Tom and a jack-o' lantern.
fn Mark.may_end_word(self) -> Bool {
  if @c is not '\'' | '’' { return false }
  if @before is 's' | 'S' | 'n' or @before.is_digit() { return true }
  clipped_words.any(clipped => "-{words.key(@word)}".ends_with("-{clipped}"))
}

// As in 'tis, '09, the '90s or '90's, a '90s-era film and the '09-10 season.
fn is_elision(key: Str) -> Bool {
  if key.bytes is not ['0'..='9', '0'..='9', ..] {
    return elisions.has(key) or contraction_ends.has(key)
  }

  key.bytes[2..] is [] | ['s'] | ['\'', 's'] | ['s', '-', ..] | ['-', '0'..='9', '0'..='9']
}

// Takes off any emphasis, highlight or opening bracket at the text's end.
fn without_lead_in(text: Str) -> Str {
  var rest = text.trim_end_chars(leading_punctuation)
  while rest.strip_suffix("==") is some(more) { rest = more.trim_end_chars(leading_punctuation) }
  rest
}

// Unicode counts the digits and a few other ASCII characters among the emoji.
fn is_emoji(c: Char) -> Bool {
  c.utf8_size() > 1 and (chars.is_in(c, emoji) or chars.is_in(c, emoji_parts))
}

fn past_styling(text: Str) -> Str { text[markup.styling_at(text, 0).end..] }

fn first_char(text: Str) -> Char { or_space(chars.char_at(text, 0).map(((c, _)) => c)) }

// Each end of the text acts as a space, and so does a byte-order mark.
fn or_space(c: Char?) -> Char {
  if c == '\u{feff}' { ' ' } else { c else ' ' }
}
