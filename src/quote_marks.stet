// Judges one quotation mark or apostrophe. Languages disagree on which way a mark faces, so it's
// mostly judged by what's on each side of it.
//
// The same mark needs different evidence in different places, so there are three questions:
// - Outside a quotation there's nothing to close, so a little is enough for it to open one.
// - Inside one it most likely closes, so it has to be plainly placed to open an inner one.
// - A search ahead for a closing mark gives up at anything that could open a quotation of either
//   sort, since a wrong find would lose her own words up to there.
import unicode
import ./chars { is_letter_or_digit }
import ./styling
import ./words { Word }

// An apostrophe that begins one of these may stand for missing letters.
const elisions: List<Text> = ["bout", "cause", "em", "n", "til", "till", "tis", "twas"]

// Code can part these from their words, as in `ls`'s.
const contraction_ends: List<Text> = ["d", "ll", "m", "re", "s", "t", "ve"]

// An apostrophe that ends one of these may stand for a missing letter.
const clipped_words: List<Text> = ["o", "ol"]

// A closing tag, a line break and a footnote's mark come after text, and don't begin any.
const markup_after_text: List<Text> = ["</", "<br", "[^"]

const emoji: List<Int> = unicode.property_ranges("Emoji") else panic("Unicode has that property")

const emoji_parts: List<Int> =
  unicode.property_ranges("Emoji_Component") else panic("Unicode has that property")

pub type Kind = single | double

pub fn kind_of(c: Char) -> Kind? {
  match c {
    '"' | '“' | '”' | '„' | '\u{201f}' | '\u{ff02}' | '«' | '»' | '「' | '」' | '『' | '』' =>
      :double
    '\'' | '‘' | '’' | '‚' | '‹' | '›' => :single
    else => none
  }
}

// What a mark's shape suggests, in the languages that use it.
type Facing = opening | usually_opening | closing | either

table facing_of(c: Char) -> Facing {
  '„' or '«' or '「' or '『' => :opening
  '“' or '‘'                 => :usually_opening  // They close in German.
  '’' or '」' or '』'        => :closing
  else                       => :either
}

// The usual closing mark for each opening one. Those that only close aren't needed.
table partner_of(opener: Char) -> Char? {
  '“' or '\u{201f}' => '”'
  '„'               => '“'
  '‚'               => '‘'
  '«'               => '»'
  '»'               => '«'
  '‹'               => '›'
  '›'               => '‹'
  else              => none
}

// `word` is the one that ends at the mark, if any. `after` is the rest of the block, and `next` is
// its first character.
pub type Mark { c: Char, kind: Kind, word: Str, before: Char, next: Char, after: Str }

// The mark runs from `at` to `end` in the block. Styling doesn't part it from a word on either
// side.
pub inline fn Mark.new(
  c: Char,
  kind: Kind,
  block: Str,
  at: Int,
  end: Int,
  last_word: Word?,
) -> Mark {
  (word, earlier) = match last_word {
    some(last) if last.reach == at => (block[last.start..last.end], block[..last.end])
    else => ("", block[..at])
  }

  unstyled = styling.past(block[end..])
  after = if is_letter_or_digit(first_char(unstyled)) { unstyled } else { block[end..] }
  before = or_space(chars.last_char(styling.trim_before_mark(earlier)))
  Mark { c, kind, word, before, next: first_char(after), after }
}

// What a mark does where no quotation is open. Only a later mark can settle whether the one in
// 'Till opens a quotation.
pub type OutsideRole = opens | opens_or_apostrophe | nothing

pub fn Mark.role_outside(self) -> OutsideRole {
  is_placed_to_open = if @kind == :double { @opens_double() } else { @opens_single() }
  if not is_placed_to_open { return :nothing }
  if @may_begin_word() { :opens_or_apostrophe } else { :opens }
}

// What a mark does in a quotation of its own kind. Only a later mark can settle whether the one in
// dogs' closes it.
pub type InsideRole = opens_inner | closes | closes_or_apostrophe | nothing

// `opener` is the mark that opened the quotation.
pub fn Mark.role_inside(self, opener: Char) -> InsideRole {
  if @opens_inner(opener) {
    return if @may_begin_word() { :nothing } else { :opens_inner }  // 'get 'em, Tom'
  }

  if not @may_close(opener) { return :nothing }
  if @may_end_word() { :closes_or_apostrophe } else { :closes }
}

// What a mark means to a search for the one that closes a quotation of its kind.
pub type AheadRole = may_open_another | surely_closes | nothing

pub fn Mark.role_ahead(self, opener: Char) -> AheadRole {
  if @kind == :single and (@c == '’' or @ends_contraction()) {
    return @closing_role(opener)  // ’round, `ls`'s
  }

  if @opens_inner(opener) or @may_open_next() { :may_open_another } else { @closing_role(opener) }
}

fn Mark.closing_role(self, opener: Char) -> AheadRole {
  if @may_close(opener) and not @may_end_word() { :surely_closes } else { :nothing }
}

fn Mark.opens_double(self) -> Bool {
  if facing_of(@c) == :opening or @before.is_space() { return true }  // said« no », said " no "
  if @before.is_digit() { return false }  // 12"x5"
  if is_letter_or_digit(@next) { return true }  // said"no"
  not @next.is_space() and not @is_after_word()  // said—"…no", but not sleeve", or so." Then
}

// Most single marks are apostrophes, so one has to be set apart from the word before it.
fn Mark.opens_single(self) -> Bool {
  if @c == '’' or @next.is_space() { return false }  // ’round, a ' b
  if @before.is_space() { return true }              // said 'no'
  if is_emoji(@before) {
    return @leads_into_text() and not @ends_contraction()  // 🌱'No', but not 🌱's
  }

  // said—'no' and said—'...no', but not the stray mark of well—'.
  sets_apart(@before) and (not ends_clause(@next) or @leads_into_text())
}

fn Mark.opens_inner(self, opener: Char) -> Bool {
  if @c == partner_of(opener) {
    return @before.is_space() and @is_before_word()  // “a ”b” c”, but not “a ” b
  }

  facing = facing_of(@c)
  if facing == :opening { return true }                             // 「a「b」c」
  if facing == :closing or not @leads_into_text() { return false }  // "a ", b

  // A dash is as likely to come after a closing mark, unless the mark's shape says otherwise.
  is_apart = @before.is_space() or @before == opener
  if is_dash(first_char(styling.past(@after))) {
    return is_apart and facing == :usually_opening  // “a “—b” c”, but not "a "—b
  }

  if is_apart { return true }                                                // "a "$5" c", ""a" b"
  if is_long_dash_or_tag_end(@before) and @is_before_word() { return true }  // "a—"b" c"

  // “a—“$5” c”, but not “a“b or “a,“b
  facing == :usually_opening and not @is_after_word() and not is_last_in_speech(@before)
}

// Says whether it may open the next quotation, if the one that's being searched is never closed.
fn Mark.may_open_next(self) -> Bool {
  match @kind {
    :double => @before == '>' and @leads_into_text()  // <p>"…no"
    :single => {
      if is_letter_or_digit(@next) { return true }                    // “‘No’”
      @opens_single() and (@before.is_space() or @leads_into_text())  // said:'…no'
    }
  }
}

fn Mark.may_close(self, opener: Char) -> Bool {
  // A straight mark after a number means inches or feet, unless the quotation's own are straight.
  if is_number(@before) and is_straight(@c) and not is_straight(opener) { return false }
  @kind == :double or not is_letter_or_digit(@next)  // "a"b, but not '`ls`'s a'
}

// As in 'tis, '09, the '90s or '90's, a '90s-era film and the '09-10 season.
fn Mark.may_begin_word(self) -> Bool {
  if @c is not '\'' | '‘' { return false }
  key = @next_key()
  if key.bytes is not ['0'..='9', '0'..='9', ..] {
    return elisions.has(key) or contraction_ends.has(key)
  }

  key.bytes[2..] is [] | ['s'] | ['\'', 's'] | ['s', '-', ..] | ['-', '0'..='9', '0'..='9']
}

// As in the dogs' dinner, nothin' much, 6' tall, good ol' Tom and a jack-o' lantern.
fn Mark.may_end_word(self) -> Bool {
  if @c is not '\'' | '’' { return false }
  if @before is 's' | 'S' | 'n' or @before.is_digit() { return true }
  clipped_words.any(clipped => "-{words.key(@word)}".ends_with("-{clipped}"))
}

// As in `ls`'s.
fn Mark.ends_contraction(self) -> Bool {
  not @before.is_space() and contraction_ends.has(@next_key())
}

fn Mark.next_key(self) -> Text { words.key(@after[..words.word_at(@after, 0)?.end else 0]) }

// What picks an emoji's style is an accent to Unicode.
fn Mark.is_after_word(self) -> Bool {
  chars.is_alphanumeric_or_accent(@before) and not is_emoji(@before)
}

fn Mark.is_before_word(self) -> Bool {
  is_letter_or_digit(first_char(styling.trim_after_inner_mark(@after)))
}

// What follows a closing mark is a blank or the end of a line, after any punctuation. So anything
// else is text, such as a word, a sign, an ellipsis or code.
fn Mark.leads_into_text(self) -> Bool {
  var rest = styling.past(@after)
  if begins_with_periods(rest) { return true }
  while chars.char_at(rest, 0) is some((c, size)) and may_trail(c) {
    rest = styling.past(rest[size..])
  }

  not (first_char(rest).is_space() or markup_after_text.any(start => rest.starts_with(start)))
}

// As an ellipsis may be typed, with or without spaces.
fn begins_with_periods(text: Str) -> Bool {
  some(('.', size)) = chars.char_at(text, 0) else return false
  first_char(text[size..].trim_prefix(" ")) == '.'
}

// A quotation may come right after one of these, as in said—'no', said:'no', <p>'No', a table's
// |'No'|, yes/'no' and well…'no'.
fn sets_apart(c: Char) -> Bool { is_dash(c) or c is ':' | '>' | '|' | '/' | '…' }

// These come right after a closing mark, as in 'no'. or ('no').
fn ends_clause(c: Char) -> Bool { c is '.' | ',' | ';' | ':' | '!' | '?' | ')' }

// So may the end of a table's cell, or of styling.
fn may_trail(c: Char) -> Bool { ends_clause(c) or c == '|' or styling.may_trail_mark(c) }

// These come right before a closing mark, as in “No,” and “No!”.
fn is_last_in_speech(c: Char) -> Bool { c is '.' | ',' | '!' | '?' }

fn is_dash(c: Char) -> Bool { c is '-' | '–' | '—' }

fn is_long_dash_or_tag_end(c: Char) -> Bool { c is '–' | '—' | '>' }

// A digit, or a fraction such as ½ or ⅝.
fn is_number(c: Char) -> Bool { c.is_digit() or c is '¼'..='¾' | '⅐'..='⅞' }

fn is_straight(c: Char) -> Bool { c is '"' | '\'' }

// Unicode counts the digits and a few other ASCII characters among the emoji.
fn is_emoji(c: Char) -> Bool {
  c.utf8_size() > 1 and (chars.is_in(c, emoji) or chars.is_in(c, emoji_parts))
}

fn first_char(text: Str) -> Char { or_space(chars.char_at(text, 0).map(((c, _)) => c)) }

// Each end of the text acts as a space, and so does a byte-order mark.
fn or_space(c: Char?) -> Char {
  if c == '\u{feff}' { ' ' } else { c else ' ' }
}
