// Says where a document's words and stops are, with a bit for each byte.
//
// Most prose is ASCII words, spaces and a little punctuation, which vector code reads 64 bytes at a
// time. That leaves the other bytes flagged as special, for prose.stet to read one by one.
import masks
import ./words

// The zeros after the folded text let a read begin at any byte of any row.
pub const padding = 128

// Stops are checked for abbreviations this many rows at a time.
const rows_per_turn = 128

// The bits for 64 bytes. A stop is never on a word's byte.
pub data Row { word: u64 = 0, stop: u64 = 0, special: u64 = 0, line_break: u64 = 0 }

pub type Layout {
  pub readonly folded: List<u8> = [],  // The text with ASCII in lower case, and then the padding.
  pub readonly rows: List<Row> = [],  // There's a bit for the position after the last byte, too.
  pub has_cut: Bool = false,  // A quotation, code or the like is left out of a block of prose.
}

pub fn Layout.new() -> Layout { Layout {} }

// Replaces the layout with what the text's bytes suggest, apart from its blocks and markup.
pub simd fn Layout.guess(edit self, text: [u8]) {
  @folded.grow_to(text.size + padding, 0)
  @folded.truncate(text.size + padding)
  edit folded = @folded[..text.size]
  for at, byte in text { folded[at] = byte.lower_ascii() }
  @folded[text.size..].fill(0)

  @rows.grow_to(text.size / 64 + 1, Row {})
  @rows.truncate(text.size / 64 + 1)
  classify(@folded, edit @rows)
  @flag_abbreviations(text)
  @has_cut = false
}

// Returns how far the guess can be trusted from `start`, where no word is under way. It leaves out
// a word that touches a special byte, which may be part of it.
pub inline fn Layout.end_of_plain(self, start: Size, limit: Size) -> Int {
  // The guess took this for a joiner, but what it joins to was markup.
  if @is_word(start) and not is_letter_or_digit(@folded[start]) { return start }

  end = @next_set(start, limit, row => row.special)
  if end == limit { return end }

  var row = end / 64, gaps = ~@rows[row].word & ~bits_from(end)
  while gaps == 0 and 64 * row > start {
    row -= 1
    gaps = ~@rows[row].word
  }

  max(64 * row + gaps.bit_width(), start)
}

// Returns the first position from `start` on whose bit is set, or `limit` if that comes first.
pub inline fn Layout.next_set(self, start: Size, limit: Size, bits_of: fn(Row) -> u64) -> Int {
  var row = start / 64, found = bits_of(@rows[row]) & bits_from(start)
  while found == 0 and 64 * (row + 1) < limit {
    row += 1
    found = bits_of(@rows[row])
  }

  min(64 * row + found.trailing_zeros(), limit)
}

// Returns where the line after the one at `start` begins, or the text's size if there's none.
pub inline fn Layout.next_line(self, start: Size) -> Int {
  @next_set(start, @folded.size - padding - 1, row => row.line_break) + 1
}

pub inline fn Layout.end_of_word(self, start: Size) -> Int {
  @next_set(start, 64 * @rows.size, row => ~row.word)
}

pub inline fn Layout.folded_word(self, start: Size) -> [u8] { @folded[start..@end_of_word(start)] }

// Takes 8 bytes of a finished layout's folded text, and returns a mask of those up to the first
// zero. If there's none, it's all ones.
pub inline fn mask_to_zero(bytes: u64) -> u64 {
  zeros = (bytes -% 0x0101_0101_0101_0101) & ~bytes & 0x8080_8080_8080_8080
  zeros ^ (zeros -% 1)
}

inline fn Layout.is_word(self, at: Size) -> Bool { (@rows[at / 64].word >> (at % 64)) & 1 == 1 }

// Removes the words and stops from `start` up to `end`.
pub inline fn Layout.erase(edit self, start: Size, end: Size) {
  @edit_range(start, end, (edit row, range) => {
    row.word &= ~range
    row.stop &= ~range
  })
}

// The folded text gets the word as it's shown, with zeros after it if that's shorter. So its
// spelling and its sketch are those of the same word typed plainly.
pub inline fn Layout.add_word(edit self, start: Size, word: Str) {
  @edit_range(start, start + word.size, (edit row, range) => {
    row.word |= range
    row.stop &= ~range
  })

  if words.may_be_shown_otherwise(word) {
    shown = words.shown(word).lower_ascii()
    edit folded = @folded[start..start + word.size]
    folded.fill(0)
    folded[..shown.size].copy_from(shown)
  }
}

pub inline fn Layout.add_stop(edit self, at: Size) { @rows[at / 64].stop |= u64(1) << (at % 64) }

// Call it after the last change. It keeps only the first stop after each word, and replaces the
// folded bytes outside words with zeros.
pub simd fn Layout.finish(edit self) {
  edit folded = @folded[..]
  var carry = u64(0)
  for index, edit row in @rows {
    edit bytes = folded[64 * index..][..64]
    var kept = [u8(0); 64]
    for k in 0..64 { kept[k] = bytes[k] }
    in_word = row.word
    for k in 0..64 {
      kept[k] = if (in_word >> k) & 1 == 1 { kept[k] } else { 0 }
    }

    for k in 0..64 { bytes[k] = kept[k] }

    // A word's bit carries up through the ones, as far as the next stop.
    (others, word) = (~row.stop, row.word)
    sum = others +% word +% carry
    carry = (word | (others & ~sum)) >> 63
    row.stop &= sum
  }
}

inline fn Layout.edit_range(edit self, start: Size, end: Size, change: fn(edit Row, u64)) {
  var range = bits_from(start)
  for index in start / 64..end / 64 { change(edit @rows[index], replace(edit range, ~u64(0))) }
  change(edit @rows[end / 64], range & ~bits_from(end))
}

inline fn bits_from(at: Size) -> u64 { ~u64(0) <<% (at % 64) }

// Bit k of each mask is about byte k of the row, so a left shift moves a fact on to later bytes.
inline fn classify(folded: [u8], edit rows: [Row]) {
  var next_letters = letters_in(folded[..64]), last_letters = u64(0), last_curly = u64(0)
  for index, edit row in rows {
    bytes = folded[64 * index..][..padding]
    letters = replace(edit next_letters, letters_in(bytes[64..]))
    after_letter = (letters <<% 1) | (last_letters >> 63)

    // A hyphen or an apostrophe between letters joins them. The curly one takes three bytes.
    joiners = masks.bitmask_x64(k => (bytes[k] == '-') | (bytes[k] == '\''))
      & after_letter
      & ((letters >> 1) | (next_letters <<% 63))
    curly = masks.bitmask_x64(
      k => (bytes[k] == 0xe2) & (bytes[k + 1] == 0x80) & (bytes[k + 2] == 0x99)
    )
      & after_letter
      & ((letters >> 3) | (next_letters <<% 61))
    word = letters
      | joiners
      | curly
      | (curly <<% 1)
      | (curly <<% 2)
      | (last_curly >> 62)
      | (last_curly >> 63)

    before_blank = masks.bitmask_x64(k => bytes[k + 1] <= ' ')
    stop = before_blank
      & masks.bitmask_x64(k => (bytes[k] == '.') | (bytes[k] == '?') | (bytes[k] == '!'))
    pauses =
      before_blank & masks.bitmask_x64(k => (bytes[k] == ',') | (bytes[k] -% ':' <= ';' - ':'))

    // A word may go on after the star of its emphasis.
    inner_stars = masks.bitmask_x64(k => bytes[k] == '*') & after_letter & ~before_blank
    spaces =
      masks.bitmask_x64(k => (bytes[k] <= ' ') | (bytes[k] -% '(' <= '*' - '(')) & ~inner_stars

    line_break = masks.bitmask_x64(k => bytes[k] == '\n')
    row = Row { word, stop, special: ~(word | stop | pauses | spaces), line_break }
    (last_letters, last_curly) = (letters, curly)
  }
}

inline fn letters_in(bytes: [u8]) -> u64 {
  require bytes.size == 64

  // An array of 64 bytes is what gets the caller a version for AVX-512, which is twice as fast.
  var folded = [u8(0); 64]
  for k in 0..64 { folded[k] = bytes[k] }
  masks.bitmask_x64(k => is_letter_or_digit(folded[k]))
}

inline fn is_letter_or_digit(folded: u8) -> Bool { (folded -% 'a' < 26) | (folded -% '0' < 10) }

// Makes each stop special if it may be the period of an abbreviation.
inline fn Layout.flag_abbreviations(edit self, text: [u8]) {
  var stops = [0; 2 * rows_per_turn + 1]
  for first_row in 0..@rows.size by rows_per_turn {
    // A row seldom has more than two stops, so writing two whatever it has saves a branch.
    var count = 0
    for index in first_row..min(first_row + rows_per_turn, @rows.size) {
      edit row = @rows[index]
      second = masks.clear_first_set_bit(row.stop)
      stops[count] = 64 * index + row.stop.trailing_zeros()
      stops[count + 1] = 64 * index + second.trailing_zeros()
      count += min(row.stop.count_ones(), 2)
      row.special |= masks.clear_first_set_bit(second)
    }

    for at in stops[..count] {
      if words.may_end_in_abbreviation(text[..at]) { @rows[at / 64].special |= u64(1) << (at % 64) }
    }
  }
}
