// Turns a document into numbered words. A reader remembers the spellings that it has met, so it
// only has to ask the vocabulary about new ones.
import ./bits
import ./interner { Interner }
import ./layout { Layout, Row }
import ./prose
import ./spellings { SpellingTable, max_spelling_bytes, spelling_at }
import ./vocabulary { Lesson, NewWord }
import ./words

// Words are looked up for this many rows of the layout at a time.
const window_rows = 64
const window_bytes = 64 * window_rows

pub type Reader {
  layout: Layout = Layout.new(),
  short_words: SpellingTable = SpellingTable.new(),
  long_words: Interner = Interner.new(),
  long_numbers: List<u32> = [],  // For each of the long words.
  told: Size = 0,                // How many spellings the vocabulary has sent.
  window: Window = Window {},
}

pub fn Reader.new() -> Reader { Reader {} }

// A token is a word or a stop. Its start is its offset in the window.
type Window {
  starts: [u32; window_bytes + bits.room] = [0; window_bytes + bits.room],
  // A bit for each byte outside a word.
  gaps: [u8; 8 * window_rows + 8] = [0; 8 * window_rows + 8],
  numbers: [u32; window_bytes] = [0; window_bytes],
  missed: [u32; window_bytes] = [0; window_bytes],  // The tokens whose numbers are still unknown.
}

// Passes `add` the numbers of the text's words in order, with a boundary after each sentence.
pub inline fn Reader.read(
  edit self,
  text: Str,
  learn: fn([NewWord], Size) -> Lesson,
  add: fn([u32]),
) {
  prose.lay_out(text, edit @layout)
  for first_row in 0..@layout.rows.size by window_rows {
    base = 64 * first_row
    count = @window.find_tokens(@layout.rows, first_row)
    missed = @window.look_up(count, @layout.folded[base..], @short_words)
    unknown = @search(base, missed)
    if unknown > 0 {
      @take_lesson(base, unknown, learn(@new_words(text, base, unknown), @told))
    }

    add(@window.numbers[..count])
  }
}

// Returns how many tokens start in the window.
simd fn Window.find_tokens(edit self, rows: [Row], first_row: Size) -> Int {
  var count = 0, last_word = if first_row > 0 { rows[first_row - 1].word } else { 0 }
  for index, row in rows[first_row..].first_items(window_rows) {
    word_starts = row.word & ~((row.word <<% 1) | (last_word >> 63))
    count += bits.write_positions(
      word_starts | row.stop,
      u32(64 * index),
      edit @starts[count..count + bits.room],
    )
    @gaps.store_le64(8 * index, ~row.word)
    last_word = row.word
  }

  // The last word may reach into the next window.
  @gaps.store_le64(8 * window_rows, ~(rows.get(first_row + window_rows)?.word else 0))
  count
}

// Numbers the tokens that are in their home slots, and returns how many weren't.
simd fn Window.look_up(edit self, count: Size, folded: [u8], table: SpellingTable) -> Int {
  var missed = 0
  for index, start in @starts[..count] {
    (number, is_right) = table.guess(spelling_at(folded, start, @short_size_at(start)))
    @numbers[index] = number
    @missed[missed] = u32(index)
    missed += Int(not is_right)
  }

  missed
}

// This is exact up to 56 bytes, and more than that for a longer word.
inline fn Window.short_size_at(self, start: u32) -> Int {
  (@gaps.load_le64(start / 8) >> (start % 8)).trailing_zeros()
}

// Numbers the missed tokens that the reader knows, and returns how many are left.
simd fn Reader.search(edit self, base: Size, missed: Size) -> Int {
  var left = 0
  for at in 0..missed {
    index = @window.missed[at]
    start = base + @window.starts[index]
    size = @window.short_size_at(@window.starts[index])
    found = if size <= max_spelling_bytes {
      @short_words.find(spelling_at(@layout.folded, start, size))
    } else {
      @long_words.find(@layout.folded[start..@layout.end_of_word(start)])
        .map(word => @long_numbers[word])
    }

    if found is some(number) {
      @window.numbers[index] = number
    } else {
      @window.missed[left] = index
      left += 1
    }
  }

  left
}

fn Reader.new_words(self, text: Str, base: Size, unknown: Size) -> List<NewWord> {
  @window.missed[..unknown].map(index => {
    start = base + @window.starts[index]
    word = text[start..@layout.end_of_word(start)]
    is_short = word.size <= max_spelling_bytes
    NewWord {
      key: words.key(word),
      spelling: if is_short { spelling_at(@layout.folded, start, word.size) } else { none },
    }
  })
}

fn Reader.take_lesson(edit self, base: Size, unknown: Size, lesson: Lesson) {
  for known in lesson.spellings { @short_words.add(known) }
  @told += lesson.spellings.size
  for at, index in @window.missed[..unknown].list() {
    @window.numbers[index] = lesson.numbers[at]
    start = base + @window.starts[index]
    word = @layout.folded[start..@layout.end_of_word(start)]
    if word.size > max_spelling_bytes and @long_words.intern(word) == @long_numbers.size {
      @long_numbers.push(lesson.numbers[at])
    }
  }
}
