// Turns a document into numbered words. A reader remembers the spellings that it has met, so it
// only has to ask the vocabulary about new ones.
import ./bits
import ./interner { Interner }
import ./layout { Layout, Row }
import ./prose
import ./spellings { Spelling, SpellingTable, max_spelling_bytes, no_spelling, spelling_at }
import ./vocabulary { Lesson, NewWord, Vocabulary }
import ./words

// Words are looked up for this many rows of the layout at a time.
const window_rows = 64
const window_bytes = 64 * window_rows

pub type Reader {
  layout: Layout = Layout.new(),
  table: SpellingTable = SpellingTable.new(),
  others: Interner = Interner.new(),  // The spellings that the table has no place for.
  other_numbers: List<u32> = [],
  window: Window = Window {},
}

pub fn Reader.new() -> Reader { Reader {} }

// A token is a word or a stop. Its start is its offset in the window.
type Window {
  starts: [u32; window_bytes + bits.room] = [0; window_bytes + bits.room],
  // A bit for each byte outside a word.
  gaps: [u8; 8 * window_rows + 8] = [0; 8 * window_rows + 8],
  spellings: [Spelling; window_bytes] = [no_spelling; window_bytes],
  numbers: [u32; window_bytes] = [0; window_bytes],
  missed: [u32; window_bytes] = [0; window_bytes],  // The tokens whose numbers are still unknown.
}

// Passes `add` the numbers of the text's words in order, with a boundary after each sentence.
pub inline fn Reader.read(
  edit self,
  text: Str,
  learn: fn([NewWord], Size) -> Lesson,
  add: fn([u32]),
) {
  prose.lay_out(text, edit @layout)
  for first_row in 0..@layout.rows.size by window_rows {
    base = 64 * first_row
    count = @window.find_tokens(@layout.rows, first_row)
    missed = @window.look_up(count, @layout.folded[base..], @table)
    unknown = @search(base, missed)
    if unknown > 0 {
      @take_lesson(base, unknown, learn(@new_words(text, base, unknown), @table.size()))
    }

    add(@window.numbers[..count])
  }
}

// Reads one text by itself.
pub fn numbers_of(text: Str, edit vocabulary: Vocabulary) -> List<u32> {
  var reader = Reader.new(), numbers = List<u32>()
  reader.read(
    text,
    (new_words, known) => vocabulary.learn(new_words, known),
    more => numbers.extend(more),
  )
  numbers
}

// Returns how many tokens start in the window.
simd fn Window.find_tokens(edit self, rows: [Row], first_row: Size) -> Int {
  var count = 0, last_word = if first_row > 0 { rows[first_row - 1].word } else { 0 }
  for index, row in rows[first_row..].first_items(window_rows) {
    word_starts = row.word & ~((row.word <<% 1) | (last_word >> 63))
    count += bits.write_positions<15>(
      word_starts | row.stop,
      u32(64 * index),
      edit @starts[count..count + bits.room],
    )
    @gaps.store_le64(8 * index, ~row.word)
    last_word = row.word
  }

  // The last word may reach into the next window.
  @gaps.store_le64(8 * window_rows, ~(rows.get(first_row + window_rows)?.word else 0))
  count
}

// Numbers the tokens that are in their home slots, and returns how many weren't.
simd fn Window.look_up(edit self, count: Size, folded: [u8], table: SpellingTable) -> Int {
  starts = @starts[..count]
  table.guess(
    count,
    index => spelling_at(folded, starts[index], short_size_at(@gaps, starts[index])),
    edit @spellings[..count],
    edit @numbers[..count],
    edit @missed[..count],
  )
}

// This is exact up to 56 bytes, and more than that for a longer word.
inline fn short_size_at(gaps: [u8], start: u32) -> Int {
  (gaps.load_le64(start / 8) >> (start % 8)).trailing_zeros()
}

// Numbers the missed tokens that the reader knows, and returns how many are left.
simd fn Reader.search(edit self, base: Size, missed: Size) -> Int {
  var left = 0
  for at in 0..missed {
    index = @window.missed[at]
    spelling = @window.spellings[index]
    found = (if spelling.low != 0 { @table.find(spelling) } else { none })
      else @others.find(@folded_word(base, index)).map(other => @other_numbers[other])
    if found is some(number) {
      @window.numbers[index] = number
    } else {
      @window.missed[left] = index
      left += 1
    }
  }

  left
}

inline fn Reader.folded_word(self, base: Size, index: u32) -> [u8] {
  start = base + @window.starts[index]
  @layout.folded[start..@layout.end_of_word(start)]
}

fn Reader.new_words(self, text: Str, base: Size, unknown: Size) -> List<NewWord> {
  @window.missed[..unknown].map(index => {
    start = base + @window.starts[index]
    spelling = @window.spellings[index]
    NewWord {
      key: words.key(text[start..@layout.end_of_word(start)]),
      spelling: if spelling.low != 0 { spelling } else { no_spelling },
    }
  })
}

fn Reader.take_lesson(edit self, base: Size, unknown: Size, lesson: Lesson) {
  for spelling in lesson.spellings { @table.add(spelling) }
  for at in 0..unknown {
    index = @window.missed[at]
    @window.numbers[index] = lesson.numbers[at]
    if @table.find(@window.spellings[index]) is not none { continue }
    start = base + @window.starts[index]
    if @others.intern(@layout.folded[start..@layout.end_of_word(start)]) == @other_numbers.size {
      @other_numbers.push(lesson.numbers[at])
    }
  }
}
