// Turns a document into numbered words.
import ./bits
import ./layout { Layout, Row }
import ./prose
import ./speller { Speller }
import ./vocabulary { Lesson, NewWord, Vocabulary }

// The tokens of this many rows of the layout are listed at a time.
const window_rows = 128

pub type Reader {
  layout: Layout = Layout.new(),
  speller: Speller = Speller.new(),
  starts: List<Size> = [],  // Where each word or stop is. The list has spare room after them.
}

pub fn Reader.new() -> Reader { Reader {} }

// Passes `add` the numbers of the text's words in order, with a boundary after each sentence.
pub inline fn Reader.read(
  edit self,
  text: Str,
  learn: fn([NewWord], Size) -> Lesson,
  add: fn([u32]),
) {
  prose.lay_out(text, edit @layout)
  for first_row in 0..@layout.rows.size by window_rows {
    count = list_tokens(@layout.rows, first_row, edit @starts, 0)
    @speller.number(text, @layout, @starts[..count], learn, add)
  }
}

// Reads one text by itself.
pub fn numbers_of(text: Str, edit vocabulary: Vocabulary) -> List<u32> {
  var reader = Reader.new(), numbers = List<u32>()
  reader.read(
    text,
    (new_words, known) => vocabulary.learn(new_words, known),
    more => numbers.extend(more),
  )
  numbers
}

// Lists a window's tokens after the `earlier` ones, and returns how many there are in all.
simd fn list_tokens(rows: [Row], first_row: Size, edit starts: List<Size>, earlier: Size) -> Int {
  window = rows[first_row..].first_items(window_rows)
  starts.grow_to(earlier + 64 * window.size + bits.room, 0)
  edit out = starts[..]
  var count = earlier, last_word = if first_row > 0 { rows[first_row - 1].word } else { 0 }
  for index, row in window {
    word_starts = row.word & ~((row.word <<% 1) | (last_word >> 63))
    base = 64 * (first_row + index)
    edit room = out[count..count + bits.room]
    count += bits.each_set<15>(word_starts | row.stop, (at, bit) => { room[at] = base + bit })
    last_word = row.word
  }

  count
}
