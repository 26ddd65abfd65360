// Turns a document into numbered words.
import ./bits
import ./draft_stems { DraftStems }
import ./layout { Layout, Row }
import ./prose
import ./sketches { of_stop }
import ./speller { Speller }
import ./vocabulary { Lesson, NewWord, Vocabulary }
import ./warnings { Unclosed }

// The tokens of this many rows of the layout are listed at a time.
const window_rows = 128

pub type Reader {
  pub readonly unclosed: List<Unclosed> = [],  // In the text that was read last.
  layout: Layout = Layout.new(),
  speller: Speller = Speller.new(),
  starts: List<Size> = [],   // Where each word or stop is. The list has spare room after them.
  sketches: List<u16> = [],  // For each of those.
  unsure: List<u32> = [],
  chosen: List<Size> = [],  // The starts of the words that need their numbers.
}

pub fn Reader.new() -> Reader { Reader {} }

// Passes `add` the numbers of the text's words in order, with a boundary after each sentence.
pub inline fn Reader.read(
  edit self,
  text: Str,
  learn: fn([NewWord], Size) -> Lesson,
  add: fn([u32]),
) {
  @unclosed = prose.lay_out(text, edit @layout)
  for first_row in 0..@layout.rows.size by window_rows {
    count = list_tokens(@layout.rows, first_row, edit @starts, 0)
    @speller.number(text, @layout, @starts[..count], learn, add)
  }
}

// Like `read`, but passes on only the stretches that can bear on the draft's marks, each with a
// boundary after it. Returns how many words and boundaries it skipped.
pub inline fn Reader.read_excerpt(
  edit self,
  text: Str,
  stems: DraftStems,
  learn: fn([NewWord], Size) -> Lesson,
  add: fn([u32]),
) -> Size {
  @unclosed = prose.lay_out(text, edit @layout)

  // The tokens of a sentence that the window doesn't finish are carried over to the next.
  var carried = 0, skipped = 0
  for first_row in 0..@layout.rows.size by window_rows {
    count = list_tokens(@layout.rows, first_row, edit @starts, carried)
    @sketch(text, stems, carried, count, learn)
    skipped += count - carried
    last_stop = @sketches[carried..count].find_last(of_stop) else {
      carried = count
      continue
    }

    finished = carried + last_stop + 1
    @chosen.clear()
    for stretch in stems.stretches(@sketches[..finished]) {
      @chosen.extend(@starts[stretch.start..stretch.end])
      @chosen.push(text.size)  // No word is there, so it gives a boundary.
    }

    @speller.number(text, @layout, @chosen, learn, add)
    skipped -= @chosen.size
    carried = count - finished
    @starts.copy_items(finished, 0, carried)
    @sketches.copy_items(finished, 0, carried)
  }

  skipped
}

// Sketches the tokens from `first` up to `end`.
inline fn Reader.sketch(
  edit self,
  text: Str,
  stems: DraftStems,
  first: Size,
  end: Size,
  learn: fn([NewWord], Size) -> Lesson,
) {
  @sketches.grow_to(end, 0)
  @unsure.grow_to(end - first + bits.room, 0)
  edit sketches = @sketches[first..end]
  count = stems.sketcher.sketch(
    @layout,
    @starts[first..end],
    edit sketches,
    edit @unsure[..end - first + bits.room],
  )

  @chosen.clear()
  for index in @unsure[..count] { @chosen.push(@starts[first + index]) }
  var done = 0
  @speller.number(
    text,
    @layout,
    @chosen,
    learn,
    numbers => for number in numbers {
      sketches[@unsure[done]] = stems.sketcher.of_number(number)
      done += 1
    },
  )
}

// Reads one text by itself.
pub fn numbers_of(text: Str, edit vocabulary: Vocabulary) -> List<u32> {
  var reader = Reader.new(), numbers = List<u32>()
  reader.read(
    text,
    (new_words, known) => vocabulary.learn(new_words, known),
    more => numbers.extend(more),
  )
  numbers
}

// Lists a window's tokens after the `earlier` ones, and returns how many there are in all.
simd fn list_tokens(rows: [Row], first_row: Size, edit starts: List<Size>, earlier: Size) -> Int {
  window = rows[first_row..].first_items(window_rows)
  starts.grow_to(earlier + 64 * window.size + bits.room, 0)
  edit out = starts[..]
  var count = earlier, last_word = if first_row > 0 { rows[first_row - 1].word } else { 0 }
  for index, row in window {
    word_starts = row.word & ~((row.word <<% 1) | (last_word >> 63))
    base = 64 * (first_row + index)
    edit room = out[count..count + bits.room]
    count += bits.list_set<15, Size>(word_starts | row.stop, edit room, bit => base + bit)
    last_word = row.word
  }

  count
}
