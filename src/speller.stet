// Finds the numbers of a document's words. A speller remembers the spellings that it has met, so it
// only has to ask the vocabulary about new ones.
import ./interner { Interner }
import ./layout { Layout }
import ./spellings { Spelling, SpellingTable, no_spelling, spelling_at }
import ./vocabulary { Lesson, NewWord }
import ./words

// Words are looked up this many at a time.
const group_size = 512

pub type Speller {
  table: SpellingTable = SpellingTable.new(),
  others: Interner = Interner.new(),  // The spellings that the table has no place for.
  other_numbers: List<u32> = [],
  wanted: [Spelling; group_size] = [no_spelling; group_size],
  numbers: [u32; group_size] = [0; group_size],
  missed: [u32; group_size] = [0; group_size],  // The indexes of those that have no number yet.
}

pub fn Speller.new() -> Speller { Speller {} }

// Passes `add` the number of the word at each of `starts`, in order, or a boundary if there's none.
pub inline fn Speller.number(
  edit self,
  text: Str,
  layout: Layout,
  starts: [Size],
  learn: fn([NewWord], Size) -> Lesson,
  add: fn([u32]),
) {
  for group in starts.chunks(group_size) {
    unknown = @search(layout, group, @guess(layout, group))
    if unknown > 0 {
      lesson = learn(@new_words(text, layout, group, unknown), @table.size())
      @take_lesson(layout, group, lesson)
    }

    add(@numbers[..group.size])
  }
}

// Numbers the words that are in their home slots, and returns how many weren't.
simd fn Speller.guess(edit self, layout: Layout, starts: [Size]) -> Int {
  (folded, gaps, count) = (layout.folded[..], layout.gaps[..], starts.size)
  @table.guess(
    count,
    index => spelling_at(folded, gaps, starts[index]),
    edit @wanted[..count],
    edit @numbers[..count],
    edit @missed[..count],
  )
}

// Numbers the missed words that the speller knows, and returns how many are left.
simd fn Speller.search(edit self, layout: Layout, starts: [Size], missed: Size) -> Int {
  var left = 0
  for at in 0..missed {
    index = @missed[at]
    found = (if @wanted[index].is_whole() { @table.find(@wanted[index]) } else { none })
      else @others.find(layout.folded_word(starts[index])).map(other => @other_numbers[other])
    if found is some(number) {
      @numbers[index] = number
    } else {
      @missed[left] = index
      left += 1
    }
  }

  left
}

fn Speller.new_words(
  self,
  text: Str,
  layout: Layout,
  starts: [Size],
  unknown: Size,
) -> List<NewWord> {
  @missed[..unknown].map(index => NewWord {
    key: words.key(text[starts[index]..layout.end_of_word(starts[index])]),
    spelling: if @wanted[index].is_whole() { @wanted[index] } else { no_spelling },
  })
}

fn Speller.take_lesson(edit self, layout: Layout, starts: [Size], lesson: Lesson) {
  for spelling in lesson.spellings { @table.add(spelling) }
  for at, number in lesson.numbers {
    index = @missed[at]
    @numbers[index] = number
    if @table.find(@wanted[index]) is not none { continue }
    if @others.intern(layout.folded_word(starts[index])) == @other_numbers.size {
      @other_numbers.push(number)
    }
  }
}
