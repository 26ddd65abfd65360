// Finds the numbers of a document's words. A speller remembers the spellings that it has met, so it
// only has to ask the vocabulary about new ones.
import ./interner { Interner }
import ./layout { Layout }
import ./spellings { Group, SpellingTable, group_size, no_spelling }
import ./vocabulary { Lesson, NewWord }
import ./words

pub type Speller {
  table: SpellingTable = SpellingTable.new(),
  others: Interner = Interner.new(),  // The spellings that the table has no place for.
  other_numbers: List<u32> = [],
  group: Group = Group {},
}

pub fn Speller.new() -> Speller { Speller {} }

// Passes `add` the number of the word at each of `starts`, in order, or a boundary if there's none.
pub inline fn Speller.number(
  edit self,
  text: Str,
  layout: Layout,
  starts: [Size],
  learn: fn([NewWord], Size) -> Lesson,
  add: fn([u32]),
) {
  for some_starts in starts.chunks(group_size) {
    missed = @table.guess(layout.folded, some_starts, edit @group)
    unknown = @search(layout, some_starts, missed)
    if unknown > 0 {
      lesson = learn(@new_words(text, layout, some_starts, unknown), @table.size())
      @take_lesson(layout, some_starts, lesson)
    }

    add(@group.numbers[..some_starts.size])
  }
}

// Numbers the missed words that the speller knows, and returns how many are left.
simd fn Speller.search(edit self, layout: Layout, starts: [Size], missed: Size) -> Int {
  var left = 0
  for at in 0..missed {
    index = @group.missed[at]
    found = (if @group.spelling(index).is_whole() {
      @table.find(@group.spelling(index))
    } else {
      none
    }) else @others.find(layout.folded_word(starts[index])).map(other => @other_numbers[other])

    if found is some(number) {
      @group.numbers[index] = number
    } else {
      @group.missed[left] = index
      left += 1
    }
  }

  left
}

fn Speller.new_words(
  self,
  text: Str,
  layout: Layout,
  starts: [Size],
  unknown: Size,
) -> List<NewWord> {
  @group.missed[..unknown].map(index => NewWord {
    key: words.key(text[starts[index]..layout.end_of_word(starts[index])]),
    spelling: if @group.spelling(index).is_whole() { @group.spelling(index) } else { no_spelling },
  })
}

fn Speller.take_lesson(edit self, layout: Layout, starts: [Size], lesson: Lesson) {
  for spelling in lesson.spellings { @table.add(spelling) }
  for at, number in lesson.numbers {
    index = @group.missed[at]
    @group.numbers[index] = number
    if @table.find(@group.spelling(index)) is not none { continue }
    if @others.intern(layout.folded_word(starts[index])) == @other_numbers.size {
      @other_numbers.push(number)
    }
  }
}
