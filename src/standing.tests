import ./model { Token, spell }

fn left_of(words: [u32], phrases: [List<u32>]) -> List<u32> {
  var list = WordList.new()
  list.add(words[1..])
  Standing.of(phrases).leave_out(edit list)
  List.filled_by(list.size(), position => list.at(position))
}

test "all the words of uses that overlap or nest are left out, and no others" {
  expect left_of(spell("eabcde.abc.ab.cd"), [[1, 2, 3], [2, 3, 4]]) == spell("e....e.....ab.cd")
  expect left_of(spell("abcd.abc"), [[1, 2, 3, 4], [2]]) == spell(".....a.c")
  expect left_of(spell("baaab"), [[1, 1]]) == spell("b...b")
}

test "a use may cross from one core's words to the next" {
  before = "d".repeat(chunk_size - each(0..6))
  expect left_of(spell("{before}abcd"), [[1, 2, 3]]) == spell("{before}...d")
}

// Half of the time, the words have such large numbers that they share one code.
test "it leaves what the model does" (tokens: List<Token>, lines: List<Token>, share_code: Bool) {
  shift = 16 * Int(share_code)
  words = model.between_boundaries(tokens).map(word => word << shift)
  phrases = Set.of(
    lines.split_where(word => word == 0).map(line => line.map(word => u32(word) << shift))
  )
    .into_list()
    .filter(phrase => not phrase.is_empty())
  expect left_of(words, phrases) == model.without_standing(words, phrases)
}
