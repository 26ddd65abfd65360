import ./prose
import ./reader

test "a word with an ASCII head has its key's sketch, whatever follows the head" {
  word = "Abcdefghij"[..each(1..=10)] + each("", "\u{301}", "é", "’s", "'s", "ß", "\u{212a}")
  var vocabulary = Vocabulary.new(), laid_out = Layout.new()
  expect reader.numbers_of(word, edit vocabulary) == [1, 0]
  sketcher = Sketcher.new(vocabulary)

  _ = prose.lay_out("{word}. other", edit laid_out)
  var sketches = [u16(7); 3], unsure = [u32(7); 3 + bits.room]
  count = sketcher.sketch(laid_out, [0, word.size, word.size + 2], edit sketches, edit unsure)
  expect sketches[1..] == [of_stop, not_in_draft]
  if word.bytes.first_items(8).is_ascii() {
    expect count == 0 and sketches[0] == sketcher.of_number(1)
  } else {
    expect unsure[..count] == [0]
  }
}
