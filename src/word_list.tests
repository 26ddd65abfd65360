test "it gives back every number, however large" (parts: List<List<u32>>) {
  var words = WordList.new(), expected: List<u32> = [boundary]
  for part in parts {
    numbers = part + [first_shared_code - 1, first_shared_code, 0xffff, 0x1_0000, boundary]
    var more = WordList.new()
    more.add(numbers)
    words.add(numbers)
    words.append(more)
    expected.extend(numbers + numbers)
  }

  expect List.filled_by(words.size(), position => words.at(position)) == expected
  expect expected.map(number => number == boundary) == words.codes.map(code => code == 0)
}
