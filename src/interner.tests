test "it numbers strings as a plain list does" (strings: List<List<u8>>) {
  var interner = Interner.new(), model = List<List<u8>>()
  for string in strings + strings {
    expect interner.find(string).map(number => Int(number)) == model.find(string)
    model.push_unique(string)
    number = interner.intern(string)
    expect model.find(string) == Int(number) and interner.at(number) == string
  }
}

test "strings keep their numbers as the table grows" {
  var interner = Interner.new()
  for _ in 0..2 {
    for number in 0..5000 { expect interner.intern("{number}") == number }
  }
}

test "strings with the same hash are told apart" {
  var interner = Interner.new()
  _ = interner.intern("one")
  expect interner.slots[interner.slot_for("two", hash_of("one"))].number == vacant
}
