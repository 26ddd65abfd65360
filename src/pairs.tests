type Small = u32 where it < 4
type Step = intern(Small, Small) | find(Small, Small)

test "it numbers pairs as a plain list does" (steps: List<Step>) {
  var table = PairTable.new(), model = List<Pair>()
  for step in steps {
    match step {
      :intern(phrase, word) => {
        pair = Pair { phrase, word }
        model.push_unique(pair)
        expect model.find(pair) == Int(table.intern(pair))
      }
      :find(phrase, word) => {
        pair = Pair { phrase, word }
        expect table.find(pair).map(number => Int(number)) == model.find(pair)
      }
    }

    expect table.pairs == model
  }
}

test "pairs keep their numbers as the table grows" {
  var table = PairTable.new()
  width = each(100, 7)
  many = List.filled_by(5000, i => Pair { phrase: u32(i / width), word: u32(i % width) })
  for _ in 0..2 {
    for number, pair in many { expect table.intern(pair) == u32(number) }
  }
}

test "a search wraps around from the last slot to the first" {
  colliding = List
    .filled_by(20_000, i => Pair { phrase: 1, word: u32(i) })
    .filter(pair => hash(pair) % initial_slots == initial_slots - 1)
  var table = PairTable.new()
  for pair in colliding[..3] { _ = table.intern(pair) }
  expect table.slots[..2] == [1, 2] and table.find(colliding[2]) == 2
  expect table.find(colliding[3]) is none
}
