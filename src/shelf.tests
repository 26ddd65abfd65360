import io
import random
import ./word_list { boundary }

fn batch_of(number: Int) -> Delivery<io.Error> {
  var batch = Batch.new()
  batch.start_issue("{number}")
  batch.add([u32(number + 1), boundary])
  :read(batch)
}

// Hands out eight batches, and takes them back in an order that the seed chooses.
fn shelve(seed: Int, failing: [Int]) -> List<u16> {
  var shelf = Shelving<io.Error>.new(8), out = List<Int>(), rng = random.new(seed)
  loop {
    for _ in 0..=rng.below(4) {
      if shelf.next_batch() is some(number) { out.push(number) }
    }

    if out.is_empty() { break }
    number = out.remove(rng.below(out.size))
    failure = io.Error { path: "{number}", reason: :denied }
    shelf.deliver(number, if failing.has(number) { :failed(failure) } else { batch_of(number) })
  }

  match shelf.finish() {
    :read(all) => all.words.codes
    :failed(error) => fail error
  }
}

test "batches are joined in order, however they come back" (seed: Int) {
  expect shelve(seed, []) == [0, 1, 0, 2, 0, 3, 0, 4, 0, 5, 0, 6, 0, 7, 0, 8, 0]
}

test "the earliest batch's failure is the one that counts" (seed: Int) {
  expect shelve(seed, [2, 3, 5]) fails io.Error { path: "2", .. }
}

test "too many words are refused, even if few of them were kept" {
  var shelf = Shelving<io.Error>.new(2), batch = Batch.new()
  batch.count_skipped(max_positions)
  shelf.deliver(0, :read(batch))
  expect shelf.next_batch() is none
  expect shelf.finish() fails TooManyWords {}
}

expect "{TooManyWords {}}" == "the archive has over 4 billion words and sentences"
