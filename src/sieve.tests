import random
import ./word_list { boundary }

// Checks that each recurring stem has all of its uses in one bin, and returns how many were kept.
fn expect_recurring_stems(numbers: [u32], plan: Plan, min_count: Int) -> Int {
  var words = WordList.new()
  words.add(numbers[1..])
  var sieve = Sieve.new(words, plan), bins = List<List<u32>>()
  for pass in 0..plan.pass_count() {
    sieve.fill(u16(pass))
    for job in 0..plan.job_count() {
      var sifter = Sifter.new(sieve, job, min_count)
      while sifter.next_bin < sifter.end_bin {
        sifter.advance()
        bins.push(sifter.starts().list())
      }
    }
  }

  var bin_at = List.filled(numbers.size, -1), uses = Map<List<u32>, List<Int>>()
  for bin, starts in bins {
    expect starts.is_sorted()
    for start in starts {
      expect replace(edit bin_at[start], bin) == -1
      expect not numbers[start..start + plan.stem_size].has(boundary)
    }
  }

  for start in 0..numbers.size - plan.stem_size {
    stem = numbers[start..start + plan.stem_size]
    if not stem.has(boundary) { uses.get_or_insert(stem, []).push(bin_at[start]) }
  }

  for _, found in uses {
    if found.size >= min_count { expect found.all(bin => bin == found[0] and bin >= 0) }
  }

  bins.sum(starts => starts.size)
}

fn random_words(seed: Int, count: Int, vocabulary: Int) -> List<u32> {
  var rng = random.new(seed)
  List.filled_by(count + 2, at => u32(if 0 < at <= count { rng.below(vocabulary) } else { 0 }))
}

type Few = Int where 0 <= it <= 3

test "no use of a recurring stem is dropped" (
  seed: Int,
  size: u8,
  stem_size: StemSize,
  pass_bits: PassBits,
  bin_bits: Few,
  extra: Few,
) {
  plan = Plan { stem_size, pass_bits, bin_bits }
  _ = expect_recurring_stems(random_words(seed, size, 6), plan, 2 + extra)
}

test "a stem is found at the edge of a batch, and with more uses than a tally holds" {
  size = batch_size + each(-3..=3)
  numbers = [boundary].list() + List.filled(size, u32(7)) + [boundary]
  plan = Plan.for_words(size, 3)
  expect expect_recurring_stems(numbers, plan, each(2, 256, 1000)) == size - 2
}

test "most rare stems are dropped, in a text of more than one chunk" {
  set_time_limit(120s)
  var numbers = random_words(1, chunk_size + 100, 5000)
  for start in [5, chunk_size - 1, chunk_size + 50] { numbers[start..start + 3].fill(9) }
  expect expect_recurring_stems(numbers, Plan.for_words(numbers.size, 3), 3) < numbers.size / 10
}
