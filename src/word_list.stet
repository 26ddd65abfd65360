// A long list of numbered words, in two bytes each.
part proofs/word_list

// Stands between sentences, in place of a word. It also begins and ends every list of words.
pub const boundary: u32 = 0

// A number below this is its own code. The rest share the codes from here up. Words are numbered as
// they first come, so those are mostly rare ones.
pub const first_shared_code = 0xfc00

// A use of a word whose code is shared.
data WideWord { position: Size, number: u32 }

// The positions from `start` up to `end`.
pub data Run { start: u32, end: u32 }

pub spec fn is_in_a_run(runs: [Run], position: Int) -> Bool {
  any run in runs { run.start <= position < run.end }
}

pub type WordList {
  pub readonly codes: List<u16> = [0],  // Two uses of one word have the same code.
  pub readonly longest_part: Size = 0,  // No sentence is longer than this.
  part_start: Size = 1,
  wide: List<WideWord> = [],                                     // In order of position.
  pub readonly numbers: ProofOnly<List<u32>> = proof_only([0]),  // What it stands for.
}
  claim @codes.size == @numbers.size
  claim every position, number in @numbers { @codes[position] == code_of(number) }
  claim lists_wide_words(@wide, @numbers)
  claim @part_start > 0
    and @numbers.get(0) == boundary
    and @numbers.get(@part_start - 1) == boundary
  claim has_no_longer_run(@numbers, @longest_part)

spec fn lists_wide_words(wide: [WideWord], numbers: [u32]) -> Bool {
  (every j in 0..wide.size {
    every i in 0..j { wide[i].position < wide[j].position }
  })
    and (every word in wide {
      word.position > 0 and numbers.get(word.position) == word.number
    })
    and every position, number in numbers {
      number < first_shared_code or any word in wide { word.position == position }
    }
}

pub spec fn has_no_longer_run(numbers: [u32], longest: Int) -> Bool {
  every start in 0..numbers.size - longest { has_boundary(numbers, start, start + longest + 1) }
}

pub spec fn has_boundary(numbers: [u32], start: Int, end: Int) -> Bool {
  any position in start..end { numbers.get(position) == boundary }
}

pub fn WordList.new() -> WordList {
  claim result.numbers == [boundary]

  WordList {}
}

pub fn WordList.size(self) -> Size { @codes.size }

pub inline fn WordList.at(self, position: Int) -> u32 {
  // Words that share a code are still told apart.
  claim @numbers.get(position) == result

  code = @codes[position]
  if code < first_shared_code { code } else { @wide_number_at(position) }
}

pub fn WordList.start_part(edit self) {
  require @ends_with_boundary()
  claim @numbers == old @numbers

  @part_start = @codes.size
}

fn WordList.ends_with_boundary(self) -> Bool { @codes.last() == 0 }

pub simd fn WordList.add(edit self, numbers: [u32]) {
  claim @numbers == old @numbers + numbers

  start = @codes.size
  @numbers = proof_only(@numbers + numbers)
  var largest = boundary
  for number in numbers {
    @codes.push(code_of(number))
    largest = max(largest, number)
  }

  @longest_part = max(@longest_part, @codes.size - @part_start)
  if largest < first_shared_code { return }
  for index, number in numbers {
    if number >= first_shared_code { @wide.push(WideWord { position: start + index, number }) }
  }
}

// The boundary that ends this list stands for the one that begins the other.
pub fn WordList.append(edit self, other: WordList) {
  require @ends_with_boundary()
  claim @numbers == old @numbers + other.numbers[1..]

  shift = @codes.size - 1
  @numbers = proof_only(@numbers + other.numbers[1..])
  @codes.extend(other.codes[1..])
  for index, word in other.wide {
    invariant @wide.size == old @wide.size + index and @wide[..old @wide.size] == old @wide

    @wide.push(WideWord { ..word, position: shift + word.position })
  }

  @longest_part = max(@longest_part, other.longest_part)
  proof joining_keeps_runs(old @numbers, other.numbers, old @longest_part, other.longest_part)
}

// Puts a boundary in place of each word in the runs.
pub fn WordList.erase(edit self, runs: [Run]) {
  claim @numbers.size == old @numbers.size and every position, number in old @numbers {
    @numbers[position] == if is_in_a_run(runs, position) { boundary } else { number }
  }

  @numbers = proof_only(
    range_list(0, @numbers.size).map(position => {
      if is_in_a_run(runs, position) { boundary } else { @numbers[position] }
    })
  )
  for run in runs { @codes[run.start..run.end].fill(code_of(boundary)) }

  codes = @codes[..]
  @wide.retain(word => codes[word.position] != code_of(boundary))
}

// Makes room for this many in all.
pub fn WordList.reserve(edit self, size: Size) { @codes.reserve_exact(size - @codes.size) }

fn WordList.wide_number_at(self, position: Int) -> u32 {
  claim if @numbers.get(position) is some(number) and number >= first_shared_code {
    result == number
  }

  @wide[@wide.partition_point(word => word.position < position)].number
}

pub inline fn code_of(number: u32) -> u16 {
  claim if number < first_shared_code { result == number } else { result >= first_shared_code }

  if number < first_shared_code { u16(number) } else { u16.wrap(number) | first_shared_code }
}
