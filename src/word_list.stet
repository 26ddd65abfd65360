// A long list of numbered words, in two bytes each.

// Stands between sentences, in place of a word. It also begins and ends every list of words.
pub const boundary: u32 = 0

// A number below this is its own code. The rest share the codes from here up. Words are numbered as
// they first come, so those are mostly rare ones.
pub const first_shared_code = 0xfc00

// A use of a word whose code is shared.
data WideWord { position: Size, number: u32 }

pub type WordList {
  pub readonly codes: List<u16> = [0],  // Two uses of one word have the same code.
  pub readonly longest_part: Size = 0,  // No sentence is longer than this.
  part_start: Size = 1,
  wide: List<WideWord> = [],  // In order of position.
}

pub fn WordList.new() -> WordList { WordList {} }

pub fn WordList.size(self) -> Size { @codes.size }

pub inline fn WordList.at(self, position: Int) -> u32 {
  code = @codes[position]
  if code < first_shared_code { code } else { @wide_number_at(position) }
}

// The words so far have to end with a boundary.
pub fn WordList.start_part(edit self) { @part_start = @codes.size }

pub simd fn WordList.add(edit self, numbers: [u32]) {
  start = @codes.size
  var largest = boundary
  for number in numbers {
    @codes.push(code_of(number))
    largest = max(largest, number)
  }

  @longest_part = max(@longest_part, @codes.size - @part_start)
  if largest < first_shared_code { return }
  for index, number in numbers {
    if number >= first_shared_code { @wide.push(WideWord { position: start + index, number }) }
  }
}

// The boundary that ends this list stands for the one that begins the other.
pub fn WordList.append(edit self, other: WordList) {
  shift = @codes.size - 1
  @codes.extend(other.codes[1..])
  for word in other.wide {
    @wide.push(WideWord { ..word, position: shift + word.position })
  }

  @longest_part = max(@longest_part, other.longest_part)
}

// Makes room for this many in all.
pub fn WordList.reserve(edit self, size: Size) { @codes.reserve_exact(size - @codes.size) }

fn WordList.wide_number_at(self, position: Int) -> u32 {
  @wide[@wide.partition_point(word => word.position < position)].number
}

inline fn code_of(number: u32) -> u16 {
  if number < first_shared_code { u16(number) } else { u16.wrap(number) | first_shared_code }
}
