// Terms and lemmas for the proof that sifting a bin keeps every use of each stem that recurs.
part of sieve

spec fn Sieve.keys(self) -> [Int] { keys_of(@words.codes, @plan, @pass) }

spec fn Sieve.all_records(self, bin: Int) -> [u32] { bin_records(@keys(), bin, 0, @chunk_count) }

// The first chunk of a stripe, or the end of the chunks.
spec fn stripe_start(index: Int, stripe_chunks: Int, chunk_count: Int) -> Int {
  min(index * stripe_chunks, chunk_count)
}

// The stripe and its part of the records have every bin's records for those chunks.
spec fn Stripe.is_filled(
  self,
  records: [u32],
  keys: [Int],
  bin_count: Int,
  first: Int,
  end: Int,
) -> Bool {
  opaque

  @sizes.size == bin_count
    and is_tidy(records, @sizes, @spills, @room)
    and every bin in 0..bin_count {
      dealt_to(records, @sizes, @spills, @room, bin) == bin_records(keys, bin, first, end)
    }
}

spec fn share_of(records: [u32], index: Int, size: Int) -> [u32] {
  if 0 <= index * size <= index * size + size <= records.size {
    records[index * size..index * size + size]
  } else {
    []
  }
}

spec fn joined(parts: [[u32]], count: Int) -> [u32] {
  if 0 < count <= parts.size { joined(parts, count - 1) + parts[count - 1] } else { [] }
}

spec fn count_print(records: [u32], print: Int) -> Int {
  records.count(record => record >> offset_bits == print)
}

spec fn are_tallied(tallies: Tallies, before: Tallies, records: [u32]) -> Bool {
  every print in 0..1 << print_bits {
    tallies[print] == min(before[print] + count_print(records, print), 255)
  }
}

spec fn is_common(tallies: [u8], min_count: Int, print: Int) -> Bool {
  (tallies.get(print) else 0) >= min_count
}

spec fn common_records(records: [u32], tallies: [u8], min_count: Int) -> [u32] {
  records.filter(record => is_common(tallies, min_count, record >> offset_bits))
}

// The positions that some records stand for.
spec fn positions_of(records: [u32]) -> [u32] {
  last = records.last() else return []
  earlier = records[..records.size - 1]
  position = earlier.count_of(end_of_chunk) * chunk_size + last % (1 << offset_bits)
  positions_of(earlier) + if last == end_of_chunk { [] } else { [u32(position % (1 << 32))] }
}

spec fn is_kept(keys: [Int], bin: Int, tallies: [u8], min_count: Int, position: Int) -> Bool {
  is_in_bin(keys, position, bin)
    and is_common(tallies, min_count, keys[position] % (1 << print_bits))
}

// The positions are in order, and are just those below `end` that are kept.
spec fn lists_kept(
  starts: [u32],
  keys: [Int],
  bin: Int,
  tallies: [u8],
  min_count: Int,
  end: Int,
) -> Bool {
  is_rising(starts)
    and (every start in starts {
      start < end and is_kept(keys, bin, tallies, min_count, start)
    })
    and every position in 0..end {
      if is_kept(keys, bin, tallies, min_count, position) {
        any start in starts { start == position }
      }
    }
}

spec fn count_key(keys: [Int], key: Int, end: Int) -> Int {
  if end <= 0 {
    0
  } else {
    count_key(keys, key, end - 1) + Int(keys.get(end - 1) == key)
  }
}

// The positions are in order and in the bin. They have all of a key's or none, and all if it
// recurs.
spec fn is_sifted(starts: [u32], keys: [Int], bin: Int, min_count: Int) -> Bool {
  is_rising(starts)
    and (every start in starts { is_in_bin(keys, start, bin) })
    and every position, key in keys {
      if is_in_bin(keys, position, bin)
          and (count_key(keys, key, keys.size) >= min_count
            or any start in starts { keys[start] == key }) {
        any start in starts { start == position }
      }
    }
}

proof fn records_join(keys: [Int], bin: Int, middle: Int, end: Int) {
  require 0 <= middle <= end
  claim bin_records(keys, bin, 0, end)
    == bin_records(keys, bin, 0, middle) + bin_records(keys, bin, middle, end)

  if middle < end { records_join(keys, bin, middle, end - 1) }
}

// After whole chunks and `size` more positions, the common records stand for the kept positions.
proof fn records_are_positions(
  keys: [Int],
  bin: Int,
  tallies: [u8],
  min_count: Int,
  chunk: Int,
  size: Int,
) {
  require chunk >= 0, 0 <= size <= chunk_size, keys.size <= 1 << 32
  require is_common(tallies, min_count, end_of_chunk >> offset_bits)
  decreases (chunk, size)

  spec kept = common_records(
    bin_records(keys, bin, 0, chunk) + chunk_records(keys, bin, chunk, size),
    tallies,
    min_count,
  )
  claim kept.count_of(end_of_chunk) == chunk
  claim lists_kept(positions_of(kept), keys, bin, tallies, min_count, chunk * chunk_size + size)

  if size > 0 {
    records_are_positions(keys, bin, tallies, min_count, chunk, size - 1)
    earlier = bin_records(keys, bin, 0, chunk) + chunk_records(keys, bin, chunk, size - 1)
    position = chunk * chunk_size + size - 1
    if is_in_bin(keys, position, bin) {
      record = record_of(keys[position], size - 1)
      prove bin_records(keys, bin, 0, chunk) + chunk_records(keys, bin, chunk, size)
        == earlier + [record]
      one_more_record(earlier, record, tallies, min_count)
      prove positions_of(kept)
        == positions_of(common_records(earlier, tallies, min_count))
          + if is_kept(keys, bin, tallies, min_count, position) { [u32(position)] } else { [] }
    }
  } else if chunk > 0 {
    records_are_positions(keys, bin, tallies, min_count, chunk - 1, chunk_size)
    earlier = bin_records(keys, bin, 0, chunk - 1) + chunk_records(keys, bin, chunk - 1, chunk_size)
    prove bin_records(keys, bin, 0, chunk) + chunk_records(keys, bin, chunk, size)
      == earlier + [end_of_chunk]
  }
}

proof fn one_more_record(records: [u32], record: u32, tallies: [u8], min_count: Int) {
  spec (before, after) = (
    common_records(records, tallies, min_count),
    common_records(records + [record], tallies, min_count),
  )
  spec stays = is_common(tallies, min_count, record >> offset_bits)
  spec position = before.count_of(end_of_chunk) * chunk_size + record % (1 << offset_bits)
  claim after.count_of(end_of_chunk)
    == before.count_of(end_of_chunk) + Int(stays and record == end_of_chunk)
  claim positions_of(after)
    == positions_of(before)
      + if stays and record != end_of_chunk { [u32(position % (1 << 32))] } else { [] }
}

// Each position that has the key has a record with its print.
proof fn print_is_as_common(keys: [Int], key: Int, chunk: Int, size: Int) {
  require key >= 0, chunk >= 0, 0 <= size <= chunk_size
  decreases (chunk, size)

  spec (bin, print) = (key / (1 << print_bits), key % (1 << print_bits))
  claim count_key(keys, key, chunk * chunk_size + size)
    <= count_print(bin_records(keys, bin, 0, chunk), print)
      + count_print(chunk_records(keys, bin, chunk, size), print)

  if size > 0 {
    print_is_as_common(keys, key, chunk, size - 1)
  } else if chunk > 0 {
    print_is_as_common(keys, key, chunk - 1, chunk_size)
  }
}

proof fn count_key_grows(keys: [Int], key: Int, from: Int, end: Int) {
  require 0 <= from <= end
  claim count_key(keys, key, from) <= count_key(keys, key, end)

  if from < end { count_key_grows(keys, key, from, end - 1) }
}

proof fn kept_are_sifted(keys: [Int], bin: Int, tallies: [u8], min_count: u8, chunk_count: Int) {
  spec records = bin_records(keys, bin, 0, chunk_count)

  require keys.size <= chunk_count * chunk_size,
    keys.size <= 1 << 32,
    tallies.size == 1 << print_bits
  require tallies[end_of_chunk >> offset_bits] == 255
  require every print, tally in tallies { tally >= min(count_print(records, print), 255) }

  claim is_sifted(positions_of(common_records(records, tallies, min_count)), keys, bin, min_count)

  records_are_positions(keys, bin, tallies, min_count, chunk_count, 0)
  prove every position, key in keys {
    if is_in_bin(keys, position, bin) and count_key(keys, key, keys.size) >= min_count {
      is_kept(keys, bin, tallies, min_count, position)
    }
  } by {
    print_is_as_common(keys, key, chunk_count, 0)
    count_key_grows(keys, key, keys.size, chunk_count * chunk_size)
  }
}

// A position has a key just when it has a whole stem and this is its pass.
proof fn key_is_home(words: WordList, plan: Plan, pass: u16, position: Int) {
  require pass < plan.pass_count(), 0 <= position < words.codes.size

  spec key = key_at(words.codes, plan, pass, position)
  claim (key >= 0)
    == (is_use(words.numbers, position, plan.stem_size, position)
      and home_of(words, plan, position).0 == pass)
  claim key < 0 or key / (1 << print_bits) == home_of(words, plan, position).1

  (first, middle, last) = stem_at(words.codes, plan, position)
  picks_by_top_bits(rough_hash(first, middle, last), plan.pass_bits, pass)
}

proof fn picks_by_top_bits(hash: u16, pass_bits: PassBits, pass: u16) {
  require pass < 1 << pass_bits
  claim (hash & ~(u16(0xffff) >> pass_bits) == pass.rotate_right(pass_bits))
    == (Int(hash) >> (16 - pass_bits) == pass)
}

proof fn uses_share_key(words: WordList, plan: Plan, pass: u16, position: Int, at: Int) {
  require is_use(words.numbers, position, plan.stem_size, at)
  claim key_at(words.codes, plan, pass, at) == key_at(words.codes, plan, pass, position)

  use_repeats(words.numbers, position, plan.stem_size, at, position)
  use_repeats(words.numbers, position, plan.stem_size, at, position + plan.stem_size / 2)
  use_repeats(words.numbers, position, plan.stem_size, at, position + plan.stem_size - 1)
}

proof fn key_is_as_common(words: WordList, plan: Plan, pass: u16, position: Int, end: Int) {
  claim uses_before(words.numbers, position, plan.stem_size, end)
    <= count_key(keys_of(words.codes, plan, pass), key_at(words.codes, plan, pass, position), end)

  if end > 0 {
    key_is_as_common(words, plan, pass, position, end - 1)
    if is_use(words.numbers, position, plan.stem_size, end - 1) {
      uses_share_key(words, plan, pass, position, end - 1)
    }
  }
}

proof fn sifted_is_bin(
  words: WordList,
  plan: Plan,
  pass: u16,
  starts: [u32],
  bin: Int,
  min_count: Int,
) {
  require pass < plan.pass_count(),
    is_sifted(starts, keys_of(words.codes, plan, pass), bin, min_count)
  claim is_bin(words.numbers, starts, plan.stem_size)
  claim every start in starts { home_of(words, plan, start) == (Int(pass), bin) }
  claim every position in 0..words.numbers.size {
    if home_of(words, plan, position) == (Int(pass), bin)
        and count_uses(words.numbers, position, plan.stem_size) >= max(min_count, 1) {
      any start in starts { start == position }
    }
  } by {
    key_is_home(words, plan, pass, position)
    key_is_as_common(words, plan, pass, position, words.numbers.size)
  }

  prove every start in starts {
    is_use(words.numbers, start, plan.stem_size, start)
      and home_of(words, plan, start) == (Int(pass), bin)
  } by {
    key_is_home(words, plan, pass, start)
  }

  prove every start in starts {
    every at in 0..words.numbers.size {
      if is_use(words.numbers, start, plan.stem_size, at) {
        any listed in starts { listed == at }
      }
    }
  } by {
    uses_share_key(words, plan, pass, start, at)
  }
}
