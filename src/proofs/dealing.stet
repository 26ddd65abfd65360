// Terms and lemmas for the proof that each position is dealt to its stem's bin, in order.
part of sieve

// The hash of the stem at the position, or -1 if the pass doesn't pick it.
spec fn key_at(codes: [u16], plan: Plan, pass: u16, position: Int) -> Int {
  opaque

  (first, middle, last) = stem_at(codes, plan, position)
  if is_picked(first, middle, last, plan, pass) { hash_of(first, middle, last, plan) } else { -1 }
}

spec fn stem_at(codes: [u16], plan: Plan, position: Int) -> (u16, u16, u16) {
  (
    codes.get(position) else 0,
    codes.get(position + plan.stem_size / 2) else 0,
    codes.get(position + plan.stem_size - 1) else 0,
  )
}

spec fn keys_of(codes: [u16], plan: Plan, pass: u16) -> [Int] {
  opaque

  claim result.size == codes.size
  claim every position in 0..codes.size { result[position] == key_at(codes, plan, pass, position) }

  range_list(0, codes.size).map(position => key_at(codes, plan, pass, position))
}

spec fn is_in_bin(keys: [Int], position: Int, bin: Int) -> Bool {
  keys.get(position) is some(key) and key >= 0 and key / (1 << print_bits) == bin
}

spec fn record_of(key: Int, offset: Int) -> u32 {
  opaque

  claim if key >= 0 and 0 <= offset < chunk_size {
    result != end_of_chunk
      and result >> offset_bits == key % (1 << print_bits)
      and result % (1 << offset_bits) == offset
  }

  u32.of(key % (1 << print_bits) * (1 << offset_bits) + offset) else 0
}

// The bin's records for the first `size` positions of a chunk.
spec fn chunk_records(keys: [Int], bin: Int, chunk: Int, size: Int) -> [u32] {
  if size <= 0 { return [] }
  position = chunk * chunk_size + size - 1
  chunk_records(keys, bin, chunk, size - 1)
    + if is_in_bin(keys, position, bin) { [record_of(keys[position], size - 1)] } else { [] }
}

// The bin's records for the chunks from `first` up to `end`.
spec fn bin_records(keys: [Int], bin: Int, first: Int, end: Int) -> [u32] {
  decreases end - first

  if end <= first { return [] }
  bin_records(keys, bin, first, end - 1)
    + chunk_records(keys, bin, end - 1, chunk_size)
    + [end_of_chunk]
}

// The same up to the end of `chunk`, which may not have its `end_of_chunk` yet.
spec fn chunk_so_far(keys: [Int], bin: Int, first: Int, chunk: Int, is_ended: Bool) -> [u32] {
  bin_records(keys, bin, first, chunk)
    + chunk_records(keys, bin, chunk, chunk_size)
    + if is_ended { [end_of_chunk] } else { [] }
}

// Each bin has its room, and only spills once that's full.
spec fn is_tidy(records: [u32], sizes: [u32], spills: [List<u32>], room: Int) -> Bool {
  records.size == sizes.size * room
    and spills.size == sizes.size
    and every bin, size in sizes { size == room or (size < room and spills[bin].size == 0) }
}

// What a stripe has dealt to a bin so far.
spec fn dealt_to(records: [u32], sizes: [u32], spills: [List<u32>], room: Int, bin: Int) -> [u32] {
  opaque

  is_there =
    0 <= bin < min(sizes.size, spills.size) and 0 <= bin * room <= records.size - sizes[bin]
  if is_there { records[bin * room..bin * room + sizes[bin]] + spills[bin] } else { [] }
}

// The offsets are in order, and are just those below `end` that have a key.
spec fn lists_picked(offsets: [u32], codes: [u16], plan: Plan, pass: u16, end: Int) -> Bool {
  is_rising(offsets)
    and (every offset in offsets { offset < end and key_at(codes, plan, pass, offset) >= 0 })
    and every offset in 0..end {
      if key_at(codes, plan, pass, offset) >= 0 {
        any listed in offsets { listed == offset }
      }
    }
}

// The picked stems are those of the batch that starts at `start`.
spec fn Picked.is_batch(self, keys: [Int], start: Int) -> Bool {
  @count <= batch_size
    and is_rising(@offsets[..@count])
    and (every i in 0..@count {
      @offsets[i] < batch_size and keys.get(start + @offsets[i]) == @hashes[i]
    })
    and every offset in 0..batch_size {
      if (keys.get(start + offset) else -1) >= 0 {
        any i in 0..@count { @offsets[i] == offset }
      }
    }
}

spec fn Picked.offset_or_end(self, index: Int) -> Int {
  if 0 <= index < min(@count, batch_size) { @offsets[index] } else { batch_size }
}

proof fn more_picked(
  offsets: [u32],
  count: Int,
  codes: [u16],
  plan: Plan,
  pass: u16,
  at: Int,
  mask: u64,
) {
  require 0 <= count <= offsets.size, at >= 0, lists_picked(offsets[..count], codes, plan, pass, at)
  require every k in 0..64 { has_bit(mask, k) == (key_at(codes, plan, pass, at + k) >= 0) }
  require offsets.size == count + mask.count_ones()
  require every i, offset in offsets[count..] { offset == at + bits.nth_set(mask, i) }
  claim lists_picked(offsets, codes, plan, pass, at + 64)

  (earlier, more) = (offsets[..count], offsets[count..])
  bits.lists_bits(mask, at, more)
  prove every offset in at..at + 64 {
    if key_at(codes, plan, pass, offset) >= 0 {
      any listed in offsets { listed == offset }
    }
  } by {
    prove has_bit(mask, offset - at)
  }
}

// `rest` has the codes from `start` on, with zeros after them if it needs more.
proof fn picked_is_batch(
  picked: Picked,
  rest: [u16],
  codes: [u16],
  start: Int,
  plan: Plan,
  pass: u16,
) {
  require picked.count <= batch_size,
    lists_picked(picked.offsets[..picked.count], rest, plan, pass, batch_size)
  require every i in 0..picked.count {
    picked.hashes[i] == key_at(rest, plan, pass, picked.offsets[i])
  }

  require start >= 0,
    every at in 0..batch_size + max_stem_size { rest.get(at) == (codes.get(start + at) else 0) }
  claim picked.is_batch(keys_of(codes, plan, pass), start)

  keys = keys_of(codes, plan, pass)
  prove every offset in 0..batch_size {
    key_at(rest, plan, pass, offset) == (keys.get(start + offset) else -1)
  }
}

proof fn none_picked(keys: [Int], bin: Int, chunk: Int, from: Int, end: Int) {
  require 0 <= from <= end
  require every position in chunk * chunk_size + from..chunk * chunk_size + end {
    (keys.get(position) else -1) < 0
  }

  claim chunk_records(keys, bin, chunk, end) == chunk_records(keys, bin, chunk, from)

  if from < end { none_picked(keys, bin, chunk, from, end - 1) }
}

// There are no records between one picked stem and the next. An index of -1 means the batch's
// start.
proof fn up_to_next_picked(
  picked: Picked,
  keys: [Int],
  bin: Int,
  chunk: Int,
  batch_start: Int,
  index: Int,
) {
  require batch_start >= 0,
    picked.is_batch(keys, chunk * chunk_size + batch_start),
    -1 <= index < picked.count

  spec from = if index < 0 { 0 } else { picked.offsets[index] + 1 }
  spec next = picked.offset_or_end(index + 1)
  claim chunk_records(keys, bin, chunk, batch_start + next)
    == chunk_records(keys, bin, chunk, batch_start + from)

  start = chunk * chunk_size + batch_start
  prove every position in start + from..start + next { (keys.get(position) else -1) < 0 }
}

proof fn record_is_packed(hash: u32, batch_start: u32, offset: u32) {
  require batch_start % batch_size == 0, batch_start < chunk_size, offset < batch_size
  claim (hash <<% offset_bits) | batch_start | offset == record_of(hash, batch_start + offset)
}
