// Finds the positions where a recurring phrase may start, and deals them into small bins.
//
// A phrase's stem is its first few words. All the uses of a stem fall in one bin, so each bin's
// phrases can be grown by themselves, on any core and within its cache. Most stems are rare, and a
// count of their hashes drops nearly all of those. It never drops one that recurs.
import hint
import masks
import parallel
import ./bits
import ./word_list { WordList }

pub const max_stem_size = 3
pub type StemSize = Int where 1 <= it <= max_stem_size

// A record is 32 bits: part of a stem's hash, called its print, and then its offset in a chunk.
const offset_bits = 18
const print_bits = 32 - offset_bits
const chunk_size = 1 << offset_bits

// This leaves most prints unused in a bin, so that few rare stems share one.
const positions_per_bin = 4096
const max_bin_bits = 10

// Only one pass's records are in memory at a time.
const max_pass_bits = 2

// The bins of a pass are divided into this many jobs for the cores.
const max_jobs = 32

// Positions are picked this many at a time.
const batch_size = 1024

// There are 2^pass_bits passes over the words, and each fills 2^bin_bits bins.
pub data Plan { stem_size: StemSize, pass_bits: PassBits, bin_bits: BinBits }

type PassBits = Int where 0 <= it <= max_pass_bits
type BinBits = Int where 0 <= it <= max_bin_bits

pub fn Plan.for_words(count: Size, stem_size: StemSize) -> Plan {
  wanted_bits = (count / (2 * positions_per_bin)).bit_width()
  pass_bits = (wanted_bits - 6).clamp(0, max_pass_bits)
  Plan { stem_size, pass_bits, bin_bits: (wanted_bits - pass_bits).clamp(0, max_bin_bits) }
}

// Calls `job` on all cores with some bins at a time, and returns its results.
pub inline fn map_bins<T: Owned>(words: WordList, plan: Plan, job: pure fn(Bins) -> T) -> List<T> {
  var chunks = List.filled(words.size().ceil_div(chunk_size), Chunk {}), results = List<T>()
  job_count = min(max_jobs, 1 << plan.bin_bits)
  size = (1 << plan.bin_bits) / job_count
  for pass in 0..1 << plan.pass_bits {
    chunks.parallel_each((index, edit chunk) => {
      chunk.fill(words.codes[index * chunk_size..], plan, u16(pass))
    })

    results.append(parallel.filled_by(job_count, index => {
      job(Bins { chunks, first: index * size, end: (index + 1) * size })
    }))
  }

  results
}

pub type Bins { chunks: [Chunk], first: Int, end: Int }

// Calls `visit` for each bin, with positions in order. They include every use of each stem in the
// bin that has `min_count` of them.
pub inline fn Bins.each(self, min_count: Int, visit: fn([u32])) {
  var starts = List<u32>()
  for bin in @first..@end {
    count = sift(@chunks, bin, u8(min(min_count, 255)), edit starts)
    visit(starts[..count])
  }
}

// A bin's records run from its bound to the next.
type Chunk { records: List<u32> = [], bounds: List<u32> = [] }

inline fn Chunk.bin(self, bin: Int) -> [u32] { @records[@bounds[bin]..@bounds[bin + 1]] }

// `codes` runs from the chunk's start to the end of all the words.
fn Chunk.fill(edit self, codes: [u16], plan: Plan, pass: u16) {
  size = min(chunk_size, codes.size)
  var entries = List<u64>(), tallies = [u32(0); 1 << max_bin_bits]
  var offsets = [u32(0); batch_size + bits.room]
  entries.reserve(size >> plan.pass_bits)
  for start in 0..size by batch_size {
    if codes.size - start >= batch_size + max_stem_size {
      pick(codes[start..], start, plan, pass, edit offsets, edit entries, edit tallies)
    } else {
      padded = codes[start..] + List.filled(batch_size + max_stem_size, u16(0))
      pick(padded, start, plan, pass, edit offsets, edit entries, edit tallies)
    }
  }

  @bounds.clear()
  var bound = u32(0)
  for edit tally in tallies[..1 << plan.bin_bits] {
    @bounds.push(bound)
    bound += replace(edit tally, bound)
  }

  @bounds.push(bound)
  @records.reserve_exact(entries.size + entries.size / 16 - @records.size)
  @records.grow_to(entries.size, 0)
  deal(entries, edit tallies, edit @records)
}

// Adds an entry for each stem of this pass that starts in the first `batch_size` of `codes`. An
// entry has its bin's number above its record.
simd fn pick(
  codes: [u16],
  start: Int,
  plan: Plan,
  pass: u16,
  edit offsets: [u32; batch_size + bits.room],
  edit entries: List<u64>,
  edit tallies: [u32; 1 << max_bin_bits],
) {
  // A shorter stem has one of its words twice among these.
  firsts = codes[..batch_size]
  middles = codes[plan.stem_size / 2..][..batch_size]
  lasts = codes[plan.stem_size - 1..][..batch_size]

  pass_mask = ~(u16(0xffff) >> plan.pass_bits)
  wanted = pass.rotate_right(plan.pass_bits)
  var count = 0
  for block in 0..batch_size / 64 {
    at = 64 * block
    picked = masks.bitmask_x64(k => {
      (first, middle, last) = (firsts[at + k], middles[at + k], lasts[at + k])
      mixed = first *% 0x9e3b +% middle *% 0x6c8f +% last *% 0xb54d
      (min(min(first, middle), last) != 0) & (mixed & pass_mask == wanted)
    })

    count += bits.write_positions(picked, u32(at), edit offsets[count..count + bits.room])
  }

  entries.grow_by(count, 0)
  edit added = entries.last_items(count)
  hash_mask = (u64(1) << (plan.bin_bits + print_bits)) - 1
  for index, offset in offsets[..count] {
    stem = u64(firsts[offset]) | (u64(middles[offset]) << 16) | (u64(lasts[offset]) << 32)
    hash = ((stem *% 0x9e37_79b9_7f4a_7c15) >> (64 - max_bin_bits - print_bits)) & hash_mask
    added[index] = (hash << offset_bits) | u64(start + offset)
    tallies[Int(hash >> print_bits)] += 1
  }
}

fn deal(entries: [u64], edit next: [u32; 1 << max_bin_bits], edit records: [u32]) {
  hint.no_inline()
  for entry in entries {
    edit at = next[Int(entry >> 32)]
    records[at] = u32.wrap(entry)
    at += 1
  }
}

// Puts the bin's positions whose prints are common enough in `starts`, and returns their number.
fn sift(chunks: [Chunk], bin: Int, min_count: u8, edit starts: List<u32>) -> Int {
  hint.no_inline()
  var tallies = [u8(0); 1 << print_bits], total = 0
  for chunk in chunks {
    records = chunk.bin(bin)
    total += records.size
    for record in records {
      edit tally = tallies[record >> offset_bits]
      tally += u8(Int(tally < 255))
    }
  }

  starts.grow_to(total, 0)
  edit kept = starts[..]
  var count = 0
  for index, chunk in chunks {
    // The next bin's records follow these.
    for line in 1..=4 { chunk.records.prefetch(chunk.bounds[bin + 1] + 16 * line) }
    base = u32(index * chunk_size)
    for record in chunk.bin(bin) {
      kept[count] = base | (record & (chunk_size - 1))
      count += Int(tallies[record >> offset_bits] >= min_count)
    }
  }

  count
}
