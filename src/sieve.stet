// Finds the positions where a recurring phrase may start, and deals them into small bins.
//
// A phrase's stem is its first few words. All the uses of a stem fall in one bin, so each bin's
// phrases can be grown by themselves, on any core and within its cache. Most stems are rare, and a
// count of their hashes drops nearly all of those. It never drops one that recurs.
part proofs/dealing

import masks
import parallel
import ./bits
import ./phrases { has_all_uses, index_of, is_rising, is_use }
import ./word_list { WordList }

pub const max_stem_size = 3
pub type StemSize = Int where 1 <= it <= max_stem_size

// Positions are picked this many at a time.
const batch_size = 1024

// A record is 32 bits: part of a stem's hash, called its print, and then its offset in a chunk.
const offset_bits = 18
const print_bits = 32 - offset_bits
const chunk_size = (1 << offset_bits) - batch_size

// This follows each chunk's records in a bin. No position has its offset.
const end_of_chunk: u32 = 0xffff_ffff

// This leaves most prints unused in a bin, so that few rare stems share one.
const positions_per_bin = 8192
const max_bin_bits = 12

// Only one pass's records are in memory at a time, but each pass has to read all the words.
const max_pass_bits = 3
const min_bin_bits_for_passes = 6

// The cores deal out this many stripes of the words, and then share this many jobs of bins.
const max_stripes = 16
const max_jobs = 32

const records_per_cache_line = 16

// There are 2^pass_bits passes over the words, and each fills 2^bin_bits bins.
pub data Plan { stem_size: StemSize, pass_bits: PassBits, bin_bits: BinBits }

type PassBits = Int where 0 <= it <= max_pass_bits
type BinBits = Int where 0 <= it <= max_bin_bits

pub fn Plan.for_words(count: Size, stem_size: StemSize) -> Plan {
  wanted_bits = (count / positions_per_bin).bit_width()
  pass_bits = (wanted_bits - min_bin_bits_for_passes).clamp(0, max_pass_bits)
  Plan { stem_size, pass_bits, bin_bits: min(wanted_bits - pass_bits, max_bin_bits) }
}

pub fn Plan.bin_count(self) -> Size { 1 << @bin_bits }

// Calls `job` on all cores with some bins at a time, and returns its results.
pub inline fn map_bins<T: Owned>(words: WordList, plan: Plan, job: pure fn(Bins) -> T) -> List<T> {
  bin_count = plan.bin_count()
  chunk_count = words.size().ceil_div(chunk_size)
  stripe_chunks = chunk_count.ceil_div(max_stripes)
  stripe_count = chunk_count.ceil_div(stripe_chunks)
  room = (min(stripe_chunks * chunk_size, words.size()) >> (plan.pass_bits + plan.bin_bits)) + 1
  var records = List.filled(stripe_count * bin_count * room, u32(0))
  var stripes = List.filled(stripe_count, Stripe { room }), results = List<T>()

  job_count = min(max_jobs, bin_count)
  job_size = bin_count / job_count
  for pass in 0..1 << plan.pass_bits {
    parallel.each_index(stripe_count, index => {
      stripes[index].fill(
        edit records.chunk(index, bin_count * room),
        words.codes,
        index * stripe_chunks,
        min((index + 1) * stripe_chunks, chunk_count),
        plan,
        u16(pass),
      )
    })

    results.append(parallel.filled_by(job_count, index => {
      job(Bins {
        codes: words.codes,
        records,
        room,
        stripes,
        first: index * job_size,
        count: job_size,
      })
    }))
  }

  results
}

// Each bin has room for some of a stripe's records in one shared list, and spills the rest.
type Stripe { room: Size, sizes: List<u32> = [], spills: List<List<u32>> = [] }

// The stems that a batch has in this pass. A hash is a bin's number and then a print.
type Picked {
  count: Size = 0,
  offsets: [u32; batch_size + bits.room] = [0; batch_size + bits.room],
  hashes: [u32; batch_size] = [0; batch_size],
}

// Deals the pass's stems in the chunks from `first_chunk` up to `end_chunk`.
simd fn Stripe.fill(
  edit self,
  edit records: [u32],
  codes: [u16],
  first_chunk: Size,
  end_chunk: Size,
  plan: Plan,
  pass: u16,
) {
  require records.size == plan.bin_count() * @room, first_chunk <= end_chunk
  spec keys = keys_of(codes, plan, pass)
  claim @room == old @room
    and @sizes.size == plan.bin_count()
    and is_tidy(records, @sizes, @spills, @room)
  claim every bin in 0..plan.bin_count() {
    dealt_to(records, @sizes, @spills, @room, bin) == bin_records(keys, bin, first_chunk, end_chunk)
  }

  @sizes = List.filled(plan.bin_count(), u32(0))
  @spills = List.filled(plan.bin_count(), List<u32>())
  edit sizes = @sizes[..]
  room = u32(@room)

  var picked = Picked {}
  for chunk in first_chunk..end_chunk {
    invariant is_tidy(records, sizes, @spills, room)
    invariant every bin in 0..sizes.size {
      dealt_to(records, sizes, @spills, room, bin) == bin_records(keys, bin, first_chunk, chunk)
    }

    rest = codes[chunk * chunk_size..]
    batch_count = min(chunk_size, rest.size).ceil_div(batch_size)
    for batch in 0..batch_count {
      invariant is_tidy(records, sizes, @spills, room)
      invariant every bin in 0..sizes.size {
        dealt_to(records, sizes, @spills, room, bin)
          == bin_records(keys, bin, first_chunk, chunk)
            + chunk_records(keys, bin, chunk, batch * batch_size)
      }

      batch_start = batch * batch_size
      picked.pick_batch(codes, chunk * chunk_size + batch_start, plan, pass)
      prove every bin in 0..sizes.size {
        chunk_records(keys, bin, chunk, batch_start + picked.offset_or_end(0))
          == chunk_records(keys, bin, chunk, batch_start)
      } by {
        up_to_next_picked(picked, keys, bin, chunk, batch_start, -1)
      }

      for index, hash in picked.hashes[..picked.count] {
        invariant is_tidy(records, sizes, @spills, room)
        invariant every bin in 0..sizes.size {
          dealt_to(records, sizes, @spills, room, bin)
            == bin_records(keys, bin, first_chunk, chunk)
              + chunk_records(keys, bin, chunk, batch_start + picked.offset_or_end(index))
        }

        record = (hash <<% offset_bits) | u32(batch_start) | picked.offsets[index]
        proof record_is_packed(hash, u32(batch_start), picked.offsets[index])
        prove every bin in 0..sizes.size {
          chunk_records(keys, bin, chunk, batch_start + picked.offset_or_end(index + 1))
            == chunk_records(keys, bin, chunk, batch_start + picked.offset_or_end(index))
              + if bin == hash >> print_bits { [record] } else { [] }
        } by {
          up_to_next_picked(picked, keys, bin, chunk, batch_start, index)
        }

        deal(record, hash >> print_bits, room, edit sizes, edit records, edit @spills)
      }
    }

    prove every bin in 0..sizes.size {
      chunk_records(keys, bin, chunk, chunk_size)
        == chunk_records(keys, bin, chunk, batch_count * batch_size)
    } by {
      none_picked(keys, bin, chunk, batch_count * batch_size, chunk_size)
    }

    for bin in 0..sizes.size {
      invariant is_tidy(records, sizes, @spills, room)
      invariant every other in 0..sizes.size {
        dealt_to(records, sizes, @spills, room, other)
          == chunk_so_far(keys, other, first_chunk, chunk, other < bin)
      }

      deal(end_of_chunk, u32(bin), room, edit sizes, edit records, edit @spills)
    }
  }
}

inline fn deal(
  record: u32,
  bin: u32,
  room: u32,
  edit sizes: [u32],
  edit records: [u32],
  edit spills: [List<u32>],
) {
  proved require is_tidy(records, sizes, spills, room)
  claim is_tidy(records, sizes, spills, room)
  claim every other in 0..sizes.size {
    dealt_to(records, sizes, spills, room, other)
      == dealt_to(old records, old sizes, old spills, room, other)
        + if other == bin { [record] } else { [] }
  }

  size = sizes[bin]
  if size < room {
    at = Int(bin) * Int(room) + size
    records[at] = record
    records.prefetch(at + records_per_cache_line)
    sizes[bin] = size + 1
    prove every other in 0..sizes.size {
      other == bin or at < other * room or at >= other * room + room
    }
  } else {
    spills[bin].push(record)
  }
}

inline fn Picked.pick_batch(edit self, codes: [u16], start: Size, plan: Plan, pass: u16) {
  claim @is_batch(keys_of(codes, plan, pass), start)

  rest = codes[start..]
  if rest.size >= batch_size + max_stem_size {
    @pick(rest, plan, pass)
    proof picked_is_batch(self, rest, codes, start, plan, pass)
  } else {
    padded = rest + List.filled(batch_size + max_stem_size, u16(0))
    @pick(padded, plan, pass)
    proof picked_is_batch(self, padded, codes, start, plan, pass)
  }
}

inline fn Picked.pick(edit self, codes: [u16], plan: Plan, pass: u16) {
  claim @count <= batch_size and lists_picked(@offsets[..@count], codes, plan, pass, batch_size)
  claim every i in 0..@count { @hashes[i] == key_at(codes, plan, pass, @offsets[i]) }

  // A shorter stem has one of its words twice among these.
  firsts = codes[..batch_size]
  middles = codes[plan.stem_size / 2..][..batch_size]
  lasts = codes[plan.stem_size - 1..][..batch_size]
  prove every offset in 0..batch_size {
    stem_at(codes, plan, offset) == (firsts[offset], middles[offset], lasts[offset])
  }

  var count = 0
  for row in 0..batch_size / 64 {
    invariant 0 <= count <= 64 * row
      and lists_picked(@offsets[..count], codes, plan, pass, 64 * row)

    at = 64 * row
    codes.prefetch(at + 2 * batch_size)
    codes.prefetch(at + 2 * batch_size + 32)
    mask =
      masks.bitmask_x64(k => is_picked(firsts[at + k], middles[at + k], lasts[at + k], plan, pass))
    prove every k in 0..64 { has_bit(mask, k) == (key_at(codes, plan, pass, at + k) >= 0) }
    more =
      bits.list_set<10, u32>(mask, edit @offsets[count..count + bits.room], bit => u32(bit + at))
    proof more_picked(@offsets[..count + more], count, codes, plan, pass, at, mask)
    count += more
  }

  @count = count
  edit hashes = @hashes[..count]
  for index, offset in @offsets[..count] {
    invariant every i in 0..index { hashes[i] == key_at(codes, plan, pass, @offsets[i]) }

    hashes[index] = hash_of(firsts[offset], middles[offset], lasts[offset], plan)
  }
}

// A rough hash, which vector code can work out for every position, chooses the pass.
inline fn is_picked(first: u16, middle: u16, last: u16, plan: Plan, pass: u16) -> Bool {
  pass_mask = ~(u16(0xffff) >> plan.pass_bits)
  (min(min(first, middle), last) != 0)
    & (rough_hash(first, middle, last) & pass_mask == pass.rotate_right(plan.pass_bits))
}

inline fn rough_hash(first: u16, middle: u16, last: u16) -> u16 {
  first *% 0x9e3b +% middle *% 0x6c8f +% last *% 0xb54d
}

inline fn hash_of(first: u16, middle: u16, last: u16, plan: Plan) -> u32 {
  stem = u64(first) | (u64(middle) << 16) | (u64(last) << 32)
  u32.wrap((stem *% 0x9e37_79b9_7f4a_7c15) >> (64 - plan.bin_bits - print_bits))
}

// The positions are in order, and each has a whole stem, along with that stem's other uses.
pub spec fn is_bin(words: [u32], starts: [u32], stem_size: Int) -> Bool {
  is_rising(starts)
    and has_all_uses(words, starts, stem_size)
    and every start in starts { is_use(words, start, stem_size, start) }
}

// Some of a pass's bins, in a row.
pub type Bins {
  codes: [u16],
  records: [u32],
  room: Size,
  stripes: [Stripe],
  first: Int,
  count: Int,
}

// Calls `visit` for each bin, with positions in order. They include every use of each stem in the
// bin that has `min_count` of them.
//
// The words at those positions are far apart in memory. So each bin is visited one turn late, and
// they're fetched while the next is being sifted.
pub inline fn Bins.each(self, min_count: Int, visit: fn([u32])) {
  var sifted = List<u32>(), waiting = List<u32>(), size = 0
  for bin in @first..@first + @count {
    swap(edit sifted, edit waiting)
    starts = waiting[..size]
    size = @sift(bin, u8(min(min_count, 255)), edit sifted, Fetcher { codes: @codes, starts })
    if bin > @first { visit(starts) }
  }

  visit(sifted[..size])
}

// Brings the words around some positions into the cache, a few at a time.
type Fetcher { codes: [u16], starts: [u32] }

inline fn Fetcher.fetch(edit self, count: Size) {
  next = @starts.first_items(count)
  for start in next {
    @codes.prefetch(Int(start) - 1)
    @codes.prefetch(Int(start) + max_stem_size + 1)
  }

  @starts = @starts[next.size..]
}

// Puts the bin's positions whose prints are common enough in `starts`, and returns their number.
simd fn Bins.sift(
  self,
  bin: Int,
  min_count: u8,
  edit starts: List<u32>,
  take fetcher: Fetcher,
) -> Int {
  parts = @records_of(bin)
  size = parts.sum(part => part.size)
  fetches_per_line = fetcher.starts.size * records_per_cache_line / (2 * size) + 1

  var tallies = [u8(0); 1 << print_bits]
  for part in parts {
    each_record(
      part,
      _ => fetcher.fetch(fetches_per_line),
      record => {
        edit tally = tallies[record >> offset_bits]
        tally = tally.saturating_add(1)
      },
    )
  }

  tallies[end_of_chunk >> offset_bits] = 255
  starts.grow_to(size, 0)
  edit kept = starts[..]
  var count = 0
  for part in parts {
    each_record(
      part,
      at => {
        part.prefetch(at + @room)  // That's the next bin's.
        fetcher.fetch(fetches_per_line)
      },
      record => {
        kept[count] = record
        count += Int(tallies[record >> offset_bits] >= min_count)
      },
    )
  }

  to_positions(edit kept[..count])
}

// Returns the bin's records in order, in several parts.
fn Bins.records_of(self, bin: Int) -> List<[u32]> {
  var parts = List<[u32]>()
  for index, stripe in @stripes {
    parts.push(@records.chunk(index * stripe.sizes.size + bin, @room)[..stripe.sizes[bin]])
    if not stripe.spills[bin].is_empty() { parts.push(stripe.spills[bin]) }
  }

  parts
}

inline fn each_record(records: [u32], before_line: fn(Int), visit: fn(u32)) {
  whole_lines = records.size.round_down(records_per_cache_line)
  for at in 0..whole_lines by records_per_cache_line {
    before_line(at)
    line = records[at..][..records_per_cache_line]
    for index in 0..records_per_cache_line { visit(line[index]) }
  }

  for record in records[whole_lines..] { visit(record) }
}

// Replaces the records with their positions, less the ends of chunks. Returns how many are left.
inline fn to_positions(edit records: [u32]) -> Int {
  var count = 0, chunk_start = u32(0)
  for index in 0..records.size {
    record = records[index]
    is_end = record == end_of_chunk

    // This can only wrap in the last chunk's end, which isn't kept.
    records[count] = chunk_start +% (record & ((1 << offset_bits) - 1))
    count += Int(not is_end)
    chunk_start +%= u32(Int(is_end) * chunk_size)
  }

  count
}
