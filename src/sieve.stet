// Finds the positions where a recurring phrase may start, and deals them into small bins.
//
// A phrase's stem is its first few words. All the uses of a stem fall in one bin, so each bin's
// phrases can be grown by themselves, on any core and within its cache. Most stems are rare, and a
// count of their hashes drops nearly all of those. It never drops one that recurs.
part proofs/dealing, proofs/sifting

import masks
import parallel
import ./bits
import ./hashing { hash_stem }
import ./phrases {
  count_uses, counted_is_used, has_all_uses, is_rising, is_use, use_repeats, uses_before,
}
import ./word_list { WordList }

pub const max_stem_size = 3
pub type StemSize = Int where 1 <= it <= max_stem_size

// Positions are picked this many at a time.
const batch_size = 1024

// A record is 32 bits: part of a stem's hash, called its print, and then its offset in a chunk.
const offset_bits = 18
const print_bits = 32 - offset_bits
const chunk_size = (1 << offset_bits) - batch_size

// This follows each chunk's records in a bin. No position has its offset.
const end_of_chunk: u32 = 0xffff_ffff

// This leaves most prints unused in a bin, so that few rare stems share one.
const positions_per_bin = 8192
const max_bin_bits = 12

// Only one pass's records are in memory at a time, but each pass has to read all the words.
const max_pass_bits = 3
const min_bin_bits_for_passes = 6

// The cores deal out this many stripes of the words, and then share this many jobs of bins.
const max_stripes = 16
const max_jobs = 32

const records_per_cache_line = 16

// There are 2^pass_bits passes over the words, and each fills 2^bin_bits bins.
pub data Plan { stem_size: StemSize, pass_bits: PassBits, bin_bits: BinBits }

type PassBits = Int where 0 <= it <= max_pass_bits
type BinBits = Int where 0 <= it <= max_bin_bits

pub fn Plan.for_words(count: Size, stem_size: StemSize) -> Plan {
  wanted_bits = (count / positions_per_bin).bit_width()
  pass_bits = (wanted_bits - min_bin_bits_for_passes).clamp(0, max_pass_bits)
  Plan { stem_size, pass_bits, bin_bits: min(wanted_bits - pass_bits, max_bin_bits) }
}

pub fn Plan.bin_count(self) -> Size { 1 << @bin_bits }

pub fn Plan.pass_count(self) -> Size { 1 << @pass_bits }

pub fn Plan.job_count(self) -> Size { min(max_jobs, @bin_count()) }

pub fn Plan.bins_per_job(self) -> Size {
  claim result > 0 and result * @job_count() == @bin_count()

  @bin_count() / @job_count()
}

// Holds one pass's records at a time. Each stripe has an equal share of them.
pub type Sieve {
  pub readonly words: read WordList,
  pub readonly plan: Plan,
  pub readonly pass: u16 = 0,
  chunk_count: Size,
  stripe_chunks: Size,
  share: Size,
  records: List<u32>,
  stripes: List<Stripe>,
}
  claim @words.codes.size <= 1 << 32
    and @words.codes.size <= @chunk_count * chunk_size
    and @pass < @plan.pass_count()
  claim @chunk_count <= @stripes.size * @stripe_chunks

pub fn Sieve.new(words: WordList, plan: Plan) -> Sieve {
  require words.size() <= 1 << 32
  claim identical(result.words, words) and result.plan == plan

  chunk_count = words.size().ceil_div(chunk_size)
  stripe_chunks = chunk_count.ceil_div(max_stripes)
  stripe_count = chunk_count.ceil_div(stripe_chunks)
  room = (min(stripe_chunks * chunk_size, words.size()) >> (plan.pass_bits + plan.bin_bits)) + 1
  share = plan.bin_count() * room
  Sieve {
    words,
    plan,
    chunk_count,
    stripe_chunks,
    share,
    records: List.filled(stripe_count * share, u32(0)),
    stripes: List.filled(stripe_count, Stripe { room }),
  }
}

// Each stripe has its records for the pass.
pub spec fn Sieve.is_filled(self) -> Bool {
  every index, stripe in @stripes {
    stripe.is_filled(
      share_of(@records, index, @share),
      @keys(),
      @plan.bin_count(),
      stripe_start(index, @stripe_chunks, @chunk_count),
      stripe_start(index + 1, @stripe_chunks, @chunk_count),
    )
  }
}

// Replaces the records with this pass's, on all cores.
pub fn Sieve.fill(edit self, pass: u16) {
  require pass < @plan.pass_count()
  claim @is_filled() and @pass == pass and identical(@words, old @words) and @plan == old @plan

  @pass = pass
  (codes, plan, chunk_count, stripe_chunks, share) =
    (@words.codes[..], @plan, @chunk_count, @stripe_chunks, @share)
  edit records = @records[..]
  edit stripes = @stripes[..]
  parallel.each_index(stripes.size, index => {
    invariant every done in 0..index {
      stripes[done].is_filled(
        share_of(records, done, share),
        keys_of(codes, plan, pass),
        plan.bin_count(),
        stripe_start(done, stripe_chunks, chunk_count),
        stripe_start(done + 1, stripe_chunks, chunk_count),
      )
    }

    stripes[index].fill(
      edit records.chunk(index, share),
      codes,
      min(index * stripe_chunks, chunk_count),
      min((index + 1) * stripe_chunks, chunk_count),
      plan,
      pass,
    )
  })
}

// Each bin has room for some of a stripe's records in one shared list, and spills the rest.
type Stripe { room: Size, sizes: List<u32> = [], spills: List<List<u32>> = [] }

// The stems that a batch has in this pass. A hash is a bin's number and then a print.
type Picked {
  count: Size = 0,
  offsets: [u32; batch_size + bits.room] = [0; batch_size + bits.room],
  hashes: [u32; batch_size] = [0; batch_size],
}

// Deals the pass's stems in the chunks from `first_chunk` up to `end_chunk`.
simd fn Stripe.fill(
  edit self,
  edit records: [u32],
  codes: [u16],
  first_chunk: Size,
  end_chunk: Size,
  plan: Plan,
  pass: u16,
) {
  require records.size == plan.bin_count() * @room, first_chunk <= end_chunk
  spec keys = keys_of(codes, plan, pass)
  claim @is_filled(records, keys, plan.bin_count(), first_chunk, end_chunk)

  @sizes = List.filled(plan.bin_count(), u32(0))
  @spills = List.filled(plan.bin_count(), List<u32>())
  edit sizes = @sizes[..]
  room = u32(@room)

  var picked = Picked {}
  for chunk in first_chunk..end_chunk {
    invariant is_tidy(records, sizes, @spills, room)
    invariant every bin in 0..sizes.size {
      dealt_to(records, sizes, @spills, room, bin) == bin_records(keys, bin, first_chunk, chunk)
    }

    rest = codes[chunk * chunk_size..]
    batch_count = min(chunk_size, rest.size).ceil_div(batch_size)
    for batch in 0..batch_count {
      invariant every bin in 0..sizes.size {
        dealt_to(records, sizes, @spills, room, bin)
          == bin_records(keys, bin, first_chunk, chunk)
            + chunk_records(keys, bin, chunk, batch * batch_size)
      }

      batch_start = batch * batch_size
      picked.pick_batch(codes, chunk * chunk_size + batch_start, plan, pass)
      prove every bin in 0..sizes.size {
        chunk_records(keys, bin, chunk, batch_start + picked.offset_or_end(0))
          == chunk_records(keys, bin, chunk, batch_start)
      } by {
        up_to_next_picked(picked, keys, bin, chunk, batch_start, -1)
      }

      for index, hash in picked.hashes[..picked.count] {
        invariant every bin in 0..sizes.size {
          dealt_to(records, sizes, @spills, room, bin)
            == bin_records(keys, bin, first_chunk, chunk)
              + chunk_records(keys, bin, chunk, batch_start + picked.offset_or_end(index))
        }

        record = (hash <<% offset_bits) | u32(batch_start) | picked.offsets[index]
        proof record_is_packed(hash, u32(batch_start), picked.offsets[index])
        prove every bin in 0..sizes.size {
          chunk_records(keys, bin, chunk, batch_start + picked.offset_or_end(index + 1))
            == chunk_records(keys, bin, chunk, batch_start + picked.offset_or_end(index))
              + if bin == hash >> print_bits { [record] } else { [] }
        } by {
          up_to_next_picked(picked, keys, bin, chunk, batch_start, index)
        }

        deal(record, hash >> print_bits, room, edit sizes, edit records, edit @spills)
      }
    }

    prove every bin in 0..sizes.size {
      chunk_records(keys, bin, chunk, chunk_size)
        == chunk_records(keys, bin, chunk, batch_count * batch_size)
    } by {
      none_picked(keys, bin, chunk, batch_count * batch_size, chunk_size)
    }

    for bin in 0..sizes.size {
      invariant every other in 0..sizes.size {
        dealt_to(records, sizes, @spills, room, other)
          == chunk_so_far(keys, other, first_chunk, chunk, other < bin)
      }

      deal(end_of_chunk, u32(bin), room, edit sizes, edit records, edit @spills)
    }
  }
}

inline fn deal(
  record: u32,
  bin: u32,
  room: u32,
  edit sizes: [u32],
  edit records: [u32],
  edit spills: [List<u32>],
) {
  proved require is_tidy(records, sizes, spills, room)
  claim is_tidy(records, sizes, spills, room)
  claim every other in 0..sizes.size {
    dealt_to(records, sizes, spills, room, other)
      == dealt_to(old records, old sizes, old spills, room, other)
        + if other == bin { [record] } else { [] }
  }

  size = sizes[bin]
  if size < room {
    at = Int(bin) * Int(room) + size
    records[at] = record
    records.prefetch(at + records_per_cache_line)
    sizes[bin] = size + 1
  } else {
    spills[bin].push(record)
  }
}

inline fn Picked.pick_batch(edit self, codes: [u16], start: Size, plan: Plan, pass: u16) {
  claim @is_batch(keys_of(codes, plan, pass), start)

  rest = codes[start..]
  if rest.size >= batch_size + max_stem_size {
    @pick(rest, plan, pass)
  } else {
    padded = rest + List.filled(batch_size + max_stem_size, u16(0))
    @pick(padded, plan, pass)
    proof picked_is_batch(self, padded, codes, start, plan, pass)
  }
}

inline fn Picked.pick(edit self, codes: [u16], plan: Plan, pass: u16) {
  claim @count <= batch_size and lists_picked(@offsets[..@count], codes, plan, pass, batch_size)
  claim every i in 0..@count { @hashes[i] == key_at(codes, plan, pass, @offsets[i]) }

  // A shorter stem has one of its words twice among these.
  firsts = codes[..batch_size]
  middles = codes[plan.stem_size / 2..][..batch_size]
  lasts = codes[plan.stem_size - 1..][..batch_size]

  var count = 0
  for row in 0..batch_size / 64 {
    invariant 0 <= count <= 64 * row
      and lists_picked(@offsets[..count], codes, plan, pass, 64 * row)

    at = 64 * row
    codes.prefetch(at + 2 * batch_size)
    codes.prefetch(at + 2 * batch_size + 32)
    mask =
      masks.bitmask_x64(k => is_picked(firsts[at + k], middles[at + k], lasts[at + k], plan, pass))
    prove every k in 0..64 { has_bit(mask, k) == (key_at(codes, plan, pass, at + k) >= 0) }
    more =
      bits.list_set<10, u32>(mask, edit @offsets[count..count + bits.room], bit => u32(bit + at))
    proof more_picked(@offsets[..count + more], count, codes, plan, pass, at, mask)
    count += more
  }

  @count = count
  edit hashes = @hashes[..count]
  for index, offset in @offsets[..count] {
    hashes[index] = hash_of(firsts[offset], middles[offset], lasts[offset], plan)
  }
}

// A rough hash, which vector code can work out for every position, chooses the pass.
inline fn is_picked(first: u16, middle: u16, last: u16, plan: Plan, pass: u16) -> Bool {
  pass_mask = ~(u16(0xffff) >> plan.pass_bits)
  (min(min(first, middle), last) != 0)
    & (rough_hash(first, middle, last) & pass_mask == pass.rotate_right(plan.pass_bits))
}

inline fn rough_hash(first: u16, middle: u16, last: u16) -> u16 {
  first *% 0x9e3b +% middle *% 0x6c8f +% last *% 0xb54d
}

inline fn hash_of(first: u16, middle: u16, last: u16, plan: Plan) -> u32 {
  u32.wrap(hash_stem(first, middle, last) >> (64 - plan.bin_bits - print_bits))
}

// The pass and the bin of the stem at a position.
pub spec fn home_of(words: WordList, plan: Plan, position: Int) -> (Int, Int) {
  opaque

  claim 0 <= result.0 < plan.pass_count() and 0 <= result.1 < plan.bin_count() by {
    cases plan.pass_bits
    cases plan.bin_bits
  }

  (first, middle, last) = stem_at(words.codes, plan, position)
  (
    Int(rough_hash(first, middle, last)) >> (16 - plan.pass_bits),
    Int(hash_of(first, middle, last, plan)) >> print_bits,
  )
}

// The positions are in order, and each has a whole stem, along with that stem's other uses.
pub spec fn is_bin(words: [u32], starts: [u32], stem_size: Int) -> Bool {
  is_rising(starts)
    and has_all_uses(words, starts, stem_size)
    and every start in starts { is_use(words, start, stem_size, start) }
}

// Goes through some of a pass's bins in a row.
//
// The words at a bin's positions are far apart in memory. So it keeps one bin ahead, and they're
// fetched while that one is being sifted.
pub type Sifter {
  pub readonly sieve: read Sieve,
  pub readonly min_count: u8,
  pub readonly next_bin: Int,
  pub readonly end_bin: Int,
  current: Sifted = Sifted {},
  ahead: Sifted,
}
  claim @sieve.is_filled()
  claim @next_bin >= @end_bin or is_sifted(@ahead.positions(), @sieve.keys(), @next_bin, @min_count)

type Sifted { list: List<u32> = [], size: Size = 0 }
  claim @size <= @list.size

inline fn Sifted.positions(self) -> [u32] { @list[..@size] }

pub inline fn Sifter.new(sieve: Sieve, job: Size, min_count: Int) -> Sifter {
  proved require sieve.is_filled()
  claim identical(result.sieve, sieve) and result.min_count <= min_count
  claim result.next_bin == job * sieve.plan.bins_per_job()
    and result.end_bin == result.next_bin + sieve.plan.bins_per_job()

  (first, capped) = (job * sieve.plan.bins_per_job(), u8(min(min_count, 255)))
  var ahead = Sifted {}
  ahead.sift(sieve, first, capped, [])
  Sifter {
    sieve,
    min_count: capped,
    next_bin: first,
    end_bin: first + sieve.plan.bins_per_job(),
    ahead,
  }
}

// The positions of the bin that it last moved to.
pub inline fn Sifter.starts(self) -> [u32] { @current.positions() }

pub inline fn Sifter.advance(edit self) {
  require @next_bin < @end_bin
  claim @next_bin == old @next_bin + 1
    and @end_bin == old @end_bin
    and @min_count == old @min_count
    and identical(@sieve, old @sieve)
  spec words = (old @sieve).words
  spec plan = (old @sieve).plan
  spec home = (Int((old @sieve).pass), old @next_bin)
  claim is_bin(words.numbers, @starts(), plan.stem_size)
  claim every start in @starts() { home_of(words, plan, start) == home }

  // No use of a stem that recurs is dropped.
  claim every position in 0..words.numbers.size {
    if home_of(words, plan, position) == home
        and count_uses(words.numbers, position, plan.stem_size) >= max(@min_count, 1) {
      any start in @starts() { start == position }
    }
  }

  swap(edit @current, edit @ahead)
  proof sifted_is_bin(
    @sieve.words,
    @sieve.plan,
    @sieve.pass,
    @current.positions(),
    @next_bin,
    @min_count,
  )
  @next_bin += 1
  if @next_bin < @end_bin {
    @ahead.sift(@sieve, @next_bin, @min_count, @current.positions())
  }
}

inline fn Sifted.sift(edit self, sieve: Sieve, bin: Int, min_count: u8, fetched: [u32]) {
  claim if sieve.is_filled() { is_sifted(@positions(), sieve.keys(), bin, min_count) }

  @size =
    sieve.sift(bin, min_count, edit @list, Fetcher { codes: sieve.words.codes, starts: fetched })
}

// Brings the words around some positions into the cache, a few at a time.
type Fetcher { codes: [u16], starts: [u32] }

inline fn Fetcher.fetch(edit self, count: Size) {
  next = @starts.first_items(count)
  for start in next {
    @codes.prefetch(Int(start) - 1)
    @codes.prefetch(Int(start) + max_stem_size + 1)
  }

  @starts = @starts[next.size..]
}

// How many of a bin's records have each print, up to 255.
type Tallies = [u8; 1 << print_bits]

// Puts the bin's positions whose prints are common enough in `starts`, and returns their number.
simd fn Sieve.sift(
  self,
  bin: Int,
  min_count: u8,
  edit starts: List<u32>,
  take fetcher: Fetcher,
) -> Int {
  claim 0 <= result <= starts.size
  claim if @is_filled() { is_sifted(starts[..result], @keys(), bin, min_count) }

  parts = @records_of(bin)
  size = parts.sum(part => part.size)
  fetches_per_line = fetcher.starts.size * records_per_cache_line / (2 * size) + 1

  var tallies = [u8(0); 1 << print_bits]
  for index, part in parts {
    invariant every print in 0..1 << print_bits {
      tallies[print] == min(count_print(joined(parts, index), print), 255)
    }

    tally_prints(part, edit tallies, _ => fetcher.fetch(fetches_per_line))
  }

  tallies[end_of_chunk >> offset_bits] = 255
  starts.grow_to(size, 0)
  edit kept = starts[..]
  room = @share / @plan.bin_count()
  var count = 0
  for index, part in parts {
    invariant 0 <= count <= kept.size
      and kept[..count] == common_records(joined(parts, index), tallies, min_count)

    count = keep_common(part, tallies, min_count, edit kept, count, at => {
      part.prefetch(at + room)  // That's the next bin's.
      fetcher.fetch(fetches_per_line)
    })
  }

  prove if @is_filled() {
    is_sifted(positions_of(kept[..count]), @keys(), bin, min_count)
  } by {
    kept_are_sifted(@keys(), bin, tallies, min_count, @chunk_count)
  }

  to_positions(edit kept[..count])
}

// Returns the bin's records in order, in several parts.
fn Sieve.records_of(self, bin: Int) -> List<[u32]> {
  claim if @is_filled() { joined(result, result.size) == @all_records(bin) }

  var parts = List<[u32]>()
  for index, stripe in @stripes {
    spec first = stripe_start(index, @stripe_chunks, @chunk_count)

    invariant if @is_filled() {
      joined(parts, parts.size) == bin_records(@keys(), bin, 0, first)
    }

    spec (earlier, end) = (parts, stripe_start(index + 1, @stripe_chunks, @chunk_count))
    in_room = @records.chunk(index, @share)[bin * stripe.room..][..stripe.sizes[bin]]
    prove if @is_filled() {
      in_room + stripe.spills[bin] == bin_records(@keys(), bin, first, end)
    }

    parts.push(in_room)
    if not stripe.spills[bin].is_empty() { parts.push(stripe.spills[bin]) }
    proof records_join(@keys(), bin, first, end)
  }

  parts
}

// This and `keep_common` unroll their loops a cache line at a time.
inline fn tally_prints(records: [u32], edit tallies: Tallies, before_line: fn(Int)) {
  claim are_tallied(tallies, old tallies, records)

  line_count = records.size / records_per_cache_line
  for number in 0..line_count {
    at = number * records_per_cache_line
    before_line(at)
    line = records[at..][..records_per_cache_line]
    for index in 0..records_per_cache_line {
      invariant are_tallied(tallies, old tallies, records[..at + index])

      tally_print(line[index], edit tallies)
    }
  }

  for at in line_count * records_per_cache_line..records.size {
    invariant are_tallied(tallies, old tallies, records[..at])

    tally_print(records[at], edit tallies)
  }
}

inline fn tally_print(record: u32, edit tallies: Tallies) {
  edit tally = tallies[record >> offset_bits]
  tally = tally.saturating_add(1)
}

// Adds the records whose prints are common after the `earlier` ones. Returns how many there are.
inline fn keep_common(
  records: [u32],
  tallies: Tallies,
  min_count: u8,
  edit kept: [u32],
  earlier: Int,
  before_line: fn(Int),
) -> Int {
  proved require 0 <= earlier <= kept.size
  spec before = (old kept)[..earlier]
  claim 0 <= result <= kept.size
    and kept[..result] == before + common_records(records, tallies, min_count)

  var count = earlier
  line_count = records.size / records_per_cache_line
  for number in 0..line_count {
    at = number * records_per_cache_line
    before_line(at)
    line = records[at..][..records_per_cache_line]
    for index in 0..records_per_cache_line {
      invariant kept[..count] == before + common_records(records[..at + index], tallies, min_count)

      count = keep_if_common(line[index], tallies, min_count, edit kept, count)
    }
  }

  for at in line_count * records_per_cache_line..records.size {
    invariant kept[..count] == before + common_records(records[..at], tallies, min_count)

    count = keep_if_common(records[at], tallies, min_count, edit kept, count)
  }

  count
}

inline fn keep_if_common(
  record: u32,
  tallies: Tallies,
  min_count: u8,
  edit kept: [u32],
  count: Int,
) -> Int {
  claim 0 <= count <= result <= kept.size
    and kept[..result] == (old kept)[..count] + common_records([record], tallies, min_count)

  kept[count] = record
  count + Int(tallies[record >> offset_bits] >= min_count)
}

// Replaces the records with their positions, less the ends of chunks. Returns how many are left.
inline fn to_positions(edit records: [u32]) -> Int {
  claim 0 <= result <= records.size and records[..result] == positions_of(old records)

  var count = 0, chunk_start = u32(0)
  for index in 0..records.size {
    invariant 0 <= count <= index and records[..count] == positions_of((old records)[..index])
    invariant chunk_start == (old records)[..index].count_of(end_of_chunk) * chunk_size % (1 << 32)

    record = records[index]
    is_end = record == end_of_chunk

    // This can only wrap in the last chunk's end, which isn't kept.
    records[count] = chunk_start +% (record & ((1 << offset_bits) - 1))
    count += Int(not is_end)
    chunk_start +%= u32(Int(is_end) * chunk_size)
  }

  count
}
