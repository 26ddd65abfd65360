// Hands out batches of issues by number, and joins them in order, however they come back.
import ./corpus { Batch }

// Positions are 32 bits wide, which halves the memory that the search needs.
const max_positions = 0xffff_ffff

// The list of words never reserves much more than this many times what it holds.
const max_growth = 16

pub type TooManyWords {}

TooManyWords is Shown {
  fn text(self) -> LogLine { "the archive has over 4 billion words and sentences" }
}

// `F` says why a batch couldn't be read.
pub type Delivery<F> = read(Batch) | failed(F)

pub type Shelving<F> {
  batch_count: Size,
  handed_out: Size = 0,
  joined: Size = 0,
  all: Batch = Batch.new(),
  room: Size = 0,  // How many words `all` has reserved.
  early: Map<Int, Delivery<F>> = Map(),
  failure: F? = none,
}

pub fn Shelving.new(batch_count: Size) -> Shelving<F> { Shelving { batch_count } }

// Returns none if there are no more, or the run has failed.
pub fn Shelving.next_batch(edit self) -> Int? {
  if @handed_out == @batch_count or @has_failed() { return none }
  @handed_out += 1
  @handed_out - 1
}

pub fn Shelving.deliver(edit self, number: Int, take delivery: Delivery<F>) {
  @early[number] = delivery
  while not @has_failed() and @early.swap_remove(@joined) is some(next) {
    @joined += 1
    match take next {
      :read(batch) => @join(batch)
      :failed(failure) => @failure = failure
    }
  }
}

// Call it when each batch that was handed out is back. It gives all of them, or else the earliest
// one's failure.
pub fn Shelving.finish(edit self) -> Delivery<F> fails TooManyWords {
  if @failure.take() is some(failure) { return :failed(failure) }
  if @has_failed() { fail TooManyWords {} }
  :read(replace(edit @all, Batch.new()))
}

fn Shelving.has_failed(self) -> Bool { @failure is not none or @all.full_size() > max_positions }

// A list that doubled as it grew would be copied over and over, and be in memory twice meanwhile.
// So this aims at the size that the batches so far suggest. Room that isn't used costs nothing.
fn Shelving.join(edit self, batch: Batch) {
  needed = @all.words.size() + batch.words.size()
  if needed > @room {
    @room = max(needed + needed / 4, 5 * (needed / @joined + 1) * @batch_count / 4)
    while @room > max_growth * needed { @room /= max_growth }
    @all.reserve(@room)
  }

  @all.append(batch)
}
