// Hands out batches of issues by number, and joins them in order, however they come back.
import io
import ./corpus { Batch }
import ./output { IsAnInput }

// Positions are 32 bits wide, which halves the memory that the search needs.
const max_positions = 0xffff_ffff

// The list of words never reserves much more than this many times what it holds.
const max_growth = 16

pub type TooManyWords {}

pub type Failure = unreadable(io.Error) | is_output(IsAnInput)
pub type Delivery = read(Batch) | failed(Failure)

pub type Shelving {
  batch_count: Size,
  handed_out: Size = 0,
  joined: Size = 0,
  all: Batch = Batch.new(),
  room: Size = 0,  // How many words `all` has reserved.
  early: Map<Int, Delivery> = Map(),
  failure: Failure? = none,
}

pub fn Shelving.new(batch_count: Size) -> Shelving { Shelving { batch_count } }

// Returns none if there are no more, or the run has failed.
pub fn Shelving.next_batch(edit self) -> Int? {
  if @handed_out == @batch_count or @has_failed() { return none }
  @handed_out += 1
  @handed_out - 1
}

pub fn Shelving.deliver(edit self, number: Int, take delivery: Delivery) {
  @early[number] = delivery
  while not @has_failed() and @early.swap_remove(@joined) is some(next) {
    @joined += 1
    match take next {
      :read(batch) => @join(batch)
      :failed(failure) => @failure = failure
    }
  }
}

// Call it when each batch that was handed out is back. It fails with the earliest batch's failure.
pub fn Shelving.finish(edit self) -> Batch fails io.Error | IsAnInput | TooManyWords {
  if @failure is some(:unreadable(error)) { fail error }
  if @failure is some(:is_output(refusal)) { fail refusal }
  if @has_failed() { fail TooManyWords {} }
  replace(edit @all, Batch.new())
}

fn Shelving.has_failed(self) -> Bool { @failure is not none or @all.full_size() > max_positions }

// A list that doubled as it grew would be copied over and over, and be in memory twice meanwhile.
// So this aims at the size that the batches so far suggest. Room that isn't used costs nothing.
fn Shelving.join(edit self, batch: Batch) {
  needed = @all.words.size() + batch.words.size()
  if needed > @room {
    @room = max(needed + needed / 4, 5 * (needed / @joined + 1) * @batch_count / 4)
    while @room > max_growth * needed { @room /= max_growth }
    @all.reserve(@room)
  }

  @all.append(batch)
}
