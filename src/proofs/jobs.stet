// Terms and lemmas for the proof that the passes' jobs find each phrase once between them.
part of growth

// The bin of the stem at a position, counting on from one pass to the next.
spec fn rank_of(words: WordList, plan: Plan, position: Int) -> Int {
  opaque

  claim 0 <= result < plan.pass_count() * plan.bin_count()

  (pass, bin) = home_of(words, plan, position)
  pass * plan.bin_count() + bin
}

// These are just the listed phrases whose stems are in the bins from `first` up to `end`.
spec fn is_for_bins(
  found: [Phrase],
  words: WordList,
  plan: Plan,
  thresholds: Thresholds,
  first: Int,
  end: Int,
) -> Bool {
  opaque

  are_different(found)
    and (every phrase in found {
      phrase.is_right(words.numbers, thresholds)
        and first <= rank_of(words, plan, phrase.first) < end
    })
    and every start in 0..words.numbers.size {
      every length in 0..words.numbers.size + 1 {
        if first <= rank_of(words, plan, start) < end
            and thresholds.list(words.numbers, start, length) {
          is_among(found, words.numbers, start, length)
        }
      }
    }
}

spec fn is_for_job(
  found: [Phrase],
  words: WordList,
  plan: Plan,
  thresholds: Thresholds,
  job: Int,
) -> Bool {
  is_for_bins(
    found,
    words,
    plan,
    thresholds,
    job * plan.bins_per_job(),
    job * plan.bins_per_job() + plan.bins_per_job(),
  )
}

spec fn are_by_job(
  by_job: [[Phrase]],
  words: WordList,
  plan: Plan,
  thresholds: Thresholds,
) -> Bool {
  every job, found in by_job { is_for_job(found, words, plan, thresholds, job) }
}

proof fn one_more_bin(
  before: [Phrase],
  found: [Phrase],
  starts: [u32],
  words: WordList,
  plan: Plan,
  thresholds: Thresholds,
  first: Int,
  pass: Int,
  bin: Int,
) {
  spec text = words.numbers
  spec rank = pass * plan.bin_count() + bin

  require plan.stem_size == thresholds.stem_size(), 0 <= bin < plan.bin_count(), first <= rank
  require is_for_bins(before, words, plan, thresholds, first, rank)
  require every phrase in found { phrase.is_right(text, thresholds) }
  require has_added(before, found, starts, text.size + 1),
    has_shorter(found, text, starts, text.size + 1, thresholds)
  require every start in starts { home_of(words, plan, start) == (pass, bin) }
  require every position in 0..text.size {
    if home_of(words, plan, position) == (pass, bin)
        and count_uses(text, position, plan.stem_size) >= thresholds.min_count {
      any start in starts { start == position }
    }
  }

  claim is_for_bins(found, words, plan, thresholds, first, rank + 1)

  prove every start in starts { rank_of(words, plan, start) == rank }
  prove every start in 0..text.size {
    every length in 0..text.size + 1 {
      if rank_of(words, plan, start) == rank and thresholds.list(text, start, length) {
        is_among(found, text, start, length)
      }
    }
  } by {
    part_is_as_common(text, start, length, start, plan.stem_size)
  }
}

proof fn bins_join(
  earlier: [Phrase],
  later: [Phrase],
  words: WordList,
  plan: Plan,
  thresholds: Thresholds,
  middle: Int,
  end: Int,
) {
  require 0 <= middle <= end, is_for_bins(earlier, words, plan, thresholds, 0, middle)
  require is_for_bins(later, words, plan, thresholds, middle, end)
  claim is_for_bins(earlier + later, words, plan, thresholds, 0, end)
}

proof fn jobs_find_all(by_job: [[Phrase]], words: WordList, plan: Plan, thresholds: Thresholds) {
  require are_by_job(by_job, words, plan, thresholds)

  spec end = by_job.size * plan.bins_per_job()
  claim is_for_bins(by_job.flat_map(found => found), words, plan, thresholds, 0, end)
  claim if by_job.size == plan.pass_count() * plan.job_count() {
    end == plan.pass_count() * plan.bin_count()
  }

  if by_job.last() is some(last) {
    earlier = by_job[..by_job.size - 1]
    jobs_find_all(earlier, words, plan, thresholds)
    bins_join(
      earlier.flat_map(found => found),
      last,
      words,
      plan,
      thresholds,
      earlier.size * plan.bins_per_job(),
      end,
    )
  }
}
