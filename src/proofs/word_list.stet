// A lemma for the claim that no sentence is longer than `longest_part`.
part of word_list

proof fn joining_keeps_runs(first: [u32], second: [u32], in_first: Int, in_second: Int) {
  require in_first >= 0, in_second >= 0, first.last() == boundary, second.size > 0
  require has_no_longer_run(first, in_first), has_no_longer_run(second, in_second)
  claim has_no_longer_run(first + second[1..], max(in_first, in_second))

  (all, longest, shift) = (first + second[1..], max(in_first, in_second), first.size - 1)
  prove every start in 0..all.size - longest { has_boundary(all, start, start + longest + 1) } by {
    if start > shift {
      prove has_boundary(second, start - shift, start - shift + in_second + 1)
    }
  }
}
