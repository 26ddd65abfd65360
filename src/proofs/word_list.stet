// Lemmas for the claim that no sentence is longer than `longest_part`.
part of word_list

proof fn adding_keeps_runs(numbers: [u32], more: [u32], part_start: Int, was: Int, now: Int) {
  require 0 <= was <= now, has_no_longer_run(numbers, was)
  require numbers.get(part_start - 1) == boundary, numbers.size + more.size - part_start <= now
  claim has_no_longer_run(numbers + more, now)

  all = numbers + more
  prove every start in 0..all.size - now { has_boundary(all, start, start + now + 1) } by {
    if start + was < numbers.size {
      prove has_boundary(numbers, start, start + was + 1)
    } else {
      prove all.get(part_start - 1) == boundary
    }
  }
}

proof fn joining_keeps_runs(first: [u32], second: [u32], in_first: Int, in_second: Int) {
  require in_first >= 0, in_second >= 0, first.last() == boundary, second.size > 0
  require has_no_longer_run(first, in_first), has_no_longer_run(second, in_second)
  claim has_no_longer_run(first + second[1..], max(in_first, in_second))

  (all, longest, shift) = (first + second[1..], max(in_first, in_second), first.size - 1)
  prove every position in 1..second.size { all.get(shift + position) == second.get(position) }
  prove every start in 0..all.size - longest { has_boundary(all, start, start + longest + 1) } by {
    if start > shift {
      prove has_boundary(second, start - shift, start - shift + in_second + 1)
    } else if start + longest < shift {
      prove has_boundary(first, start, start + in_first + 1)
    } else {
      prove all.get(shift) == boundary
    }
  }
}
