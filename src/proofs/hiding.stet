// Why a phrase's own uses are enough to say whether it's hidden.
part of hiding

// The length of the phrase that runs from the first use to the end of the first `held`.
spec fn span(uses: [u32], length: Int, held: Int) -> Int {
  Int(uses.get(held - 1) else 0) + length - Int(uses.get(0) else 0)
}

// That phrase is used again at `uses[index]`.
spec fn recurs_at(words: [u32], uses: [u32], length: Int, held: Int, index: Int) -> Bool {
  0 <= index < uses.size and is_use(words, uses[0], span(uses, length, held), uses[index])
}

// That phrase hides the shorter one.
spec fn span_hides(words: [u32], uses: [u32], length: Int, held: Int, min_count: Int) -> Bool {
  2 <= held <= uses.size
    and hides(words, uses[0], span(uses, length, held), uses[0], length, min_count)
}

spec fn is_covered(words: [u32], uses: [u32], length: Int, held: Int, use: Int) -> Bool {
  any index in 0..uses.size {
    recurs_at(words, uses, length, held, index) and index <= use < index + held
  }
}

// Where a stretch comes again, so does each use inside it.
proof fn use_moves(
  words: [u32],
  uses: [u32],
  length: Int,
  long: Int,
  long_length: Int,
  to: Int,
  index: Int,
) {
  require are_all_uses(words, uses, length), is_use(words, long, long_length, to)
  require 0 <= index < uses.size, long <= uses[index], uses[index] + length <= long + long_length
  claim uses.get(index_of(uses, uses[index] + to - long)) is some(moved)
    and moved == uses[index] + to - long

  use_has_part(words, long, long_length, to, uses[index], length)
}

// Each use of the longer phrase holds just as many uses, at the same places.
proof fn uses_line_up(words: [u32], uses: [u32], length: Int, held: Int, index: Int) {
  require are_all_uses(words, uses, length), 1 <= held <= uses.size
  require recurs_at(words, uses, length, held, index)
  claim index + held <= uses.size
    and uses[index + held - 1] - uses[held - 1] == uses[index] - uses[0]

  if held > 1 {
    size = span(uses, length, held)
    uses_line_up(words, uses, length, held - 1, index)
    use_moves(words, uses, length, uses[0], size, uses[index], held - 1)
    use_moves(words, uses, length, uses[index], size, uses[0], index + held - 1)
  }
}

// The longer phrase is only used where the shorter one is, and not too near the end of its uses.
proof fn span_starts_at_uses(words: [u32], uses: [u32], length: Int, held: Int) {
  require are_all_uses(words, uses, length), 1 <= held <= uses.size
  claim every at in 0..words.size {
    if is_use(words, uses[0], span(uses, length, held), at) {
      0 <= index_of(uses, at) <= uses.size - held and uses[index_of(uses, at)] == at
    }
  } by {
    uses_line_up(words, uses, length, held, index_of(uses, at))
  }
}

proof fn span_is_used(words: [u32], uses: [u32], length: Int, held: Int, index: Int) {
  require are_all_uses(words, uses, length), 1 <= held <= uses.size, 0 <= index < uses.size
  claim recurs_at(words, uses, length, held, index)
    == (index + held <= uses.size
      and uses[index + held - 1] - uses[held - 1] == uses[index] - uses[0]
      and all_repeat(words, uses[0] + length, uses[held - 1] + length, uses[index] - uses[0]))

  if recurs_at(words, uses, length, held, index) { uses_line_up(words, uses, length, held, index) }
}

proof fn inside_is_covered(words: [u32], uses: [u32], length: Int, held: Int, use: Int) {
  require are_all_uses(words, uses, length), 1 <= held <= uses.size, 0 <= use < uses.size
  claim is_inside(words, uses[use], length, uses[0], span(uses, length, held))
    == is_covered(words, uses, length, held, use)

  size = span(uses, length, held)
  if is_inside(words, uses[use], length, uses[0], size) {
    index = index_of(uses, outer_of(words, uses[use], length, uses[0], size))
    uses_line_up(words, uses, length, held, index)
  }
}

proof fn hiding_is_covering(words: [u32], uses: [u32], length: Int, held: Int, min_count: Int) {
  require are_all_uses(words, uses, length), 2 <= held <= uses.size
  claim span_hides(words, uses, length, held, min_count)
    == (count_uses(words, uses[0], span(uses, length, held)) >= min_count
      and every use in 0..uses.size { is_covered(words, uses, length, held, use) })

  size = span(uses, length, held)
  prove every use in 0..uses.size {
    is_inside(words, uses[use], length, uses[0], size) == is_covered(words, uses, length, held, use)
  } by {
    inside_is_covered(words, uses, length, held, use)
  }
}

// The count of the longer phrase can only go up at a use of the shorter one.
proof fn count_steps(words: [u32], uses: [u32], length: Int, held: Int, index: Int) {
  require are_all_uses(words, uses, length), 2 <= held <= uses.size, 0 <= index <= uses.size - held

  spec size = span(uses, length, held)
  claim uses_before(words, uses[0], size, uses[0]) == 0
  claim uses_before(words, uses[0], size, uses[index + 1])
    == uses_before(words, uses[0], size, uses[index])
      + Int(recurs_at(words, uses, length, held, index))
  claim count_uses(words, uses[0], size)
    == uses_before(words, uses[0], size, uses[uses.size - held + 1])

  span_starts_at_uses(words, uses, length, held)
  no_uses_between(words, uses[0], size, uses[index] + 1, uses[index + 1])
  no_uses_between(words, uses[0], size, uses[uses.size - held + 1], words.size)
}

// A phrase that hides another recurs at its last uses, is within a sentence, and leaves enough uses
// to recur at. So the search can pass over those that don't.
proof fn limits_of_hiding(
  words: [u32],
  uses: [u32],
  length: Int,
  held: Int,
  min_count: Int,
  longest: Int,
) {
  require are_all_uses(words, uses, length), span_hides(words, uses, length, held, min_count)
  require longest >= 0, has_no_longer_run(words, longest)
  claim recurs_at(words, uses, length, held, uses.size - held)
  claim uses[held - 1] - uses[0] < longest
  claim held + min_count <= uses.size + 1

  ends_with_span(words, uses, length, held, min_count)

  count_steps(words, uses, length, held, 0)
  count_of_list(words, uses, length, uses.size - held + 1)
}

proof fn ends_with_span(words: [u32], uses: [u32], length: Int, held: Int, min_count: Int) {
  require are_all_uses(words, uses, length), span_hides(words, uses, length, held, min_count)
  claim recurs_at(words, uses, length, held, uses.size - held)

  hiding_is_covering(words, uses, length, held, min_count)
  prove is_covered(words, uses, length, held, uses.size - 1)
  prove every index in 0..uses.size {
    if recurs_at(words, uses, length, held, index) { index + held <= uses.size }
  } by {
    uses_line_up(words, uses, length, held, index)
  }
}

// If the uses begin and end with the phrase that holds `held`, so does one that holds `more` and
// hides. With no more than twice as many, those two ends cover it.
proof fn shorter_span_hides(
  words: [u32],
  uses: [u32],
  length: Int,
  held: Int,
  more: Int,
  min_count: Int,
) {
  require are_all_uses(words, uses, length), 2 <= held < more <= 2 * held
  require recurs_at(words, uses, length, held, uses.size - held)
  require span_hides(words, uses, length, more, min_count)
  claim span_hides(words, uses, length, held, min_count)

  hiding_is_covering(words, uses, length, held, min_count)
  hiding_is_covering(words, uses, length, more, min_count)
  ends_with_span(words, uses, length, more, min_count)
  prove every index in 0..uses.size {
    if recurs_at(words, uses, length, more, index) {
      recurs_at(words, uses, length, held, index)
        and recurs_at(words, uses, length, held, index + more - held)
    }
  } by {
    has_both_ends(words, uses, length, held, more, index)
  }
}

proof fn has_both_ends(words: [u32], uses: [u32], length: Int, held: Int, more: Int, index: Int) {
  require are_all_uses(words, uses, length), 1 <= held < more <= uses.size
  require recurs_at(words, uses, length, held, uses.size - held)
  require recurs_at(words, uses, length, more, uses.size - more),
    recurs_at(words, uses, length, more, index)
  claim recurs_at(words, uses, length, held, index)
  claim recurs_at(words, uses, length, held, index + more - held)

  (short, long) = (span(uses, length, held), span(uses, length, more))
  (last_long, last_short) = (uses[uses.size - more], uses[uses.size - held])
  use_has_part(words, uses[0], long, uses[index], uses[0], short)

  // The end of the last long one is the last short one, and is at the same place in each.
  uses_line_up(words, uses, length, held, uses.size - held)
  uses_line_up(words, uses, length, more, index)
  use_has_part(words, last_long, long, uses[index], last_short, short)
  moved = last_short + uses[index] - last_long
  span_starts_at_uses(words, uses, length, held)
  uses_line_up(words, uses, length, held, index_of(uses, moved))
}

// Any phrase that hides can be trimmed to begin and end with the shorter one. If that leaves only
// the shorter one, it always has the same word on one side.
proof fn trimmed_hides(
  words: [u32],
  uses: [u32],
  length: Int,
  long: Int,
  long_length: Int,
  min_count: Int,
) {
  require are_all_uses(words, uses, length),
    hides(words, long, long_length, uses[0], length, min_count)
  claim always_has_word(words, uses[0], length, -1)
    or always_has_word(words, uses[0], length, length)
    or any held in 2..uses.size + 1 { span_hides(words, uses, length, held, min_count) }

  outer = outer_of(words, uses[0], length, long, long_length)
  held = uses.find_where(at => at + length > outer + long_length) else uses.size
  size = span(uses, length, held)
  prove 1 <= held and uses[held - 1] + length <= outer + long_length
  same_uses(words, long, long_length, outer)
  part_is_as_common(words, outer, long_length, uses[0], size)

  prove every at in 0..words.size {
    if is_use(words, uses[0], length, at) {
      is_inside(words, at, length, uses[0], size)
        and (held > 1
          or repeats(words, uses[0] + if outer < uses[0] { -1 } else { length }, at - uses[0]))
    }
  } by {
    other = outer_of(words, at, length, long, long_length)
    use_moves(words, uses, length, other, long_length, outer, index_of(uses, at))
    use_has_part(words, outer, long_length, other, uses[0], size)
  }
}

proof fn spans_are_enough(words: [u32], uses: [u32], length: Int, min_count: Int) {
  require are_all_uses(words, uses, length)
  require every held in 2..uses.size + 1 { not span_hides(words, uses, length, held, min_count) }
  claim always_has_word(words, uses[0], length, -1)
    or always_has_word(words, uses[0], length, length)
    or not is_only_inside_longer(words, uses[0], length, min_count)

  if not always_has_word(words, uses[0], length, -1)
      and not always_has_word(words, uses[0], length, length) {
    prove every long in 0..words.size {
      every size in 0..words.size + 1 { not hides(words, long, size, uses[0], length, min_count) }
    } by {
      if hides(words, long, size, uses[0], length, min_count) {
        trimmed_hides(words, uses, length, long, size, min_count)
      }
    }
  }
}
