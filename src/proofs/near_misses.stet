// Lemmas for the proof that a count of steps is blamed for just the limits that it breaks.
part of near_misses

proof fn stride_rises_meet_it(limits: Limits, rise: Fraction) {
  claim meets_stride(limits, rise)
    == if search.stride_rises(limits) is some(striding) { striding.has(rise) } else { true }

  if search.stride_rises(limits) is some(striding) and striding.has(rise) {
    prove makes_up_stride(limits, rise, Going { parts: agreement.shortest_going(limits, rise) })
  }
}

// Rises that miss a limit are on the same side of all that it allows as of any one such rise.
proof fn missed_on_one_side(rises: Interval, side: Side, allowed: Interval, one: Fraction) {
  require not rises.is_empty(), allowed.has(one), is_beyond(rises, side, one)
  claim if rises.intersection(allowed).is_empty() {
    every good: Fraction {
      if allowed.has(good) { is_beyond(rises, side, good) }
    }
  }
}
