// Lemmas for the proof that a count of steps is blamed for just the limits that it breaks.
part of near_misses

proof fn stride_rises_meet_it(limits: Limits, rise: Fraction) {
  claim meets_stride(limits, rise)
    == if stride_rises(limits) is some(striding) { striding.has(rise) } else { true }

  if stride_rises(limits) is some(striding) and striding.has(rise) {
    prove makes_up_stride(limits, rise, Going { parts: agreement.shortest_going(limits, rise) })
  }
}

// Rises that miss a limit are on the same side of all that it allows as of any one such rise.
proof fn missed_on_one_side(rises: Interval, side: Side, allowed: Interval, one: Fraction) {
  require not rises.is_empty(), allowed.has(one), is_beyond(rises, side, one)
  claim is_beyond_if_apart(rises, side, allowed)
}

proof fn ranges_meet_limits(limits: Limits) {
  claim every rise: Fraction { meets_rise(limits, rise) == typed_rises(limits).has(rise) }

  claim every rise: Fraction {
    meets_stride(limits, rise)
      == if stride_rises(limits) is some(striding) { striding.has(rise) } else { true }
  } by {
    stride_rises_meet_it(limits, rise)
  }
}

// Whether these rises are all on this side of the comfortable ones.
spec fn is_uncomfortable(limits: Limits, rises: Interval, side: Side) -> Bool {
  comfortable = comfortable_rises(limits)
  not rises.is_empty()
    and not comfortable.is_empty()
    and is_beyond(rises, side, comfortable.low)
    and is_beyond(rises, side, comfortable.high)
}

proof fn limits_are_missed_on_one_side(limits: Limits, rises: Interval, side: Side) {
  claim if is_uncomfortable(limits, rises, side) {
    is_beyond_if_apart(rises, side, typed_rises(limits))
      and if stride_rises(limits) is some(striding) {
        is_beyond_if_apart(rises, side, striding)
      } else {
        true
      }
  }

  if is_uncomfortable(limits, rises, side) {
    spec one = comfortable_rises(limits).low

    // A comfortable rise meets both limits, so it shows which side each is on.
    missed_on_one_side(rises, side, typed_rises(limits), one)
    if stride_rises(limits) is some(striding) { missed_on_one_side(rises, side, striding, one) }
  }
}

spec fn is_beyond_if_apart(rises: Interval, side: Side, allowed: Interval) -> Bool {
  not rises.intersection(allowed).is_empty() or every good: Fraction {
    if allowed.has(good) { is_beyond(rises, side, good) }
  }
}
