// Terms and lemmas for the proof that the remedies work, are the least, and miss no kind.
part of remedies

spec fn position_of(stair: Stair, kind: Kind) -> Int {
  landings = stair.flights.size - 1
  limits = 2 * landings + 2 + stair.flights.size
  match kind {
    :alone(:pack(level)) => level - 1
    :alone(:cut(level)) => landings + level - 1
    :landings_packed => 2 * landings
    :landings_cut_or_packed => 2 * landings + 1
    :alone(:lengthen(flight)) => 2 * landings + 2 + flight
    :alone(:lower(limit)) => limits + 2 * Int(limit)
    :alone(:raise(limit)) => limits + 2 * Int(limit) + 1
  }
}

spec fn is_most(stair: Stair, change: Change, most: Int) -> Bool {
  every count: Positive {
    (count <= most) == remedy_rules.is_allowed(stair, change, count * stair.ruler.graduation)
  }
}

spec fn is_capped(amounts: Amounts, chosen: [Change], cap: Int, less: Amounts) -> Bool {
  every change: Change {
    graduations(less, change)
      == if chosen.has(change) {
        min(graduations(amounts, change), cap)
      } else {
        graduations(amounts, change)
      }
  }
}

spec fn is_enough(stair: Stair, amounts: Amounts, chosen: [Change], cap: Int) -> Bool {
  every less: Amounts {
    if is_capped(amounts, chosen, cap, less) { mends(stair, less) }
  }
}

spec fn is_too_little(stair: Stair, amounts: Amounts, chosen: [Change], cap: Int) -> Bool {
  every less: Amounts {
    if is_no_more_than(less, amounts)
        and (every change in chosen { graduations(less, change) <= cap }) {
      not mends(stair, less)
    }
  }
}

spec fn none_within_mends(stair: Stair, amounts: Amounts) -> Bool {
  every less: Amounts {
    if is_no_more_than(less, amounts) { not mends(stair, less) }
  }
}

// Each level can end anywhere that it could before, and no flight or limit is tighter.
spec fn is_looser(tight: Stair, loose: Stair) -> Bool {
  loose.flights.size == tight.flights.size
    and (every i, level in tight.levels {
      loose.levels[i].lowest() <= level.lowest() and level.highest() <= loose.levels[i].highest()
    })
    and (every i, flight in tight.flights { flight.length <= loose.flights[i].length })
    and is_wider(tight.limits.rise, loose.limits.rise)
    and is_wider(tight.limits.going, loose.limits.going)
    and is_wider(tight.limits.stride, loose.limits.stride)
    and loose.limits.steps == tight.limits.steps
}

spec fn is_wider(tight: Bounds?, loose: Bounds?) -> Bool {
  inner = tight else return loose is none
  loose is some(outer) and outer.least <= inner.least and inner.most <= outer.most
}

proof fn more_is_looser(stair: Stair, less: Amounts, tight: Stair, more: Amounts, loose: Stair) {
  require is_no_more_than(less, more),
    is_changed(stair, less, tight),
    is_changed(stair, more, loose)
  claim is_looser(tight, loose)
}

proof fn packing_still_fits(tight: Level, loose: Level, packing: Int, scale: Positive) {
  require loose.lowest() <= tight.lowest(), tight.highest() <= loose.highest()
  require 0 <= packing <= tight.max_packing * scale
  claim 0 <= packing + (tight.lowest() - loose.lowest()) * scale <= loose.max_packing * scale
}

// The same steps serve, with packing in place of what was cut.
proof fn attempt_carries_over(tight: Stair, loose: Stair, rise: Fraction, attempt: Attempt) {
  require is_looser(tight, loose), agreement.builds_all(tight, rise, attempt)
  claim can_build_whole(loose)

  spec packing = range_list(0, tight.levels.size).map(
    level => attempt.packing[level]
      + (tight.levels[level].lowest() - loose.levels[level].lowest()) * rise.denominator
  )
  spec carried = Attempt { steps_to: attempt.steps_to, packing, going: attempt.going }
  prove agreement.is_comfortable_step(loose.limits, rise, attempt.going)
  prove every flight in 0..loose.flights.size {
    agreement.builds(loose, flight, rise, carried)
  } by {
    packing_still_fits(
      tight.levels[flight],
      loose.levels[flight],
      attempt.packing[flight],
      rise.denominator,
    )
    packing_still_fits(
      tight.levels[flight + 1],
      loose.levels[flight + 1],
      attempt.packing[flight + 1],
      rise.denominator,
    )
  }
}

proof fn more_mends_too(stair: Stair, less: Amounts, more: Amounts, loose: Stair) {
  require is_no_more_than(less, more), mends(stair, less), is_changed(stair, more, loose)
  claim can_build_whole(loose)

  prove every tight: Stair {
    if is_changed(stair, less, tight) and can_build_whole(tight) { can_build_whole(loose) }
  } by {
    more_is_looser(stair, less, tight, more, loose)
    prove every rise: Fraction {
      every attempt: Attempt {
        if agreement.builds_all(tight, rise, attempt) { can_build_whole(loose) }
      }
    } by {
      attempt_carries_over(tight, loose, rise, attempt)
    }
  }
}

proof fn zeros_change_nothing(stair: Stair, amounts: Amounts, same: Amounts) {
  require every change: Change { graduations(same, change) == graduations(amounts, change) }
  require mends(stair, amounts)
  claim mends(stair, same)

  prove every changed: Stair {
    if is_changed(stair, amounts, changed) { is_changed(stair, same, changed) }
  }
}

proof fn one_test_decides(
  stair: Stair,
  amounts: Amounts,
  chosen: [Change],
  cap: Int,
  less: Amounts,
  changed: Stair,
) {
  require is_capped(amounts, chosen, cap, less), is_changed(stair, less, changed)
  claim if can_build_whole(changed) {
    is_enough(stair, amounts, chosen, cap)
  } else {
    is_too_little(stair, amounts, chosen, cap)
  }

  prove every same: Amounts {
    if can_build_whole(changed) and is_capped(amounts, chosen, cap, same) { mends(stair, same) }
  } by {
    zeros_change_nothing(stair, less, same)
  }

  prove every other: Amounts {
    if is_no_more_than(other, less) and mends(stair, other) { can_build_whole(changed) }
  } by {
    more_mends_too(stair, other, less, changed)
  }
}

proof fn bounds_hold_every_remedy(stair: Stair, kind: Kind, most: Amounts) {
  require every change: Change {
    if is_of_stair(stair, change) and may_make(kind, change) {
      is_most(stair, change, graduations(most, change))
    } else {
      graduations(most, change) == 0
    }
  }

  claim every amounts: Amounts {
    is_no_more_than(amounts, most) == (is_of_kind(amounts, kind) and are_allowed(stair, amounts))
  }
}
