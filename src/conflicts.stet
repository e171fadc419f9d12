// Finds out why a stair has no layout.
part conflict_terms, proofs/conflicts

import ./agreement { can_build, can_build_at, can_build_whole }
import ./fraction { Fraction, Interval, Positive }
import ./layouts
import ./rise_ranges { comfortable_rises, is_comfortable_rise, joins, rises_between }
import ./search
import ./stairs { Stair }
import ./step_plans { is_possible }

pub type Conflict =
  | limits                   // No rise and going make up the stride, whatever the stair.
  | misfits(List<Misfit>)    // Each of these flights fails even on its own.
  | disagreement(List<Int>)  // These flights fail together, but not if any one is left out.

pub data Misfit { flight: Int, reason: Reason }

pub type Reason =
  | no_climb                                   // The finishes use up all of its height.
  | between_counts(too_many: Positive)         // One step fewer is too few.
  | count_not_allowed(fewest: Int, most: Int)  // These are the counts that would suit it.
  | too_long(steps: Int, least_length: Int)    // The length is rounded up to a tick.

pub fn diagnose(stair: Stair) -> Conflict {
  proved require not can_build_whole(stair)

  // The limits are blamed just when no rise is comfortable.
  claim (result is :limits) == every rise: Fraction { not is_comfortable_rise(stair.limits, rise) }

  // The misfits are just the flights that fail on their own, each with a reason that's true.
  claim if result is :misfits(misfits) {
    misfits.size > 0
      and (every misfit in misfits { is_true_reason(stair, misfit.flight, misfit.reason) })
      and every flight in 0..stair.flights.size {
        (any misfit in misfits { misfit.flight == flight }) == not can_build(stair, [flight])
      }
  }

  // The flights that are named do disagree, and each of them is part of the trouble.
  claim if result is :disagreement(named) {
    named.size >= 2
      and are_flights(stair, named)
      and (every flight in 0..stair.flights.size { can_build(stair, [flight]) })
      and not can_build(stair, named)
      and every spared in named { can_build(stair, named.filter(flight => flight != spared)) }
  }

  if comfortable_rises(stair.limits).is_empty() { return :limits }

  flights = List.filled_by(stair.flights.size, flight => flight)
  var misfits = List<Misfit>()
  for flight in 0..stair.flights.size {
    invariant every misfit in misfits {
      0 <= misfit.flight < flight and not can_build(stair, [misfit.flight])
    }

    invariant every lower in 0..flight {
      can_build(stair, [lower]) or any misfit in misfits { misfit.flight == lower }
    }

    if not agree(stair, [flight]) {
      misfits.push(Misfit { flight, reason: reason_for(stair, flight) })
    }
  }

  if not misfits.is_empty() { return :misfits(misfits) }

  // Let each flight off in turn, if the others still disagree without it.
  var suspects = flights
  for flight in reverse 0..stair.flights.size {
    // The suspects still disagree.
    invariant are_flights(stair, suspects) and not can_build(stair, suspects)

    // Each one that's been kept so far is needed for that.
    invariant are_needed(stair, suspects, flight)

    others = suspects.filter(suspect => suspect != flight)
    proof letting_off(stair, suspects, flight)
    if not agree(stair, others) { suspects = others }
  }

  proof it_takes_two(stair, suspects)
  :disagreement(suspects)
}

pub fn any_fails_alone(stair: Stair) -> Bool {
  claim result == any flight in 0..stair.flights.size { not can_build(stair, [flight]) }
  claim if result { not can_build_whole(stair) }

  any flight in 0..stair.flights.size { not agree(stair, [flight]) }
}

// Whether one step height could serve these flights, if the rest weren't there. Neighbours also
// have to agree on the packing of the landing between them.
fn agree(stair: Stair, flights: [Int]) -> Bool {
  proved require are_flights(stair, flights)
  claim result == can_build(stair, flights)

  var sections = List<Stair>(), start = 0
  for index, flight in flights {
    invariant 0 <= start <= index and (index < flights.size or start == index)
    invariant is_run(flights, start, min(index + 1, flights.size))
    invariant every rise: Fraction {
      can_build_at(stair, flights[..start], rise) == all_possible(sections, rise)
    }

    if flights.get(index + 1) == flight + 1 { continue }
    section = stair.section(flights[start], flight)
    prove every rise: Fraction {
      can_build_at(stair, flights[..index + 1], rise)
        == (can_build_at(stair, flights[..start], rise) and is_possible(section, rise))
    } by {
      one_more_run(stair, flights, start, index + 1, section, rise)
    }

    sections.push(section)
    start = index + 1
  }

  share_a_rise(sections)
}

// Whether one step height could serve these flights, if each had landings of its own.
pub fn agree_apart(stair: Stair, flights: [Int]) -> Bool {
  require every flight in flights { 0 <= flight < stair.flights.size }
  claim result == any rise: Fraction {
    every flight in flights { can_build_at(stair, [flight], rise) }
  }

  sections = flights.map(flight => stair.section(flight, flight))
  prove every rise: Fraction {
    every index, flight in flights {
      is_possible(sections[index], rise) == can_build_at(stair, [flight], rise)
    }
  } by {
    agreement.section_decides(stair, sections[index], flight, flight, rise)
  }

  share_a_rise(sections)
}

// Whether one step height could serve all of these separate stairs.
fn share_a_rise(sections: [Stair]) -> Bool {
  claim result == any rise: Fraction { all_possible(sections, rise) }

  choices = sections.map(section => search.possible_rises(section))
  fraction.have_value_in_common(choices)
}

// Applies the limits one after another, and blames the one that leaves no count of steps.
fn reason_for(stair: Stair, flight: Size) -> Reason {
  proved require flight < stair.flights.size
    and not can_build(stair, [flight])
    and any rise: Fraction { is_comfortable_rise(stair.limits, rise) }
  claim is_true_reason(stair, flight, result)

  foot = stair.levels[flight]
  head = stair.levels[flight + 1]
  if head.highest() <= foot.lowest() { return :no_climb }

  (fewest, most) = comfortable_counts(stair, flight)
  if fewest > most { return :between_counts(most + 1) }

  steps = max(fewest, stair.limits.steps.least)
  if steps > min(most, stair.limits.steps.most) { return :count_not_allowed(fewest, most) }

  // The fewest and highest steps take the least space.
  length = least_length(stair, flight, steps)
  proof too_long_is_true(stair, flight, steps, length)
  :too_long(steps, length)
}

// The fewest and the most comfortable steps that climb a flight, however long that makes it.
fn comfortable_counts(stair: Stair, flight: Size) -> (Positive, Size) {
  proved require flight < stair.flights.size
    and stair.levels[flight + 1].highest() > stair.levels[flight].lowest()
    and any rise: Fraction { is_comfortable_rise(stair.limits, rise) }
  claim every count: Positive {
    (result.0 <= count <= result.1) == can_climb(stair, flight, count)
  }

  claim every count: Positive {
    if count < result.0 { falls_short(stair, flight, count) }
  }

  claim every count: Positive {
    if count > result.1 { overshoots(stair, flight, count) }
  }

  foot = stair.levels[flight]
  head = stair.levels[flight + 1]
  Interval { low, high } = comfortable_rises(stair.limits)
  fewest = max(((head.lowest() - foot.highest()) * high.denominator).ceil_div(high.numerator), 1)
  most = (head.highest() - foot.lowest()) * low.denominator / low.numerator
  prove every count: Positive {
    (fewest <= count <= most) == can_climb(stair, flight, count)
      and (if count < fewest { falls_short(stair, flight, count) })
      and (if count > most { overshoots(stair, flight, count) })
  } by {
    ends_decide_the_count(stair, flight, Interval { low, high }, count)
  }

  (fewest, most)
}

// The space that this many steps need when they're as high as they can be, rounded up to a tick.
fn least_length(stair: Stair, flight: Size, steps: Positive) -> Int {
  proved require flight < stair.flights.size and can_climb(stair, flight, steps)
  claim any rise: Fraction {
    climbs(stair, flight, steps, rise) and fits_in_length(stair, steps, rise, result)
  }

  claim every count: Positive {
    every rise: Fraction {
      if count >= steps and climbs(stair, flight, count, rise) {
        not fits_in_length(stair, count, rise, result - 1)
      }
    }
  }

  between = rises_between(stair.levels[flight], stair.levels[flight + 1], steps)
  rises = comfortable_rises(stair.limits).intersection(between)
  highest = rises.high
  prove climbs(stair, flight, steps, highest)
  (shortest_going, _) = layouts.comfortable_goings(stair.limits, highest)
  parts = i128(steps - 1) * shortest_going
  length = Int((parts + highest.denominator - 1) / highest.denominator)
  prove every count: Positive {
    every rise: Fraction {
      if count >= steps and climbs(stair, flight, count, rise) {
        not fits_in_length(stair, count, rise, length - 1)
      }
    }
  } by {
    more_and_lower_steps_are_longer(stair, steps, highest, count, rise, length - 1)
  }

  length
}
