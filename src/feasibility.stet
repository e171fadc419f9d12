// Decides whether a stair has a layout, and at which rises, without listing its layouts.
//
// `search` keeps each count of steps apart, so every loose landing multiplies its work. Here one
// height is fixed, the datum, and each level has to be a whole number of steps from it. How a level
// was reached then makes no difference to the flights above, so the ways that reach it in as many
// steps can be merged.
//
// `remedies` always uses this search, since it loosens every landing and only needs a yes or a no.
// `search` turns to it when its own plans start to multiply.
part lookahead, proofs/feasibility, proofs/lookahead

import ./agreement { Attempt, can_build_whole, start_for }
import ./fraction { Fraction, Interval, covers }
import ./rise_ranges { comfortable_rises, has_room, is_comfortable_rise, rises_with_room }
import ./stairs { Level, Stair }
import ./step_plans { Plan, is_possible, leads_to_top, suits_whole }

// A level can be reached `steps` above the datum, or below it if that's negative, at these rises.
data Foothold { steps: Int, rises: Interval } where not rises.is_empty()

type Direction = up | down

pub fn has_layout(stair: Stair) -> Bool {
  claim result == can_build_whole(stair)

  datums(stair).any(datum => has_layout_through(stair, datum))
}

fn has_layout_through(stair: Stair, datum: Int) -> Bool {
  claim result == any rise: Fraction { has_route_at(stair, datum, rise) }

  found = summits(stair, datum)
  prove if found.size > 0 { hold_rise(found, found[0].rises.low) }
  not found.is_empty()
}

// The step heights at which the top floor can be reached. The ranges may overlap.
pub fn summit_rises(stair: Stair) -> List<Interval> {
  claim every rise: Fraction { covers(result, rise) == is_possible(stair, rise) }

  datums(stair).flat_map(datum => summits(stair, datum)).map(summit => summit.rises)
}

// Any layout can be lowered until some level has no packing, so those are the heights to try.
fn datums(stair: Stair) -> List<Int> {
  claim are_all_datums(stair, result)
  claim every rise: Fraction { are_decisive(stair, result, rise) } by {
    routes_decide(stair, result, rise)
  }

  prove every steps_to: List<Int> {
    every rise: Fraction {
      if suits_whole(stair, steps_to, rise) { is_placed_unpacked(stair, steps_to, rise) }
    }
  } by {
    some_level_is_unpacked(stair, steps_to, rise)
  }

  if stair.levels.first_where(level => level.max_packing == 0) is some(fixed) {
    return [fixed.lowest()]
  }

  stair.levels.map(level => level.lowest())
}

// The footholds on the top floor that can be reached from the bottom.
fn summits(stair: Stair, datum: Int) -> List<Foothold> {
  claim are_all_footholds(stair, datum, stair.flights.size, result)
  claim every rise: Fraction { hold_rise(result, rise) == has_route_at(stair, datum, rise) } by {
    summits_decide(stair, datum, result, rise)
  }

  rises = comfortable_rises(stair.limits)
  if rises.is_empty() { return [] }

  var reached = footholds_on(stair.levels[0], datum, rises)
  proof bottom_is_reached(stair, datum, reached)
  for flight in 0..stair.flights.size {
    // These are just the steps and rises at which the foot of this flight can be reached.
    invariant are_all_footholds(stair, datum, flight, reached)

    proof top_is_cut_off(stair, datum, flight, reached)
    if reached.is_empty() { return [] }
    above = merge(reached.flat_map(foot => cross(stair, datum, flight, :up, foot)))
    proof head_is_reached(stair, datum, flight, reached, above)
    reached = above
  }

  reached
}

fn footholds_on(level: Level, datum: Int, rises: Interval) -> List<Foothold> {
  claim every spot: Spot {
    holds(result, spot) == (rises.has(spot.rise) and is_on(level, datum, spot))
  }

  (fewest, most) = steps_to_try(level, datum, rises)
  var found = List<Foothold>()
  for steps in fewest..most + 1 {
    invariant every spot: Spot {
      holds(found, spot)
        == (spot.steps < steps and rises.has(spot.rise) and is_on(level, datum, spot))
    }

    if foothold_at(level, datum, steps, rises) is some(foothold) { found.push(foothold) }
  }

  found
}

// The footholds at the far end of a flight that can be reached from `start`, at its near end. It's
// inline so that `way` isn't tested in the loop, where remedies spend most of their time.
inline fn cross(
  stair: Stair,
  datum: Int,
  flight: Size,
  way: Direction,
  start: Foothold,
) -> List<Foothold> {
  require flight < stair.flights.size
  claim every spot: Spot {
    holds(result, spot) == is_across(stair, datum, flight, way, start, spot)
  }

  limits = stair.limits
  far_end = stair.levels[if way is :up { flight + 1 } else { flight }]
  (lowest, highest) = steps_to_try(far_end, datum, start.rises)
  (fewest, most) = match way {
    :up => (lowest - start.steps, highest - start.steps)
    :down => (start.steps - highest, start.steps - lowest)
  }

  var found = List<Foothold>()
  for count in max(fewest, limits.steps.least)..min(most, limits.steps.most) + 1 {
    invariant every spot: Spot {
      holds(found, spot)
        == ((spot.steps - start.steps).abs() < count
          and is_across(stair, datum, flight, way, start, spot))
    }

    // More steps would need more room still.
    rises = rises_with_room(limits, stair.flights[flight], count, start.rises) else break
    steps = if way is :up { start.steps + count } else { start.steps - count }
    if foothold_at(far_end, datum, steps, rises) is some(next) { found.push(next) }
  }

  found
}

// The fewest and the most steps that a level could be above the datum, at any of these rises.
fn steps_to_try(level: Level, datum: Int, rises: Interval) -> (Int, Int) {
  require rises.low.numerator > 0 and rises.high.numerator > 0
  claim every spot: Spot {
    if rises.has(spot.rise) and is_on(level, datum, spot) { result.0 <= spot.steps <= result.1 }
  }

  least = level.lowest() - datum
  most = level.highest() - datum
  for_fewest = if least >= 0 { rises.high } else { rises.low }
  for_most = if most >= 0 { rises.low } else { rises.high }
  prove every spot: Spot {
    if rises.has(spot.rise) and is_on(level, datum, spot) {
      least * for_fewest.denominator <= spot.steps * for_fewest.numerator
        and spot.steps * for_most.numerator <= most * for_most.denominator
    }
  }

  (
    (least * for_fewest.denominator).ceil_div(for_fewest.numerator),
    (most * for_most.denominator).floor_div(for_most.numerator),
  )
}

// Narrows `rises` to those at which this many steps from the datum end on the level.
fn foothold_at(level: Level, datum: Int, steps: Int, rises: Interval) -> Foothold? {
  claim every spot: Spot {
    (result is some(foothold) and has_spot(foothold, spot))
      == (spot.steps == steps and rises.has(spot.rise) and is_on(level, datum, spot))
  }

  least = level.lowest() - datum
  most = level.highest() - datum
  narrowed = if steps > 0 {
    rises.intersection(Interval.dividing(least, most, steps))
  } else if steps < 0 {
    rises.intersection(Interval.dividing(-most, -least, -steps))
  } else if least <= 0 <= most {
    rises
  } else {
    return none
  }

  if narrowed.is_empty() { none } else { Foothold { steps, rises: narrowed } }
}

// Joins the footholds that have the same steps and whose rises overlap.
fn merge(take footholds: List<Foothold>) -> List<Foothold> {
  claim every spot: Spot { holds(result, spot) == holds(old footholds, spot) }

  footholds.sort_with((a, b) => is_before(a, b))

  var merged = List<Foothold>()
  for index, next in footholds {
    invariant every spot: Spot { holds(merged, spot) == holds(footholds[..index], spot) }

    if merged.last() is some(last) and last.steps == next.steps and last.rises.has(next.rises.low) {
      if last.rises.has(next.rises.high) { continue }
      merged[merged.size - 1].rises.high = next.rises.high
    } else {
      merged.push(next)
    }
  }

  merged
}

fn is_before(a: Foothold, b: Foothold) -> Bool {
  if a.steps == b.steps { not b.rises.low.is_at_most(a.rises.low) } else { a.steps < b.steps }
}
