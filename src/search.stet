// Finds every whole count of steps for the flights that leaves them a step height in common.
//
// Each limit allows one closed range of step heights, so the search climbs a flight at a time and
// intersects them. It compares every pair of levels, and not just the two ends of each flight,
// because a landing has to be packed the same for the flight below it and the flight above.
//
// This search keeps every plan apart, so it's the one that can list layouts. But loose landings
// multiply the plans for the lower flights, though few may reach the top. `feasibility` is a second
// search that merges them, so it can only say whether the top is reached, and at which rises. It's
// the slower one for an ordinary stair, so it's only asked here once the plans start to multiply.
part search_terms, proofs/search

import ./feasibility
import ./fraction { Fraction, Interval, Positive, covers }
import ./rise_ranges { comfortable_rises, has_room, joins, rises_between, rises_with_room }
import ./rules
import ./stairs { Level, Stair }
import ./step_plans { Plan, is_exact, is_possible, leads_to_top, suits, suits_whole }

// Plans are multiplying once there are more repeats than this. It only affects speed. At 0, a tall
// stair with one loose landing pays for a second search that it doesn't need, and at 10,000, a
// loose tower takes ten times as long. Anything from 10 to 1,000 does about as well.
const max_repeats = 100

pub fn plans(stair: Stair) -> List<Plan> {
  claim are_all_plans(stair, stair.levels.size, result)
  claim are_in_order(result)
  claim every rise: Fraction {
    is_possible(stair, rise) == any plan in result { plan.rises.has(rise) }
  }

  top = stair.flights.size
  var found = plans_at_bottom(stair)
  var level = climb_until_multiplying(stair, 0, edit found)
  if level == top { return found }

  // Whenever they multiply, the plans that can't reach the top are dropped.
  ahead = feasibility.look_ahead(stair)
  while level < top {
    // These are plans up to this level, and none that reaches the top is missing.
    invariant are_all_plans(stair, level + 1, found) and are_in_order(found)

    spec before = found
    found.retain(plan => ahead.can_finish(stair, plan))
    proof only_dead_ends_are_lost(stair, level + 1, before, found)
    level = climb_until_multiplying(stair, level, edit found)
  }

  found
}

// The step heights at which the stair has a layout, as ranges that don't overlap.
pub fn possible_rises(stair: Stair) -> List<Interval> {
  claim every rise: Fraction { covers(result, rise) == is_possible(stair, rise) }
  claim fraction.are_apart(result)

  var found = plans_at_bottom(stair)
  level = climb_until_multiplying(stair, 0, edit found)
  if level < stair.flights.size { return fraction.merge(feasibility.summit_rises(stair)) }

  fraction.merge(found.map(plan => plan.rises))
}

// There's one plan before any flight is climbed, unless no rise is comfortable.
fn plans_at_bottom(stair: Stair) -> List<Plan> {
  claim are_all_plans(stair, 1, result) and are_in_order(result)

  rises = comfortable_rises(stair.limits)
  if rises.is_empty() { [] } else { [Plan { steps_to: [0], rises }] }
}

// Carries the plans up from level `start`, and returns the level that they get to. That's the next
// landing at which they're multiplying, or else the top floor.
fn climb_until_multiplying(stair: Stair, start: Size, edit found: List<Plan>) -> Size {
  proved require start < stair.flights.size
    and are_all_plans(stair, start + 1, found)
    and are_in_order(found)
  claim are_all_plans(stair, result + 1, found) and are_in_order(found)

  for flight in start..stair.flights.size {
    if flight > start and are_multiplying(found) { return flight }
    found = climb(stair, flight, found)
  }

  stair.flights.size
}

// A plan is a repeat if it reaches its last level in as many steps as an earlier one does. Those
// are what `feasibility` can merge, so a great many plans with no repeats aren't multiplying.
fn are_multiplying(found: [Plan]) -> Bool {
  // The size is tested first just to save counting.
  found.size > max_repeats and count_repeats(found) > max_repeats
}

fn count_repeats(found: [Plan]) -> Int {
  totals = Set.of(found.map(plan => plan.steps_to[plan.steps_to.size - 1]))
  found.size - totals.size
}

// Continues each plan up one more flight, in every way that works.
fn climb(stair: Stair, flight: Size, below: [Plan]) -> List<Plan> {
  proved require flight < stair.flights.size and are_all_plans(stair, flight + 1, below)
  claim are_all_plans(stair, flight + 2, result)
  claim if are_in_order(below) { are_in_order(result) }

  var found = List<Plan>()
  for index, plan in below {
    invariant if are_in_order(below) { are_in_order(found) and all_precede(found, below, index) }

    // Every count has been tried above each plan that's done.
    invariant every done in below[..index] {
      every count: Int { is_tried(stair, done, count, found) }
    }

    (fewest, most) = counts_to_try(stair, plan)
    for count in fewest..most + 1 {
      invariant are_exact(stair, flight + 2, found)

      invariant every fewer in fewest..count { is_tried(stair, plan, fewer, found) }

      invariant if are_in_order(below) {
        are_in_order(found)
          and all_precede(found, below, index + 1)
          and every earlier in found { is_before_count(earlier.steps_to, plan.steps_to, count) }
      }

      if add_flight(stair, plan, count) is some(longer) { found.push(longer) }
    }
  }

  proof none_is_missed(stair, flight, below, found)
  found
}

// The fewest and the most steps that the next flight could have, at the rises that a plan has left.
fn counts_to_try(stair: Stair, plan: Plan) -> (Positive, Int) {
  proved require is_exact(stair, plan) and 1 <= plan.steps_to.size < stair.levels.size
  claim counts_are_within(stair, plan, result.0, result.1)

  flight = plan.steps_to.size - 1
  room = stair.flights[flight].length / stair.limits.going.least + 1
  var fewest = stair.limits.steps.least, most = min(stair.limits.steps.most, room)
  for level, steps in plan.steps_to {
    // Each level below narrows the counts, and none that could suit is lost.
    invariant counts_are_within(stair, plan, fewest, most)

    (low, high) = counts_between(stair.levels[level], stair.levels[flight + 1], plan.rises)
    climbed = plan.steps_to[flight] - steps
    fewest = max(fewest, low - climbed)
    most = min(most, high - climbed)
    proof one_level_bounds_the_counts(stair, plan, level, low, high)
  }

  (fewest, most)
}

// The fewest and the most steps that could join two levels, at any of these step heights.
fn counts_between(lower: Level, upper: Level, rises: Interval) -> (Int, Int) {
  require rises.low.numerator > 0 and rises.high.numerator > 0
  claim joins_are_within(lower, upper, rises, result.0, result.1)

  Interval { low, high } = rises
  (
    ((upper.lowest() - lower.highest()) * high.denominator).ceil_div(high.numerator),
    ((upper.highest() - lower.lowest()) * low.denominator).floor_div(low.numerator),
  )
}

fn add_flight(stair: Stair, plan: Plan, count: Positive) -> Plan? {
  proved require is_exact(stair, plan) and 1 <= plan.steps_to.size < stair.levels.size
  spec extended = plan.steps_to + [plan.steps_to[plan.steps_to.size - 1] + count]
  claim if result is some(longer) { longer.steps_to == extended and is_exact(stair, longer) }
  claim every rise: Fraction {
    if suits(stair, extended, rise) { result is not none }
  }

  flight = plan.steps_to.size - 1
  total = plan.steps_to[flight] + count
  prove every rise: Fraction {
    suits(stair, extended, rise)
      == (plan.rises.has(rise) and suits_next(stair, plan.steps_to, total, rise))
  } by {
    one_more_level(stair, plan.steps_to, total, rise)
  }

  if not stair.limits.steps.has(count) { return none }
  with_room = try rises_with_room(stair.limits, stair.flights[flight], count, plan.rises)
  var rises = with_room
  for level, steps in plan.steps_to {
    invariant every rise: Fraction {
      rises.has(rise)
        == (with_room.has(rise) and every lower in 0..level {
          joins(stair.levels[lower], stair.levels[flight + 1], total - plan.steps_to[lower], rise)
        })
    }

    rises = rises.intersection(
      rises_between(stair.levels[level], stair.levels[flight + 1], total - steps)
    )
  }

  if rises.is_empty() { return none }
  Plan { steps_to: plan.steps_to + [total], rises }
}
