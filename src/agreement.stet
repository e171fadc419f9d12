// What it means for some of a stair's flights to agree, stated without regard to how that's
// decided.
part proofs/agreement, proofs/groups

import ./fraction { Fraction }
import ./rise_ranges { has_room, is_comfortable_rise, joins }
import ./stairs { Flight, Limits, Stair, is_section, is_within }
import ./step_plans { is_possible, suits }

// Whether one step height could serve these flights, if the rest weren't there.
pub spec fn can_build(stair: Stair, flights: [Int]) -> Bool {
  any rise: Fraction { can_build_at(stair, flights, rise) }
}

pub spec fn can_build_whole(stair: Stair) -> Bool {
  can_build(stair, range_list(0, stair.flights.size))
}

// Neighbours have to agree on the packing of the landing between them too.
pub spec fn can_build_at(stair: Stair, flights: [Int], rise: Fraction) -> Bool {
  opaque
  any attempt: Attempt {
    every flight in flights { builds(stair, flight, rise, attempt) }
  }
}

// The rest of a layout, once its rise is chosen. Its lengths are over that rise's denominator.
pub spec data Attempt { steps_to: List<Int>, packing: List<Int>, going: Int }

// What `rules.is_workable` asks of one flight, and of the levels at its ends.
pub spec fn builds(stair: Stair, flight: Int, rise: Fraction, attempt: Attempt) -> Bool {
  if not (0 <= flight < stair.flights.size) { return false }
  if attempt.steps_to.size != stair.levels.size { return false }
  if attempt.packing.size != stair.levels.size { return false }

  scale = rise.denominator
  count = attempt.steps_to[flight + 1] - attempt.steps_to[flight]
  foot = stair.levels[flight]
  head = stair.levels[flight + 1]
  is_comfortable_step(stair.limits, rise, attempt.going)
    and 0 <= attempt.packing[flight] <= foot.max_packing * scale
    and 0 <= attempt.packing[flight + 1] <= head.max_packing * scale
    and (foot.height + foot.finish) * scale + attempt.packing[flight] + count * rise.numerator
      == (head.height + head.finish) * scale + attempt.packing[flight + 1]
    and (count - 1) * attempt.going <= stair.flights[flight].length * scale
    and is_within(stair.limits.steps, count, 1)
}

// The going is over the rise's denominator.
pub spec fn is_comfortable_step(limits: Limits, rise: Fraction, going: Int) -> Bool {
  is_within(limits.rise, rise.numerator, rise.denominator)
    and is_within(limits.going, going, rise.denominator)
    and if limits.stride is some(stride) {
      is_within(stride, 2 * rise.numerator + going, rise.denominator)
    } else {
      true
    }
}

// The shortest going that suits a rise, over that rise's denominator.
pub spec fn shortest_going(limits: Limits, rise: Fraction) -> Int {
  least = limits.going.least * rise.denominator
  stride = limits.stride else return least
  max(least, stride.least * rise.denominator - 2 * rise.numerator)
}
