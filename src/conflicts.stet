// Finds out why a stair has no layout.
import ./fraction { Positive }
import ./layouts
import ./search
import ./stairs { Stair }

pub type Conflict =
  | limits                   // No rise and going make up the stride, whatever the stair.
  | misfits(List<Misfit>)    // Each of these flights fails even on its own.
  | disagreement(List<Int>)  // These flights fail together, but not if any one is left out.

pub data Misfit { flight: Int, reason: Reason }

pub type Reason =
  | no_climb                                   // The finishes use up all of its height.
  | between_counts(too_many: Positive)         // One step fewer is too few.
  | count_not_allowed(fewest: Int, most: Int)  // These are the counts that would suit it.
  | too_long(steps: Int, least_length: Int)    // The length is rounded up to a tick.

// Call this only for a stair that has no layout.
pub fn diagnose(stair: Stair) -> Conflict {
  if search.comfortable_rises(stair.limits).is_empty() { return :limits }

  flights = List.filled_by(stair.flights.size, flight => flight)
  failing = flights.filter(flight => not agree(stair, [flight]))
  if not failing.is_empty() {
    return :misfits(failing.map(flight => Misfit { flight, reason: reason_for(stair, flight) }))
  }

  // Let each flight off in turn, if the others still disagree without it.
  var suspects = flights
  for flight in reverse 0..stair.flights.size {
    others = suspects.filter(suspect => suspect != flight)
    if not agree(stair, others) { suspects = others }
  }

  :disagreement(suspects)
}

// Whether one step height could serve these flights, which are in order, if the rest weren't there.
// Neighbours also have to agree on the packing of the landing between them.
fn agree(stair: Stair, flights: [Int]) -> Bool {
  var sections = List<Stair>(), start = 0
  for index, flight in flights {
    if flights.get(index + 1) == flight + 1 { continue }
    sections.push(stair.section(flights[start], flight))
    start = index + 1
  }

  share_a_rise(sections)
}

// Whether one step height could serve all of these separate stairs.
pub fn share_a_rise(sections: [Stair]) -> Bool {
  choices = sections.map(section => fraction.merge(search.plans(section).map(plan => plan.rises)))

  // The lowest height that they share, if there is one, starts one of their ranges.
  starts = choices.flat_map(ranges => ranges.map(range => range.low))
  starts.any(rise => choices.all(ranges => ranges.any(range => range.has(rise))))
}

// Applies the limits one after another, and blames the one that leaves no count of steps.
fn reason_for(stair: Stair, flight: Size) -> Reason {
  foot = stair.levels[flight]
  head = stair.levels[flight + 1]
  greatest_climb = head.highest() - foot.lowest()
  if greatest_climb <= 0 { return :no_climb }

  comfortable = search.comfortable_rises(stair.limits)
  (fewest, most) = search.counts_to_try(stair, flight)
  var counts = List<Positive>()
  for count in fewest..=most {
    if not comfortable.intersection(search.rises_between(foot, head, count)).is_empty() {
      counts.push(count)
    }
  }

  most_suitable = counts.last() else return :between_counts(
    greatest_climb * comfortable.low.denominator / comfortable.low.numerator + 1
  )
  steps = counts.first_where(count => stair.limits.steps.has(count))
    else return :count_not_allowed(counts[0], most_suitable)

  // The fewest and highest steps take the least space.
  rise = comfortable.intersection(search.rises_between(foot, head, steps)).high
  (shortest_going, _) = layouts.comfortable_goings(stair.limits, rise)
  parts = i128(steps - 1) * shortest_going
  :too_long(steps, Int((parts + rise.denominator - 1) / rise.denominator))
}
