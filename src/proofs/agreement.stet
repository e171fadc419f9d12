// Lemmas that connect the search's test of a step height with what it means for flights to agree.
part of agreement

// The search finds a step height for a whole stair just when all its flights can be built with it.
pub proof fn search_decides(stair: Stair, rise: Fraction) {
  claim is_possible(stair, rise) == can_build_at(stair, range_list(0, stair.flights.size), rise)

  spec flights = range_list(0, stair.flights.size)
  prove every steps_to: List<Int> {
    if steps_to.size == stair.levels.size and suits(stair, steps_to, rise) {
      can_build_at(stair, flights, rise)
    }
  } by {
    suitable_steps_build(stair, steps_to, rise)
  }

  prove every attempt: Attempt {
    if builds_all(stair, rise, attempt) { is_possible(stair, rise) }
  } by {
    built_steps_suit(stair, rise, attempt)
  }
}

pub spec fn builds_all(stair: Stair, rise: Fraction, attempt: Attempt) -> Bool {
  every flight in 0..stair.flights.size { builds(stair, flight, rise, attempt) }
}

proof fn attempt_shows(stair: Stair, flights: [Int], rise: Fraction, attempt: Attempt) {
  require every flight in flights { builds(stair, flight, rise, attempt) }
  claim can_build_at(stair, flights, rise)
}

// Where the bottom floor would be if this level had no packing.
pub spec fn start_for(stair: Stair, steps_to: [Int], rise: Fraction, level: Int) -> Int {
  require 0 <= level < stair.levels.size, steps_to.size == stair.levels.size

  (stair.levels[level].height + stair.levels[level].finish) * rise.denominator
    - steps_to[level] * rise.numerator
}

pub spec fn position_of_max(values: [Int]) -> Int {
  require values.size >= 1
  claim 0 <= result < values.size and every value in values { value <= values[result] }

  last = values.size - 1
  if last == 0 { return 0 }
  before = position_of_max(values[..last])
  if values[before] < values[last] { last } else { before }
}

pub proof fn shortest_going_serves(limits: Limits, flight: Flight, count: Int, rise: Fraction) {
  require is_comfortable_rise(limits, rise), has_room(limits, flight, count, rise)
  claim is_comfortable_step(limits, rise, shortest_going(limits, rise))
  claim (count - 1) * shortest_going(limits, rise) <= flight.length * rise.denominator
}

proof fn suitable_steps_build(stair: Stair, steps_to: [Int], rise: Fraction) {
  require steps_to.size == stair.levels.size, suits(stair, steps_to, rise)
  claim can_build_at(stair, range_list(0, stair.flights.size), rise)

  spec starts =
    range_list(0, stair.levels.size).map(level => start_for(stair, steps_to, rise, level))
  spec unpacked = position_of_max(starts)
  spec packing = starts.map(start => starts[unpacked] - start)
  spec attempt = Attempt { steps_to, packing, going: shortest_going(stair.limits, rise) }
  prove every level in 0..stair.levels.size {
    packing[level]
        == start_for(stair, steps_to, rise, unpacked) - start_for(stair, steps_to, rise, level)
      and 0 <= packing[level]
  }

  prove every level in 0..stair.levels.size {
    packing[level] <= stair.levels[level].max_packing * rise.denominator
  } by {
    starts_are_near(stair, steps_to, rise, level, unpacked)
  }

  prove every flight in 0..stair.flights.size { builds(stair, flight, rise, attempt) } by {
    shortest_going_serves(
      stair.limits,
      stair.flights[flight],
      steps_to[flight + 1] - steps_to[flight],
      rise,
    )
  }
}

pub proof fn starts_are_near(
  stair: Stair,
  steps_to: [Int],
  rise: Fraction,
  level: Int,
  other: Int,
) {
  require steps_to.size == stair.levels.size, suits(stair, steps_to, rise)
  require 0 <= level < stair.levels.size, 0 <= other < stair.levels.size
  claim start_for(stair, steps_to, rise, other) - start_for(stair, steps_to, rise, level)
    <= stair.levels[level].max_packing * rise.denominator

  spec lower = min(level, other)
  spec upper = max(level, other)
  prove lower == upper
    or joins(stair.levels[lower], stair.levels[upper], steps_to[upper] - steps_to[lower], rise)
}

// Since each flight adds up, so do the steps between any two levels.
pub proof fn flights_add_up(
  stair: Stair,
  rise: Fraction,
  attempt: Attempt,
  lower: Int,
  upper: Int,
) {
  require builds_all(stair, rise, attempt), 0 <= lower < upper < stair.levels.size
  require attempt.steps_to.size == stair.levels.size, attempt.packing.size == stair.levels.size

  spec count = attempt.steps_to[upper] - attempt.steps_to[lower]
  claim count > 0
  claim stair.levels[lower].lowest() * rise.denominator
      + attempt.packing[lower]
      + count * rise.numerator
    == stair.levels[upper].lowest() * rise.denominator + attempt.packing[upper]

  decreases upper

  if lower + 1 < upper { flights_add_up(stair, rise, attempt, lower, upper - 1) }
}

proof fn built_flights_join(
  stair: Stair,
  rise: Fraction,
  attempt: Attempt,
  lower: Int,
  upper: Int,
) {
  require builds_all(stair, rise, attempt), 0 <= lower < upper < stair.levels.size
  require attempt.steps_to.size == stair.levels.size, attempt.packing.size == stair.levels.size

  spec count = attempt.steps_to[upper] - attempt.steps_to[lower]
  claim joins(stair.levels[lower], stair.levels[upper], count, rise)
  claim count <= Int.max_value()

  prove builds(stair, lower, rise, attempt) and builds(stair, upper - 1, rise, attempt)
  flights_add_up(stair, rise, attempt, lower, upper)
}

proof fn fitting_going_has_room(
  limits: Limits,
  flight: Flight,
  count: Int,
  rise: Fraction,
  going: Int,
) {
  require count >= 1, is_comfortable_step(limits, rise, going)
  require (count - 1) * going <= flight.length * rise.denominator
  claim has_room(limits, flight, count, rise) and is_comfortable_rise(limits, rise)
}

pub proof fn built_steps_suit(stair: Stair, rise: Fraction, attempt: Attempt) {
  require builds_all(stair, rise, attempt)
  claim is_possible(stair, rise)
  claim if attempt.steps_to.first() == 0 { suits(stair, attempt.steps_to, rise) }

  spec steps_to = attempt.steps_to.map(steps => steps - attempt.steps_to[0])
  prove every upper in 1..steps_to.size {
    every lower in 0..upper {
      joins(stair.levels[lower], stair.levels[upper], steps_to[upper] - steps_to[lower], rise)
    }
  } by {
    built_flights_join(stair, rise, attempt, lower, upper)
  }

  prove every upper in 1..steps_to.size {
    has_room(stair.limits, stair.flights[upper - 1], steps_to[upper] - steps_to[upper - 1], rise)
      and stair.limits.steps.least
        <= steps_to[upper] - steps_to[upper - 1]
        <= stair.limits.steps.most
  } by {
    fitting_going_has_room(
      stair.limits,
      stair.flights[upper - 1],
      steps_to[upper] - steps_to[upper - 1],
      rise,
      attempt.going,
    )
  }

  prove every level, steps in steps_to { 0 <= steps <= Int.max_value() } by {
    if level > 0 { built_flights_join(stair, rise, attempt, 0, level) }
  }
}
