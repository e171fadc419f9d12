// Lemmas about groups of flights, which let the diagnosis search each run of neighbours on its own.
part of agreement

// Leaving flights out never makes the others disagree.
pub proof fn fewer_can_build(stair: Stair, flights: [Int], fewer: [Int]) {
  require every flight in fewer { flights.has(flight) }
  claim if can_build(stair, flights) { can_build(stair, fewer) }
}

// Searching a section is the same as asking about its flights where they stand.
pub proof fn section_decides(stair: Stair, section: Stair, first: Int, last: Int, rise: Fraction) {
  require is_section(section, stair, first, last)
  claim is_possible(section, rise) == can_build_at(stair, range_list(first, last + 1), rise)

  spec own = range_list(0, section.flights.size)
  spec run = range_list(first, last + 1)
  search_decides(section, rise)
  prove every attempt: Attempt {
    if every flight in own { builds(section, flight, rise, attempt) } {
      can_build_at(stair, run, rise)
    }
  } by {
    widen(stair, section, first, last, rise, attempt)
  }

  prove every attempt: Attempt {
    if every flight in run { builds(stair, flight, rise, attempt) } {
      can_build_at(section, own, rise)
    }
  } by {
    prove every flight in first..last + 1 { run[flight - first] == flight }
    narrow(stair, section, first, last, rise, attempt)
  }
}

proof fn widen(
  stair: Stair,
  section: Stair,
  first: Int,
  last: Int,
  rise: Fraction,
  attempt: Attempt,
) {
  require is_section(section, stair, first, last), builds_all(section, rise, attempt)
  claim can_build_at(stair, range_list(first, last + 1), rise)

  spec below = range_list(0, first)
  spec above = range_list(last + 2, stair.levels.size)
  spec wider = Attempt {
    steps_to: below + attempt.steps_to + above,
    packing: below + attempt.packing + above,
    going: attempt.going,
  }

  prove every flight in first..last + 1 { builds(stair, flight, rise, wider) }
}

proof fn narrow(
  stair: Stair,
  section: Stair,
  first: Int,
  last: Int,
  rise: Fraction,
  attempt: Attempt,
) {
  require is_section(section, stair, first, last)
  require every flight in first..last + 1 { builds(stair, flight, rise, attempt) }
  claim can_build_at(section, range_list(0, section.flights.size), rise)

  spec narrower = Attempt {
    steps_to: attempt.steps_to[first..last + 2],
    packing: attempt.packing[first..last + 2],
    going: attempt.going,
  }

  prove every flight in 0..section.flights.size { builds(section, flight, rise, narrower) }
}

// `builds` looks at nothing but one flight and its ends, and a shorter going fits too.
proof fn same_flight_builds(
  stair: Stair,
  flight: Int,
  attempt: Attempt,
  new_stair: Stair,
  new_flight: Int,
  new: Attempt,
  rise: Fraction,
) {
  require builds(stair, flight, rise, attempt), 0 <= new_flight < new_stair.flights.size
  require new.steps_to.size == new_stair.levels.size, new.packing.size == new_stair.levels.size
  require new_stair.limits == stair.limits, new_stair.flights[new_flight] == stair.flights[flight]
  require new_stair.levels[new_flight] == stair.levels[flight]
  require new_stair.levels[new_flight + 1] == stair.levels[flight + 1]
  require new.steps_to[new_flight] == attempt.steps_to[flight]
  require new.steps_to[new_flight + 1] == attempt.steps_to[flight + 1]
  require new.packing[new_flight] == attempt.packing[flight]
  require new.packing[new_flight + 1] == attempt.packing[flight + 1]
  require new.going <= attempt.going, is_comfortable_step(stair.limits, rise, new.going)
  claim builds(new_stair, new_flight, rise, new)
}

// Groups that share no landing only have to share their rise.
pub proof fn apart_can_build(stair: Stair, lower: [Int], upper: [Int], gap: Int, rise: Fraction) {
  require every flight in lower { flight < gap }, every flight in upper { flight > gap }
  claim can_build_at(stair, lower + upper, rise)
    == (can_build_at(stair, lower, rise) and can_build_at(stair, upper, rise))

  if lower.size > 0 and upper.size > 0 {
    prove every below: Attempt {
      every above: Attempt {
        if (every flight in lower { builds(stair, flight, rise, below) })
            and (every flight in upper { builds(stair, flight, rise, above) }) {
          can_build_at(stair, lower + upper, rise)
        }
      }
    } by {
      splice(stair, lower, upper, gap, rise, below, above)
    }
  }
}

proof fn splice(
  stair: Stair,
  lower: [Int],
  upper: [Int],
  gap: Int,
  rise: Fraction,
  below: Attempt,
  above: Attempt,
) {
  require lower.size > 0,
    every flight in lower { flight < gap and builds(stair, flight, rise, below) }
  require upper.size > 0,
    every flight in upper { flight > gap and builds(stair, flight, rise, above) }
  claim can_build_at(stair, lower + upper, rise)

  spec both = Attempt {
    steps_to: below.steps_to[..gap + 1] + above.steps_to[gap + 1..],
    packing: below.packing[..gap + 1] + above.packing[gap + 1..],
    going: min(below.going, above.going),
  }

  prove every flight in lower { builds(stair, flight, rise, both) }

  prove every flight in upper { builds(stair, flight, rise, both) } by {
    same_flight_builds(stair, flight, above, stair, flight, both, rise)
  }
}

// A flight can be built on its own if some count of steps passes the search's tests for it.
pub proof fn one_flight_builds(stair: Stair, flight: Int, count: Int, rise: Fraction) {
  require 0 <= flight < stair.flights.size, is_comfortable_rise(stair.limits, rise)
  require joins(stair.levels[flight], stair.levels[flight + 1], count, rise)
  require is_within(stair.limits.steps, count, 1)
  require (count - 1) * shortest_going(stair.limits, rise)
    <= stair.flights[flight].length * rise.denominator
  claim can_build_at(stair, [flight], rise)

  spec climb =
    (stair.levels[flight + 1].lowest() - stair.levels[flight].lowest()) * rise.denominator
  spec spare = count * rise.numerator - climb
  spec levels = range_list(0, stair.levels.size)
  spec attempt = Attempt {
    steps_to: levels.map(level => if level > flight { count } else { 0 }),
    packing: levels.map(level => if level > flight { max(spare, 0) } else { max(-spare, 0) }),
    going: shortest_going(stair.limits, rise),
  }

  prove builds(stair, flight, rise, attempt)
  attempt_shows(stair, [flight], rise, attempt)
}
