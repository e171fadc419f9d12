// Lemmas for the proof that a failure names the flights that disagree.
part of conflicts

spec fn all_possible(sections: [Stair], rise: Fraction) -> Bool {
  every section in sections { is_possible(section, rise) }
}

// Whether `flights[start..end]` are neighbours, with a gap below them.
spec fn is_run(flights: [Int], start: Int, end: Int) -> Bool {
  0 <= start <= end <= flights.size
    and (start == 0 or start == end or flights[start - 1] + 1 < flights[start])
    and every index in start..end { flights[index] == flights[start] + index - start }
}

proof fn one_more_run(
  stair: Stair,
  flights: [Int],
  start: Int,
  end: Int,
  section: Stair,
  rise: Fraction,
) {
  require are_flights(stair, flights), is_run(flights, start, end), start < end
  require stairs.is_section(section, stair, flights[start], flights[end - 1])
  claim can_build_at(stair, flights[..end], rise)
    == (can_build_at(stair, flights[..start], rise) and is_possible(section, rise))

  spec run = range_list(flights[start], flights[end - 1] + 1)
  agreement.section_decides(stair, section, flights[start], flights[end - 1], rise)
  agreement.apart_can_build(stair, flights[..start], run, flights[start] - 1, rise)
}

spec fn without(flights: [Int], spared: Int) -> [Int] { flights.filter(flight => flight != spared) }

// Whether the others would agree without any one of the suspects from `lowest` up.
spec fn are_needed(stair: Stair, suspects: [Int], lowest: Int) -> Bool {
  every spared in suspects {
    spared < lowest or can_build(stair, without(suspects, spared))
  }
}

// A flight that was needed among the suspects is still needed among fewer.
proof fn letting_off(stair: Stair, suspects: [Int], flight: Int) {
  require are_flights(stair, suspects), are_needed(stair, suspects, flight + 1)

  spec others = without(suspects, flight)
  claim are_flights(stair, others) and are_needed(stair, others, flight)

  prove every spared in others { can_build(stair, without(others, spared)) or spared < flight } by {
    agreement.fewer_can_build(stair, without(suspects, spared), without(others, spared))
  }
}

proof fn it_takes_two(stair: Stair, suspects: [Int]) {
  require are_flights(stair, suspects), not can_build(stair, suspects)
  require every flight in 0..stair.flights.size { can_build(stair, [flight]) }
  claim suspects.size >= 2

  spec flight = suspects.first() else 0
  prove can_build(stair, [flight])
}

// Whether a count can climb a flight depends only on the lowest and the highest comfortable rise.
proof fn ends_decide_the_count(stair: Stair, flight: Size, comfortable: Interval, count: Positive) {
  require flight < stair.flights.size, comfortable.has(comfortable.low)
  require every rise: Fraction {
    comfortable.has(rise) == is_comfortable_rise(stair.limits, rise)
  }

  spec low = comfortable.low
  spec high = comfortable.high
  spec is_short = count * high.numerator < least_climb(stair, flight) * high.denominator
  spec is_over = count * low.numerator > greatest_climb(stair, flight) * low.denominator
  claim if is_short { falls_short(stair, flight, count) }
  claim if is_over { overshoots(stair, flight, count) }
  claim can_climb(stair, flight, count) == (not is_short and not is_over)

  spec exact = Fraction { numerator: least_climb(stair, flight), denominator: count }
  if not is_short and not is_over {
    if exact.is_at_most(low) {
      // The lowest comfortable rise already climbs far enough.
      prove climbs(stair, flight, count, low)
    } else {
      // Otherwise the rise that just makes the climb is comfortable.
      prove comfortable.has(exact)
      prove climbs(stair, flight, count, exact)
    }
  }
}

proof fn more_and_lower_steps_are_longer(
  stair: Stair,
  steps: Positive,
  highest: Fraction,
  count: Int,
  rise: Fraction,
  length: Int,
) {
  require count >= steps,
    rise.is_at_most(highest),
    not fits_in_length(stair, steps, highest, length)
  claim not fits_in_length(stair, count, rise, length)

  spec going = agreement.shortest_going(stair.limits, rise)
  spec shortest = agreement.shortest_going(stair.limits, highest)
  prove shortest * rise.denominator <= going * highest.denominator
}

proof fn too_long_is_true(stair: Stair, flight: Size, steps: Positive, length: Int) {
  require flight < stair.flights.size, not can_build(stair, [flight])
  require stair.limits.steps.least <= steps <= stair.limits.steps.most
  require any rise: Fraction {
    climbs(stair, flight, steps, rise) and fits_in_length(stair, steps, rise, length)
  }

  claim length > stair.flights[flight].length

  prove every rise: Fraction {
    if climbs(stair, flight, steps, rise)
        and fits_in_length(stair, steps, rise, length)
        and length <= stair.flights[flight].length {
      can_build_at(stair, [flight], rise)
    }
  } by {
    agreement.one_flight_builds(stair, flight, steps, rise)
  }
}
