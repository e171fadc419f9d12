// Terms and lemmas for the proof that the quick test finds a layout just when there is one.
part of feasibility

// This many steps of this height, from the datum.
spec data Spot { steps: Int, rise: Fraction }

spec fn has_spot(foothold: Foothold, spot: Spot) -> Bool {
  foothold.steps == spot.steps and foothold.rises.has(spot.rise)
}

spec fn holds(footholds: [Foothold], spot: Spot) -> Bool {
  any foothold in footholds { has_spot(foothold, spot) }
}

spec fn is_on(level: Level, datum: Int, spot: Spot) -> Bool {
  (level.lowest() - datum) * spot.rise.denominator
    <= spot.steps * spot.rise.numerator
    <= (level.highest() - datum) * spot.rise.denominator
}

spec fn can_take(stair: Stair, flight: Int, count: Int, rise: Fraction) -> Bool {
  0 <= flight < stair.flights.size
    and stair.limits.steps.least <= count <= stair.limits.steps.most
    and search.has_room(stair.limits, stair.flights[flight], count, rise)
}

spec fn leads_to(stair: Stair, datum: Int, flight: Int, foot: Foothold, spot: Spot) -> Bool {
  foot.rises.has(spot.rise)
    and can_take(stair, flight, spot.steps - foot.steps, spot.rise)
    and is_on(stair.levels[flight + 1], datum, spot)
}

// How many steps each level is from the datum.
spec data Route { steps: List<Int>, rise: Fraction }

spec fn spot_at(route: Route, level: Int) -> Spot {
  Spot { steps: route.steps.get(level) else 0, rise: route.rise }
}

// Whether the route keeps to every limit as far up as level `top`.
spec fn is_route(stair: Stair, datum: Int, top: Int, route: Route) -> Bool {
  0 <= top < stair.levels.size
    and top < route.steps.size
    and search.is_comfortable(stair.limits, route.rise)
    and (every level in 0..top + 1 { is_on(stair.levels[level], datum, spot_at(route, level)) })
    and every flight in 0..top {
      can_take(stair, flight, route.steps[flight + 1] - route.steps[flight], route.rise)
    }
}

spec fn has_route(stair: Stair, datum: Int) -> Bool {
  any route: Route { is_route(stair, datum, stair.flights.size, route) }
}

spec fn is_reached(stair: Stair, datum: Int, level: Int, spot: Spot) -> Bool {
  opaque
  any route: Route {
    is_route(stair, datum, level, route) and spot_at(route, level) == spot
  }
}

spec fn are_all_footholds(stair: Stair, datum: Int, level: Int, footholds: [Foothold]) -> Bool {
  every spot: Spot {
    holds(footholds, spot) == is_reached(stair, datum, level, spot)
  }
}

proof fn route_reaches(stair: Stair, datum: Int, level: Int, route: Route) {
  require is_route(stair, datum, level, route)
  claim is_reached(stair, datum, level, spot_at(route, level))
}

proof fn bottom_is_reached(stair: Stair, datum: Int, footholds: [Foothold]) {
  require every spot: Spot {
    holds(footholds, spot)
      == (search.is_comfortable(stair.limits, spot.rise) and is_on(stair.levels[0], datum, spot))
  }

  claim are_all_footholds(stair, datum, 0, footholds)

  prove every spot: Spot {
    if holds(footholds, spot) { is_reached(stair, datum, 0, spot) }
  } by {
    route_reaches(stair, datum, 0, Route { steps: [spot.steps], rise: spot.rise })
  }
}

proof fn route_goes_on(stair: Stair, datum: Int, flight: Int, foot: Foothold, spot: Spot) {
  require is_reached(stair, datum, flight, Spot { steps: foot.steps, rise: spot.rise })
  require leads_to(stair, datum, flight, foot, spot)
  claim is_reached(stair, datum, flight + 1, spot)

  prove every route: Route {
    if is_route(stair, datum, flight, route)
        and route.steps[flight] == foot.steps
        and route.rise == spot.rise {
      is_reached(stair, datum, flight + 1, spot)
    }
  } by {
    spec longer = Route { steps: route.steps[..flight + 1] + [spot.steps], rise: spot.rise }
    prove every level in 0..flight + 1 { spot_at(longer, level) == spot_at(route, level) }
    route_reaches(stair, datum, flight + 1, longer)
  }
}

proof fn head_is_reached(
  stair: Stair,
  datum: Int,
  flight: Size,
  feet: [Foothold],
  heads: [Foothold],
) {
  require flight < stair.flights.size, are_all_footholds(stair, datum, flight, feet)
  require every spot: Spot {
    holds(heads, spot) == any foot in feet { leads_to(stair, datum, flight, foot, spot) }
  }

  claim are_all_footholds(stair, datum, flight + 1, heads)

  prove every spot: Spot {
    every foot in feet {
      if leads_to(stair, datum, flight, foot, spot) { is_reached(stair, datum, flight + 1, spot) }
    }
  } by {
    route_goes_on(stair, datum, flight, foot, spot)
  }

  prove every route: Route {
    if is_route(stair, datum, flight + 1, route) { holds(heads, spot_at(route, flight + 1)) }
  } by {
    route_reaches(stair, datum, flight, route)
  }
}

// A route has a foothold on every level, and a foothold on the top floor has a route.
proof fn footholds_decide(stair: Stair, datum: Int, level: Size, footholds: [Foothold]) {
  require level <= stair.flights.size, are_all_footholds(stair, datum, level, footholds)
  claim if footholds.size == 0 { not has_route(stair, datum) }
  claim if footholds.size > 0 and level == stair.flights.size { has_route(stair, datum) }

  prove every route: Route {
    if is_route(stair, datum, stair.flights.size, route) { footholds.size > 0 }
  } by {
    route_reaches(stair, datum, level, route)
    prove holds(footholds, spot_at(route, level))
  }

  if footholds.first() is some(first) {
    spec spot = Spot { steps: first.steps, rise: first.rises.low }
    prove holds(footholds, spot)
    prove is_reached(stair, datum, level, spot)
  }
}

proof fn route_builds(stair: Stair, datum: Int, route: Route) {
  require is_route(stair, datum, stair.flights.size, route)
  claim can_build_whole(stair)

  spec rise = route.rise
  spec attempt = Attempt {
    steps_to: route.steps[..stair.levels.size],
    packing: range_list(0, stair.levels.size).map(level => packing_on(stair, datum, route, level)),
    going: agreement.shortest_going(stair.limits, rise),
  }

  prove every flight in 0..stair.flights.size {
    agreement.builds(stair, flight, rise, attempt)
  } by {
    agreement.shortest_going_serves(
      stair.limits,
      stair.flights[flight],
      route.steps[flight + 1] - route.steps[flight],
      rise,
    )
  }
}

spec fn packing_on(stair: Stair, datum: Int, route: Route, level: Int) -> Int {
  require 0 <= level < stair.levels.size, level < route.steps.size

  (datum - stair.levels[level].lowest()) * route.rise.denominator
    + route.steps[level] * route.rise.numerator
}

// The stair is lowered until the level with the least packing has none.
proof fn lowering_gives_a_route(stair: Stair, rise: Fraction, attempt: Attempt, thinnest: Int) {
  require agreement.builds_all(stair, rise, attempt), 0 <= thinnest < stair.levels.size
  require attempt.packing.size == stair.levels.size, attempt.steps_to.size == stair.levels.size
  require every packing in attempt.packing { attempt.packing[thinnest] <= packing }
  claim has_route(stair, stair.levels[thinnest].lowest())

  spec datum = stair.levels[thinnest].lowest()
  spec route = Route {
    steps: attempt.steps_to.map(steps => steps - attempt.steps_to[thinnest]),
    rise,
  }

  prove every level in 0..stair.levels.size {
    is_on(stair.levels[level], datum, spot_at(route, level))
  } by {
    if level < thinnest {
      agreement.built_flights_add_up(stair, rise, attempt, level, thinnest)
    }

    if thinnest < level {
      agreement.built_flights_add_up(stair, rise, attempt, thinnest, level)
    }
  }

  prove every flight in 0..stair.flights.size {
    search.is_comfortable(stair.limits, rise)
      and can_take(stair, flight, route.steps[flight + 1] - route.steps[flight], rise)
  } by {
    agreement.fitting_going_has_room(
      stair.limits,
      stair.flights[flight],
      attempt.steps_to[flight + 1] - attempt.steps_to[flight],
      rise,
      attempt.going,
    )
  }
}

spec fn has_unpacked_routes(stair: Stair) -> Bool {
  (any level in stair.levels { has_route(stair, level.lowest()) }) and every level in stair.levels {
    if level.max_packing == 0 { has_route(stair, level.lowest()) }
  }
}

proof fn attempt_has_routes(stair: Stair, rise: Fraction, attempt: Attempt) {
  require agreement.builds_all(stair, rise, attempt)
  claim has_unpacked_routes(stair)

  spec negated = attempt.packing.map(packing => -packing)
  spec thinnest = agreement.position_of_max(negated)
  lowering_gives_a_route(stair, rise, attempt, thinnest)
  prove every index, level in stair.levels {
    if level.max_packing == 0 { has_route(stair, level.lowest()) }
  } by {
    lowering_gives_a_route(stair, rise, attempt, index)
  }
}

proof fn routes_decide(stair: Stair) {
  claim every level in stair.levels {
    if has_route(stair, level.lowest()) { can_build_whole(stair) }
  }

  claim if can_build_whole(stair) { has_unpacked_routes(stair) }

  prove every level in stair.levels {
    every route: Route {
      if is_route(stair, level.lowest(), stair.flights.size, route) { can_build_whole(stair) }
    }
  } by {
    route_builds(stair, level.lowest(), route)
  }

  prove every rise: Fraction {
    every attempt: Attempt {
      if agreement.builds_all(stair, rise, attempt) { has_unpacked_routes(stair) }
    }
  } by {
    attempt_has_routes(stair, rise, attempt)
  }
}
