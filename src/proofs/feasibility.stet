// Terms and lemmas for the proof that `has_layout` is true just when the stair has one.
part of feasibility

// This many steps of this height, from the datum.
spec data Spot { steps: Int, rise: Fraction }

spec fn has_spot(foothold: Foothold, spot: Spot) -> Bool {
  foothold.steps == spot.steps and foothold.rises.has(spot.rise)
}

spec fn holds(footholds: [Foothold], spot: Spot) -> Bool {
  any foothold in footholds { has_spot(foothold, spot) }
}

spec fn is_on(level: Level, datum: Int, spot: Spot) -> Bool {
  (level.lowest() - datum) * spot.rise.denominator
    <= spot.steps * spot.rise.numerator
    <= (level.highest() - datum) * spot.rise.denominator
}

spec fn can_take(stair: Stair, flight: Int, count: Int, rise: Fraction) -> Bool {
  0 <= flight < stair.flights.size
    and stair.limits.steps.least <= count <= stair.limits.steps.most
    and has_room(stair.limits, stair.flights[flight], count, rise)
}

spec fn leads_to(stair: Stair, datum: Int, flight: Int, foot: Foothold, spot: Spot) -> Bool {
  foot.rises.has(spot.rise)
    and can_take(stair, flight, spot.steps - foot.steps, spot.rise)
    and is_on(stair.levels[flight + 1], datum, spot)
}

spec fn leads_from(stair: Stair, datum: Int, flight: Int, head: Foothold, spot: Spot) -> Bool {
  head.rises.has(spot.rise)
    and can_take(stair, flight, head.steps - spot.steps, spot.rise)
    and is_on(stair.levels[flight], datum, spot)
}

spec fn is_across(
  stair: Stair,
  datum: Int,
  flight: Int,
  way: Direction,
  start: Foothold,
  spot: Spot,
) -> Bool {
  match way {
    :up => leads_to(stair, datum, flight, start, spot)
    :down => leads_from(stair, datum, flight, start, spot)
  }
}

// How many steps each level is from the datum.
spec data Route { steps: List<Int>, rise: Fraction }

spec fn spot_at(route: Route, level: Int) -> Spot {
  Spot { steps: route.steps.get(level) else 0, rise: route.rise }
}

// Whether the route keeps to every limit as far up as level `top`.
spec fn is_route(stair: Stair, datum: Int, top: Int, route: Route) -> Bool {
  0 <= top < stair.levels.size
    and top < route.steps.size
    and is_comfortable_rise(stair.limits, route.rise)
    and (every level in 0..top + 1 { is_on(stair.levels[level], datum, spot_at(route, level)) })
    and every flight in 0..top {
      can_take(stair, flight, route.steps[flight + 1] - route.steps[flight], route.rise)
    }
}

spec fn is_whole_route(stair: Stair, datum: Int, route: Route) -> Bool {
  is_route(stair, datum, stair.flights.size, route)
}

spec fn has_route_at(stair: Stair, datum: Int, rise: Fraction) -> Bool {
  opaque
  any route: Route { is_whole_route(stair, datum, route) and route.rise == rise }
}

// Whether the route has these counts of steps, as far as they go.
spec fn takes(route: Route, steps_to: [Int]) -> Bool {
  steps_to.size <= route.steps.size
    and every level, steps in steps_to { route.steps[level] == route.steps[0] + steps }
}

// Whether the stair can be built with these steps, each a whole number of rises from the datum.
spec fn is_placed(stair: Stair, datum: Int, steps_to: [Int], rise: Fraction) -> Bool {
  opaque
  any route: Route {
    is_whole_route(stair, datum, route) and route.rise == rise and takes(route, steps_to)
  }
}

spec fn are_all_datums(stair: Stair, heights: [Int]) -> Bool {
  every steps_to: List<Int> {
    every rise: Fraction {
      if suits_whole(stair, steps_to, rise) {
        any datum in heights { is_placed(stair, datum, steps_to, rise) }
      }
    }
  }
}

spec fn is_reached(stair: Stair, datum: Int, level: Int, spot: Spot) -> Bool {
  opaque
  any route: Route {
    is_route(stair, datum, level, route) and spot_at(route, level) == spot
  }
}

spec fn are_all_footholds(stair: Stair, datum: Int, level: Int, footholds: [Foothold]) -> Bool {
  every spot: Spot {
    holds(footholds, spot) == is_reached(stair, datum, level, spot)
  }
}

proof fn route_reaches(stair: Stair, datum: Int, level: Int, route: Route) {
  require is_route(stair, datum, level, route)
  claim is_reached(stair, datum, level, spot_at(route, level))
}

proof fn bottom_is_reached(stair: Stair, datum: Int, footholds: [Foothold]) {
  require every spot: Spot {
    holds(footholds, spot)
      == (is_comfortable_rise(stair.limits, spot.rise) and is_on(stair.levels[0], datum, spot))
  }

  claim are_all_footholds(stair, datum, 0, footholds)

  prove every spot: Spot {
    if holds(footholds, spot) { is_reached(stair, datum, 0, spot) }
  } by {
    route_reaches(stair, datum, 0, Route { steps: [spot.steps], rise: spot.rise })
  }
}

proof fn route_goes_on(stair: Stair, datum: Int, flight: Int, foot: Foothold, spot: Spot) {
  require is_reached(stair, datum, flight, Spot { steps: foot.steps, rise: spot.rise })
  require leads_to(stair, datum, flight, foot, spot)
  claim is_reached(stair, datum, flight + 1, spot)

  prove every route: Route {
    if is_route(stair, datum, flight, route)
        and route.steps[flight] == foot.steps
        and route.rise == spot.rise {
      is_reached(stair, datum, flight + 1, spot)
    }
  } by {
    spec longer = Route { steps: route.steps[..flight + 1] + [spot.steps], rise: spot.rise }
    prove every level in 0..flight + 1 { spot_at(longer, level) == spot_at(route, level) }
    route_reaches(stair, datum, flight + 1, longer)
  }
}

proof fn head_is_reached(
  stair: Stair,
  datum: Int,
  flight: Size,
  feet: [Foothold],
  heads: [Foothold],
) {
  require flight < stair.flights.size, are_all_footholds(stair, datum, flight, feet)
  require every spot: Spot {
    holds(heads, spot) == any foot in feet { leads_to(stair, datum, flight, foot, spot) }
  }

  claim are_all_footholds(stair, datum, flight + 1, heads)

  prove every spot: Spot {
    every foot in feet {
      if leads_to(stair, datum, flight, foot, spot) { is_reached(stair, datum, flight + 1, spot) }
    }
  } by {
    route_goes_on(stair, datum, flight, foot, spot)
  }

  prove every route: Route {
    if is_route(stair, datum, flight + 1, route) { holds(heads, spot_at(route, flight + 1)) }
  } by {
    route_reaches(stair, datum, flight, route)
  }
}

// A route has a foothold on every level, so if one level has none, then nor has the top floor.
proof fn top_is_cut_off(stair: Stair, datum: Int, level: Size, footholds: [Foothold]) {
  require level <= stair.flights.size, are_all_footholds(stair, datum, level, footholds)
  claim if footholds.size == 0 {
    are_all_footholds(stair, datum, stair.flights.size, footholds)
  }

  prove every route: Route {
    if is_whole_route(stair, datum, route) { footholds.size > 0 }
  } by {
    route_reaches(stair, datum, level, route)
  }
}

spec fn hold_rise(footholds: [Foothold], rise: Fraction) -> Bool {
  any foothold in footholds { foothold.rises.has(rise) }
}

proof fn summits_decide(stair: Stair, datum: Int, footholds: [Foothold], rise: Fraction) {
  require are_all_footholds(stair, datum, stair.flights.size, footholds)
  claim hold_rise(footholds, rise) == has_route_at(stair, datum, rise)

  prove every route: Route {
    if is_whole_route(stair, datum, route) and route.rise == rise { hold_rise(footholds, rise) }
  } by {
    route_reaches(stair, datum, stair.flights.size, route)
    prove holds(footholds, spot_at(route, stair.flights.size))
  }

  prove every foothold in footholds {
    if foothold.rises.has(rise) { has_route_at(stair, datum, rise) }
  } by {
    spec spot = Spot { steps: foothold.steps, rise }
    prove holds(footholds, spot)
    prove is_reached(stair, datum, stair.flights.size, spot)
  }
}

proof fn route_builds(stair: Stair, datum: Int, route: Route) {
  require is_whole_route(stair, datum, route)
  claim agreement.can_build_at(stair, range_list(0, stair.flights.size), route.rise)

  spec rise = route.rise
  spec attempt = Attempt {
    steps_to: route.steps[..stair.levels.size],
    packing: range_list(0, stair.levels.size).map(level => packing_on(stair, datum, route, level)),
    going: agreement.shortest_going(stair.limits, rise),
  }

  prove every flight in 0..stair.flights.size { agreement.builds(stair, flight, rise, attempt) }
}

spec fn packing_on(stair: Stair, datum: Int, route: Route, level: Int) -> Int {
  require 0 <= level < stair.levels.size, level < route.steps.size

  (datum - stair.levels[level].lowest()) * route.rise.denominator
    + route.steps[level] * route.rise.numerator
}

// Whether this level is left with no packing when the stair is lowered as far as it can go.
spec fn is_unpacked(stair: Stair, steps_to: [Int], rise: Fraction, level: Int) -> Bool {
  steps_to.size == stair.levels.size
    and 0 <= level < stair.levels.size
    and every other in 0..stair.levels.size {
      start_for(stair, steps_to, rise, other) <= start_for(stair, steps_to, rise, level)
    }
}

proof fn lowering_places_it(stair: Stair, steps_to: [Int], rise: Fraction, unpacked: Int) {
  require suits_whole(stair, steps_to, rise), is_unpacked(stair, steps_to, rise, unpacked)
  claim is_placed(stair, stair.levels[unpacked].lowest(), steps_to, rise)

  spec datum = stair.levels[unpacked].lowest()
  spec route = Route { steps: steps_to.map(steps => steps - steps_to[unpacked]), rise }
  prove every level in 0..stair.levels.size {
    is_on(stair.levels[level], datum, spot_at(route, level))
  } by {
    agreement.starts_are_near(stair, steps_to, rise, level, unpacked)
  }
}

spec fn is_placed_unpacked(stair: Stair, steps_to: [Int], rise: Fraction) -> Bool {
  (any level in stair.levels { is_placed(stair, level.lowest(), steps_to, rise) })
    and every level in stair.levels {
      if level.max_packing == 0 { is_placed(stair, level.lowest(), steps_to, rise) }
    }
}

proof fn some_level_is_unpacked(stair: Stair, steps_to: [Int], rise: Fraction) {
  require suits_whole(stair, steps_to, rise)
  claim is_placed_unpacked(stair, steps_to, rise)

  spec starts =
    range_list(0, stair.levels.size).map(level => start_for(stair, steps_to, rise, level))
  spec unpacked = agreement.position_of_max(starts)

  lowering_places_it(stair, steps_to, rise, unpacked)
  prove every index, level in stair.levels {
    if level.max_packing == 0 { is_placed(stair, level.lowest(), steps_to, rise) }
  } by {
    agreement.starts_are_near(stair, steps_to, rise, index, unpacked)
    lowering_places_it(stair, steps_to, rise, index)
  }
}

// Whether one of these datums has a route at this rise just when the stair can be built with it.
spec fn are_decisive(stair: Stair, heights: [Int], rise: Fraction) -> Bool {
  is_routed = any datum in heights { has_route_at(stair, datum, rise) }
  is_routed == is_possible(stair, rise)
    and is_routed == agreement.can_build_at(stair, range_list(0, stair.flights.size), rise)
}

proof fn routes_decide(stair: Stair, heights: [Int], rise: Fraction) {
  require are_all_datums(stair, heights)
  claim are_decisive(stair, heights, rise)

  agreement.search_decides(stair, rise)
  prove every datum in heights {
    every route: Route {
      if is_whole_route(stair, datum, route) and route.rise == rise { is_possible(stair, rise) }
    }
  } by {
    route_builds(stair, datum, route)
  }
}
