// Terms and lemmas for the proof that looking ahead never gives up on the start of a layout.
part of feasibility

spec fn is_charted(footholds: Map<Int, List<Foothold>>, spot: Spot) -> Bool {
  footholds.get(spot.steps) is some(alike) and holds(alike, spot)
}

// Whether every route to the top floor has one of these footholds on the level.
spec fn hold_every_route(stair: Stair, datum: Int, level: Int, footholds: [Foothold]) -> Bool {
  every route: Route {
    if is_whole_route(stair, datum, route) { holds(footholds, spot_at(route, level)) }
  }
}

spec fn charts_every_route(
  stair: Stair,
  datum: Int,
  level: Int,
  footholds: Map<Int, List<Foothold>>,
) -> Bool {
  opaque
  every route: Route {
    if is_whole_route(stair, datum, route) { is_charted(footholds, spot_at(route, level)) }
  }
}

spec fn is_chart(stair: Stair, chart: Chart) -> Bool {
  chart.levels.size == stair.flights.size and every level, footholds in chart.levels {
    charts_every_route(stair, chart.datum, level, footholds)
  }
}

pub spec fn is_lookahead(stair: Stair, ahead: Lookahead) -> Bool {
  opaque
  (every chart in ahead.charts { is_chart(stair, chart) }) and every steps_to: List<Int> {
    every rise: Fraction {
      if suits_whole(stair, steps_to, rise) {
        any chart in ahead.charts { is_placed(stair, chart.datum, steps_to, rise) }
      }
    }
  }
}

proof fn feet_hold_every_route(
  stair: Stair,
  datum: Int,
  flight: Size,
  heads: [Foothold],
  feet: [Foothold],
) {
  require flight < stair.flights.size, hold_every_route(stair, datum, flight + 1, heads)
  require every spot: Spot {
    holds(feet, spot) == any head in heads { leads_from(stair, datum, flight, head, spot) }
  }

  claim hold_every_route(stair, datum, flight, feet)
}

// Whether the route takes the plan's steps, at one of its rises.
spec fn continues(route: Route, plan: Plan) -> Bool {
  plan.rises.has(route.rise) and takes(route, plan.steps_to)
}
