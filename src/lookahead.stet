// Tells whether a plan for the lower flights can be carried on to the top floor.
//
// It works back down from the footholds on the top floor, once, so that each plan is then just
// looked up.
part of feasibility

// There's a chart for each datum that has a layout.
pub type Lookahead { charts: List<Chart> }

// The footholds from which the top floor can be reached, by their level and then their steps.
data Chart { datum: Int, levels: List<Map<Int, List<Foothold>>> }

pub fn look_ahead(stair: Stair) -> Lookahead {
  claim is_lookahead(stair, result)

  Lookahead { charts: datums(stair).filter_map(datum => chart_for(stair, datum)) }
}

fn chart_for(stair: Stair, datum: Int) -> Chart? {
  claim if result is some(chart) {
    chart.datum == datum and is_chart(stair, chart)
  } else {
    every rise: Fraction { not has_route_at(stair, datum, rise) }
  }

  var heads = summits(stair, datum)
  if heads.is_empty() { return none }

  var levels = List.filled(stair.flights.size, Map<Int, List<Foothold>>())
  for flight in reverse 0..stair.flights.size {
    // No route to the top floor is lost on the way down.
    invariant hold_every_route(stair, datum, flight, heads)

    // Nor is one missing from a level that's been charted.
    invariant levels.size == stair.flights.size and every above in flight..levels.size {
      charts_every_route(stair, datum, above, levels[above])
    }

    feet = merge(heads.flat_map(head => cross(stair, datum, flight, :down, head)))
    proof feet_hold_every_route(stair, datum, flight, heads, feet)
    levels[flight] = by_steps(feet)
    heads = feet
  }

  Chart { datum, levels }
}

fn by_steps(footholds: [Foothold]) -> Map<Int, List<Foothold>> {
  claim every spot: Spot {
    if holds(footholds, spot) { is_charted(result, spot) }
  }

  footholds.group_by(foothold => foothold.steps)
}

pub fn Lookahead.can_finish(self, stair: Stair, plan: Plan) -> Bool {
  proved require is_lookahead(stair, self) and 1 <= plan.steps_to.size < stair.levels.size
  claim if leads_to_top(stair, plan) { result }

  @charts.any(chart => is_on_chart(stair, chart, plan))
}

fn is_on_chart(stair: Stair, chart: Chart, plan: Plan) -> Bool {
  proved require is_chart(stair, chart) and 1 <= plan.steps_to.size < stair.levels.size
  claim every route: Route {
    if is_whole_route(stair, chart.datum, route) and continues(route, plan) { result }
  }

  last = plan.steps_to.size - 1
  (fewest, most) = steps_to_try(stair.levels[last], chart.datum, plan.rises)
  prove every route: Route {
    if is_whole_route(stair, chart.datum, route) and continues(route, plan) {
      fewest <= spot_at(route, last).steps <= most
        and is_charted(chart.levels[last], spot_at(route, last))
    }
  }

  for steps in fewest..most + 1 {
    invariant every route: Route {
      if is_whole_route(stair, chart.datum, route) and continues(route, plan) {
        spot_at(route, last).steps >= steps
      }
    }

    onward = chart.levels[last].get(steps) else continue
    rises = rises_from(stair, chart.datum, steps - plan.steps_to[last], plan) else continue
    if onward.any(foothold => not foothold.rises.intersection(rises).is_empty()) { return true }
  }

  false
}

// The plan's rises at which each of its levels is met, if it starts `start` steps from the datum.
fn rises_from(stair: Stair, datum: Int, start: Int, plan: Plan) -> Interval? {
  require plan.steps_to.size <= stair.levels.size
  claim every route: Route {
    if is_whole_route(stair, datum, route) and continues(route, plan) and route.steps[0] == start {
      result is some(narrowed) and narrowed.has(route.rise)
    }
  }

  var rises = plan.rises
  for level, steps in plan.steps_to {
    invariant every route: Route {
      if is_whole_route(stair, datum, route)
          and continues(route, plan)
          and route.steps[0] == start {
        rises.has(route.rise)
      }
    }

    prove every route: Route {
      if is_whole_route(stair, datum, route)
          and continues(route, plan)
          and route.steps[0] == start {
        is_on(stair.levels[level], datum, spot_at(route, level))
          and spot_at(route, level).steps == start + steps
      }
    }

    rises = (try foothold_at(stair.levels[level], datum, start + steps, rises)).rises
  }

  rises
}
