// Lemmas that connect the search's test of a step height with the rules for a whole layout.
part of layouts

proof fn workable_layouts_suit(stair: Stair, layout: Layout) {
  require rules.is_workable(stair, layout)
  claim suits(stair, layout.plan.steps_to, layout.in_ticks(layout.rise))

  spec steps_to = layout.plan.steps_to
  spec rise = layout.in_ticks(layout.rise)
  prove every upper in 1..steps_to.size {
    every lower in 0..upper {
      joins(stair.levels[lower], stair.levels[upper], steps_to[upper] - steps_to[lower], rise)
    }
  } by {
    flights_add_up(stair, layout, lower, upper)
  }

  prove every upper in 1..steps_to.size {
    has_room(stair.limits, stair.flights[upper - 1], steps_to[upper] - steps_to[upper - 1], rise)
  } by {
    fitting_goings_have_room(
      stair.limits,
      stair.flights[upper - 1],
      steps_to[upper] - steps_to[upper - 1],
      layout,
    )
  }
}

// Since each flight adds up, so do the steps between any two levels.
pub proof fn flights_add_up(stair: Stair, layout: Layout, lower: Int, upper: Int) {
  require rules.is_workable(stair, layout), 0 <= lower < upper < stair.levels.size

  spec count = layout.plan.steps_to[upper] - layout.plan.steps_to[lower]
  claim count > 0
  claim stair.levels[lower].lowest() * layout.scale + layout.packing[lower] + count * layout.rise
    == stair.levels[upper].lowest() * layout.scale + layout.packing[upper]

  decreases upper

  if lower + 1 < upper { flights_add_up(stair, layout, lower, upper - 1) }
}

proof fn fitting_goings_have_room(limits: Limits, flight: Flight, count: Int, layout: Layout) {
  require count >= 1, rules.is_comfortable(limits, layout)
  require (count - 1) * layout.going <= flight.length * layout.scale
  claim has_room(limits, flight, count, layout.in_ticks(layout.rise))
}

// Whether the lowest `flight_count` flights have room for this going.
spec fn fits(stair: Stair, plan: Plan, flight_count: Int, going: Int, scale: Int) -> Bool {
  flight_count <= stair.flights.size
    and flight_count < plan.steps_to.size
    and every i in 0..flight_count {
      plan.steps_to[i + 1] > plan.steps_to[i]
        and (plan.steps_to[i + 1] - plan.steps_to[i] - 1) * going <= stair.flights[i].length * scale
    }
}

spec fn is_distance(limits: Limits, layout: Layout, distance: Fraction) -> Bool {
  distance.numerator == rules.off_middle(limits, layout)
    and distance.denominator == 2 * layout.scale
}

// Laying the plans out in the order of their distances loses none, repeats none and puts the best
// first.
proof fn order_is_kept(
  limits: Limits,
  plans: [Plan],
  distances: [Fraction],
  order: [Int],
  layouts: [Layout],
) {
  require search.are_in_order(plans), fraction.is_ascending_order(order, distances)
  require distances.size == plans.size, layouts.size == plans.size
  require every at, layout in layouts {
    layout.plan == plans[order[at]] and is_distance(limits, layout, distances[order[at]])
  }

  claim every plan in plans {
    any layout in layouts { layout.plan == plan }
  }

  claim layouts.all_distinct(layout => layout.plan.steps_to)
  claim rules.are_best_first(limits, layouts)
}
