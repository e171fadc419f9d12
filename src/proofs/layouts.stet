// Lemmas that connect the search's test of a step height with the rules for a whole layout.
part of layouts

// This lets `agreement`'s lemmas serve for a layout too.
pub spec fn as_attempt(layout: Layout) -> Attempt {
  Attempt { steps_to: layout.plan.steps_to, packing: layout.packing, going: layout.going }
}

proof fn workable_layouts_suit(stair: Stair, layout: Layout) {
  require rules.is_workable(stair, layout)
  claim suits(stair, layout.plan.steps_to, layout.in_ticks(layout.rise))

  agreement.built_steps_suit(stair, layout.in_ticks(layout.rise), as_attempt(layout))
}

// Whether the lowest `flight_count` flights have room for this going.
spec fn flights_have_room(
  stair: Stair,
  plan: Plan,
  flight_count: Int,
  going: Int,
  scale: Int,
) -> Bool {
  flight_count <= stair.flights.size
    and flight_count < plan.steps_to.size
    and every i in 0..flight_count {
      plan.steps_to[i + 1] > plan.steps_to[i]
        and (plan.steps_to[i + 1] - plan.steps_to[i] - 1) * going <= stair.flights[i].length * scale
    }
}

spec fn is_distance(limits: Limits, layout: Layout, distance: Fraction) -> Bool {
  distance.numerator == rules.off_middle(limits, layout)
    and distance.denominator == 2 * layout.scale
}

// Laying the plans out in the order of their distances loses none, repeats none and puts the best
// first.
proof fn order_is_kept(
  limits: Limits,
  plans: [Plan],
  distances: [Fraction],
  order: [Int],
  layouts: [Layout],
) {
  require search.are_in_order(plans), fraction.is_ascending_order(order, distances)
  require distances.size == plans.size, layouts.size == plans.size
  require every at, layout in layouts {
    layout.plan == plans[order[at]] and is_distance(limits, layout, distances[order[at]])
  }

  claim every plan in plans {
    any layout in layouts { layout.plan == plan }
  }

  claim layouts.all_distinct(layout => layout.plan.steps_to)
  claim rules.are_best_first(limits, layouts)
}
