// The terms in which the search's claims are stated.
part of search

// Whether `rise` passes every limit, on as many of the stair's levels as `steps_to` covers.
pub spec fn suits(stair: Stair, steps_to: [Int], rise: Fraction) -> Bool {
  opaque
  1 <= steps_to.size <= stair.levels.size
    and steps_to[0] == 0
    and is_comfortable_rise(stair.limits, rise)
    and every upper in 1..steps_to.size {
      has_room(stair.limits, stair.flights[upper - 1], steps_to[upper] - steps_to[upper - 1], rise)
        and stair.limits.steps.least
          <= steps_to[upper] - steps_to[upper - 1]
          <= stair.limits.steps.most
        and every lower in 0..upper {
          joins(stair.levels[lower], stair.levels[upper], steps_to[upper] - steps_to[lower], rise)
        }
    }
}

pub spec fn suits_whole(stair: Stair, steps_to: [Int], rise: Fraction) -> Bool {
  steps_to.size == stair.levels.size and suits(stair, steps_to, rise)
}

// Whether some counts of steps suit the whole stair at this rise.
pub spec fn is_possible(stair: Stair, rise: Fraction) -> Bool {
  opaque
  any steps_to: List<Int> {
    steps_to.size == stair.levels.size and suits(stair, steps_to, rise)
  }
}

// The plan's range isn't empty, and holds just the step heights that suit its counts.
pub spec fn is_exact(stair: Stair, plan: Plan) -> Bool {
  plan.rises.has(plan.rises.low)
    and every rise: Fraction { plan.rises.has(rise) == suits(stair, plan.steps_to, rise) }
}

pub spec fn are_exact(stair: Stair, level_count: Int, found: [Plan]) -> Bool {
  every plan in found { plan.steps_to.size == level_count and is_exact(stair, plan) }
}

// The plans are for the lowest `level_count` levels, and every way to build the whole stair begins
// with one of them.
pub spec fn are_all_plans(stair: Stair, level_count: Int, found: [Plan]) -> Bool {
  1 <= level_count <= stair.levels.size
    and are_exact(stair, level_count, found)
    and every steps_to: List<Int> {
      every rise: Fraction {
        if suits_whole(stair, steps_to, rise) {
          any plan in found { plan.steps_to == steps_to[..level_count] }
        }
      }
    }
}

// Whether some way to build the whole stair begins with this plan, at one of its rises.
pub spec fn leads_to_top(stair: Stair, plan: Plan) -> Bool {
  opaque
  plan.steps_to.size <= stair.levels.size and any steps_to: List<Int> {
    any rise: Fraction {
      suits_whole(stair, steps_to, rise)
        and steps_to[..plan.steps_to.size] == plan.steps_to
        and plan.rises.has(rise)
    }
  }
}

// No other count of steps can follow the plan.
pub spec fn counts_are_within(stair: Stair, plan: Plan, fewest: Int, most: Int) -> Bool {
  last = plan.steps_to.last() else return false
  every count: Int {
    every rise: Fraction {
      if suits(stair, plan.steps_to + [last + count], rise) { fewest <= count <= most }
    }
  }
}

// No other count of steps joins the levels at one of these step heights.
pub spec fn joins_are_within(
  lower: Level,
  upper: Level,
  rises: Interval,
  fewest: Int,
  most: Int,
) -> Bool {
  every count: Int {
    every rise: Fraction {
      if rises.has(rise) and joins(lower, upper, count, rise) { fewest <= count <= most }
    }
  }
}

// Those with fewer steps lower down come first, so no counts are there twice.
pub spec fn are_in_order(found: [Plan]) -> Bool {
  every later in 0..found.size {
    every earlier in 0..later {
      rules.has_fewer_lower_down(found[earlier].steps_to, found[later].steps_to)
    }
  }
}
