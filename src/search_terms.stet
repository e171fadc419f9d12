// The terms in which the search's claims are stated.
part of search

pub spec fn are_exact(stair: Stair, level_count: Int, found: [Plan]) -> Bool {
  every plan in found { plan.steps_to.size == level_count and is_exact(stair, plan) }
}

// The plans are for the lowest `level_count` levels, and every way to build the whole stair begins
// with one of them.
pub spec fn are_all_plans(stair: Stair, level_count: Int, found: [Plan]) -> Bool {
  1 <= level_count <= stair.levels.size
    and are_exact(stair, level_count, found)
    and every steps_to: List<Int> {
      every rise: Fraction {
        if suits_whole(stair, steps_to, rise) {
          any plan in found { plan.steps_to == steps_to[..level_count] }
        }
      }
    }
}

// No other count of steps can follow the plan.
pub spec fn counts_are_within(stair: Stair, plan: Plan, fewest: Int, most: Int) -> Bool {
  last = plan.steps_to.last() else return false
  every count: Int {
    every rise: Fraction {
      if suits(stair, plan.steps_to + [last + count], rise) { fewest <= count <= most }
    }
  }
}

// No other count of steps joins the levels at one of these step heights.
pub spec fn joins_are_within(
  lower: Level,
  upper: Level,
  rises: Interval,
  fewest: Int,
  most: Int,
) -> Bool {
  every count: Int {
    every rise: Fraction {
      if rises.has(rise) and joins(lower, upper, count, rise) { fewest <= count <= most }
    }
  }
}

// Those with fewer steps lower down come first, so no counts are there twice.
pub spec fn are_in_order(found: [Plan]) -> Bool {
  every later in 0..found.size {
    every earlier in 0..later {
      rules.has_fewer_lower_down(found[earlier].steps_to, found[later].steps_to)
    }
  }
}
