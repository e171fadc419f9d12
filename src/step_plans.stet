// A plan, which is a count of steps for each flight so far, and what it means for one to work.
import ./fraction { Fraction, Interval }
import ./rise_ranges { has_room, is_comfortable_rise, joins }
import ./stairs { Stair }

// Level i is `steps_to[i]` steps above the bottom floor, at any of the step heights in `rises`.
pub data Plan { steps_to: List<Int>, rises: Interval }

pub fn Plan.steps_in(self, flight: Size) -> Int { @steps_to[flight + 1] - @steps_to[flight] }

// Whether `rise` passes every limit, on as many of the stair's levels as `steps_to` covers.
pub spec fn suits(stair: Stair, steps_to: [Int], rise: Fraction) -> Bool {
  opaque
  1 <= steps_to.size <= stair.levels.size
    and steps_to[0] == 0
    and is_comfortable_rise(stair.limits, rise)
    and every upper in 1..steps_to.size {
      has_room(stair.limits, stair.flights[upper - 1], steps_to[upper] - steps_to[upper - 1], rise)
        and stair.limits.steps.least
          <= steps_to[upper] - steps_to[upper - 1]
          <= stair.limits.steps.most
        and every lower in 0..upper {
          joins(stair.levels[lower], stair.levels[upper], steps_to[upper] - steps_to[lower], rise)
        }
    }
}

pub spec fn suits_whole(stair: Stair, steps_to: [Int], rise: Fraction) -> Bool {
  steps_to.size == stair.levels.size and suits(stair, steps_to, rise)
}

// Whether some counts of steps suit the whole stair at this rise.
pub spec fn is_possible(stair: Stair, rise: Fraction) -> Bool {
  opaque
  any steps_to: List<Int> {
    steps_to.size == stair.levels.size and suits(stair, steps_to, rise)
  }
}

// The plan's range isn't empty, and holds just the step heights that suit its counts.
pub spec fn is_exact(stair: Stair, plan: Plan) -> Bool {
  plan.rises.has(plan.rises.low)
    and every rise: Fraction { plan.rises.has(rise) == suits(stair, plan.steps_to, rise) }
}

// Whether some way to build the whole stair begins with this plan, at one of its rises.
pub spec fn leads_to_top(stair: Stair, plan: Plan) -> Bool {
  opaque
  plan.steps_to.size <= stair.levels.size and any steps_to: List<Int> {
    any rise: Fraction {
      suits_whole(stair, steps_to, rise)
        and steps_to[..plan.steps_to.size] == plan.steps_to
        and plan.rises.has(rise)
    }
  }
}
