// Turns each plan into a layout that can be built, by choosing its step height, going and packing.
part proofs/layouts

import ./agreement { Attempt }
import ./fraction { Fraction, Positive }
import ./rules
import ./search
import ./stairs { Limits, Stair }
import ./step_plans { Plan, is_exact, suits }

// A step height is seldom a whole number of ticks. So that nothing is rounded, the lengths here are
// counted in parts, of which `scale` make a tick.
pub data Layout {
  plan: Plan,
  scale: Positive,
  rise: Int,
  going: Int,
  packing: List<Int>,  // for each level
}

pub fn Layout.in_ticks(self, parts: Int) -> Fraction { Fraction(parts, @scale) }

pub fn Layout.finished_height(self, stair: Stair, level: Size) -> Int {
  stair.levels[level].lowest() * @scale + @packing[level]
}

// Returns the workable layouts, starting with the one whose step is nearest the middle of the
// limits.
pub fn solve(stair: Stair) -> List<Layout> {
  // Nothing outside the builder's limits is offered.
  claim every layout in result {
    rules.is_workable(stair, layout) and is_exact(stair, layout.plan)
  }

  // However else the stair could be built, those counts are offered, with that rise in their range.
  claim every other: Layout {
    if rules.is_workable(stair, other) {
      any layout in result {
        layout.plan.steps_to == other.plan.steps_to
          and layout.plan.rises.has(other.in_ticks(other.rise))
      }
    }
  } by {
    workable_layouts_suit(stair, other)
  }

  // The ranges together hold just the step heights with which the stair can be built.
  claim every rise: Fraction {
    (any layout in result { layout.plan.rises.has(rise) })
      == agreement.can_build_at(stair, range_list(0, stair.flights.size), rise)
  } by {
    agreement.search_decides(stair, rise)
  }

  // No counts of steps are offered twice.
  claim result.all_distinct(layout => layout.plan.steps_to)

  claim rules.are_best_first(stair.limits, result)

  plans = search.plans(stair)
  rises = plans.map(plan => choose_rise(stair, plan))
  distances = rises.map(rise => distance_from_middle(stair.limits, rise))

  // A tie is left as the search found it.
  order = fraction.ascending_order(distances)
  layouts = order.map(index => lay_out(stair, plans[index], rises[index]))
  proof order_is_kept(stair.limits, plans, distances, order, layouts)
  layouts
}

fn distance_from_middle(limits: Limits, rise: Fraction) -> Fraction {
  twice_middle = (limits.rise.least + limits.rise.most) * rise.denominator
  Fraction((2 * rise.numerator - twice_middle).abs(), 2 * rise.denominator)
}

// Any rise in the plan's range will do.
fn lay_out(stair: Stair, plan: Plan, rise: Fraction) -> Layout {
  proved require plan.steps_to.size == stair.levels.size and suits(stair, plan.steps_to, rise)
  claim result.plan == plan and result.in_ticks(result.rise) == rise
  claim rules.is_workable(stair, result)

  Layout {
    plan,
    scale: rise.denominator,
    rise: rise.numerator,
    going: choose_going(stair, plan, rise),
    packing: choose_packing(stair, plan, rise),
  }
}

// A whole floor is more work to pack than a landing, so this aims for the step height that needs no
// packing at the top or the bottom.
fn choose_rise(stair: Stair, plan: Plan) -> Fraction {
  claim plan.rises.has(result)

  top = stair.flights.size
  climb = stair.levels[top].lowest() - stair.levels[0].lowest()
  plan.rises.nearest_to(Fraction(climb, plan.steps_to[top]))
}

// Sets the stair as low as it can go without cutting any level down.
fn choose_packing(stair: Stair, plan: Plan, rise: Fraction) -> List<Int> {
  require plan.steps_to.size == stair.levels.size
  claim result.size == stair.levels.size
  claim every i in 0..stair.flights.size {
    stair.levels[i].lowest() * rise.denominator
        + result[i]
        + (plan.steps_to[i + 1] - plan.steps_to[i]) * rise.numerator
      == stair.levels[i + 1].lowest() * rise.denominator + result[i + 1]
  }

  claim if suits(stair, plan.steps_to, rise) {
    every i, level in stair.levels { 0 <= result[i] <= level.max_packing * rise.denominator }
  }

  // Where the bottom floor would be if each level in turn had no packing.
  starts = List.filled_by(
    stair.levels.size,
    level => stair.levels[level].lowest() * rise.denominator
      - plan.steps_to[level] * rise.numerator,
  )
  highest = starts.max() else panic("a stair has levels")
  starts.map(start => highest - start)
}

// Aims for the middle of the comfortable goings, or less if a flight is short of space. It rounds
// down to a whole graduation where the limits allow, since that's easier to set out.
fn choose_going(stair: Stair, plan: Plan, rise: Fraction) -> Int {
  proved require plan.steps_to.size == stair.levels.size and suits(stair, plan.steps_to, rise)
  claim agreement.is_comfortable_step(stair.limits, rise, result)
  claim flights_have_room(stair, plan, stair.flights.size, result, rise.denominator)

  scale = rise.denominator
  (shortest, longest) = comfortable_goings(stair.limits, rise)
  prove flights_have_room(stair, plan, stair.flights.size, shortest, scale)
  var going = (shortest + longest) / 2
  for index, flight in stair.flights {
    invariant 0 <= going <= longest and flights_have_room(stair, plan, index, going, scale)

    goings = plan.steps_in(index) - 1
    if goings == 0 { continue }
    room = flight.length * scale / goings
    going = min(going, room)
  }

  rounded = going - going % (stair.ruler.graduation * scale)
  max(rounded, shortest)
}

// The shortest and the longest going that suit a rise, over that rise's denominator.
pub fn comfortable_goings(limits: Limits, rise: Fraction) -> (Int, Int) {
  shortest = limits.going.least * rise.denominator
  longest = limits.going.most * rise.denominator
  stride = limits.stride else return (shortest, longest)
  (
    max(shortest, stride.least * rise.denominator - 2 * rise.numerator),
    min(longest, stride.most * rise.denominator - 2 * rise.numerator),
  )
}
