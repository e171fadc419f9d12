// Turns each plan into a layout that can be built, by choosing its step height, going and packing.
import ./fraction { Fraction, Positive }
import ./search { Plan }
import ./stairs { Limits, Stair }

// A step height is seldom a whole number of ticks. So that nothing is rounded, the lengths here are
// counted in parts, of which `scale` make a tick.
pub data Layout {
  plan: Plan,
  scale: Positive,
  rise: Int,
  going: Int,
  packing: List<Int>,  // for each level
}

pub fn Layout.in_ticks(self, parts: Int) -> Fraction { Fraction(parts, @scale) }

pub fn Layout.finished_height(self, stair: Stair, level: Size) -> Int {
  stair.levels[level].lowest() * @scale + @packing[level]
}

// Returns the workable layouts, starting with the one whose step is nearest the middle of the
// limits.
pub fn solve(stair: Stair) -> List<Layout> {
  var layouts = search.plans(stair).map(plan => lay_out(stair, plan))
  layouts.sort_with(
    (a, b) => not distance_from_middle(stair.limits, b)
      .is_at_most(distance_from_middle(stair.limits, a))
  )
  layouts
}

fn distance_from_middle(limits: Limits, layout: Layout) -> Fraction {
  twice_middle = (limits.rise.least + limits.rise.most) * layout.scale
  Fraction((2 * layout.rise - twice_middle).abs(), 2 * layout.scale)
}

fn lay_out(stair: Stair, plan: Plan) -> Layout {
  rise = choose_rise(stair, plan)
  Layout {
    plan,
    scale: rise.denominator,
    rise: rise.numerator,
    going: choose_going(stair, plan, rise),
    packing: choose_packing(stair, plan, rise),
  }
}

// A whole floor is more work to pack than a landing, so this aims for the step height that needs no
// packing at the top or the bottom.
fn choose_rise(stair: Stair, plan: Plan) -> Fraction {
  top = stair.flights.size
  climb = stair.levels[top].lowest() - stair.levels[0].lowest()
  plan.rises.nearest_to(Fraction(climb, plan.steps_to[top]))
}

// Sets the stair as low as it can go without cutting any level down.
fn choose_packing(stair: Stair, plan: Plan, rise: Fraction) -> List<Int> {
  // Where the bottom floor would be if each level in turn had no packing.
  starts = List.filled_by(
    stair.levels.size,
    level => stair.levels[level].lowest() * rise.denominator
      - plan.steps_to[level] * rise.numerator,
  )
  highest = starts.max() else panic("a stair has levels")
  starts.map(start => highest - start)
}

// Aims for the middle of the comfortable goings, or less if a flight is short of space. It rounds
// down to a whole graduation where the limits allow, since that's easier to set out.
fn choose_going(stair: Stair, plan: Plan, rise: Fraction) -> Int {
  (shortest, longest) = comfortable_goings(stair.limits, rise)
  var going = (shortest + longest) / 2
  for index, flight in stair.flights {
    goings = plan.steps_in(index) - 1
    if goings > 0 {
      going = min(going, flight.length * rise.denominator / goings)
    }
  }

  max(going - going % (stair.ruler.graduation * rise.denominator), shortest)
}

// The shortest and the longest going that suit a rise, over that rise's denominator.
pub fn comfortable_goings(limits: Limits, rise: Fraction) -> (Int, Int) {
  shortest = limits.going.least * rise.denominator
  longest = limits.going.most * rise.denominator
  stride = limits.stride else return (shortest, longest)
  (
    max(shortest, stride.least * rise.denominator - 2 * rise.numerator),
    min(longest, stride.most * rise.denominator - 2 * rise.numerator),
  )
}
