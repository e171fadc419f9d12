// Works out where to mark each step. No mark is ever worked out from another.
import ./layouts { Layout }
import ./stairs { Stair }

// The lengths are in ticks, rounded to the ruler's graduation.
pub data Mark {
  step: Int,       // counted from the bottom floor
  finished: Int,   // from the baseline to the top of the finish
  structure: Int,  // from the baseline to the underside of the finish
  along: Int,      // from the flight's first riser to this step's
}

// The last mark is that of the level at the head of the flight.
pub fn for_flight(stair: Stair, layout: Layout, flight: Size) -> List<Mark> {
  List.filled_by(layout.plan.steps_in(flight), index => mark(stair, layout, flight, index + 1))
}

// `step` is counted from the foot of the flight.
fn mark(stair: Stair, layout: Layout, flight: Size, step: Int) -> Mark {
  is_last = step == layout.plan.steps_in(flight)
  finish = if is_last { stair.levels[flight + 1].finish } else { stair.flights[flight].finish }
  height = layout.finished_height(stair, flight) + step * layout.rise
  graduation = stair.ruler.graduation
  Mark {
    step: layout.plan.steps_to[flight] + step,
    finished: layout.in_ticks(height).round_to(graduation),
    structure: layout.in_ticks(height - finish * layout.scale).round_to(graduation),
    along: layout.in_ticks((step - 1) * layout.going).round_to(graduation),
  }
}
