// Works out where to mark each step. No mark is ever worked out from another.
import ./agreement { flights_add_up }
import ./fraction { is_nearest }
import ./layouts { Layout, as_attempt }
import ./rules
import ./stairs { Stair }

// The lengths are in ticks, rounded to the ruler's graduation.
pub data Mark {
  step: Int,       // counted from the bottom floor
  finished: Int,   // from the baseline to the top of the finish
  structure: Int,  // from the baseline to the underside of the finish
  along: Int,      // from the flight's first riser to this step's
}

// The last mark is that of the level at the head of the flight.
pub fn for_flight(stair: Stair, layout: Layout, flight: Size) -> List<Mark> {
  require flight < stair.flights.size
  claim if rules.is_workable(stair, layout) {
    result.size == layout.plan.steps_to[flight + 1] - layout.plan.steps_to[flight]
      and every index, found in result { is_true_mark(stair, layout, flight, index, found) }
  }

  // No tread has to be dug into the floor or landing that its flight starts from.
  claim if rules.is_workable(stair, layout) {
    foot = stair.levels[flight]
    floor = (foot.height + foot.finish) * layout.scale + layout.packing[flight]
    every tread in result[..result.size - 1] {
      true_structure(stair, layout, flight, tread.step) >= floor
    }
  } by {
    if flight > 0 {
      flights_add_up(stair, layout.in_ticks(layout.rise), as_attempt(layout), 0, flight)
    }
  }

  List.filled_by(layout.plan.steps_in(flight), index => mark(stair, layout, flight, index + 1))
}

pub spec fn is_true_mark(
  stair: Stair,
  layout: Layout,
  flight: Size,
  index: Int,
  found: Mark,
) -> Bool {
  require flight < stair.flights.size, rules.is_workable(stair, layout)

  finished = true_finished(stair, layout, found.step)
  structure = true_structure(stair, layout, flight, found.step)
  graduation = stair.ruler.graduation
  found.step == layout.plan.steps_to[flight] + index + 1
    and is_nearest(found.finished, graduation, finished, layout.scale)
    and is_nearest(found.structure, graduation, structure, layout.scale)
    and is_nearest(found.along, graduation, index * layout.going, layout.scale)
}

// Counts equal steps all the way from the bottom floor.
pub spec fn true_finished(stair: Stair, layout: Layout, step: Int) -> Int {
  require rules.is_workable(stair, layout)

  bottom = (stair.levels[0].height + stair.levels[0].finish) * layout.scale + layout.packing[0]
  bottom + step * layout.rise
}

pub spec fn true_structure(stair: Stair, layout: Layout, flight: Size, step: Int) -> Int {
  require flight < stair.flights.size, rules.is_workable(stair, layout)

  if step == layout.plan.steps_to[flight + 1] {
    stair.levels[flight + 1].height * layout.scale + layout.packing[flight + 1]
  } else {
    true_finished(stair, layout, step) - stair.flights[flight].finish * layout.scale
  }
}

// `step` is counted from the foot of the flight.
fn mark(stair: Stair, layout: Layout, flight: Size, step: Int) -> Mark {
  require flight < stair.flights.size
  claim if rules.is_workable(stair, layout) {
    is_true_mark(stair, layout, flight, step - 1, result)
  } by {
    if flight > 0 {
      flights_add_up(stair, layout.in_ticks(layout.rise), as_attempt(layout), 0, flight)
    }
  }

  is_last = step == layout.plan.steps_in(flight)
  finish = if is_last { stair.levels[flight + 1].finish } else { stair.flights[flight].finish }
  height = layout.finished_height(stair, flight) + step * layout.rise
  graduation = stair.ruler.graduation
  Mark {
    step: layout.plan.steps_to[flight] + step,
    finished: layout.in_ticks(height).round_to(graduation),
    structure: layout.in_ticks(height - finish * layout.scale).round_to(graduation),
    along: layout.in_ticks((step - 1) * layout.going).round_to(graduation),
  }
}
