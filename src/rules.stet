// What it means for a layout to be workable, stated without regard to how one is found.
import ./layouts { Layout }
import ./stairs { Bounds, Limits, Stair }

pub spec fn is_workable(stair: Stair, layout: Layout) -> Bool {
  steps_to = layout.plan.steps_to
  steps_to.size == stair.levels.size
    and layout.packing.size == stair.levels.size
    and steps_to[0] == 0
    and is_comfortable(stair.limits, layout)
    // No level is cut down, or packed by more than it may be.
    and (every i, level in stair.levels {
      0 <= layout.packing[i] <= level.max_packing * layout.scale
    })
    and every i, flight in stair.flights {
      count = steps_to[i + 1] - steps_to[i]
      foot = (stair.levels[i].height + stair.levels[i].finish) * layout.scale + layout.packing[i]
      head = (stair.levels[i + 1].height + stair.levels[i + 1].finish) * layout.scale
        + layout.packing[i + 1]

      // The steps add up exactly, and their goings fit the space.
      foot + count * layout.rise == head
        and (count - 1) * layout.going <= flight.length * layout.scale
        and is_within(stair.limits.steps, count, 1)
    }
}

pub spec fn is_comfortable(limits: Limits, layout: Layout) -> Bool {
  is_within(limits.rise, layout.rise, layout.scale)
    and is_within(limits.going, layout.going, layout.scale)
    and if limits.stride is some(stride) {
      is_within(stride, 2 * layout.rise + layout.going, layout.scale)
    } else {
      true
    }
}

pub spec fn is_within(bounds: Bounds, parts: Int, scale: Int) -> Bool {
  bounds.least * scale <= parts <= bounds.most * scale
}
