// What it means for a layout to be workable, stated without regard to how one is found.
import ./layouts { Layout }
import ./stairs { Limits, Stair, is_within }

pub spec fn is_workable(stair: Stair, layout: Layout) -> Bool {
  steps_to = layout.plan.steps_to
  steps_to.size == stair.levels.size
    and layout.packing.size == stair.levels.size
    and steps_to[0] == 0
    and is_comfortable_layout(stair.limits, layout)
    // No level is cut down, or packed by more than it may be.
    and (every i, level in stair.levels {
      0 <= layout.packing[i] <= level.max_packing * layout.scale
    })
    and every i, flight in stair.flights {
      count = steps_to[i + 1] - steps_to[i]
      foot = (stair.levels[i].height + stair.levels[i].finish) * layout.scale + layout.packing[i]
      head = (stair.levels[i + 1].height + stair.levels[i + 1].finish) * layout.scale
        + layout.packing[i + 1]

      // The steps add up exactly, and their goings fit the space.
      foot + count * layout.rise == head
        and (count - 1) * layout.going <= flight.length * layout.scale
        and is_within(stair.limits.steps, count, 1)
    }
}

pub spec fn is_comfortable_layout(limits: Limits, layout: Layout) -> Bool {
  is_within(limits.rise, layout.rise, layout.scale)
    and is_within(limits.going, layout.going, layout.scale)
    and if limits.stride is some(stride) {
      is_within(stride, 2 * layout.rise + layout.going, layout.scale)
    } else {
      true
    }
}

pub spec fn are_best_first(limits: Limits, layouts: [Layout]) -> Bool {
  every later in 0..layouts.size {
    every earlier in 0..later { comes_before(limits, layouts[earlier], layouts[later]) }
  }
}

// Its rise is nearer the middle of the limits, or as near and with fewer steps lower down.
pub spec fn comes_before(limits: Limits, layout: Layout, other: Layout) -> Bool {
  distance = off_middle(limits, layout) * other.scale
  other_distance = off_middle(limits, other) * layout.scale
  distance < other_distance
    or (distance == other_distance
      and has_fewer_lower_down(layout.plan.steps_to, other.plan.steps_to))
}

// Twice the distance from the layout's rise to the middle of the limits, in the layout's parts.
pub spec fn off_middle(limits: Limits, layout: Layout) -> Int {
  above_least = layout.rise - limits.rise.least * layout.scale
  below_most = limits.rise.most * layout.scale - layout.rise
  max(above_least - below_most, below_most - above_least)
}

// At the first level where they differ, `steps_to` has taken fewer steps.
pub spec fn has_fewer_lower_down(steps_to: [Int], other: [Int]) -> Bool {
  any level in 0..min(steps_to.size, other.size) {
    steps_to[level] < other[level] and every lower in 0..level { steps_to[lower] == other[lower] }
  }
}
