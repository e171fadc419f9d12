// Lemmas for the proof that the search finds exactly the plans that there are.
part of search

// What `suits` asks of one more level, `total` steps above the bottom floor.
spec fn suits_next(stair: Stair, steps_to: [Int], total: Int, rise: Fraction) -> Bool {
  flight = steps_to.size - 1
  0 <= flight < stair.flights.size
    and stair.limits.steps.least <= total - steps_to[flight] <= stair.limits.steps.most
    and has_room(stair.limits, stair.flights[flight], total - steps_to[flight], rise)
    and every lower in 0..steps_to.size {
      joins(stair.levels[lower], stair.levels[flight + 1], total - steps_to[lower], rise)
    }
}

proof fn one_more_level(stair: Stair, steps_to: [Int], total: Int, rise: Fraction) {
  require steps_to.size >= 1
  claim suits(stair, steps_to + [total], rise)
    == (suits(stair, steps_to, rise) and suits_next(stair, steps_to, total, rise))
}

proof fn start_suits(stair: Stair, steps_to: [Int], level_count: Int, rise: Fraction) {
  require suits(stair, steps_to, rise), 1 <= level_count <= steps_to.size
  claim suits(stair, steps_to[..level_count], rise)
}

proof fn one_level_bounds_the_counts(stair: Stair, plan: Plan, level: Int, fewest: Int, most: Int) {
  require is_exact(stair, plan), 0 <= level < plan.steps_to.size < stair.levels.size

  spec head = stair.levels[plan.steps_to.size]
  spec last = plan.steps_to[plan.steps_to.size - 1]
  spec climbed = last - plan.steps_to[level]

  require joins_are_within(stair.levels[level], head, plan.rises, fewest, most)

  claim counts_are_within(stair, plan, fewest - climbed, most - climbed)

  prove every count: Int {
    every rise: Fraction {
      if suits(stair, plan.steps_to + [last + count], rise) { fewest <= climbed + count <= most }
    }
  } by {
    prove plan.rises.has(rise) and joins(stair.levels[level], head, climbed + count, rise)
  }
}

// If `count` more steps can follow `plan`, then that's among the plans found.
spec fn is_tried(stair: Stair, plan: Plan, count: Int, found: [Plan]) -> Bool {
  last = plan.steps_to.last() else return true
  (every rise: Fraction { not suits(stair, plan.steps_to + [last + count], rise) })
    or any longer in found { longer.steps_to == plan.steps_to + [last + count] }
}

// The counts of any plan begin with those of a plan that's one flight shorter.
proof fn none_is_missed(stair: Stair, flight: Size, below: [Plan], found: [Plan]) {
  require flight < stair.flights.size
  require are_all_plans(stair, flight + 1, below), are_exact(stair, flight + 2, found)
  require every plan in below {
    every count: Int { is_tried(stair, plan, count, found) }
  }

  claim are_all_plans(stair, flight + 2, found)

  prove every steps_to: List<Int> {
    every rise: Fraction {
      if suits_whole(stair, steps_to, rise) {
        any plan in found { plan.steps_to == steps_to[..flight + 2] }
      }
    }
  } by {
    spec count = steps_to[flight + 1] - steps_to[flight]
    start_suits(stair, steps_to, flight + 2, rise)
    prove every plan in below { is_tried(stair, plan, count, found) }
  }
}

proof fn only_dead_ends_are_lost(stair: Stair, level_count: Int, found: [Plan], kept: [Plan]) {
  require are_all_plans(stair, level_count, found), are_exact(stair, level_count, kept)
  require every plan in found {
    if leads_to_top(stair, plan) { kept.has(plan) }
  }

  claim are_all_plans(stair, level_count, kept)
}

// Whether `steps_to` comes before whatever continues `start` by `count` steps or more.
spec fn is_before_count(steps_to: [Int], start: [Int], count: Int) -> Bool {
  rules.has_fewer_lower_down(steps_to, start)
    or (start.size >= 1
      and steps_to.size == start.size + 1
      and steps_to[..start.size] == start
      and steps_to[start.size] < start[start.size - 1] + count)
}

// Whether the plans found come before whatever continues those below, from `start` on.
spec fn all_precede(found: [Plan], below: [Plan], start: Size) -> Bool {
  every later in start..below.size {
    every earlier in found {
      rules.has_fewer_lower_down(earlier.steps_to, below[later].steps_to)
    }
  }
}
