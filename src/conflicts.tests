import ./lengths { ticks_per_unit }
import ./samples { all_flights, house_limits, roomy_stair }
import ./stairs { Bounds }
import ./tiny_model

fn alone(limits: Str, entries: [Str]) -> Reason {
  :misfits(misfits) = diagnose(samples.stair(limits, entries)) else panic("expected a misfit")
  misfits[0].reason
}

test "two flights that need different steps are both named" {
  expect diagnose(roomy_stair(["height 0", "height 320", "height 680"])) == :disagreement([0, 1])
}

test "a flight between two that disagree isn't blamed" {
  stair = roomy_stair(["height 0", "height 320, pack 15", "height 490, pack 15", "height 860"])
  expect diagnose(stair) == :disagreement([0, 2])
}

test "flights can share a step height and still disagree about their landing" {
  stair = roomy_stair(["height 0", "height 175", "height 700, pack 20", "height 1240"])
  expect diagnose(stair) == :disagreement([0, 1, 2])
}

test "every flight that fails on its own is named" {
  expect diagnose(roomy_stair(["height 0", "height 250", "height 590", "height 690"])) == :misfits([
    Misfit { flight: 0, reason: :between_counts(2) },
    Misfit { flight: 2, reason: :between_counts(1) },
  ])
}

test "a flight that's too long is told the least length that would do" {
  entries = ["height 0", "length 400", "height 510, pack 30"]
  expect alone(house_limits, entries) == :too_long(3, 460 * ticks_per_unit)
  expect alone("{house_limits}; stride 600 to 640", entries) == :too_long(3, 480 * ticks_per_unit)
}

test "a flight with too many steps is told how many it needs" {
  expect alone("{house_limits}; steps 2 to 9", ["height 0", "length 9000", "height 1800"])
    == :count_not_allowed(10, 12)
}

test "a thick finish can leave nothing to climb" {
  expect alone(house_limits, ["height 0, finish 50", "length 9000", "height 50"]) == :no_climb
}

test "no flight is blamed for limits that contradict each other" {
  stair =
    samples.stair("{house_limits}; stride 700 to 750", ["height 0", "length 900", "height 340"])
  expect diagnose(stair) == :limits
}

// Checks a reason by easing the limit that it blames, and returns its kind.
fn check_reason(take single: Stair, reason: Reason) -> Str {
  match reason {
    :too_long(_, least_length) => {
      single.flights[0].length = least_length
      expect tiny_model.can_build(single, [0])
      single.flights[0].length -= 1
      expect not tiny_model.can_build(single, [0])
      "too long"
    }
    :count_not_allowed(fewest, most) => {
      single.flights[0].length = 1000
      expect not tiny_model.can_build(single, [0])
      for count in 1..=4 {
        single.limits.steps = Bounds { least: count, most: count }
        expect tiny_model.can_build(single, [0]) == (fewest <= count <= most)
      }

      "count not allowed"
    }
    :no_climb | :between_counts(_) => {
      single.flights[0].length = 1000
      single.limits.steps = Bounds { least: 1, most: 4 }
      expect not tiny_model.can_build(single, [0])
      "no count"
    }
  }
}

// Checks the answer for a stair against the model, and returns its kind.
fn check_answer(stair: Stair) -> Str {
  flights = all_flights(stair)
  is_solved = not layouts.solve(stair).is_empty()
  expect is_solved == tiny_model.can_build(stair, flights)
  if is_solved { return "solved" }

  failing = flights.filter(flight => not tiny_model.can_build(stair, [flight]))
  match diagnose(stair) {
    :limits => {
      expect failing == flights
      "limits"
    }
    :misfits(misfits) => {
      expect misfits.map(misfit => misfit.flight) == failing
      check_reason(stair.section(failing[0], failing[0]), misfits[0].reason)
    }
    :disagreement(named) => {
      expect failing.is_empty() and not tiny_model.can_build(stair, named)
      for spared in named {
        expect tiny_model.can_build(stair, named.filter(flight => flight != spared))
      }

      if named.size == 2 { "pair" } else { "group" }
    }
  }
}

test "answers agree with a model that tries every step height" (seed: u64) {
  _ = check_answer(tiny_model.tiny_stair(seed))
}

test "the model's stairs reach each kind of answer" {
  var kinds = Set<Text>()
  for seed in 0..1000 { kinds.add(check_answer(tiny_model.tiny_stair(u64(seed)))) }
  for kind in ["solved", "pair", "group", "too long", "count not allowed", "no count"] {
    expect kinds.has(kind)
  }
}
