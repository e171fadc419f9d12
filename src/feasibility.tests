import random
import ./drawn
import ./full_size_model
import ./samples { all_flights, roomy_stair }
import ./search
import ./tiny_model

test "it agrees with a model that tries every step height" (seed: u64) {
  stair = tiny_model.tiny_stair(seed)
  expect has_layout(stair) == tiny_model.can_build(stair, all_flights(stair))
}

test "it agrees with the slow solver on stairs of a real size" (seed: u64) {
  var rng = random.new(seed)
  stair = if rng.chance(0.7) { drawn.stair(0.15, edit rng) } else { drawn.close_stair(edit rng) }
  expect has_layout(stair) == full_size_model.can_build(stair, all_flights(stair))
}

// Every plan for the lower flights that's a start of a layout can be finished, and no other.
test "looking ahead agrees with the slow solver" (seed: u64) {
  var rng = random.new(seed)
  stair = drawn.stair(0.05, edit rng)
  whole = full_size_model.ways(stair, 0, stair.flights.size - 1)
  ahead = look_ahead(stair)
  for last in 0..stair.flights.size - 1 {
    for plan in search.plans(stair.section(0, last)) {
      counts = List.filled_by(last + 1, flight => plan.steps_in(flight))
      expect ahead.can_finish(stair, plan) == whole.any(way => way.counts[..=last] == counts)
    }
  }
}

test "a landing can't be packed one way for each flight" {
  expect not has_layout(roomy_stair([
    "height 0",
    "height 175",
    "height 700, pack 20",
    "height 1240",
  ]))
}

test "a layout is found when both floors have to be packed" {
  limits = "rise 170 to 170; going 230 to 300"
  for (top, works) in [("height 335, pack 10", true), ("height 335, pack 9.999", false)] {
    entries = ["height 0, pack 10", "length 0", "height 175, pack 10", "length 0", top]
    expect has_layout(samples.stair(limits, entries)) == works
  }
}

test "twenty loose landings don't multiply the work" {
  loose = List.filled_by(20, level => "height {level * 1700}, pack 500")
  for (top, works) in [("height 34640", true), ("height 34680", false)] {
    levels = loose + ["height 34000", "height 34320", top]
    expect has_layout(roomy_stair(levels)) == works
  }
}
