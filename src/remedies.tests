import random
import ./drawn
import ./remedy_model
import ./samples { house_limits, roomy_stair }

// Checks the remedies for a drawn stair against the model, and returns their kinds.
fn check_remedies(seed: u64) -> List<Int> {
  var rng = random.new(seed)
  stair = drawn.coarse_stair(edit rng)
  if remedy_model.can_build(stair) { return [] }

  expected = remedy_model.mended(stair)
  expect find(stair).map(remedy => changes.apply(stair, remedy))
    == expected.map(mended => mended.stair)
  expected.map(mended => mended.kind)
}

test "the remedies agree with a model that tries every amount" (seed: u64) {
  _ = check_remedies(seed)
}

test "the model's stairs reach each kind of remedy" {
  var reached = Set<Int>()
  for seed in 0..200 { reached.extend(check_remedies(u64(seed))) }
  expect reached.keys().sorted() == [1, 2, 3, 4, 5, 6]
}

fn listed(stair: Stair) -> List<List<(Change, Size)>> {
  find(stair).map(remedy => remedy.into_list())
}

test "a landing that can't be cut by the whole amount is cut as far as it can be" {
  // The rise has to be 170, so the landings have to be cut by 5 and packed by 30.
  limits = "rise 170 to 170; going 230 to 300; steps 1 to 1"
  for (height, expected) in [(6, 1), (5, 0)] {
    landing = "height {height}, finish {175 - height}"
    entries = ["height 0", "length 0", landing, "length 0", "height 310", "length 0", "height 510"]
    found = listed(samples.stair(limits, entries))
    expect found.size == expected
    expect found.all(remedy => remedy == [(:cut(1), 5), (:pack(2), 30)])
  }
}

test "a landing with no room for more packing doesn't hold the others back" {
  limits = "rise 170 to 170; going 230 to 300; steps 1 to 1"
  levels = ["height 0", "height 160, pack 1000000", "height 320", "height 480", "height 680"]
  stair = samples.with_flights_of("length 0", limits, levels)
  expect listed(stair) == [[(:pack(2), 20), (:pack(3), 30)]]
}

test "a landing whose packing is nearly at its limit can use what's left either way" {
  limits = "rise 1000 to 1000; going 1 to 1"
  low = ["height -1006", "length 0", "height 0, pack 999994", "length 0", "height 1000"]
  expect listed(samples.stair(limits, low[..] + ["length 0", "height 1994"]))
    == [[(:cut(1), 6), (:cut(2), 6)]]

  high = [
    "height -1000000",
    "length 1000",
    "height -999000, pack 999994",
    "length 0",
    "height 2006",
  ]
  expect listed(samples.stair(limits, high[..] + ["length 0", "height 3000"]))
    == [[(:pack(1), 6), (:cut(2), 6)]]
}
