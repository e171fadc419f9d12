import ./layouts
import ./samples { house_limits, roomy_stair }

// Each mark of the best layout, as its step, finished height, structure and distance along.
fn marked(stair: Stair, flight: Size) -> List<Text> {
  ruler = stair.ruler
  for_flight(stair, layouts.solve(stair)[0], flight).map(mark => {
    "{mark.step}: {ruler.show(mark.finished)}, {ruler.show(mark.structure)}, {ruler.show(mark.along)}"
  })
}

test "treads and landings each allow for their own finish" {
  stair = samples.stair(house_limits, [
    "height 0, finish 10",
    "length 9000, finish 30",
    "height 680, pack 20, finish 25",
    "length 9000, finish 18",
    "height 1226, finish 4",
  ])

  expect marked(stair, 0)
    == ["1: 184, 154, 0", "2: 359, 329, 265", "3: 533, 503, 530", "4: 707, 682, 795"]
  expect marked(stair, 1) == ["5: 881, 863, 0", "6: 1056, 1038, 265", "7: 1230, 1226, 530"]
}

test "rounding doesn't build up over a long flight" {
  // Each step is 170.49, so adding up rounded steps would end 49 short.
  marks = marked(samples.stair(house_limits, ["height 0", "length 99000", "height 17049"]), 0)
  expect marks[0] == "1: 170, 170, 0"
  expect marks[49] == "50: 8525, 8525, 12985"
  expect marks[99] == "100: 17049, 17049, 26235"
}

test "the structure is rounded from its true height, and not from the rounded finish" {
  stair = samples.stair(house_limits, ["height 0", "length 9000, finish 20.3", "height 500"])
  expect marked(stair, 0)[0] == "1: 167, 146, 0"
}

test "the baseline can be above the bottom floor" {
  expect marked(roomy_stair(["height -300", "height 200"]), 0)
    == ["1: -133, -133, 0", "2: 33, 33, 265", "3: 200, 200, 530"]
}
