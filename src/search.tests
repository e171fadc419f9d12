import ./lengths { mixed_number }
import ./samples { house_limits, roomy_stair }

fn found(stair: Stair) -> List<Text> {
  plans(stair).map(
    plan => "{plan.steps_to} {mixed_number(plan.rises.low)} to {mixed_number(plan.rises.high)}"
  )
}

test "each whole count within the limits is found, with the limits themselves" {
  expect found(roomy_stair(["height 0", "height 1800"]))
    == ["[0, 10] 180 to 180", "[0, 11] 163 7/11 to 163 7/11", "[0, 12] 150 to 150"]
}

test "finishes move the levels, and packing widens the range" {
  expect found(roomy_stair(["height 0, finish 20", "height 500, finish 10, pack 12"]))
    == ["[0, 3] 163 1/3 to 167 1/3"]
}

test "two flights keep just the step heights that they share" {
  expect found(roomy_stair(["height 0", "height 690, pack 20", "height 1225, pack 35"]))
    == ["[0, 4, 7] 175 to 177 1/2"]
}

test "a landing can't be packed one way for each flight" {
  // Either flight alone could have steps of 175, but that puts the landing at both 700 and 715.
  expect found(roomy_stair(["height 0", "height 175", "height 700, pack 20", "height 1240"])) == []
}

test "a flight of ten steps needs room for nine goings" {
  expect found(samples.stair(house_limits, ["height 0", "length 2070", "height 1800"]))
    == ["[0, 10] 180 to 180"]
  expect found(samples.stair(house_limits, ["height 0", "length 2069.999", "height 1800"])) == []
}

test "a single step needs no length" {
  limits = "{house_limits}; stride 600 to 640"
  expect found(samples.stair(limits, ["height 0", "length 0", "height 170"]))
    == ["[0, 1] 170 to 170"]
}

test "a short flight needs higher steps to make up the stride" {
  limits = "{house_limits}; stride 600 to 640"
  expect found(samples.stair(limits, ["height 0", "length 500", "height 510, pack 30"]))
    == ["[0, 3] 175 to 180"]
}

test "the steps in a flight can be limited" {
  limits = "{house_limits}; steps 11 to 11"
  expect found(samples.stair(limits, ["height 0", "length 9000", "height 1800"]))
    == ["[0, 11] 163 7/11 to 163 7/11"]
}
