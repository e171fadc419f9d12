import ./lengths { mixed_number }
import ./samples { house_limits, roomy_stair }

fn offered(stair: Stair) -> List<Text> {
  solve(stair).map(layout => {
    rise = mixed_number(layout.in_ticks(layout.rise))
    going = mixed_number(layout.in_ticks(layout.going))
    packing = layout.packing.map(parts => mixed_number(layout.in_ticks(parts)))
    "{rise} by {going}, packed {packing.join(", ")}"
  })
}

test "the step nearest the middle of the limits comes first" {
  expect offered(roomy_stair(["height 0", "height 1800"]))
    == ["163 7/11 by 265, packed 0, 0", "180 by 265, packed 0, 0", "150 by 265, packed 0, 0"]
}

test "a landing is packed up to meet its step exactly" {
  expect offered(roomy_stair([
    "height 0, finish 10",
    "height 680, pack 20, finish 25",
    "height 1230",
  ])) == ["174 2/7 by 265, packed 0, 2 1/7, 0"]
}

test "a landing is never cut down" {
  expect offered(roomy_stair([
    "height 0, finish 10",
    "height 680, pack 20, finish 25",
    "height 1220",
  ])) == []
}

test "floors aren't packed without need" {
  expect offered(roomy_stair(["height 0, pack 10", "height 510, pack 10"]))
    == ["170 by 265, packed 0, 0"]
}

test "the bottom floor is packed when that's the only way" {
  expect offered(roomy_stair(["height 0, pack 10", "height 576"])) == ["190 by 265, packed 6, 0"]
}

test "of two layouts with the same step, the one with the lower landing comes first" {
  expect offered(roomy_stair(["height 0", "height 170, pack 200", "height 540"]))
    == ["180 by 265, packed 0, 10, 0", "180 by 265, packed 0, 190, 0"]
}

test "the tightest flight sets the going, to a whole graduation" {
  entries = ["height 0", "length 9000", "height 340", "length 485", "height 850"]
  expect offered(samples.stair(house_limits, entries)) == ["170 by 242, packed 0, 0, 0"]
}

test "the going isn't rounded out of the stride's limits" {
  stair =
    samples.stair("{house_limits}; stride 600 to 600", ["height 0", "length 9000", "height 500"])
  expect offered(stair) == ["166 2/3 by 266 2/3, packed 0, 0"]
}
