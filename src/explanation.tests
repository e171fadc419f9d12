import ./samples { house_limits, roomy_stair }

fn explained(stair: Stair) -> Text { explain(stair, conflicts.diagnose(stair)) }

fn last_line(limits: Str, entries: [Str]) -> Text {
  explained(samples.stair(limits, entries)).lines().last() else panic("there's a message")
}

test "a flight that falls between two counts is shown both" {
  expect explained(roomy_stair(["height 0", "height 250, pack 4", "height 350"])) == """
    no layout works.

    Flight 'F0' has no whole count of steps with a rise of 150 to 190.
      1 step: 250 to 254
      2 steps: 125 to 127
    Flight 'F1' has no whole count of steps with a rise of 150 to 190.
      1 step: 96 to 100
    """
}

test "the length that a flight needs is rounded up" {
  // Its one going has to be at least 259.25.
  expect last_line("{house_limits}; stride 600 to 640", ["height 0", "length 259", "height 340.75"])
    == "Flight 'F0' needs a length of 260 for 2 steps, but has 259."
}

test "the length that a flight needs can be far beyond the largest that's typed" {
  expect last_line("rise 1 to 1.001; going 1000000 to 1000000", [
    "height 0", "length 1", "height 50000",
  ]) == "Flight 'F0' needs a length of 49950000000 for 49951 steps, but has 1."
}

test "each other reason has its own words" {
  expect last_line("{house_limits}; steps 2 to 9", ["height 0", "length 0", "height 170"])
    == "Flight 'F0' needs 1 step, but you allow 2 to 9 steps."
  expect last_line(house_limits, ["height 0, finish 50", "length 0", "height 50"])
    == "Flight 'F0' has nothing to climb once the finishes are laid."
  expect last_line("{house_limits}; stride 700 to 750", ["height 0", "length 0", "height 170"])
    == "no layout works: no rise and going within your limits make up the stride."
}

test "a disagreement about a landing is told apart from one about the rise" {
  stair = roomy_stair(["height 0", "height 175", "height 700, pack 20", "height 1240"])
  expect explained(stair) == """
    no layout works: flights 'F0', 'F1' and 'F2' disagree.

    On its own, each could have:

    Flight  Steps  Range of rise
    F0          1  only 175
    F1          3  175 to ~181.667
    F2          3  ~173.333 to 180

    Where their rises match, they need different packing on a landing that they share.
    """
}
