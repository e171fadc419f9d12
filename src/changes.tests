import ./samples { house_limits, roomy_stair }

fn with_landing(limits: Str, landing: Str, length: Str = "2000") -> Stair {
  samples.stair(limits, [
    "height 0",
    "length 900, finish 25",
    landing,
    "length {length}",
    "height 2000",
  ])
}

test "each change moves its own numbers, by whole graduations" {
  limits = "{house_limits}; stride 580 to 650; marks 0.5"
  stair = with_landing(limits, "height 700.2, pack 10")
  expect apply(stair, Map.of_pairs([(:pack(1), 3)]))
    == with_landing(limits, "height 700.2, pack 11.5")
  expect apply(stair, Map.of_pairs([(:cut(1), 3)]))
    == with_landing(limits, "height 698.7, pack 11.5")
  expect apply(stair, Map.of_pairs([(:lengthen(1), 3)]))
    == with_landing(limits, "height 700.2, pack 10", "2001.5")
  expect apply(stair, Map.of_pairs([(:lower(:rise), 1), (:raise(:going), 2), (:lower(:stride), 4)]))
    == with_landing(
      "rise 149.5 to 190; going 230 to 301; stride 578 to 650; marks 0.5",
      "height 700.2, pack 10",
    )
}

test "no cut or extra packing is more than the highest rise" {
  stair = with_landing("{house_limits}; marks 4", "height 700")
  expect most_allowed(stair, each(Change.pack(1), Change.cut(1))) == 47
}

test "a cut landing stays above the level beneath it" {
  expect most_allowed(roomy_stair(["height 0", "height 20", "height 700"]), :cut(1)) == 19
  expect most_allowed(roomy_stair(["height 0", "height 20.001", "height 700"]), :cut(1)) == 20
}

test "an end of a limit moves by a tenth of its own value at most" {
  stair = with_landing("rise 150 to 199; going 230 to 300; stride 580 to 650", "height 700")
  expect Limit.all.map(limit => most_allowed(stair, :lower(limit))) == [15, 23, 58]
  expect Limit.all.map(limit => most_allowed(stair, :raise(limit))) == [19, 30, 65]
}

test "the lowest rise never goes under a flight's finish, or under 1" {
  expect most_allowed(with_landing("rise 27 to 190; going 230 to 300", "height 700"), :lower(:rise))
    == 2
  expect most_allowed(with_landing("rise 25 to 190; going 230 to 300", "height 700"), :lower(:rise))
    == 0

  low = samples.stair("rise 1.05 to 2; going 1 to 2; marks 0.01", [
    "height 0", "length 9", "height 9",
  ])
  expect most_allowed(low, :lower(:rise)) == 5
}

test "no number goes past 1,000,000" {
  stair = with_landing("rise 150 to 190; going 230 to 999997", "height 700, pack 999997", "999997")
  expect most_allowed(stair, each(Change.pack(1), :cut(1), :lengthen(1), :raise(:going))) == 3
}
