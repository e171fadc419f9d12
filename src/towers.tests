// Towers that have few layouts, though there are millions of ways to start up them.
import random { Rng }
import tasks
import ./advice
import ./conflicts
import ./full_size_model
import ./layouts
import ./remedies
import ./samples
import ./stairs { Bounds, Limits, Stair }

// A test counts loop passes in place of time, so the limit is steady.
fn quickly<T: Copy + Owned>(work: concurrent fn() -> T) -> T {
  limits = tasks.Limits { memory: 1 << 24, cpu: :total(1s) }
  tasks.isolated(limits: limits, work) catch tasks.StopReport(stop) { panic("{stop}") }
}

fn counts_offered(stair: Stair) -> List<List<Int>> {
  offered = quickly(() => layouts.solve(stair))
  offered.map(layout => List.filled_by(stair.flights.size, flight => layout.plan.steps_in(flight)))
}

// Its landings are each 10 too high, and only its top flight rules out the low rises.
fn tower(packing: Int) -> Stair {
  var entries: List<Text> = ["height 0"]
  for level in 1..20 {
    entries += ["length 5000", "height {level * 1688 + 10}, pack {packing}"]
  }

  entries += ["length 1750", "height 33760"]
  samples.stair("rise 100 to 220; going 250 to 300", entries)
}

// The first line of each remedy.
fn remedies_offered(stair: Stair) -> List<Text> {
  text = quickly(() => advice.advise(stair, remedies.find(stair)))
  text.split_text("\n\n")[1..].map(remedy => "{remedy.lines()[0]}")
}

fn each_landing(verb: Str, amount: Str) -> Text {
  List.filled_by(19, index => "{verb} 'L{index + 1}' {amount}").join(", ")
}

test "a tower with loose landings gets its one layout" {
  expect counts_offered(tower(178)) == [[10] + List.filled(18, 9) + [8]]
}

test "a tower gets a remedy that leaves its landings loose" {
  expect remedies_offered(tower(10)) == [
    "1. {each_landing("pack", "168 more")}; steps 10{" + 9".repeat(18)} + 8",
    "2. {each_landing("cut", "by 10")}; steps 8{" + 8".repeat(19)}",
  ]
}

test "a tower whose landings are loose, but not loose enough, gets its reason" {
  stair = tower(177)
  expect counts_offered(stair).is_empty()
  expect quickly(() => conflicts.diagnose(stair)) is :disagreement(named) and named.has(19)
}

// A tower's layouts have to be just these, in any order. If there are none, it gets its reason.
fn check_tower(stair: Stair, expected: [List<Int>]) {
  expect counts_offered(stair).sorted() == expected.sorted()
  if expected.is_empty() {
    expect quickly(() => conflicts.diagnose(stair)) is not :limits
  }
}

// Each landing can be packed by more than one of the lowest steps. But one flight, wherever it is,
// has no room for steps under `rise`.
fn tower_with_short_flight(rise: Int, edit rng: Rng) -> Stair {
  short = rng.between(1, 20)
  floor_packings = [[0, 0, 5, 40][rng.below(4)], [0, 0, 5, 40][rng.below(4)]]
  var entries = List<Text>(), finished = 0
  for level in 0..=20 {
    if level > 0 {
      count = rng.between(2, 4)
      finished += count * rise
      entries.push("length {if level == short { (count - 1) * 250 } else { 5000 }}")
    }

    loose = rng.between(150, if rng.chance(0.3) { 300 } else { 180 })
    most = if level % 20 == 0 { floor_packings[level / 20] } else { loose }
    used = if level == short - 1 { most } else if level == short { 0 } else { rng.between(0, most) }

    // Now and then a landing is left just out of reach.
    is_spoiled = level % 20 != 0 and (level - short).abs() > 1 and rng.chance(0.05)
    entries.push("height {if is_spoiled { finished + 1 } else { finished - used }}, pack {most}")
  }

  limits = "rise {rng.between(50, 100)} to {rise + [0, 1, 10][rng.below(3)]}; going 250 to 300"
  samples.stair(limits, entries)
}

// Returns how many layouts there are. The slow solver is spared the rises that are too low.
fn check_short_flight(seed: u64) -> Int {
  var rng = random.new(seed)
  rise = rng.between(185, 210)
  stair = tower_with_short_flight(rise, edit rng)
  high = Bounds { least: rise * 8000, most: stair.limits.rise.most }
  ways =
    full_size_model.ways(Stair { ..stair, limits: Limits { ..stair.limits, rise: high } }, 0, 19)
  check_tower(stair, ways.map(way => way.counts))
  ways.size
}

test "a tower gets its layouts or its reason quickly, whichever flight is short" (seed: u64) {
  _ = check_short_flight(seed)
}

test "the drawn towers have no layout, one and several" {
  sizes = List.filled_by(20, seed => min(check_short_flight(u64(seed)), 2))
  expect sizes.has(0) and sizes.has(1) and sizes.has(2)
}

// Here there's only one rise, and a landing can go six steps either way. But the flights have room
// for just `spare` steps more than it takes to reach the top.
test "a tower gets its layouts or its reason quickly, when every flight is short" (seed: u64) {
  var rng = random.new(seed)
  spare = rng.between(-1, 1)
  counts = List.filled_by(20, _ => rng.between(8, 12))
  var entries: List<Text> = ["height 0, pack {rng.below(2) * 50}"]
  for index, count in counts {
    finished = counts[..=index].sum() * 170
    entries.push("length {(count - 1) * 250}")
    entries.push(
      if index < 19 {
        "height {finished - 6 * 170}, pack {12 * 170}"
      } else {
        "height {finished - spare * 170}, pack {rng.below(2) * 50}"
      }
    )
  }

  stair = samples.stair("rise 170 to 170; going 250 to 300", entries)
  check_tower(stair, match spare {
    0 => [counts]
    1 => List.filled_by(20, fewer => List.filled_by(20, i => counts[i] - Int(i == fewer)))
    else => []
  })
}
