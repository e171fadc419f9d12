// Tests of the time and the memory that large stairs take. test/largest.sh has the largest of all.
import random { Rng }
import sim
import tasks
import ./advice
import ./answers { Request, advice_within, answer, answer_within }
import ./conflicts
import ./drawn
import ./full_size_model
import ./layouts
import ./remedies
import ./samples { house_limits, usual_request }
import ./stairs { Bounds, Flight, Level, Limits, Stair }

// Panics if the work takes more than this time, or 16 MB. A test counts loop passes in place of
// time, so the limit is steady.
fn quickly<T: Copy + Owned>(time: Duration, work: concurrent fn() -> T) -> T {
  limits = tasks.Limits { memory: 1 << 24, cpu: :total(time) }
  tasks.isolated(limits: limits, work) catch tasks.StopReport(stop) { panic("{stop}") }
}

test "a stair with more layouts than memory holds is stopped with advice" {
  sim.allow_panics(1)
  levels = List.filled_by(20, level => "height {level * 1700}, pack 500")
  stair = samples.roomy_stair(levels)
  expect answer_within(1 << 22, stair, usual_request) fails :unfinished(
    "there are too many counts of steps to try: allow less packing, or narrow the rise"
  )
}

// Adds twenty flights at the bottom, whose landings can each be packed by three steps.
fn with_loose_flights(stair: Stair) -> Stair {
  rise = stair.limits.rise.most
  levels = List.filled_by(20, index => Level {
    name: "Loose {index}",
    height: stair.levels[0].height - (20 - index) * 10 * rise,
    max_packing: 3 * rise,
    finish: 0,
  })

  flights = levels.map(level => Flight { name: level.name, length: 100 * rise, finish: 0 })
  Stair { ..stair, levels: levels + stair.levels, flights: flights + stair.flights }
}

test "a flight that can't be built is named, however many ways there are to reach it" {
  stair = with_loose_flights(samples.roomy_stair(["height 0", "height 100"]))
  expect answer_within(1 << 22, stair, usual_request) fails :no_layout("""
    no layout works.

    Flight 'F0' has no whole count of steps with a rise of 150 to 190.
      1 step: only 100
    """)
}

test "flights that fail on their own are named in little memory, whatever is below" (seed: u64) {
  var rng = random.new(seed)
  stair = with_loose_flights(drawn.stair(0.3, edit rng))
  alone = List.filled_by(stair.flights.size, flight => stair.section(flight, flight))
  failing = alone.filter(single => not full_size_model.can_build(single, [0]))
  if failing.is_empty() or full_size_model.comfortable(alone[0]) is none { return }

  _ = answer_within(1 << 20, stair, usual_request) catch :no_layout(message) {
    named = message.split_text("Flight '")[1..].map(reason => "{reason.cut('\'').0}")
    expect named == failing.map(single => single.flights[0].name)
    return
  }

  panic("a layout was offered")
}

test "flights that disagree are named, however many ways there are to reach them" {
  stair = with_loose_flights(samples.roomy_stair(["height 0", "height 320", "height 680"]))
  message = answer_within(1 << 22, stair, usual_request) catch :no_layout(reason) { reason }
  expect message.starts_with("no layout works: flights 'F0' and 'F1' disagree.")
}

test "a search for remedies is stopped if a mended stair has more layouts than memory holds" {
  sim.allow_panics(1)
  stair = with_loose_flights(samples.stair(house_limits, ["height 0", "length 0", "height 340"]))
  expect advice_within(1 << 22, stair) fails :unfinished(
    "the search for remedies couldn't finish: there are too many counts of steps to try"
  )
}

// The first line of the answer, which has to come in a fifth of a second.
fn headline(stair: Stair) -> Text {
  request = Request { ..usual_request, max_rows: 1 }
  output = quickly(200ms, () => answer(stair, request) catch :no_layout(message) { message })
  output.lines()[0]
}

fn two_long_flights(top: Str) -> Stair {
  entries = ["height 0", "length 1000000", "height 10000", "length 1000000", "height {top}"]
  samples.stair("rise 1 to 1000; going 1 to 300", entries)
}

test "two flights of up to 10,000 steps are solved quickly" {
  expect headline(two_long_flights("20000")).starts_with("9,991 workable layouts")
}

test "two flights of up to 10,000 steps are quickly found to disagree" {
  expect headline(two_long_flights("20000.001"))
    == "no layout works: flights 'F0' and 'F1' disagree."
}

// Each of these has thousands of counts for a flight, but not many more for the stair as a whole.
test "the work grows with the counts that suit, and not with all pairs of counts" (seed: u64) {
  var rng = random.new(seed)
  var limits = "rise 1 to 1000; going 1 to 300", entries: List<Text> = ["height 0"], height = 0
  for _ in 0..rng.between(1, 3) {
    height += rng.between(3000, 6000)
    entries += ["length 1000000", "height {height}.00{rng.below(2)}, pack 0.00{rng.below(2)}"]
  }

  // A loose level allows the flight at it almost any count, so that something else has to decide.
  loose = "height {height + 1}, pack 20000"
  match rng.below(4) {
    0 => entries += ["length {rng.below(3)}", loose]
    1 => {
      limits.add("; steps 1 to 50")
      entries += ["length 1000000", loose]
    }
    2 => {
      limits = "rise 1 to 1; going 1 to 300; marks 0.1"
      entries += ["length 1000000", loose, "length 1000000", "height {height + 5000}"]
    }
    else => {}
  }

  _ = headline(samples.stair(limits, entries))
}

test "the remedies for a tower of twenty flights are found quickly" (seed: u64) {
  var rng = random.new(seed)
  floor_packing = rng.below(2) * 10
  var entries: List<Text> = ["height 0, pack {floor_packing}"], height = 0
  for level in 1..=20 {
    height += rng.between(1350, 1650)
    packing = if level == 20 { floor_packing } else { rng.between(0, 60) }
    entries += ["length {rng.between(2200, 3000)}", "height {height}, pack {packing}"]
  }

  stair = samples.stair(house_limits, entries)
  expect quickly(1s, () => advice.advise(stair, remedies.find(stair))).contains("1. ")
}

// The towers from here on have few layouts, though there are millions of ways to start up them.

fn counts_offered(stair: Stair) -> List<List<Int>> {
  offered = quickly(1s, () => layouts.solve(stair))
  offered.map(layout => List.filled_by(stair.flights.size, flight => layout.plan.steps_in(flight)))
}

// Its landings are each 10 too high, and only its top flight rules out the low rises.
fn tower(packing: Int) -> Stair {
  var entries: List<Text> = ["height 0"]
  for level in 1..20 {
    entries += ["length 5000", "height {level * 1688 + 10}, pack {packing}"]
  }

  entries += ["length 1750", "height 33760"]
  samples.stair("rise 100 to 220; going 250 to 300", entries)
}

// The first line of each remedy.
fn remedies_offered(stair: Stair) -> List<Text> {
  text = quickly(1s, () => advice.advise(stair, remedies.find(stair)))
  text.split_text("\n\n")[1..].map(remedy => "{remedy.lines()[0]}")
}

fn each_landing(verb: Str, amount: Str) -> Text {
  List.filled_by(19, index => "{verb} 'L{index + 1}' {amount}").join(", ")
}

test "a tower with loose landings gets its one layout" {
  expect counts_offered(tower(178)) == [[10] + List.filled(18, 9) + [8]]
}

test "a tower gets a remedy that leaves its landings loose" {
  expect remedies_offered(tower(10)) == [
    "1. {each_landing("pack", "168 more")}; steps 10{" + 9".repeat(18)} + 8",
    "2. {each_landing("cut", "by 10")}; steps 8{" + 8".repeat(19)}",
  ]
}

test "a tower whose landings are loose, but not loose enough, gets its reason" {
  stair = tower(177)
  expect counts_offered(stair).is_empty()
  expect quickly(1s, () => conflicts.diagnose(stair)) is :disagreement(named) and named.has(19)
}

// A tower's layouts have to be just these, in any order. If there are none, it gets its reason.
fn check_tower(stair: Stair, expected: [List<Int>]) {
  expect counts_offered(stair).sorted() == expected.sorted()
  if expected.is_empty() {
    expect quickly(1s, () => conflicts.diagnose(stair)) is not :limits
  }
}

// Each landing can be packed by more than one of the lowest steps. But one flight, wherever it is,
// has no room for steps under `rise`.
fn tower_with_short_flight(rise: Int, edit rng: Rng) -> Stair {
  short = rng.between(1, 20)
  floor_packings = [[0, 0, 5, 40][rng.below(4)], [0, 0, 5, 40][rng.below(4)]]
  var entries = List<Text>(), finished = 0
  for level in 0..=20 {
    if level > 0 {
      count = rng.between(2, 4)
      finished += count * rise
      entries.push("length {if level == short { (count - 1) * 250 } else { 5000 }}")
    }

    loose = rng.between(150, if rng.chance(0.3) { 300 } else { 180 })
    most = if level % 20 == 0 { floor_packings[level / 20] } else { loose }
    used = if level == short - 1 { most } else if level == short { 0 } else { rng.between(0, most) }

    // Now and then a landing is left just out of reach.
    is_spoiled = level % 20 != 0 and (level - short).abs() > 1 and rng.chance(0.05)
    entries.push("height {if is_spoiled { finished + 1 } else { finished - used }}, pack {most}")
  }

  limits = "rise {rng.between(50, 100)} to {rise + [0, 1, 10][rng.below(3)]}; going 250 to 300"
  samples.stair(limits, entries)
}

// Returns how many layouts there are. The slow solver is spared the rises that are too low.
fn check_short_flight(seed: u64) -> Int {
  var rng = random.new(seed)
  rise = rng.between(185, 210)
  stair = tower_with_short_flight(rise, edit rng)
  high = Bounds { least: rise * 8000, most: stair.limits.rise.most }
  ways =
    full_size_model.ways(Stair { ..stair, limits: Limits { ..stair.limits, rise: high } }, 0, 19)
  check_tower(stair, ways.map(way => way.counts))
  ways.size
}

test "a tower gets its layouts or its reason quickly, whichever flight is short" (seed: u64) {
  _ = check_short_flight(seed)
}

test "the drawn towers have no layout, one and several" {
  sizes = List.filled_by(20, seed => min(check_short_flight(u64(seed)), 2))
  expect sizes.has(0) and sizes.has(1) and sizes.has(2)
}

// Here there's only one rise, and a landing can go six steps either way. But the flights have room
// for just `spare` steps more than it takes to reach the top.
test "a tower gets its layouts or its reason quickly, when every flight is short" (seed: u64) {
  var rng = random.new(seed)
  spare = rng.between(-1, 1)
  counts = List.filled_by(20, _ => rng.between(8, 12))
  var entries: List<Text> = ["height 0, pack {rng.below(2) * 50}"]
  for index, count in counts {
    finished = counts[..=index].sum() * 170
    entries.push("length {(count - 1) * 250}")
    entries.push(
      if index < 19 {
        "height {finished - 6 * 170}, pack {12 * 170}"
      } else {
        "height {finished - spare * 170}, pack {rng.below(2) * 50}"
      }
    )
  }

  stair = samples.stair("rise 170 to 170; going 250 to 300", entries)
  check_tower(stair, match spare {
    0 => [counts]
    1 => List.filled_by(20, fewer => List.filled_by(20, i => counts[i] - Int(i == fewer)))
    else => []
  })
}
