import random { Rng }
import server/scenarios { run_command }
import ./drawn
import ./full_size_model { Rise, Way }
import ./paper { Quoted, blanks, exact, range_ends }
import ./samples { all_flights, house_limits, roomy_stair }
import ./stairs { Bounds, Limits }
import ./tool { with_tool }
import ./typist

fn explained(stair: Stair) -> Text { explain(stair, conflicts.diagnose(stair), :decimals) }

fn last_line(limits: Str, entries: [Str]) -> Text {
  explained(samples.stair(limits, entries)).lines().last() else panic("there's a message")
}

test "a flight that falls between two counts is shown both" {
  expect explained(roomy_stair(["height 0", "height 250, pack 4", "height 350"])) == """
    no layout works.

    Flight 'F0' has no whole count of steps with a rise of 150 to 190.
      1 step: 250 to 254
      2 steps: 125 to 127
    Flight 'F1' has no whole count of steps with a rise of 150 to 190.
      1 step: 96 to 100
    """
}

fn deck(rise: Str, stride: Str, height: Str) -> Stair {
  limits = "units in; rise {rise}; going 10 to 11; stride {stride}"
  samples.stair(limits, ["height 0", "length 60", "height {height}"])
}

test "where the stride narrows the rise, each count is told which limits it breaks" {
  expect explained(deck("6 to 7 3/4", "24 to 25", "23")) == """
    no layout works.

    Flight 'F0' has no whole count of steps with a rise of 6 1/2 to 7 1/2, which is all that your stride and going leave.
      3 steps: only ~7.667, too high for the stride
      4 steps: only 5 3/4, too low for the rise and the stride
    """
}

test "a limit isn't blamed if part of a count's range meets it" {
  expect explained(deck("6 to 7 3/4", "24 to 25", "23 1/4, pack 3/4")).ends_with(
    "3 steps: 7 3/4 to 8, too high for the stride\n  4 steps: 5 13/16 to 6, too low for the stride"
  )
}

test "a stride that leaves just the rise that was typed isn't mentioned" {
  expect explained(deck("6 1/2 to 7 1/2", "24 to 25", "23"))
    .ends_with("of 6 1/2 to 7 1/2.\n  3 steps: only ~7.667\n  4 steps: only 5 3/4")
}

test "the length that a flight needs is rounded up" {
  // Its one going has to be at least 259.25.
  expect last_line("{house_limits}; stride 600 to 640", ["height 0", "length 259", "height 340.75"])
    == "Flight 'F0' needs a length of 260 for 2 steps, but has 259."
}

test "the length that a flight needs can be far beyond the largest that's typed" {
  expect last_line("rise 1 to 1.001; going 1000000 to 1000000; marks 0.1", [
    "height 0", "length 1", "height 50000",
  ]) == "Flight 'F0' needs a length of 49950000000 for 49951 steps, but has 1."
}

test "each other reason has its own words" {
  expect last_line("{house_limits}; steps 2 to 9", ["height 0", "length 0", "height 170"])
    == "Flight 'F0' needs 1 step, but you allow 2 to 9 steps."
  expect last_line(house_limits, ["height 0, finish 50", "length 0", "height 50"])
    == "Flight 'F0' has nothing to climb once the finishes are laid."
  expect last_line("{house_limits}; stride 700 to 750", ["height 0", "length 0", "height 170"])
    == "no layout works: no rise and going within your limits make up the stride."
}

test "a disagreement about a landing is told apart from one about the rise" {
  stair = roomy_stair(["height 0", "height 175", "height 700, pack 20", "height 1240"])
  expect explained(stair) == """
    no layout works: flights 'F0', 'F1' and 'F2' disagree.

    On its own, each could have:

    Flight  Steps  Range of rise
    F0          1  only 175
    F1          3  175 to ~181.667
    F2          3  ~173.333 to 180

    Where their rises match, they need different packing on a landing that they share.
    """
}

fn two_flights_in_inches(top: Str) -> Stair {
  entries = ["height 0", "length 130", "height 77 5/8", "length 130", "height {top}"]
  samples.stair("units in; rise 7 to 7 1/2; going 10 to 11", entries)
}

test "rises that disagree get as many places as it takes to show it" {
  expect explained(two_flights_in_inches("162 5/16")) == """
    no layout works: flights 'F0' and 'F1' disagree.

    On its own, each could have:

    Flight  Steps  Range of rise
    F0         11  only ~7.0568
    F1         12  only ~7.0573

    They have no rise in common.
    """
  expect explained(two_flights_in_inches("162 1/4"))
    .contains("F0         11  only ~7.057\nF1         12  only ~7.052\n")
}

test "a rise that just misses a limit doesn't look like the limit" {
  entries = ["height 0", "length 1000", "height 570.001"]
  expect explained(samples.stair("rise 180 to 190; going 230 to 300", entries)) == """
    no layout works.

    Flight 'F0' has no whole count of steps with a rise of 180 to 190.
      3 steps: only ~190.0003
      4 steps: only 142.50025
    """
}

test "every rounded rise in a message has the same places" {
  entries = ["height 0", "length 130", "height 84 11/16"]
  expect explained(samples.stair("units in; rise 7 to 7.057; going 10 to 11", entries)) == """
    no layout works.

    Flight 'F0' has no whole count of steps with a rise of 7 to 7.057.
      12 steps: only ~7.0573
      13 steps: only ~6.5144
    """
}

fn steps_text(count: Int) -> Text { count.with_noun("step", "steps") }

fn counts_text(fewest: Int, most: Int) -> Text {
  if fewest == most { steps_text(most) } else { "{fewest} to {most} steps" }
}

// The ways to build one flight on its own, if it had this length.
fn ways_with_length(take stair: Stair, flight: Int, length: Int) -> List<Way> {
  stair.flights[flight].length = length
  full_size_model.ways(stair, flight, flight)
}

const ample_length = 100_000 * 8000

// Checks what's said of a flight that fails on its own, and returns the kinds of reason. Its rises
// are added to `quoted`, to be checked with the rest of the message's.
fn check_misfit(stair: Stair, flight: Int, lines: [Str], edit quoted: List<Quoted>) -> List<Text> {
  reason = blanks(lines[0], "Flight '{stair.flights[flight].name}' _")[0]
  allowed = stair.limits.steps
  unlimited = Stair {
    ..stair,
    limits: Limits { ..stair.limits, steps: Bounds { least: 1, most: 999 } },
  }

  counts = ways_with_length(unlimited, flight, ample_length).map(way => way.counts[0])
  if counts.is_empty() {
    return check_no_count(stair, flight, reason, lines[1..], edit quoted)
  }

  expect lines.size == 1
  if not counts.any(count => allowed.least <= count <= allowed.most) {
    needed = counts_text(counts[0], counts[counts.size - 1])
    expect reason == "needs {needed}, but you allow {counts_text(allowed.least, allowed.most)}."
    return ["count not allowed"]
  }

  // The length that's asked for is enough, and a graduation less isn't.
  said = blanks(reason, "needs a length of _ for _ steps, but has _.")
  enough = exact(said[0])
  expect enough % stair.ruler.graduation == 0 and exact(said[2]) == stair.flights[flight].length
  expect ways_with_length(stair, flight, enough).any(way => "{way.counts[0]}" == said[1])
  expect ways_with_length(stair, flight, enough - stair.ruler.graduation).is_empty()
  ["too long"]
}

fn check_no_count(
  stair: Stair,
  flight: Int,
  reason: Str,
  near_misses: [Str],
  edit quoted: List<Quoted>,
) -> List<Text> {
  foot = stair.levels[flight]
  head = stair.levels[flight + 1]
  climb = head.height + head.finish - foot.height - foot.finish
  if climb + head.max_packing <= 0 {
    expect reason == "has nothing to climb once the finishes are laid." and near_misses.is_empty()
    return ["no climb"]
  }

  (lowest, highest) = full_size_model.comfortable(stair) else panic("the limits allow a rise")
  typed = stair.limits.rise
  is_narrowed =
    typed.least * lowest.scale < lowest.parts or highest.parts < typed.most * highest.scale
  source = if is_narrowed { ", which is all that your stride and going leave" } else { "" }
  limits = blanks(reason, "has no whole count of steps with a rise of _{source}.")[0]
  quoted += range_ends(limits, lowest, highest).map(end => Quoted {
    ..end,
    is_typed: [typed.least, typed.most].any(limit => limit * end.rise.scale == end.rise.parts),
  })

  // It shows the last count whose steps are too high, if there is one, and the first that's too
  // low.
  var too_many = 1
  while not Rise { parts: climb + head.max_packing, scale: too_many }.is_below(lowest) {
    too_many += 1
  }

  expect near_misses.size == min(too_many, 2)
  var kinds: List<Text> = ["between counts"]
  for index, line in near_misses {
    count = too_many + 1 - near_misses.size + index
    low = Rise { parts: climb - foot.max_packing, scale: count }
    high = Rise { parts: climb + head.max_packing, scale: count }
    fault = fault_of(stair, low, high)
    ending = if is_narrowed { ", {fault}" } else { "" }
    quoted += range_ends(blanks(line, "  {steps_text(count)}: _{ending}")[0], low, high)
    expect count == too_many or highest.is_below(low)

    // A message that names only the rise blames only the rise.
    expect is_narrowed or fault.contains("the rise")
    if is_narrowed { kinds.push(fault) }
  }

  kinds
}

// Says which limits are met by no rise from `low` to `high`, and on which side they're missed.
fn fault_of(stair: Stair, low: Rise, high: Rise) -> Text {
  limits = stair.limits
  var over = List<Text>(), under = List<Text>()
  if low.parts > limits.rise.most * low.scale { over.push("the rise") }
  if high.parts < limits.rise.least * high.scale { under.push("the rise") }
  if limits.stride is some(stride) {
    shortest_stride = 2 * low.parts + limits.going.least * low.scale
    longest_stride = 2 * high.parts + limits.going.most * high.scale
    if shortest_stride > stride.most * low.scale { over.push("the stride") }
    if longest_stride < stride.least * high.scale { under.push("the stride") }
  }

  expect over.is_empty() != under.is_empty()
  "too {if over.is_empty() { "low" } else { "high" }} for {(over + under).join(" and ")}"
}

// Of the groups that disagree, the one that ends lowest, and so on down.
fn lowest_group(stair: Stair) -> List<Int> {
  var group = List<Int>()
  while full_size_model.can_build(stair, group) {
    var others = List<Int>()
    while full_size_model.can_build(stair, others + group) { others.push(others.size) }
    group.insert(0, others.size - 1)
  }

  group
}

fn check_disagreement(stair: Stair, blocks: [Str], edit quoted: List<Quoted>) -> List<Text> {
  [headline, "On its own, each could have:", listing, verdict] = blocks else panic("{blocks}")
  named = lowest_group(stair)
  names = named.map(flight => "'{stair.flights[flight].name}'")
  expect headline.replace(" and ", ", ") == "no layout works: flights {names.join(", ")} disagree."

  var rows = paper.rows(listing, ["Flight", "Steps", "Range of rise"])
  for flight in named {
    for index, way in full_size_model.ways(stair, flight, flight) {
      row = rows.remove(0)
      expect row[0] == if index == 0 { stair.flights[flight].name } else { "" }
      expect row[1] == "{way.counts[0]}"
      quoted += range_ends(row[2], way.low, way.high)
    }
  }

  expect rows.is_empty()

  is_about_packing = full_size_model.can_build_apart(stair, named)
  expect verdict.trim()
    == if is_about_packing {
      "Where their rises match, they need different packing on a landing that they share."
    } else {
      "They have no rise in common."
    }

  has_gap = named[named.size - 1] - named[0] >= named.size
  [
    if is_about_packing { "packing" } else { "no common rise" },
    "{min(named.size, 4)} flights{if has_gap { " with a gap" } else { "" }}",
  ]
}

fn check_misfits(
  stair: Stair,
  failing: [Int],
  blocks: [Str],
  edit quoted: List<Quoted>,
) -> List<Text> {
  ["no layout works.", listing] = blocks else panic("{blocks}")
  marked = listing.replace("\nFlight", "\n\nFlight")
  reasons = marked.split_text("\n\n")
  expect reasons.size == failing.size
  var kinds = List<Text>()
  for index, flight in failing {
    kinds += check_misfit(stair, flight, reasons[index].lines(), edit quoted)
  }

  kinds
}

// Types a stair into the real main, checks all of its message, and returns what kind it was.
fn check_message(stair: Stair, edit rng: Rng, tape: Bool = false) -> List<Text> {
  flights = all_flights(stair)
  run = run_command(if tape { "--tape" } else { "" }, input: typist.file(stair, edit rng))
  if full_size_model.can_build(stair, flights) {
    expect run.exit_code == 0
    return []
  }

  expect run.exit_code == 1 and run.stdout == ""
  reason = run.stderr.strip_suffix("Try --remedies.\n") else panic("{run.stderr}")
  message = blanks(reason, "equal-steps: _")[0]
  if full_size_model.comfortable(stair) is none {
    expect message == "no layout works: no rise and going within your limits make up the stride.\n"
    return ["limits"]
  }

  blocks = message.split_text("\n\n")
  failing = flights.filter(flight => not full_size_model.can_build(stair, [flight]))
  var quoted = List<Quoted>()
  kinds = if failing.is_empty() {
    check_disagreement(stair, blocks, edit quoted)
  } else {
    check_misfits(stair, failing, blocks, edit quoted)
  }

  if quoted.is_empty() { return kinds }

  precision = if tape {
    paper.check_taped_rises(stair.ruler, quoted)
  } else {
    "{paper.check_rises(quoted)} places"
  }

  kinds + ["{precision}, {if failing.is_empty() { "together" } else { "alone" }}"]
}

fn check_failure(seed: u64) -> List<Text> {
  var rng = random.new(seed)
  stair = drawn.stair([0.05, 0.2][rng.below(2)], edit rng)
  check_message(stair, edit rng)
}

fn check_close_failure(seed: u64) -> List<Text> {
  var rng = random.new(seed)
  stair = drawn.close_stair(edit rng)
  check_message(stair, edit rng)
}

test "every name, count and range in a failure is true of the stair" (seed: u64) with scenarios {
  with_tool(() => { _ = check_failure(seed) })
}

test "the drawn stairs reach each kind of failure" with scenarios {
  with_tool(() => {
    var seen = Set<Text>()
    for seed in 0..1000 { seen.extend(check_failure(u64(seed))) }
    reasons = ["limits", "no climb", "between counts", "count not allowed", "too long"]
    for kind in reasons { expect seen.has(kind) }
    groups = ["no common rise", "packing", "2 flights with a gap", "4 flights with a gap"]
    for kind in groups { expect seen.has(kind) }
    for limits in ["the rise", "the stride", "the rise and the stride"] {
      expect seen.has("too high for {limits}") and seen.has("too low for {limits}")
    }
  })
}

test "close rises look different, in their true order, with the fewest places" (seed: u64)
    with scenarios {
  with_tool(() => { _ = check_close_failure(seed) })
}

test "the close stairs reach each count of places" with scenarios {
  with_tool(() => {
    var seen = Set<Text>()
    for seed in 0..500 { seen.extend(check_close_failure(u64(seed))) }
    for places in 3..=6 {
      expect seen.has("{places} places, alone") and seen.has("{places} places, together")
    }
  })
}

// The graduations go from well under a thousandth to a tenth of the highest rise.
fn check_taped_failure(seed: u64) -> List<Text> {
  var rng = random.new(seed)
  stair = if rng.chance(0.5) { drawn.stair(0.2, edit rng) } else { drawn.close_stair(edit rng) }
  graduation = [1, 2, 4, 7, 8, 125, 500, 800, 4000, 40_000][rng.below(10)]
  ruler = drawn.ruler_for(stair.limits, stair.ruler.unit, graduation)
  check_message(Stair { ..stair, ruler }, edit rng, tape: true)
}

test "with --tape, a failure says the same, in graduations unless two rises share one" (seed: u64)
    with scenarios {
  with_tool(() => { _ = check_taped_failure(seed) })
}

test "the drawn stairs reach each way of giving rises with --tape" with scenarios {
  with_tool(() => {
    var seen = Set<Text>()
    for seed in 0..500 { seen.extend(check_taped_failure(u64(seed))) }
    expect seen.has("too long")
    for precision in ["graduations", "3 places", "4 places", "5 places"] {
      expect seen.has("{precision}, alone") and seen.has("{precision}, together")
    }
  })
}
