// These tests run the real main, with --remedies, on a simulated machine.
import random
import server/scenarios { run_command }
import ./drawn
import ./paper { blanks, exact }
import ./remedy_model
import ./stair_file
import ./stairs { Bounds }
import ./tool { with_tool }
import ./typist

fn expect_advice(input: Str, expected: Str) {
  with_tool(() => {
    run = run_command("--remedies", input: input)
    expect run.exit_code == 1 and run.stdout == "{expected}\n"
    expect run.stderr.starts_with("equal-steps: no layout works")
  })
}

test "a landing is packed alone, and then cut alone" with scenarios {
  input = """
    rise 150 to 190
    going 230 to 300
    level Hall: height 0, finish 20
    flight Lower: length 2000, finish 25
    level Turn: height 1360, pack 15, finish 20
    flight Upper: length 1700, finish 25
    level Top: height 2625, finish 20
    """
  expect_advice(input, """
    Any one of these would give a layout:

    1. pack 'Turn' 15 more; steps 9 + 8
      level Turn: height 1360, pack 30, finish 20

    2. cut 'Turn' by 48; steps 8 + 8
      level Turn: height 1312, pack 63, finish 20
    """)
}

test "landings are packed together, and then cut or packed" with scenarios {
  input = """
    rise 150 to 190
    going 230 to 300
    stride 580 to 650
    marks 0.5
    level Hall: height 0, finish 20
    flight A: length 1100, finish 25
    level Low: height 720, pack 10, finish 20
    flight B: length 1700, finish 25
    level High: height 1750, pack 10, finish 20
    flight C: length 1200, finish 25
    level Top: height 2655, finish 20
    """
  expect_advice(input, """
    Any one of these would give a layout:

    1. pack 'Low' 100 more, pack 'High' 65.5 more; steps 5 + 6 + 5
      level Low: height 720, pack 110, finish 20
      level High: height 1750, pack 75.5, finish 20

    2. cut 'Low' by 12, pack 'High' 10 more; steps 4 + 6 + 5
      level Low: height 708, pack 22, finish 20
      level High: height 1750, pack 20, finish 20
    """)
}

test "a remedy in inches is given in fractions" with scenarios {
  input = """
    units in
    rise 6 to 7 3/4
    going 10 to 12
    level Path: height -40
    flight Front: length 36, finish 1
    level Turn: height -13 1/8, pack 1/2, finish 1
    flight Side: length 21 1/2, finish 1
    level Porch: height 9 1/4, finish 3/4
    """
  expect_advice(input, """
    Any one of these would give a layout:

    1. pack 'Turn' 1/4 more; steps 4 + 3
      level Turn: height -13 1/8, pack 3/4, finish 1
    """)
}

test "a flight is lengthened, and each limit is widened" with scenarios {
  input = """
    rise 150 to 190
    going 230 to 300
    level Hall: height 0
    flight Main: length 2900, finish 25
    level Top: height 2600
    """
  expect_advice(input, """
    Any one of these would give a layout:

    1. lengthen 'Main' by 90; steps 14
      flight Main: length 2990, finish 25

    2. widen rise by 10; steps 13
      rise 150 to 200

    3. widen going by 7; steps 14
      going 223 to 300
    """)
}

test "limits that contradict each other are widened" with scenarios {
  input = """
    rise 150 to 190
    going 230 to 300
    stride 700 to 750
    level Hall: height 0
    flight Main: length 900
    level Top: height 570
    """
  expect_advice(input, """
    Any one of these would give a layout:

    1. widen going by 20; steps 3
      going 230 to 320

    2. widen stride by 20; steps 3
      stride 680 to 750
    """)
  with_tool(() => {
    expect run_command("--remedies", input: input).stderr
      .contains("no rise and going within your limits make up the stride")
  })
}

test "the lowest rise isn't taken under a flight's finish" with scenarios {
  input = """
    rise 150 to 160
    going 230 to 300
    level Yard: height 0
    flight Stone: length 1000, finish 148
    level Door: height 441
    """
  expect_advice(input, "No remedy found.")
}

test "a landing isn't cut down to the level beneath it" with scenarios {
  input = """
    rise 150 to 190
    going 230 to 300
    level Hall: height 0
    flight Lower: length 0
    level Step: height 20, finish 175
    flight Upper: length 700
    level Top: height 700
    """
  expect_advice(input, "No remedy found.")
}

const two_landings = """
  rise 150 to 190
  going 230 to 300
  level Hall: height 0
  flight A: length 2000
  level Landing: height 1020
  flight B: length 2000
  level Landing: height 2030
  flight C: length 2000
  level Loft: height 3060
  """

const second_landing_remedies = """
  Any one of these would give a layout:

  1. pack 'Landing' above 'B' 10 more; steps 6 + 6 + 6
    level Landing: height 2030, pack 10, finish 0

  2. cut 'Landing' above 'B' by 160; steps 6 + 5 + 7
    level Landing: height 1870, pack 160, finish 0
  """

test "a landing that shares its name is told by the flight that climbs to it" with scenarios {
  expect_advice(two_landings, second_landing_remedies)
}

test "so is a landing that shares its name with a floor" with scenarios {
  input = two_landings.replace("Landing: height 1020", "Turn: height 1020")
  expect_advice(input.replace(each("Hall", "Loft"), "Landing"), second_landing_remedies)
}

// What a line of a file is about, such as "rise" or "level Turn".
fn subject(line: Str) -> Text {
  (before, after) = line.cut('#').0.cut(':')
  words = before.words().list()
  words.first_items(if after is none { 1 } else { words.size }).join(" ")
}

// Puts each new line in place of the only one that it could be for, going by its action's words.
fn retyped(file: Str, actions: [Str], new_lines: [Str]) -> Text {
  var lines = file.lines().map(line => "{line}")
  subjects = lines.map(line => subject(line))
  for number, line in new_lines {
    var places = List.filled_by(lines.size, at => at).filter(at => subjects[at] == subject(line))
    if actions[number].cut_text(" above '").1 is some(rest) {
      flight = "flight {rest.cut('\'').0}"
      expect places.size > 1
      places.retain(at => subjects[..at].last_where(is_flight) == flight)
    }

    expect places.size == 1
    lines[places[0]] = "{line}"
  }

  lines.join("\n")
}

fn is_flight(about: Text) -> Bool { about.starts_with("flight ") }

// Takes this many ticks of a remedy's action back. `action` is as printed, but for its amount.
fn taken_back(typed: Stair, take mended: Stair, action: Str, ticks: Int) -> Stair {
  for index, flight in typed.flights {
    edit level = mended.levels[index + 1]
    for landing in ["'{level.name}'", "'{level.name}' above '{flight.name}'"] {
      if action == "cut {landing} by" { level.height += ticks }
      if action == "cut {landing} by" or action == "pack {landing}" { level.max_packing -= ticks }
    }
  }

  var flights = copy mended.flights, limits = mended.limits
  for edit flight in flights {
    if action == "lengthen '{flight.name}' by" { flight.length -= ticks }
  }

  if action == "widen rise by" {
    limits.rise = narrowed(typed.limits.rise, limits.rise, ticks)
  }

  if action == "widen going by" {
    limits.going = narrowed(typed.limits.going, limits.going, ticks)
  }

  if action == "widen stride by" and typed.limits.stride is some(stride) {
    limits.stride = limits.stride.map(wider => narrowed(stride, wider, ticks))
  }

  Stair { ..mended, flights, limits }
}

fn narrowed(typed: Bounds, wider: Bounds, ticks: Int) -> Bounds {
  if wider.least < typed.least { return Bounds { ..wider, least: wider.least + ticks } }
  Bounds { ..wider, most: wider.most - ticks }
}

// Follows one printed remedy as the builder would, and returns the key words that it uses.
fn follow(stair: Stair, file: Str, number: Int, remedy: [Str]) -> List<Text> {
  [actions, steps] = blanks(remedy[0], "{number}. _; steps _") else panic("{remedy}")
  expect remedy[1..].all(line => line.starts_with("  "))
  new_file = retyped(file, actions.split_text(", "), remedy[1..])
  run = run_command("--list 1", input: new_file)
  expect run.exit_code == 0
  expect run.stdout.lines()[3].starts_with("1       {steps}  ")

  mended = stair_file.parse(new_file)
  graduation = stair.ruler.graduation
  var undone = mended, verbs = List<Text>()
  for phrase in actions.split_text(", ") {
    cut_at = if phrase.ends_with(" more") { phrase.find_last('\'') } else { phrase.find_last('y') }
    end = (cut_at else panic("{phrase}")) + 1
    amount = exact(phrase[end..].trim_suffix(" more").trim())
    expect amount > 0 and amount % graduation == 0
    expect not remedy_model.can_build(taken_back(stair, mended, phrase[..end], graduation))
    undone = taken_back(stair, undone, phrase[..end], amount)
    verbs.push("{phrase.cut(' ').0}")
  }

  // The lines change just what the words say, and each line changes something.
  expect undone == stair and verbs.size == remedy.size - 1
  if actions.contains(" above ") { verbs.push("above") }
  verbs
}

fn follow_each_remedy(seed: u64) -> List<Text> {
  var rng = random.new(seed)
  var stair = if rng.chance(0.8) {
    drawn.stair(0.15, edit rng)
  } else {
    drawn.close_stair(edit rng)
  }

  // Some levels share a name with each other, or with a flight.
  for edit level in stair.levels {
    if rng.chance(0.4) { level.name = ["Landing", "Run 1"][rng.below(2)] }
  }

  file = typist.file(stair, edit rng)
  run = run_command("--remedies", input: file)
  expect run.exit_code == if remedy_model.can_build(stair) { 0 } else { 1 }
  if run.exit_code == 0 { return [] }

  taped = run_command("--remedies --tape", input: file)
  expect taped.exit_code == 1 and taped.stdout == run.stdout
  if run.stdout == "No remedy found.\n" { return [] }

  blocks = run.stdout.split_text("\n\n")
  expect blocks[0] == "Any one of these would give a layout:" and blocks.size > 1
  var verbs = List<Text>()
  for number in 1..blocks.size { verbs += follow(stair, file, number, blocks[number].lines()) }
  verbs
}

test "each remedy works when it's typed in, and wouldn't with less" (seed: u64) with scenarios {
  with_tool(() => { _ = follow_each_remedy(seed) })
}

test "the drawn stairs reach each wording of a remedy" with scenarios {
  with_tool(() => {
    var seen = Set<Text>()
    for seed in 0..150 { seen.extend(follow_each_remedy(u64(seed))) }
    expect seen.keys().sorted() == ["above", "cut", "lengthen", "pack", "widen"]
  })
}
