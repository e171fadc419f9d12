import random { Rng }
import ./drawn
import ./numerals
import ./paper
import ./typist

const unit = lengths.ticks_per_unit

const shortest = """
  rise 150 to 190
  going 230 to 300
  level Hall: height 0
  flight Only: length 3000
  level Top: height 1800
  """

fn mistake_in(text: Str) -> Text {
  _ = parse(text) catch mistake { return mistake.describe() }
  "none"
}

test "every setting and measurement lands in its own field" {
  stair = parse("""
    # Measured from a laser line.
    marks 1/32
    rise 6 1/2 to 7.75
    going 10 to 12  # the client has long legs
    stride 24 to 25
    steps 2 to 16

    level Front hall: finish 3/4, height -40, pack 1/2
    flight Up to the den: length 90, finish 1
    level Den: height 12
    units in
    """)

  expect stair.ruler == Ruler { unit: :inches, graduation: unit / 32 }
  expect stair.limits == Limits {
    rise: Bounds { least: unit * 13 / 2, most: unit * 31 / 4 },
    going: Bounds { least: 10 * unit, most: 12 * unit },
    stride: Bounds { least: 24 * unit, most: 25 * unit },
    steps: Bounds { least: 2, most: 16 },
  }

  expect stair.levels == [
    Level { name: "Front hall", height: -40 * unit, max_packing: unit / 2, finish: unit * 3 / 4 },
    Level { name: "Den", height: 12 * unit, max_packing: 0, finish: 0 },
  ]
  expect stair.flights == [Flight { name: "Up to the den", length: 90 * unit, finish: unit }]
}

test "marks are to the millimetre or the sixteenth, unless the file says otherwise" {
  expect parse(shortest).ruler == Ruler { unit: :millimetres, graduation: unit }
  expect parse("units in\n{shortest}").ruler.graduation == unit / 16
}

test "a file from Windows, or with tabs, reads the same" {
  expect parse("\u{feff}" + shortest.replace("\n", "\r\n").replace(" ", "\t")) == parse(shortest)
}

test "a limit isn't lost in a comment that an unusual line break seems to end" {
  line_break = each("\r", "\u{2028}")
  expect mistake_in("{shortest}\n# No long flights.{line_break}steps 1 to 10")
    == "line 6: this has an unusual line break in it: replace that with an ordinary one"
}

test "a name can't send codes to the terminal" {
  expect parse(shortest.replace("Only", "A\u{1b}[2J")).flights[0].name == "A\u{fffd}[2J"
}

test "a wrong setting is reported with its line" {
  expect mistake_in("\npitch 42").starts_with("line 2: expected units, marks, rise,")
  expect mistake_in("units cm") == "line 1: the units are mm or in"
  expect mistake_in("marks 0") == "line 1: marks has to be above 0"
  expect mistake_in("marks 1\nmarks 1") == "line 2: 'marks' is given twice"
  expect mistake_in("rise 180") == "line 1: expected 'rise LEAST to MOST'"
  expect mistake_in("rise 0.15 to 0.19") == "line 1: rise has to be at least 1"
  expect mistake_in("going 300 to 230") == "line 1: the smaller limit comes first"
  expect mistake_in("steps 0 to 3") == "line 1: '0' isn't a count of steps"
  expect mistake_in("steps 1 to 3.5") == "line 1: '3.5' isn't a count of steps"
}

test "a wrong measurement is reported with its line" {
  expect mistake_in("level height 0") == "line 1: expected a name and then a colon"
  expect mistake_in("level : height 0") == "line 1: expected a name before the colon"
  expect mistake_in("level A: pack 5") == "line 1: 'A' needs a height"
  expect mistake_in("flight A:") == "line 1: 'A' needs a length"
  expect mistake_in("level A: height 0, pack -5") == "line 1: pack can't be negative"
  expect mistake_in("level A: height 0, height 5") == "line 1: 'height' is given twice"
  expect mistake_in("flight A: length 1,385")
    == "line 1: expected length or finish, but found '385'"
  expect mistake_in("level A: height 0 pack 5")
    == "line 1: height '0 pack 5' isn't a number such as 180, 12.5 or 7 1/4"
}

test "levels and flights take turns, from the bottom up" {
  expect mistake_in("flight A: length 1") == "line 1: a flight needs a level to start from"
  expect mistake_in("{shortest}\nlevel B: height 2000")
    == "line 6: two levels need a flight between them"
  expect mistake_in("{shortest}\nflight B: length 1") == "'B' needs a level to end at"
  expect mistake_in("{shortest}\nflight Only: length 1")
    == "line 6: there's already a flight called 'Only'"
  expect mistake_in("{shortest}\nflight B: length 1\nlevel C: height 1800")
    == "line 7: 'C' isn't above 'Top': measure each height from the baseline"
}

test "a thick tread is reported in the file's units, wherever they're given" {
  expect mistake_in("{shortest.replace("length 3000", "length 3000, finish 150 1/4")}\nunits in")
    == "flight 'Only' has a finish of 150 1/4, which is thicker than the lowest rise, 150"
}

test "any other mistake is reported before marks that are too coarse" {
  coarse = "marks 20\n{shortest}"
  expect mistake_in(coarse).contains("too coarse")
  expect mistake_in("{coarse}\nunits cm") == "line 7: the units are mm or in"
  expect mistake_in("{coarse}\nflight B: length 1") == "'B' needs a level to end at"
  expect mistake_in(coarse.replace("length 3000", "length 3000, finish 151")).contains("thicker")
}

test "the limits are never made up" {
  expect mistake_in("") == "the step height needs limits, as in 'rise 150 to 190'"
  expect mistake_in("rise 1 to 2") == "the going needs limits, as in 'going 230 to 300'"
  expect mistake_in("rise 1 to 2\ngoing 1 to 2") == "a stair needs at least one flight"
}

// A length of any size from `least` up, with the ends of the range among them.
fn any_length(least: Int, edit rng: Rng) -> Int {
  (rng.below(10.pow(rng.below(12))) * [1, 125, 8000][rng.below(3)]).clamp(least, 1_000_000 * unit)
}

fn any_bounds(least: Int, edit rng: Rng) -> Bounds {
  first = any_length(least, edit rng)
  second = any_length(least, edit rng)
  Bounds { least: min(first, second), most: max(first, second) }
}

// A stair that a file can describe, though it could seldom be built.
fn any_stair(edit rng: Rng) -> Stair {
  names = ["Hall", "Up to the den", "level 2", "height 5, pack 1", "Étage"]
  var heights: List<Int> = [-any_length(1, edit rng), any_length(0, edit rng)]
  for _ in 0..rng.below(5) {
    heights.push_unique(any_length(0, edit rng) * rng.between(-1, 1))
  }

  heights.sort()

  rise = any_bounds(unit, edit rng)
  var levels = List<Level>(), flights = List<Flight>()
  for index, height in heights {
    name = names[rng.below(names.size)]
    max_packing = any_length(0, edit rng)
    levels.push(Level { name, height, max_packing, finish: any_length(0, edit rng) })
    if index == 0 { continue }
    length = any_length(0, edit rng)
    finish = min(any_length(0, edit rng), rise.least)
    flights.push(Flight { name: "{name} {index}", length, finish })
  }

  limits = Limits {
    rise,
    going: any_bounds(1, edit rng),
    stride: if rng.chance(0.5) { any_bounds(1, edit rng) } else { none },
    steps: if rng.chance(0.5) { any_bounds(1, edit rng) } else { any_steps },
  }

  graduation = if rng.chance(0.5) { any_length(1, edit rng) } else { [500, 8000][rng.below(2)] }
  ruler = drawn.ruler_for(limits, Unit.all[rng.below(2)], graduation)
  Stair { ruler, limits, levels, flights }
}

const any_steps = Bounds { least: 1, most: Int.max_value() }

test "a stair is read back exactly, however it's typed" (seed: u64) {
  var rng = random.new(seed)
  stair = any_stair(edit rng)
  expect parse(typist.file(stair, edit rng)) == stair
}

test "a file is refused just when a tread is too thick, and the lowest is named" (seed: u64) {
  var rng = random.new(seed)
  stair = any_stair(edit rng)
  least = stair.limits.rise.least

  // Each flight's line is retyped, mostly with a finish that's within a tick of the limit.
  var lines = typist.file(stair, edit rng).lines().map(line => "{line}")
  var finishes = List<Int>()
  for edit line in lines {
    if line.words().first() != "flight" { continue }
    near = (least + rng.between(-1, 1)).clamp(0, 1_000_000 * unit)
    finish = if rng.chance(0.7) { near } else { any_length(0, edit rng) }
    finishes.push(finish)
    line = "flight {finishes.size}: length 1, finish {typist.number(finish, edit rng)}"
  }

  message = mistake_in(lines.join("\n"))
  lowest = finishes.find_where(finish => finish > least) else {
    expect message == "none"
    return
  }

  said = paper.blanks(
    message,
    "flight '{lowest + 1}' has a finish of _, which is thicker than the lowest rise, _",
  )
  expect said.map(paper.exact) == [finishes[lowest], least]
}

test "a file is refused just when its graduation is over a tenth of the highest rise" (seed: u64) {
  var rng = random.new(seed)
  is_metric = rng.chance(0.5)
  usual = if is_metric { unit } else { unit / 16 }
  graduation = if rng.chance(0.5) { usual } else { any_length(1, edit rng) }
  near = (10 * graduation + rng.between(-1, 1)).clamp(unit, 1_000_000 * unit)
  highest = if rng.chance(0.7) { near } else { any_length(unit, edit rng) }

  var lines: List<Text> = [
    shortest.replace("150 to 190", "1 to {typist.number(highest, edit rng)}"),
  ]
  if not is_metric { lines.push("units in") }
  if graduation != usual { lines.push("marks {typist.number(graduation, edit rng)}") }
  rng.shuffle(edit lines)

  message = mistake_in(lines.join("\n"))
  if 10 * graduation <= highest {
    expect message == "none"
    return
  }

  symbol = if is_metric { "mm" } else { "in" }
  said = paper.blanks(
    message,
    "a graduation of _ {symbol} is too coarse, since it's more than a tenth of the highest rise, _ {symbol}: check 'marks' and 'units'",
  )
  expect said.map(paper.exact) == [graduation, highest]
}

test "whatever ends its lines, a file is read as it looks or refused" (seed: u64) {
  var rng = random.new(seed)
  stair = any_stair(edit rng)
  typed = typist.file(stair, edit rng)

  // Unicode makes each of these the end of a line.
  for ending in ["\r", "\u{b}", "\u{c}", "\u{85}", "\u{2028}", "\u{2029}"] {
    share = [0.1, 0.5, 1.0][rng.below(3)]
    text = typed.lines().map(line => line + if rng.chance(share) { ending } else { "\n" }).join("")
    read = parse(text) catch _ { continue }
    expect read == stair
  }
}

fn as_ticks(text: Str) -> Text {
  "{numerals.read(text.trim())?.ticks() else return text} ticks"
}

// All that a file says, as a person would read it. What makes no sense is kept as it stands, so
// that no stair can match it.
fn said_in(text: Str) -> List<Text> {
  var said = List<Text>(), position = 0
  for line in text.split('\n') {
    words = line.cut('#').0.words().list()
    keyword = words.first() else continue
    rest = words[1..].join(" ")
    match keyword {
      "level" | "flight" => {
        (name, fields) = rest.cut(':')
        said.push("{position} {keyword} {name.trim()}")
        for field in (fields else "").split(',') {
          (key, value) = field.trim().cut(' ')
          if not key.is_empty() { said.push("{position} {key} {as_ticks(value else "")}") }
        }

        position += 1
      }
      "units" => said.push("units {rest}")
      "steps" => said.push("steps {rest.split_text("to").map(end => end.trim().to_int() else 0)}")
      else => said.push("{keyword} {rest.split_text("to").map(as_ticks).join(" to ")}")
    }
  }

  said
}

// All that a stair holds, in the same words, and whether each may go unsaid.
fn held_in(stair: Stair) -> Map<Text, Bool> {
  var held = Map<Text, Bool>()
  is_metric = stair.ruler.unit is :millimetres
  held["units {if is_metric { "mm" } else { "in" }}"] = is_metric
  graduation = stair.ruler.graduation
  held["marks {graduation} ticks"] = graduation == if is_metric { 8000 } else { 500 }

  limits = stair.limits
  held["steps {[limits.steps.least, limits.steps.most]}"] = limits.steps == any_steps
  var ranges: List<(Str, Bounds)> = [("rise", limits.rise), ("going", limits.going)]
  if limits.stride is some(stride) { ranges.push(("stride", stride)) }
  for (keyword, range) in ranges {
    held["{keyword} {range.least} ticks to {range.most} ticks"] = false
  }

  for index, level in stair.levels {
    held["{2 * index} level {level.name}"] = false
    held["{2 * index} height {level.height} ticks"] = false
    held["{2 * index} pack {level.max_packing} ticks"] = level.max_packing == 0
    held["{2 * index} finish {level.finish} ticks"] = level.finish == 0
  }

  for index, flight in stair.flights {
    held["{2 * index + 1} flight {flight.name}"] = false
    held["{2 * index + 1} length {flight.length} ticks"] = false
    held["{2 * index + 1} finish {flight.finish} ticks"] = flight.finish == 0
  }

  held
}

// Adds, changes or drops a key or a few, or repeats, drops or joins a line.
fn with_slip(text: Str, edit rng: Rng) -> Text {
  var lines = text.lines().map(line => line + "\n")
  index = rng.below(lines.size)
  match rng.below(8) {
    0 => lines.insert(rng.below(lines.size), lines[index].replace("1", "2"))
    1 => lines[index] = ""
    2 => lines[index] = lines[index].trim() + [" ", ", "][rng.below(2)]
    else => {
      var keys = lines[index].char_list().map(key => "{key}")
      at = rng.below(keys.size)
      keys.remove_range(at, min(at + rng.below(3), keys.size))
      keys.insert(
        at,
        ["", "0", "7", ".", "/", "-", ",", ":", "#", " ", "\n", "x", "to"][rng.below(13)],
      )
      lines[index] = keys.join("")
    }
  }

  lines.join("")
}

test "a file with a slip in it is refused, or else nothing is ignored or made up" (seed: u64) {
  var rng = random.new(seed)
  typed = typist.file(any_stair(edit rng), edit rng)
  for _ in 0..20 {
    text = with_slip(typed, edit rng)
    stair = parse(text) catch _ { continue }
    said = said_in(text)
    held = held_in(stair)
    expect said.filter(fact => not held.has(fact)) == []
    for fact, may_go_unsaid in held { expect may_go_unsaid or said.has(fact) }
  }
}
