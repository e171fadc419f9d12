const unit = lengths.ticks_per_unit

const shortest = """
  rise 150 to 190
  going 230 to 300
  level Hall: height 0
  flight Only: length 3000
  level Top: height 1800
  """

fn mistake_in(text: Str) -> Text {
  _ = parse(text) catch mistake { return mistake.describe() }
  "none"
}

test "every setting and measurement lands in its own field" {
  stair = parse("""
    # Measured from a laser line.
    marks 1/32
    rise 6 1/2 to 7.75
    going 10 to 12  # the client has long legs
    stride 24 to 25
    steps 2 to 16

    level Front hall: finish 3/4, height -40, pack 1/2
    flight Up to the den: length 90, finish 1
    level Den: height 12
    units in
    """)

  expect stair.ruler == Ruler { unit: :inches, graduation: unit / 32 }
  expect stair.limits == Limits {
    rise: Bounds { least: unit * 13 / 2, most: unit * 31 / 4 },
    going: Bounds { least: 10 * unit, most: 12 * unit },
    stride: Bounds { least: 24 * unit, most: 25 * unit },
    steps: Bounds { least: 2, most: 16 },
  }

  expect stair.levels == [
    Level { name: "Front hall", height: -40 * unit, max_packing: unit / 2, finish: unit * 3 / 4 },
    Level { name: "Den", height: 12 * unit, max_packing: 0, finish: 0 },
  ]
  expect stair.flights == [Flight { name: "Up to the den", length: 90 * unit, finish: unit }]
}

test "marks are to the millimetre or the sixteenth, unless the file says otherwise" {
  expect parse(shortest).ruler == Ruler { unit: :millimetres, graduation: unit }
  expect parse("units in\n{shortest}").ruler.graduation == unit / 16
}

test "a file from Windows, or with tabs, reads the same" {
  expect parse("\u{feff}" + shortest.replace("\n", "\r\n").replace(" ", "\t")) == parse(shortest)
}

test "a name can't send codes to the terminal" {
  expect parse(shortest.replace("Only", "A\u{1b}[2J")).flights[0].name == "A\u{fffd}[2J"
}

test "a wrong setting is reported with its line" {
  expect mistake_in("\npitch 42").starts_with("line 2: expected units, marks, rise,")
  expect mistake_in("units cm") == "line 1: the units are mm or in"
  expect mistake_in("marks 0") == "line 1: marks has to be above 0"
  expect mistake_in("marks 1\nmarks 1") == "line 2: 'marks' is given twice"
  expect mistake_in("rise 180") == "line 1: expected 'rise LEAST to MOST'"
  expect mistake_in("rise 0.15 to 0.19") == "line 1: rise has to be at least 1"
  expect mistake_in("going 300 to 230") == "line 1: the smaller limit comes first"
  expect mistake_in("steps 0 to 3") == "line 1: '0' isn't a count of steps"
  expect mistake_in("steps 1 to 3.5") == "line 1: '3.5' isn't a count of steps"
}

test "a wrong measurement is reported with its line" {
  expect mistake_in("level height 0") == "line 1: expected a name and then a colon"
  expect mistake_in("level : height 0") == "line 1: expected a name before the colon"
  expect mistake_in("level A: pack 5") == "line 1: 'A' needs a height"
  expect mistake_in("flight A:") == "line 1: 'A' needs a length"
  expect mistake_in("level A: height 0, pack -5") == "line 1: pack can't be negative"
  expect mistake_in("level A: height 0, height 5") == "line 1: 'height' is given twice"
  expect mistake_in("flight A: length 1,385")
    == "line 1: expected length or finish, but found '385'"
  expect mistake_in("level A: height 0 pack 5")
    == "line 1: height '0 pack 5' isn't a number such as 180, 12.5 or 7 1/4"
}

test "levels and flights take turns, from the bottom up" {
  expect mistake_in("flight A: length 1") == "line 1: a flight needs a level to start from"
  expect mistake_in("{shortest}\nlevel B: height 2000")
    == "line 6: two levels need a flight between them"
  expect mistake_in("{shortest}\nflight B: length 1") == "'B' needs a level to end at"
  expect mistake_in("{shortest}\nflight Only: length 1")
    == "line 6: there's already a flight called 'Only'"
  expect mistake_in("{shortest}\nflight B: length 1\nlevel C: height 1800")
    == "line 7: 'C' isn't above 'Top': measure each height from the baseline"
}

test "the limits are never made up" {
  expect mistake_in("") == "the step height needs limits, as in 'rise 150 to 190'"
  expect mistake_in("rise 1 to 2") == "the going needs limits, as in 'going 230 to 300'"
  expect mistake_in("rise 1 to 2\ngoing 1 to 2") == "a stair needs at least one flight"
}
