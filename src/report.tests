// These tests type drawn stairs into the real main, and read its tables back.
import random
import server/scenarios { run_command }
import ./drawn
import ./full_size_model { Offer, Rise }
import ./numerals
import ./paper { Figure, blanks, exact, figure, shows }
import ./stairs { Bounds }
import ./tool { with_tool }
import ./typist

// The part of the output that's about one layout.
data Sheet {
  number: Text,
  steps: Text,
  rise: Rise,
  going: Text,
  stride: Text,
  counts: List<Int>,
  levels: List<List<Text>>,
  flights: List<List<Text>>,
  marks: List<List<Text>>,
}

fn read_sheet(stair: Stair, blocks: [Str]) -> Sheet {
  [headline, levels, flights, caption, marks] = blocks else panic("there are five blocks")
  unit = if stair.ruler.unit is :inches { "in" } else { "mm" }
  graduation = blanks(caption, "Marks, to the nearest _ {unit}. Heights are from the baseline.")
  expect exact(graduation[0]) == stair.ruler.graduation

  said = blanks(headline, "Layout _: _ of exactly _ {unit}, going _, stride _")
  rise = numerals.read(said[2]) else panic("the rise is a number")
  flight_rows = paper.rows(flights, ["Flight", "Steps", "Length", "Available"])
  Sheet {
    number: said[0],
    steps: said[1],
    rise: Rise { parts: Int(rise.above), scale: Int(rise.below) },
    going: said[3],
    stride: said[4],
    counts: flight_rows.map(row => row[1].to_int() else panic("a count is a number")),
    levels: paper.rows(levels, ["Level", "Height", "Packing", "Finish", "Finished"]),
    flights: flight_rows,
    marks: paper.rows(marks, ["Flight", "Step", "Structure", "Finished", "Along"]),
  }
}

// The figure `steps` rises above another, as a figure over the rise's scale.
fn Sheet.above(self, start: Figure, steps: Int) -> Figure {
  Figure {
    ticks: start.ticks * @rise.scale + steps * @rise.parts,
    slack: start.slack * @rise.scale,
  }
}

fn are_equal(a: Figure, b: Figure) -> Bool { (a.ticks - b.ticks).abs() <= a.slack + b.slack }

fn is_within(value: Figure, least: Int, most: Int) -> Bool {
  least - value.slack <= value.ticks <= most + value.slack
}

// This check and the next two use only what was typed and what was printed.
fn check_levels(stair: Stair, sheet: Sheet) {
  expect sheet.levels.size == stair.levels.size
  expect sheet.steps == sheet.counts.sum().with_noun("step", "steps")
  bottom = figure(sheet.levels[0][4])
  for index, level in stair.levels {
    row = sheet.levels[index]
    expect row[0] == level.name and exact(row[1]) == level.height and exact(row[3]) == level.finish

    packing = figure(row[2])
    finished = figure(row[4])
    expect is_within(packing, 0, level.max_packing)
    expect are_equal(finished, Figure {
      ..packing,
      ticks: level.height + packing.ticks + level.finish,
    })

    expect are_equal(sheet.above(finished, 0), sheet.above(bottom, sheet.counts[..index].sum()))
  }
}

fn check_limits(stair: Stair, sheet: Sheet) {
  limits = stair.limits
  rise = sheet.rise
  going = figure(sheet.going)
  stride = figure(sheet.stride)
  expect limits.rise.least * rise.scale <= rise.parts <= limits.rise.most * rise.scale
  expect is_within(going, limits.going.least, limits.going.most)
  expect are_equal(sheet.above(stride, 0), sheet.above(going, 2))
  if limits.stride is some(allowed) { expect is_within(stride, allowed.least, allowed.most) }

  expect sheet.flights.size == stair.flights.size
  for index, flight in stair.flights {
    row = sheet.flights[index]
    count = sheet.counts[index]
    expect row[0] == flight.name and exact(row[3]) == flight.length
    expect limits.steps.least <= count <= limits.steps.most
    expect are_equal(figure(row[2]), times(going, count - 1))
    expect is_within(figure(row[2]), 0, flight.length)
  }
}

fn times(length: Figure, count: Int) -> Figure {
  Figure { ticks: length.ticks * count, slack: length.slack * count }
}

fn check_marks(stair: Stair, sheet: Sheet) {
  expect sheet.marks.size == sheet.counts.sum()
  bottom = figure(sheet.levels[0][4])
  var step = 0
  for index, flight in stair.flights {
    for position in 0..sheet.counts[index] {
      row = sheet.marks[step]
      step += 1
      head = stair.levels[index + 1]
      is_last = position == sheet.counts[index] - 1
      expect row[0] == (if position == 0 { flight.name } else { "" }) and row[1] == "{step}"
      expect row[5..].join("|") == if is_last { head.name } else { "" }

      finish = if is_last { head.finish } else { flight.finish }
      under_finish = Figure { ..bottom, ticks: bottom.ticks - finish }
      expect is_mark(stair, row[2], sheet.above(under_finish, step), sheet.rise.scale)
      expect is_mark(stair, row[3], sheet.above(bottom, step), sheet.rise.scale)
      expect is_mark(stair, row[4], times(figure(sheet.going), position), 1)
    }
  }
}

fn is_mark(stair: Stair, cell: Str, position: Figure, scale: Int) -> Bool {
  reach = stair.ruler.graduation * scale + 2 * position.slack
  exact(cell) % stair.ruler.graduation == 0
    and -reach < 2 * (exact(cell) * scale - position.ticks) <= reach
}

fn check_is_offer(sheet: Sheet, offer: Offer) {
  scale = offer.rise.scale
  expect sheet.counts == offer.way.counts
  expect sheet.rise.parts * scale == offer.rise.parts * sheet.rise.scale
  expect shows(sheet.going, offer.going, scale)
  for index, row in sheet.levels { expect shows(row[2], offer.packing[index], scale) }
}

const list_headings: [Str] = [
  "Layout", "Steps", "Rise", "Going", "Thickest packing", "Range of rise",
]

fn check_list(stair: Stair, heading: Str, block: Str, offers: [Offer], max_rows: Int) {
  count = offers.size.with_noun("workable layout", "workable layouts")
  unit = if stair.ruler.unit is :inches { "inches" } else { "millimetres" }
  expect heading == "{count}, in {unit} (~ means rounded)"

  var rows = paper.rows(block, list_headings)
  if offers.size > max_rows {
    expect rows.pop()?.join("|")
      == "and {(offers.size - max_rows).with_commas()} more, which --list shows"
  }

  expect rows.size == min(offers.size, max_rows)
  for index, row in rows {
    offer = offers[index]
    expect row[0] == "{index + 1}"
      and row[1] == offer.way.counts.map(steps => "{steps}").join(" + ")
    expect shows(row[2], offer.rise.parts, offer.rise.scale)
    expect shows(row[3], offer.going, offer.rise.scale)
    expect shows(row[4], offer.packing.max() else 0, offer.rise.scale)
    expect paper.shows_range(row[5], offer.way.low, offer.way.high)
  }
}

// With --tape, each length that's worked out is the slow solver's, to the nearest graduation.
// Everything else is as it is in `plain`, the blocks that are printed without it.
fn check_tape(stair: Stair, plain: [Str], taped: [Str], listed: [Offer], chosen: Offer) {
  expect taped.size == plain.size and taped[0] == plain[0] and taped[5..] == plain[5..]

  var rows = paper.rows(plain[1], list_headings)
  for index, offer in listed {
    rows[index][2] = on_tape(stair, offer, offer.rise.parts)
    rows[index][3] = on_tape(stair, offer, offer.going)
    rows[index][4] = on_tape(stair, offer, offer.packing.max() else panic("a stair has levels"))
    ends = paper.range_ends(rows[index][5], offer.way.low, offer.way.high)
      .map(end => paper.on_tape(stair.ruler, end.rise))
    rows[index][5] = if ends.size == 1 { "only {ends[0]}" } else { ends.join(" to ") }
  }

  expect paper.rows(taped[1], list_headings) == rows

  var sheet = read_sheet(stair, plain[2..])
  sheet.going = on_tape(stair, chosen, chosen.going)
  sheet.stride = on_tape(stair, chosen, 2 * chosen.rise.parts + chosen.going)
  for index, level in stair.levels {
    finished = (level.height + level.finish) * chosen.rise.scale + chosen.packing[index]
    sheet.levels[index][2] = on_tape(stair, chosen, chosen.packing[index])
    sheet.levels[index][4] = on_tape(stair, chosen, finished)
  }

  for index, count in chosen.way.counts {
    sheet.flights[index][2] = on_tape(stair, chosen, (count - 1) * chosen.going)
  }

  expect read_sheet(stair, taped[2..]) == sheet
}

fn on_tape(stair: Stair, offer: Offer, parts: Int) -> Text {
  paper.on_tape(stair.ruler, Rise { parts, scale: offer.rise.scale })
}

// Asks for any one layout of a drawn stair, and returns what was notable about the answer.
fn check_tables(seed: u64) -> List<Text> {
  var rng = random.new(seed)
  stair = drawn.stair(0.02, edit rng)
  offers = full_size_model.offers(stair)
  number = rng.between(1, max(offers.size, 1))
  max_rows = rng.between(0, offers.size + 2)
  file = typist.file(stair, edit rng)
  run = run_command("--layout {number} --list {max_rows}", input: file)
  taped = run_command("--layout {number} --list {max_rows} --tape", input: file)
  expect taped.exit_code == run.exit_code
  if offers.is_empty() {
    expect run.exit_code == 1 and run.stdout == ""
    return []
  }

  expect run.exit_code == 0 and run.stderr == ""
  blocks = run.stdout.split_text("\n\n")
  check_list(stair, blocks[0], blocks[1], offers, max_rows)

  sheet = read_sheet(stair, blocks[2..])
  check_levels(stair, sheet)
  check_limits(stair, sheet)
  check_marks(stair, sheet)
  expect sheet.number == "{number}"
  check_is_offer(sheet, offers[number - 1])

  listed = offers.first_items(max_rows)
  expect taped.stderr == ""
  check_tape(stair, blocks, taped.stdout.split_text("\n\n"), listed, offers[number - 1])

  notes: List<(Text, Bool)> = [
    ("unlisted layout", number > max_rows),
    ("rounded going", sheet.going.starts_with("~")),
    ("packed bottom floor", offers[number - 1].packing[0] > 0),
    ("tie", any index in 1..listed.size { listed[index - 1].rise == listed[index].rise }),
  ]
  notes.filter(note => note.1).map(note => note.0)
}

test "the tables add up, keep to the limits and are of the layout asked for" (seed: u64)
    with scenarios {
  with_tool(() => { _ = check_tables(seed) })
}

test "the drawn stairs reach each kind of table" with scenarios {
  with_tool(() => {
    var seen = Set<Text>()
    for seed in 0..300 { seen.extend(check_tables(u64(seed))) }
    for note in ["unlisted layout", "rounded going", "packed bottom floor", "tie"] {
      expect seen.has(note)
    }
  })
}
