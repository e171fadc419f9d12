// Reads what the command printed, as the builder does.
import ./full_size_model { Rise }
import ./lengths { Ruler }
import ./numerals

// The rows of a table, under the headings that it has to have. A blank first cell is kept.
pub fn rows(block: Str, headings: [Str]) -> List<List<Text>> {
  lines = block.lines().map(cells)
  expect lines[0].join("|") == headings.join("|")
  copy lines[1..]
}

fn cells(line: Str) -> List<Text> {
  var found = line.split_text("  ").filter(cell => not cell.is_blank()).map(cell => "{cell.trim()}")
  if line.starts_with(" ") { found.insert(0, "") }
  found
}

// What stands in place of each _ in the pattern. The rest of the text has to match it.
pub fn blanks(text: Str, pattern: Str) -> List<Text> {
  pieces = pattern.split('_').list()
  last = pieces.size - 1
  var rest = text.strip_prefix(pieces[0])?.strip_suffix(pieces[last])
    else panic("'{text}' isn't '{pattern}'")
  var found = List<Text>()
  for piece in pieces[1..last] {
    (blank, some(after)) = rest.cut_text(piece) else panic("'{text}' isn't '{pattern}'")
    found.push(blank)
    rest = after
  }

  found + ["{rest}"]
}

// A printed length. The true one is within `slack` ticks of it, which is 0 unless it has a ~.
pub data Figure { ticks: Int, slack: Int }

pub fn figure(cell: Str) -> Figure {
  half_a_thousandth = 4
  Figure {
    ticks: exact(cell.trim_prefix("~")),
    slack: if cell.starts_with("~") { half_a_thousandth } else { 0 },
  }
}

pub fn exact(cell: Str) -> Int {
  numerals.read(cell)?.ticks() else panic("'{cell}' isn't an exact length")
}

// Whether the cell gives `parts / scale` ticks exactly, or rounded and with a ~ if that can't be.
pub fn shows(cell: Str, parts: Int, scale: Int) -> Bool {
  printed = figure(cell)
  (printed.ticks * scale - parts).abs() <= printed.slack * scale
    and (printed.slack == 0) == (parts % scale == 0)
}

// The nearer of the graduations on either side of a length, or the higher if it's midway.
fn nearest_graduation(ruler: Ruler, length: Rise) -> Int {
  below = length.parts.floor_div(ruler.graduation * length.scale) * ruler.graduation
  above = below + ruler.graduation
  is_nearer_below = length.parts - below * length.scale < above * length.scale - length.parts
  if is_nearer_below { below } else { above }
}

// What --tape should show for a length. It's written as a mark is.
pub fn on_tape(ruler: Ruler, length: Rise) -> Text {
  mark = ruler.show(nearest_graduation(ruler, length))
  if length.parts % (ruler.graduation * length.scale) == 0 { mark } else { "~{mark}" }
}

// A rise as it was printed, and what it really is. It may be a limit that the builder typed.
pub data Quoted { cell: Text, rise: Rise, is_typed: Bool = false }

// The one or two rises in a cell that should give this range.
pub fn range_ends(cell: Str, low: Rise, high: Rise) -> List<Quoted> {
  if not low.is_below(high) {
    return [Quoted { cell: blanks(cell, "only _")[0], rise: low }]
  }

  ends = blanks(cell, "_ to _")
  [Quoted { cell: ends[0], rise: low }, Quoted { cell: ends[1], rise: high }]
}

pub fn shows_range(cell: Str, low: Rise, high: Rise) -> Bool {
  range_ends(cell, low, high).all(end => shows(end.cell, end.rise.parts, end.rise.scale))
}

// As the builder reads them, they're in their true order, and equal only if they really are.
fn check_order(quoted: [Quoted]) {
  for a in quoted {
    for b in quoted {
      expect a.rise.is_below(b.rise) == (read_rise(a.cell) < read_rise(b.cell))
    }
  }
}

// Checks all of the rises in one failure, and returns the places that they need.
pub fn check_rises(quoted: [Quoted], least_places: Int = 3) -> Int {
  check_order(quoted)

  var places = least_places
  while quoted.any(a => quoted.any(b => are_confused(a.rise, b.rise, places))) { places += 1 }

  for Quoted { cell, rise, .. } in quoted {
    expect not (cell.has('.') and cell.ends_with("0"))
    if rise.parts % rise.scale == 0 {
      expect exact(cell) * rise.scale == rise.parts
    } else {
      expect cell.starts_with("~") and not cell.has('/')
      expect read_rise(cell) == digits(rise, places) * 8000 * 10.pow(18 - places)
    }
  }

  places
}

// Checks all of the rises in one failure with --tape, and returns how they're given.
pub fn check_taped_rises(ruler: Ruler, quoted: [Quoted]) -> Text {
  check_order(quoted)
  for Quoted { cell, rise, .. } in quoted {
    error = read_rise(cell) * rise.scale - i128(rise.parts) * 10.pow(18)
    reach = if cell.starts_with("~") { i128(ruler.graduation) * rise.scale * 10.pow(18) } else { 0 }
    expect 2 * error.abs() <= reach
  }

  if not quoted.any(a => quoted.any(b => share_a_graduation(ruler, a.rise, b.rise))) {
    for Quoted { cell, rise, is_typed } in quoted {
      expect cell
        == if is_typed { ruler.show(rise.parts / rise.scale) } else { on_tape(ruler, rise) }
    }

    return "graduations"
  }

  "{check_rises(quoted, if ruler.graduation < exact("0.001") { 4 } else { 3 })} places"
}

fn share_a_graduation(ruler: Ruler, a: Rise, b: Rise) -> Bool {
  a.is_below(b) and nearest_graduation(ruler, a) == nearest_graduation(ruler, b)
}

// In ticks, to 18 places.
fn read_rise(cell: Str) -> i128 {
  read = numerals.read(cell.trim_prefix("~")) else panic("'{cell}' isn't a number")
  expect 10.pow(18) % read.below == 0
  read.above * (10.pow(18) / read.below)
}

fn are_confused(a: Rise, b: Rise, places: Int) -> Bool {
  a.is_below(b) and digits(a, places) == digits(b, places)
}

// The digits of a rise to this many places, by long division. A half rounds up.
fn digits(rise: Rise, places: Int) -> i128 {
  divisor = rise.scale * 8000
  var found = i128(rise.parts.floor_div(divisor)), remainder = rise.parts.floor_mod(divisor)
  for _ in 0..places {
    found = found * 10 + remainder * 10 / divisor
    remainder = remainder * 10 % divisor
  }

  if 2 * remainder >= divisor { found + 1 } else { found }
}
