// Reads what the command printed, as the builder does.
import ./full_model { Rise }
import ./numerals

// The rows of a table, under the headings that it has to have. A blank first cell is kept.
pub fn rows(block: Str, headings: [Str]) -> List<List<Text>> {
  lines = block.lines().map(cells)
  expect lines[0].join("|") == headings.join("|")
  copy lines[1..]
}

fn cells(line: Str) -> List<Text> {
  var found = line.split_text("  ").filter(cell => not cell.is_blank()).map(cell => "{cell.trim()}")
  if line.starts_with(" ") { found.insert(0, "") }
  found
}

// What stands in place of each _ in the pattern. The rest of the text has to match it.
pub fn blanks(text: Str, pattern: Str) -> List<Text> {
  pieces = pattern.split('_').list()
  last = pieces.size - 1
  var rest = text.strip_prefix(pieces[0])?.strip_suffix(pieces[last])
    else panic("'{text}' isn't '{pattern}'")
  var found = List<Text>()
  for piece in pieces[1..last] {
    (blank, some(after)) = rest.cut_text(piece) else panic("'{text}' isn't '{pattern}'")
    found.push(blank)
    rest = after
  }

  found + ["{rest}"]
}

// A printed length. The true one is within `slack` ticks of it, which is 0 unless it has a ~.
pub data Figure { ticks: Int, slack: Int }

pub fn figure(cell: Str) -> Figure {
  half_a_thousandth = 4
  Figure {
    ticks: exact(cell.trim_prefix("~")),
    slack: if cell.starts_with("~") { half_a_thousandth } else { 0 },
  }
}

pub fn exact(cell: Str) -> Int {
  numerals.read(cell)?.ticks() else panic("'{cell}' isn't an exact length")
}

// Whether the cell gives `parts / scale` ticks exactly, or rounded and with a ~ if that can't be.
pub fn shows(cell: Str, parts: Int, scale: Int) -> Bool {
  printed = figure(cell)
  (printed.ticks * scale - parts).abs() <= printed.slack * scale
    and (printed.slack == 0) == (parts % scale == 0)
}

pub fn shows_range(cell: Str, low: Rise, high: Rise) -> Bool {
  if not low.is_below(high) {
    return shows(blanks(cell, "only _")[0], low.parts, low.scale)
  }

  ends = blanks(cell, "_ to _")
  shows(ends[0], low.parts, low.scale) and shows(ends[1], high.parts, high.scale)
}
