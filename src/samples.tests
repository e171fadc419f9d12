// Stairs for the other tests to share.
import ./stair_file
import ./stairs { Stair }

pub const house: Str = embed "../examples/house.stair"
pub const porch: Str = embed "../examples/porch.stair"
pub const tower: Str = embed "../examples/tower.stair"

// Builds a stair from the fields of its levels and flights, taken in turn from the bottom.
pub fn stair(limits: Str, entries: [Str]) -> Stair {
  var text = limits.replace(";", "\n")
  for index, fields in entries {
    start = if index % 2 == 0 { "level L{index / 2}" } else { "flight F{index / 2}" }
    text.add("\n{start}: {fields}")
  }

  stair_file.parse(text) catch mistake { panic("{mistake.describe()}") }
}

pub const house_limits = "rise 150 to 190; going 230 to 300"

// Builds a house's stair from the fields of its levels, with ample space for each flight.
pub fn roomy_stair(levels: [Str]) -> Stair {
  stair(house_limits, levels.join(";length 9000;").split(';').list())
}

// The file for a stair of one flight. Its length and its two heights can each be followed by more
// fields, as in "700, pack 5".
pub fn one_flight(limits: Str, length: Str, top: Str, hall: Str = "0") -> Text {
  """
    {limits.replace("; ", "\n")}
    level Hall: height {hall}
    flight Main: length {length}
    level Top: height {top}
    """
}
