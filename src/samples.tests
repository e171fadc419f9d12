// Stairs for the other tests to share.
import ./answers { Request }
import ./stair_file
import ./stairs { Stair }

pub const house: Str = embed "../examples/house.stair"
pub const porch: Str = embed "../examples/porch.stair"
pub const tower: Str = embed "../examples/tower.stair"

// What the command asks for when it has no options.
pub const usual_request = Request { layout: 1, max_rows: 10, style: :decimals }

// Builds a stair from the fields of its levels and flights, taken in turn from the bottom.
pub fn stair<T: Shown>(limits: Str, entries: [T]) -> Stair {
  var text = limits.replace(";", "\n")
  for index, fields in entries {
    start = if index % 2 == 0 { "level L{index / 2}" } else { "flight F{index / 2}" }
    text.add("\n{start}: {fields}")
  }

  stair_file.parse(text) catch mistake { panic("{mistake.describe()}") }
}

pub const house_limits = "rise 150 to 190; going 230 to 300"

// Builds a house's stair from the fields of its levels, with ample space for each flight.
pub fn roomy_stair<T: Shown>(levels: [T]) -> Stair {
  with_flights_of("length 9000", house_limits, levels)
}

// Builds a stair from the fields of its levels, with the same flight between each two.
pub fn with_flights_of<T: Shown>(flight: Str, limits: Str, levels: [T]) -> Stair {
  stair(limits, levels.flat_map(level => ["{flight}", "{level}"])[1..])
}

pub fn all_flights(stair: Stair) -> List<Int> {
  List.filled_by(stair.flights.size, flight => flight)
}

// The file for a stair of one flight. Its length and its two heights can each be followed by more
// fields, as in "700, pack 5".
pub fn one_flight(limits: Str, length: Str, top: Str, hall: Str = "0") -> Text {
  """
    {limits.replace("; ", "\n")}
    level Hall: height {hall}
    flight Main: length {length}
    level Top: height {top}
    """
}
