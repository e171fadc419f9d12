// The stair as the builder describes it, before any steps are chosen.
import ./fraction { Positive }
import ./lengths { Height, Length, Ruler }

// Both ends are allowed.
pub data Bounds { least: Positive, most: Positive } where least <= most

pub fn Bounds.has(self, value: Int) -> Bool { @least <= value <= @most }

// Whether `parts / scale` is within the bounds.
pub spec fn is_within(bounds: Bounds, parts: Int, scale: Int) -> Bool {
  bounds.least * scale <= parts <= bounds.most * scale
}

pub data Limits {
  rise: Bounds,     // the height of a step
  going: Bounds,    // the level distance from one riser to the next
  stride: Bounds?,  // two rises and a going
  steps: Bounds,    // the number of rises in a flight
}

// A file can only give a Length. The search for a remedy tries a landing with room to move both
// ways, which can take twice that.
pub type Packing = Int where 0 <= it <= 2 * lengths.max_ticks

// A floor or a landing. Packing goes on the bare structure, and the finish goes on the packing.
pub data Level { name: Text, height: Height, max_packing: Packing, finish: Length }

// The finished height with no packing.
pub fn Level.lowest(self) -> Int { @height + @finish }

// The finished height with all the packing that's allowed.
pub fn Level.highest(self) -> Int { @height + @max_packing + @finish }

// `length` is the space from the first riser to the last, and `finish` is that of the treads.
pub data Flight { name: Text, length: Length, finish: Length }

// Flight i climbs from level i to level i + 1. A tread that was thicker than a step is high would
// have its structure below the floor, and coarse marks would make equal steps unequal.
pub data Stair { ruler: Ruler, limits: Limits, levels: List<Level>, flights: List<Flight> }
  where flights.size >= 1,
    levels.size == flights.size + 1,
    every flight in flights { flight.finish <= limits.rise.least },
    10 * ruler.graduation <= limits.rise.most

// The flights from `first` to `last`, as a stair of their own.
pub fn Stair.section(self, first: Size, last: Size) -> Stair {
  require first <= last < @flights.size
  claim is_section(result, self, first, last)

  Stair {
    ruler: @ruler,
    limits: @limits,
    levels: copy @levels[first..last + 2],
    flights: copy @flights[first..last + 1],
  }
}

pub spec fn is_section(section: Stair, stair: Stair, first: Int, last: Int) -> Bool {
  0 <= first <= last < stair.flights.size
    and section.limits == stair.limits
    and section.levels == stair.levels[first..last + 2]
    and section.flights == stair.flights[first..last + 1]
}
