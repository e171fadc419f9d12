// A slow and obvious solver for tiny stairs. It tries step heights one by one, and shares no code
// with the real one.
import random
import ./lengths { Ruler }
import ./stairs { Bounds, Flight, Level, Limits, Stair }

// No flight of a tiny stair can hold more steps than this.
const max_count = 4

// A stair that's only a few ticks high, so that limits are often met exactly.
pub fn tiny_stair(seed: u64) -> Stair {
  var rng = random.new(seed)
  var levels = List<Level>(), flights = List<Flight>(), height = -30
  for index in 0..2 + rng.below(4) {
    levels.push(Level { name: "L{index}", height, max_packing: rng.below(5), finish: rng.below(3) })
    if index > 0 {
      flights.push(Flight { name: "F{index}", length: 25 + rng.below(40), finish: 1 })
    }

    height += 12 * (1 + rng.below(3)) + rng.below(7) - 3
  }

  stride = 36 + rng.below(8)
  limits = Limits {
    rise: Bounds { least: 10 + rng.below(2), most: 13 + rng.below(3) },
    going: Bounds { least: 14, most: 14 + rng.below(8) },
    stride: if rng.below(2) == 0 {
      Bounds { least: stride, most: stride + rng.below(5) }
    } else {
      none
    },
    steps: Bounds { least: if rng.below(9) == 0 { 2 } else { 1 }, most: 3 + rng.below(2) },
  }

  Stair { ruler: Ruler { unit: :millimetres, graduation: 1 }, limits, levels, flights }
}

// Whether these flights could be built with one step height, if the others weren't there.
pub fn can_build(stair: Stair, flights: [Int]) -> Bool {
  for scale in 1..=max_count * (stair.flights.size + 1) {
    for rise in stair.limits.rise.least * scale..=stair.limits.rise.most * scale {
      if can_build_with(stair, flights, rise, scale) { return true }
    }
  }

  false
}

// Tries every packing at the foot of each run of neighbouring flights.
fn can_build_with(stair: Stair, flights: [Int], rise: Int, scale: Int) -> Bool {
  flights.filter(flight => not flights.has(flight - 1)).all(first => {
    any packing in 0..stair.levels[first].max_packing * scale + 1 {
      can_climb(stair, flights, first, packing, rise, scale)
    }
  })
}

fn can_climb(
  stair: Stair,
  flights: [Int],
  flight: Int,
  packing: Int,
  rise: Int,
  scale: Int,
) -> Bool {
  if not flights.has(flight) { return true }

  foot = stair.levels[flight]
  head = stair.levels[flight + 1]
  for count in stair.limits.steps.least..=stair.limits.steps.most {
    reached = (foot.height + foot.finish) * scale + packing + count * rise
    gap = reached - (head.height + head.finish) * scale
    if 0 <= gap <= head.max_packing * scale
        and has_going(stair.limits, stair.flights[flight], count, rise, scale)
        and can_climb(stair, flights, flight + 1, gap, rise, scale) {
      return true
    }
  }

  false
}

fn has_going(limits: Limits, flight: Flight, count: Int, rise: Int, scale: Int) -> Bool {
  for going in limits.going.least * scale..=limits.going.most * scale {
    if (count - 1) * going > flight.length * scale { continue }
    stride = limits.stride else return true
    if stride.least * scale <= 2 * rise + going <= stride.most * scale { return true }
  }

  false
}
