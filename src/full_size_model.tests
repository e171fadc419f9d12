// A slow solver for stairs of a real size, written from README.md and NOTES.md. It shares no code
// with the real one. Where tiny_model.tests tries every step height, this tries those at which
// some limit is just met, since any range of workable heights starts and ends at one of them.
import ./stairs { Stair }

// `parts / scale` ticks.
pub data Rise { parts: Int, scale: Int }

pub fn Rise.is_below(self, other: Rise) -> Bool {
  i128(@parts) * other.scale < i128(other.parts) * @scale
}

// The step heights within the limits on the rise at which some limit is just met, lowest first.
pub fn edges(stair: Stair) -> List<Rise> {
  limits = stair.limits
  var found: List<Rise> = [
    Rise { parts: limits.rise.least, scale: 1 },
    Rise { parts: limits.rise.most, scale: 1 },
  ]
  for index, upper in stair.levels {
    for lower in stair.levels[..index] {
      climb = upper.height + upper.finish - lower.height - lower.finish
      for parts in [climb - lower.max_packing, climb + upper.max_packing] {
        for scale in 1..=parts / limits.rise.least { found.push(Rise { parts, scale }) }
      }
    }
  }

  if limits.stride is some(stride) {
    found.push(Rise { parts: stride.least - limits.going.most, scale: 2 })
    found.push(Rise { parts: stride.most - limits.going.least, scale: 2 })
    for flight in stair.flights {
      for goings in 1..=flight.length / limits.going.least {
        found.push(Rise { parts: goings * stride.least - flight.length, scale: 2 * goings })
      }
    }
  }

  found.retain(
    rise => limits.rise.least * rise.scale <= rise.parts <= limits.rise.most * rise.scale
  )
  found.sort_with((a, b) => a.is_below(b))
  found
}

// The shortest and the longest comfortable going, over the rise's scale.
pub fn goings(stair: Stair, rise: Rise) -> (Int, Int) {
  going = stair.limits.going
  stride = stair.limits.stride else return (going.least * rise.scale, going.most * rise.scale)
  (
    max(going.least * rise.scale, stride.least * rise.scale - 2 * rise.parts),
    min(going.most * rise.scale, stride.most * rise.scale - 2 * rise.parts),
  )
}

// The steps in each flight so far, and the finished heights at which they can end.
data Climb { counts: List<Int>, lowest: Int, highest: Int }

// Every way to climb the flights from `first` to `last` in steps of this height.
fn climbs(stair: Stair, first: Int, last: Int, rise: Rise) -> List<Climb> {
  (going, longest_going) = goings(stair, rise)
  if going > longest_going { return [] }

  head = stair.levels[last + 1]
  lowest = (head.height + head.finish) * rise.scale
  highest = lowest + head.max_packing * rise.scale
  if last < first { return [Climb { counts: [], lowest, highest }] }

  var found = List<Climb>()
  for below in climbs(stair, first, last - 1, rise) {
    for count in stair.limits.steps.least..=stair.limits.steps.most {
      if below.lowest + count * rise.parts > highest { break }
      if below.highest + count * rise.parts < lowest { continue }
      if (count - 1) * going > stair.flights[last].length * rise.scale { continue }
      found.push(Climb {
        counts: below.counts + [count],
        lowest: max(lowest, below.lowest + count * rise.parts),
        highest: min(highest, below.highest + count * rise.parts),
      })
    }
  }

  found
}

// Whether these flights could be built with one step height, if the others weren't there.
pub fn can_build(stair: Stair, flights: [Int]) -> Bool {
  edges(stair).any(rise => flights.filter(flight => not flights.has(flight - 1)).all(first => {
    var last = first
    while flights.has(last + 1) { last += 1 }
    not climbs(stair, first, last, rise).is_empty()
  }))
}

// The same, if each flight had landings of its own.
pub fn can_build_apart(stair: Stair, flights: [Int]) -> Bool {
  edges(stair)
    .any(rise => flights.all(flight => not climbs(stair, flight, flight, rise).is_empty()))
}

// The lowest and the highest step that some going makes comfortable.
pub fn comfortable(stair: Stair) -> (Rise, Rise)? {
  rises = edges(stair).filter(rise => goings(stair, rise).0 <= goings(stair, rise).1)
  (try rises.first(), try rises.last())
}

// Counts of steps that work at every height from `low` to `high`.
pub data Way { counts: List<Int>, low: Rise, high: Rise }

// The ways to build the flights from `first` to `last`, with the fewest steps lower down first.
pub fn ways(stair: Stair, first: Int, last: Int) -> List<Way> {
  var found = Map<List<Int>, Way>()
  for rise in edges(stair) {
    for climb in climbs(stair, first, last, rise) {
      edit way =
        found.get_or_insert(climb.counts, Way { counts: climb.counts, low: rise, high: rise })
      way.high = rise
    }
  }

  found.values().sorted_by(way => way.counts)
}

// The going and the packing are over the rise's scale.
pub data Offer { way: Way, rise: Rise, going: Int, packing: List<Int> }

// The layouts, chosen and listed as NOTES.md says.
pub fn offers(stair: Stair) -> List<Offer> {
  var found = ways(stair, 0, stair.flights.size - 1).map(way => offer(stair, way))
  found.sort_with((a, b) => off_middle(stair, a.rise).is_below(off_middle(stair, b.rise)))
  found
}

fn off_middle(stair: Stair, rise: Rise) -> Rise {
  limit = stair.limits.rise
  Rise {
    parts: (2 * rise.parts - (limit.least + limit.most) * rise.scale).abs(),
    scale: rise.scale,
  }
}

fn offer(stair: Stair, way: Way) -> Offer {
  unpacked = stair.levels.map(level => level.height + level.finish)
  var rise = Rise { parts: unpacked[unpacked.size - 1] - unpacked[0], scale: way.counts.sum() }
  if rise.is_below(way.low) { rise = way.low }
  if way.high.is_below(rise) { rise = way.high }

  // Start with no packing at the bottom, and lift the stair whenever a level would be cut down.
  var packing: List<Int> = [0]
  for index, count in way.counts {
    gap = packing[index] + count * rise.parts - (unpacked[index + 1] - unpacked[index]) * rise.scale
    packing.push(gap)
    if gap < 0 { packing = packing.map(thickness => thickness - gap) }
  }

  (shortest, longest) = goings(stair, rise)
  graduation = stair.ruler.graduation * rise.scale
  var marks = (shortest + longest) / (2 * graduation)
  for index, count in way.counts {
    if count == 1 { continue }
    marks = min(marks, stair.flights[index].length / ((count - 1) * stair.ruler.graduation))
  }

  Offer { way, rise, going: max(marks * graduation, shortest), packing }
}
