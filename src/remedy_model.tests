// A slow search for remedies, which follows README.md and NOTES.md. It shares no code with the real
// one. It tries each amount in turn, and asks full_size_model.tests whether the changed stair can
// be built.
import ./full_size_model
import ./samples { all_flights }
import ./stairs { Bounds, Stair }

const largest = 1_000_000 * 8000

// `kind` is the remedy's number in README.md's list, from 1 to 6.
pub data Mended { kind: Int, stair: Stair }

// The stairs that the remedies leave, in order.
pub fn mended(stair: Stair) -> List<Mended> {
  var tried = List<(Int, Stair?)>()
  for level in 1..stair.flights.size { tried.push((1, alone(stair, level, is_cut: false))) }
  for level in 1..stair.flights.size { tried.push((2, alone(stair, level, is_cut: true))) }
  tried.push((3, together(stair, may_cut: false)))
  tried.push((4, together(stair, may_cut: true)))
  for flight in 0..stair.flights.size { tried.push((5, lengthened(stair, flight))) }
  for end in 0..6 {
    tried.push((6, first_built(stair, ticks => widened(stair, end, ticks))))
  }

  var found = List<Mended>()
  for (kind, outcome) in tried {
    changed = outcome else continue
    if not found.any(earlier => earlier.stair == changed) {
      found.push(Mended { kind, stair: changed })
    }
  }

  found
}

pub fn can_build(stair: Stair) -> Bool { full_size_model.can_build(stair, all_flights(stair)) }

// Adds a graduation at a time, until the stair can be built or `change` says that's too far.
fn first_built(stair: Stair, change: fn(Int) -> Stair?) -> Stair? {
  var ticks = 0
  loop {
    changed = try change(ticks)
    if can_build(changed) { return changed }
    ticks += stair.ruler.graduation
  }
}

fn may_pack(stair: Stair, level: Int, ticks: Int) -> Bool {
  ticks <= stair.limits.rise.most and stair.levels[level].max_packing + ticks <= largest
}

fn may_cut_by(stair: Stair, level: Int, ticks: Int) -> Bool {
  may_pack(stair, level, ticks)
    and stair.levels[level].height - ticks > stair.levels[level - 1].height
}

fn moved(take stair: Stair, level: Int, cut: Int, extra: Int) -> Stair {
  stair.levels[level].height -= cut
  stair.levels[level].max_packing += cut + extra
  stair
}

fn alone(stair: Stair, level: Int, is_cut: Bool) -> Stair? {
  first_built(stair, ticks => {
    if is_cut and may_cut_by(stair, level, ticks) { return moved(stair, level, ticks, 0) }
    if not is_cut and may_pack(stair, level, ticks) { return moved(stair, level, 0, ticks) }
    none
  })
}

fn all_moved(stair: Stair, cuts: [Int], extras: [Int]) -> Stair {
  var changed = stair
  for level in 1..stair.flights.size { changed = moved(changed, level, cuts[level], extras[level]) }
  changed
}

fn together(stair: Stair, may_cut: Bool) -> Stair? {
  step = stair.ruler.graduation
  var cuts = List.filled(stair.levels.size, 0), extras = List.filled(stair.levels.size, 0)
  var amount = 0
  while not can_build(all_moved(stair, cuts, extras)) {
    amount += step
    if amount > stair.limits.rise.most { return none }
    for level in 1..stair.flights.size {
      if may_cut and may_cut_by(stair, level, amount) { cuts[level] = amount }
      if may_pack(stair, level, amount) { extras[level] = amount }
    }
  }

  for level in 1..stair.flights.size {
    cuts[level] = 0
    while not can_build(all_moved(stair, cuts, extras)) { cuts[level] += step }
    extras[level] = 0
    while not can_build(all_moved(stair, cuts, extras)) { extras[level] += step }
  }

  all_moved(stair, cuts, extras)
}

fn with_length(stair: Stair, flight: Int, length: Int) -> Stair {
  var flights = copy stair.flights
  flights[flight].length = length
  Stair { ..stair, flights }
}

fn lengthened(stair: Stair, flight: Int) -> Stair? {
  // This is room for as many of the longest goings as the flight could have steps.
  climb = stair.levels[flight + 1].highest() - stair.levels[flight].lowest()
  ample = (max(climb, 0) / stair.limits.rise.least * stair.limits.going.most)
  if not can_build(with_length(stair, flight, min(ample, largest))) { return none }

  typed = stair.flights[flight].length
  first_built(stair, ticks => {
    if typed + ticks > largest { none } else { with_length(stair, flight, typed + ticks) }
  })
}

// The ends are numbered from the rise's low one to the stride's high one.
fn widened(stair: Stair, end: Int, ticks: Int) -> Stair? {
  var limits = stair.limits
  given = if end < 2 { limits.rise } else if end < 4 { limits.going } else { try limits.stride }
  is_low = end % 2 == 0
  if 10 * ticks > (if is_low { given.least } else { given.most }) { return none }

  wider = if is_low {
    Bounds { least: given.least - ticks, most: given.most }
  } else {
    Bounds { least: given.least, most: given.most + ticks }
  }

  if end < 2 {
    limits.rise = wider
  } else if end < 4 {
    limits.going = wider
  } else {
    limits.stride = wider
  }

  if wider.most > largest or limits.rise.least < 8000 { return none }
  if stair.flights.any(flight => flight.finish > limits.rise.least) { return none }
  Stair { ..stair, limits }
}
