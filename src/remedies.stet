// Finds the least changes that would give a stair a layout.
import ./changes { Amounts, Change, Limit }
import ./feasibility
import ./stairs { Stair }

// A remedy holds just the changes whose amounts aren't 0, from the bottom of the stair up.
pub fn find(stair: Stair) -> List<Amounts> {
  var found = List<Amounts>()
  for kind in kinds(stair) {
    if least_remedy(stair, kind) is some(remedy) and not found.has(remedy) { found.push(remedy) }
  }

  found
}

// For each remedy in turn, the changes that it may make, in the order that they're reduced.
fn kinds(stair: Stair) -> List<List<Change>> {
  landings = List.filled_by(stair.flights.size - 1, index => index + 1)
  var found = List<List<Change>>()
  for level in landings { found.push([:pack(level)]) }
  for level in landings { found.push([:cut(level)]) }
  found.push(landings.map(level => Change.pack(level)))
  found.push(landings.flat_map(level => [Change.cut(level), Change.pack(level)]))
  for flight in 0..stair.flights.size { found.push([:lengthen(flight)]) }
  for limit in Limit.all { found += [[:lower(limit)], [:raise(limit)]] }
  found
}

fn least_remedy(stair: Stair, kind: [Change]) -> Amounts? {
  allowed = Map.of(kind, change => (change, changes.most_allowed(stair, change)))
  var remedy = try reduce(stair, allowed, kind)
  for change in kind {
    remedy = reduce(stair, remedy, [change]) else panic("it worked before it was reduced")
  }

  remedy.filter((_, amount) => amount > 0)
}

// Caps the `chosen` changes at the least amount that gives a layout. Returns none if there's no
// layout even with no cap.
fn reduce(stair: Stair, amounts: Amounts, chosen: [Change]) -> Amounts? {
  most = chosen.map(change => amounts.get(change) else 0).max() else 0

  // A looser stair takes longer to test, so this works up from 0 before it halves the gap.
  var too_little = -1, enough = 0
  while not works(stair, capped(amounts, chosen, enough)) {
    if enough == most { return none }
    too_little = enough
    enough = min(2 * enough + 1, most)
  }

  while enough - too_little > 1 {
    middle = (too_little + enough) / 2
    if works(stair, capped(amounts, chosen, middle)) {
      enough = middle
    } else {
      too_little = middle
    }
  }

  capped(amounts, chosen, enough)
}

fn capped(amounts: Amounts, chosen: [Change], cap: Size) -> Amounts {
  var less = copy amounts
  for change in chosen {
    if less.get(change) is some(amount) and amount > cap { less[change] = cap }
  }

  less
}

fn works(stair: Stair, amounts: Amounts) -> Bool {
  feasibility.has_layout(changes.apply(stair, amounts))
}
