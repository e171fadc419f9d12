// Finds the least changes that would give a stair a layout.
part proofs/remedies

import ./agreement { Attempt, can_build_whole }
import ./changes { Amounts, Change }
import ./feasibility
import ./fraction { Fraction, Positive }
import ./remedy_rules {
  are_allowed, can_be_mended, graduations, is_changed, is_least, is_of_kind, is_of_stair,
  is_no_more_than, may_make, mends,
}
import ./stairs { Bounds, Level, Stair }

pub type Kind = alone(Change) | landings_packed | landings_cut_or_packed

// A remedy holds just the changes whose amounts aren't 0, from the bottom of the stair up.
pub fn find(stair: Stair) -> List<Amounts> {
  // Every remedy gives a layout, and keeps within the bounds.
  claim every remedy in result { mends(stair, remedy) and are_allowed(stair, remedy) }

  // No amount could be less.
  claim every remedy in result {
    every change: Change { is_least(stair, remedy, change) }
  }

  // If a change of some kind would work, a remedy of that kind is offered.
  claim every kind: Kind {
    if is_kind_for(stair, kind) and can_be_mended(stair, kind) {
      any remedy in result { is_of_kind(remedy, kind) }
    }
  }

  var found = List<Amounts>()
  all_kinds = kinds(stair)
  for index, kind in all_kinds {
    invariant every remedy in found { mends(stair, remedy) and are_allowed(stair, remedy) }
    invariant every remedy in found {
      every change: Change { is_least(stair, remedy, change) }
    }

    invariant every done in all_kinds[..index] {
      if can_be_mended(stair, done) {
        any remedy in found { is_of_kind(remedy, done) }
      }
    }

    if least_remedy(stair, kind) is some(remedy) and not found.has(remedy) { found.push(remedy) }
  }

  found
}

pub spec fn is_kind_for(stair: Stair, kind: Kind) -> Bool {
  if kind is :alone(change) { is_of_stair(stair, change) } else { true }
}

// In the order that their remedies are listed.
fn kinds(stair: Stair) -> List<Kind> {
  claim every kind: Kind { result.has(kind) == is_kind_for(stair, kind) }

  landings = stair.flights.size - 1
  packed = List.filled_by(landings, index => Kind.alone(:pack(index + 1)))
  cut = List.filled_by(landings, index => Kind.alone(:cut(index + 1)))
  lengthened = List.filled_by(stair.flights.size, flight => Kind.alone(:lengthen(flight)))
  var found = packed + cut + [:landings_packed, :landings_cut_or_packed] + lengthened
  found += [:alone(:lower(:rise)), :alone(:raise(:rise))]
  found += [:alone(:lower(:going)), :alone(:raise(:going))]
  found += [:alone(:lower(:stride)), :alone(:raise(:stride))]
  prove every kind: Kind {
    if is_kind_for(stair, kind) { found[position_of(stair, kind)] == kind }
  }

  found
}

// The changes that a remedy of this kind may make, in the order that they're reduced.
fn changes_in(stair: Stair, kind: Kind) -> List<Change> {
  proved require is_kind_for(stair, kind)
  claim every change: Change {
    result.has(change) == (is_of_stair(stair, change) and may_make(kind, change))
  }

  if kind is :alone(change) { return [change] }

  var found = List<Change>()
  for level in 1..stair.flights.size {
    if kind is :landings_cut_or_packed { found.push(:cut(level)) }
    found.push(:pack(level))
  }

  found
}

fn least_remedy(stair: Stair, kind: Kind) -> Amounts? {
  proved require is_kind_for(stair, kind)
  claim if result is none { not can_be_mended(stair, kind) }
  claim if result is some(remedy) {
    mends(stair, remedy) and are_allowed(stair, remedy) and is_of_kind(remedy, kind)
  }

  claim if result is some(remedy) {
    every change: Change { is_least(stair, remedy, change) }
  }

  possible = changes_in(stair, kind)
  allowed = most_of_each(stair, possible)
  proof bounds_hold_every_remedy(stair, kind, allowed)
  var remedy = try reduce(stair, allowed, possible)
  for index, change in possible {
    invariant mends(stair, remedy) and is_no_more_than(remedy, allowed)
    invariant every done in possible[..index] { is_least(stair, remedy, done) }

    remedy = reduce(stair, remedy, [change]) else panic("it worked before it was reduced")
  }

  needed = remedy.filter((_, amount) => amount > 0)
  proof zeros_change_nothing(stair, remedy, needed)
  needed
}

fn most_of_each(stair: Stair, possible: [Change]) -> Amounts {
  proved require every change in possible { is_of_stair(stair, change) }
  claim every change: Change {
    if possible.has(change) {
      is_most(stair, change, graduations(result, change))
    } else {
      graduations(result, change) == 0
    }
  }

  Map.of(possible, change => (change, changes.most_allowed(stair, change)))
}

// Caps the `chosen` changes at the least amount that gives a layout. Returns none if there's no
// layout even with no cap.
fn reduce(stair: Stair, amounts: Amounts, chosen: [Change]) -> Amounts? {
  claim if result is none { none_within_mends(stair, amounts) }
  claim if result is some(reduced) { mends(stair, reduced) and is_no_more_than(reduced, amounts) }
  claim if result is some(reduced) and chosen.size == 1 { is_least(stair, reduced, chosen[0]) }

  most = chosen.map(change => amounts.get(change) else 0).max() else 0

  // A looser stair takes longer to test, so this works up from 0 before it halves the gap.
  var too_little = -1, enough = 0
  while not works(stair, amounts, chosen, enough) {
    invariant -1 <= too_little < enough <= most

    // A cap that fails rules out every lower one, since a change only ever loosens the stair.
    invariant too_little == -1 or is_too_little(stair, amounts, chosen, too_little)

    if enough == most { return none }
    too_little = enough
    enough = min(2 * enough + 1, most)
  }

  while enough - too_little > 1 {
    invariant -1 <= too_little < enough and is_enough(stair, amounts, chosen, enough)
    invariant too_little == -1 or is_too_little(stair, amounts, chosen, too_little)

    middle = (too_little + enough) / 2
    if works(stair, amounts, chosen, middle) { enough = middle } else { too_little = middle }
  }

  capped(amounts, chosen, enough)
}

// Whether there's a layout when none of the `chosen` changes goes further than `cap`.
fn works(stair: Stair, amounts: Amounts, chosen: [Change], cap: Size) -> Bool {
  claim if result {
    is_enough(stair, amounts, chosen, cap)
  } else {
    is_too_little(stair, amounts, chosen, cap)
  }

  less = capped(amounts, chosen, cap)
  changed = changes.apply(stair, less)
  proof one_test_decides(stair, amounts, chosen, cap, less, changed)
  feasibility.has_layout(changed)
}

fn capped(amounts: Amounts, chosen: [Change], cap: Size) -> Amounts {
  claim is_capped(amounts, chosen, cap, result)

  var less = copy amounts
  for index, change in chosen {
    invariant is_capped(amounts, chosen[..index], cap, less)

    if less.get(change) is some(amount) and amount > cap { less[change] = cap }
  }

  less
}
