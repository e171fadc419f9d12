// What it means for changes to be a remedy, stated without regard to how one is found.
import ./agreement { can_build_whole }
import ./changes { Amounts, Change, Limit }
import ./remedies { Kind }
import ./stairs { Bounds, Stair }

pub spec fn graduations(amounts: Amounts, change: Change) -> Int { amounts.get(change) else 0 }

pub spec fn ticks(stair: Stair, amounts: Amounts, change: Change) -> Int {
  graduations(amounts, change) * stair.ruler.graduation
}

// Whether `changed` is the stair with these changes, and no others.
pub spec fn is_changed(stair: Stair, amounts: Amounts, changed: Stair) -> Bool {
  opaque
  changed.ruler == stair.ruler
    and changed.flights.size == stair.flights.size
    and (every i, level in stair.levels {
      cut = ticks(stair, amounts, :cut(i))
      extra = ticks(stair, amounts, :pack(i))
      changed.levels[i].name == level.name
        and changed.levels[i].height == level.height - cut
        and changed.levels[i].max_packing == level.max_packing + cut + extra
        and changed.levels[i].finish == level.finish
    })
    and (every i, flight in stair.flights {
      changed.flights[i].name == flight.name
        and changed.flights[i].length == flight.length + ticks(stair, amounts, :lengthen(i))
        and changed.flights[i].finish == flight.finish
    })
    and is_widened(stair, amounts, :rise, stair.limits.rise, changed.limits.rise)
    and is_widened(stair, amounts, :going, stair.limits.going, changed.limits.going)
    and is_widened(stair, amounts, :stride, stair.limits.stride, changed.limits.stride)
    and changed.limits.steps == stair.limits.steps
}

pub spec fn is_widened(
  stair: Stair,
  amounts: Amounts,
  limit: Limit,
  typed: Bounds?,
  changed: Bounds?,
) -> Bool {
  before = typed else return changed is none
  changed is some(after)
    and after.least == before.least - ticks(stair, amounts, :lower(limit))
    and after.most == before.most + ticks(stair, amounts, :raise(limit))
}

pub spec fn mends(stair: Stair, amounts: Amounts) -> Bool {
  opaque
  any changed: Stair {
    is_changed(stair, amounts, changed) and can_build_whole(changed)
  }
}

// No change goes further in `less` than it does in `more`.
pub spec fn is_no_more_than(less: Amounts, more: Amounts) -> Bool {
  every change: Change { graduations(less, change) <= graduations(more, change) }
}

// This change can't go less far, whether or not the others do.
pub spec fn is_least(stair: Stair, remedy: Amounts, change: Change) -> Bool {
  every less: Amounts {
    if is_no_more_than(less, remedy) and graduations(less, change) < graduations(remedy, change) {
      not mends(stair, less)
    }
  }
}

pub spec fn are_allowed(stair: Stair, amounts: Amounts) -> Bool {
  every change: Change {
    graduations(amounts, change) == 0 or is_allowed(stair, change, ticks(stair, amounts, change))
  }
}

// The bounds on a change that goes this many ticks.
pub spec fn is_allowed(stair: Stair, change: Change, amount: Int) -> Bool {
  unit = 8000
  largest = 1_000_000 * unit
  if not is_of_stair(stair, change) { return false }

  match change {
    :pack(level) =>
      amount <= stair.limits.rise.most and stair.levels[level].max_packing + amount <= largest
    :cut(level) => amount <= stair.limits.rise.most
      and stair.levels[level].max_packing + amount <= largest
      and stair.levels[level].height - amount > stair.levels[level - 1].height
    :lengthen(flight) => stair.flights[flight].length + amount <= largest
    :lower(limit) => typed_bounds(stair, limit) is some(typed)
      and 10 * amount <= typed.least
      and if limit is :rise {
        typed.least - amount >= unit
          and every flight in stair.flights { typed.least - amount >= flight.finish }
      } else {
        true
      }
    :raise(limit) => typed_bounds(stair, limit) is some(typed)
      and 10 * amount <= typed.most
      and typed.most + amount <= largest
  }
}

pub spec fn typed_bounds(stair: Stair, limit: Limit) -> Bounds? {
  if limit is :rise { return stair.limits.rise }
  if limit is :going { stair.limits.going } else { stair.limits.stride }
}

// The top and bottom floors aren't landings.
pub spec fn is_of_stair(stair: Stair, change: Change) -> Bool {
  match change {
    :pack(level) | :cut(level) => 0 < level < stair.flights.size
    :lengthen(flight) => 0 <= flight < stair.flights.size
    :lower(_) | :raise(_) => true
  }
}

pub spec fn may_make(kind: Kind, change: Change) -> Bool {
  match kind {
    :alone(only) => change == only
    :landings_packed => change is :pack(_)
    :landings_cut_or_packed => change is :pack(_) | :cut(_)
  }
}

pub spec fn is_of_kind(amounts: Amounts, kind: Kind) -> Bool {
  every change: Change { graduations(amounts, change) == 0 or may_make(kind, change) }
}

// Whether changes of this kind, within their bounds, could give the stair a layout.
pub spec fn can_be_mended(stair: Stair, kind: Kind) -> Bool {
  any amounts: Amounts {
    is_of_kind(amounts, kind) and are_allowed(stair, amounts) and mends(stair, amounts)
  }
}
