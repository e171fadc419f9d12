// The changes that a remedy may make to a stair, and how far each of them may go.
import ./fraction { Positive }
import ./lengths { max_ticks, ticks_per_unit }
import ./remedy_rules
import ./stairs { Bounds, Flight, Level, Limits, Stair }

pub type Limit = rise | going | stride

pub type Change =
  | pack(level: Int)  // Its `pack` goes up.
  | cut(level: Int)   // Its `height` goes down, and its `pack` goes up by as much.
  | lengthen(flight: Int)
  | lower(Limit)  // The low end goes down.
  | raise(Limit)  // The high end goes up.

// How many graduations each change goes, counted from the number that was typed.
pub type Amounts = Map<Change, Size>

pub fn bounds(limits: Limits, limit: Limit) -> Bounds? {
  match limit {
    :rise => limits.rise
    :going => limits.going
    :stride => limits.stride
  }
}

// The most graduations that a change may go. Taken by itself, it leaves a file that's accepted.
pub fn most_allowed(stair: Stair, change: Change) -> Size {
  proved require remedy_rules.is_of_stair(stair, change)
  claim every count: Positive {
    (count <= result) == remedy_rules.is_allowed(stair, change, count * stair.ruler.graduation)
  }

  most_ticks(stair, change) / stair.ruler.graduation
}

fn most_ticks(stair: Stair, change: Change) -> Int {
  proved require remedy_rules.is_of_stair(stair, change)

  rise = stair.limits.rise
  match change {
    :pack(level) => min(rise.most, max_ticks - stair.levels[level].max_packing)
    :cut(level) => {
      above_beneath = stair.levels[level].height - stair.levels[level - 1].height
      min(min(rise.most, max_ticks - stair.levels[level].max_packing), above_beneath - 1)
    }
    :lengthen(flight) => max_ticks - stair.flights[flight].length
    :lower(:rise) => {
      thickest = stair.flights.map(flight => flight.finish).max() else panic("a stair has flights")
      min(rise.least / 10, rise.least - max(thickest, ticks_per_unit))
    }
    :lower(limit) => if bounds(stair.limits, limit) is some(given) { given.least / 10 } else { 0 }
    :raise(limit) => {
      given = bounds(stair.limits, limit) else return 0
      min(given.most / 10, max_ticks - given.most)
    }
  }
}

pub fn apply(stair: Stair, amounts: Amounts) -> Stair {
  claim remedy_rules.is_changed(stair, amounts, result)

  levels = List.filled_by(stair.levels.size, index => {
    level = stair.levels[index]
    cut = in_ticks(stair, amounts, :cut(index))
    extra = in_ticks(stair, amounts, :pack(index))
    Level { ..level, height: level.height - cut, max_packing: level.max_packing + cut + extra }
  })

  flights = List.filled_by(stair.flights.size, index => {
    flight = stair.flights[index]
    Flight { ..flight, length: flight.length + in_ticks(stair, amounts, :lengthen(index)) }
  })

  limits = Limits {
    rise: widen(stair, amounts, :rise, stair.limits.rise),
    going: widen(stair, amounts, :going, stair.limits.going),
    stride: stair.limits.stride.map(stride => widen(stair, amounts, :stride, stride)),
    steps: stair.limits.steps,
  }

  Stair { ruler: stair.ruler, limits, levels, flights }
}

fn widen(stair: Stair, amounts: Amounts, limit: Limit, given: Bounds) -> Bounds {
  Bounds {
    least: given.least - in_ticks(stair, amounts, :lower(limit)),
    most: given.most + in_ticks(stair, amounts, :raise(limit)),
  }
}

pub fn in_ticks(stair: Stair, amounts: Amounts, change: Change) -> Int {
  (amounts.get(change) else 0) * stair.ruler.graduation
}
