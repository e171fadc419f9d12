// The range of step heights that each of the builder's limits allows.
import ./fraction { Fraction, Interval, Positive }
import ./stairs { Flight, Level, Limits }

// The step heights within the limits, for which some going within the limits gives a good stride.
pub fn comfortable_rises(limits: Limits) -> Interval {
  claim every rise: Fraction { result.has(rise) == is_comfortable_rise(limits, rise) }

  rises = typed_rises(limits)
  rises.intersection(stride_rises(limits) else return rises)
}

pub fn typed_rises(limits: Limits) -> Interval {
  Interval.dividing(limits.rise.least, limits.rise.most, 1)
}

// The step heights for which some going within the limits makes up the stride, if there is one.
pub fn stride_rises(limits: Limits) -> Interval? {
  stride = try limits.stride
  Interval.dividing(stride.least - limits.going.most, stride.most - limits.going.least, 2)
}

// The step heights at which `count` steps join two levels, with some packing of each.
pub fn rises_between(lower: Level, upper: Level, count: Positive) -> Interval {
  claim every rise: Fraction { result.has(rise) == joins(lower, upper, count, rise) }

  Interval.dividing(upper.lowest() - lower.highest(), upper.highest() - lower.lowest(), count)
}

// Narrows `rises` to those at which the flight fits its space, since a lower step needs a longer
// going to make up the stride. Returns none if even the shortest going is too long.
pub fn rises_with_room(
  limits: Limits,
  flight: Flight,
  count: Positive,
  rises: Interval,
) -> Interval? {
  claim every rise: Fraction {
    (result is some(narrowed) and narrowed.has(rise))
      == (rises.has(rise) and has_room(limits, flight, count, rise))
  }

  goings = count - 1
  if goings * limits.going.least > flight.length { return none }
  stride = limits.stride else return rises
  if goings == 0 { return rises }

  lowest = Fraction(goings * stride.least - flight.length, 2 * goings)
  rises.intersection(Interval { low: lowest, high: rises.high })
}

pub spec fn is_comfortable_rise(limits: Limits, rise: Fraction) -> Bool {
  scale = rise.denominator
  limits.rise.least * scale <= rise.numerator <= limits.rise.most * scale
    and if limits.stride is some(stride) {
      2 * rise.numerator + limits.going.most * scale >= stride.least * scale
        and 2 * rise.numerator + limits.going.least * scale <= stride.most * scale
    } else {
      true
    }
}

pub spec fn has_room(limits: Limits, flight: Flight, count: Int, rise: Fraction) -> Bool {
  (count - 1) * limits.going.least <= flight.length
    and if limits.stride is some(stride) {
      (count - 1) * (stride.least * rise.denominator - 2 * rise.numerator)
        <= flight.length * rise.denominator
    } else {
      true
    }
}

pub spec fn joins(lower: Level, upper: Level, count: Int, rise: Fraction) -> Bool {
  count > 0
    and (upper.lowest() - lower.highest()) * rise.denominator <= count * rise.numerator
    and count * rise.numerator <= (upper.highest() - lower.lowest()) * rise.denominator
}
