// Exact fractions, and closed ranges of them.
part proofs/fraction

pub type Positive = Int where it > 0

// A fraction needn't be in its lowest terms, so compare two by `is_at_most`, and not by `==`.
pub data Fraction { numerator: Int, denominator: Positive }

pub fn Fraction.new(numerator: Int, denominator: Positive = 1) -> Fraction {
  Fraction { numerator, denominator }
}

pub fn Fraction.is_at_most(self, other: Fraction) -> Bool {
  i128(@numerator) * other.denominator <= i128(other.numerator) * @denominator
}

// Returns the multiple of `spacing` that's nearest. A tie goes to the higher one.
pub fn Fraction.round_to(self, spacing: Positive) -> Int {
  claim is_nearest(result, spacing, @numerator, @denominator)

  width = spacing * @denominator
  (2 * @numerator + width).floor_div(2 * width) * spacing
}

// Whether `rounded` is a multiple of `spacing`, and within half of one of the fraction.
pub spec fn is_nearest(rounded: Int, spacing: Positive, numerator: Int, denominator: Int) -> Bool {
  rounded % spacing == 0
    and -spacing * denominator < 2 * (rounded * denominator - numerator) <= spacing * denominator
}

// Returns the positions of the values, from the least value to the greatest. A tie keeps its order.
pub fn ascending_order(values: [Fraction]) -> List<Int> {
  claim is_ascending_order(result, values)

  var positions = List.filled_by(values.size, position => position)
  positions.sort_with((a, b) => not values[b].is_at_most(values[a]))
  positions
}

pub spec fn is_ascending_order(order: [Int], values: [Fraction]) -> Bool {
  order.size == values.size
    and (every position in order { 0 <= position < values.size })
    and (every position in 0..values.size { order.has(position) })
    and every later in 0..order.size {
      every earlier in 0..later {
        values[order[earlier]].is_at_most(values[order[later]])
          and (order[earlier] < order[later]
            or not values[order[later]].is_at_most(values[order[earlier]]))
      }
    }
}

// Both ends belong to the range. It's empty if `low` is above `high`.
pub data Interval { low: Fraction, high: Fraction }

// The values of which `count` together come to between `least` and `most`.
pub fn Interval.dividing(least: Int, most: Int, count: Positive) -> Interval {
  Interval { low: Fraction(least, count), high: Fraction(most, count) }
}

pub fn Interval.has(self, value: Fraction) -> Bool {
  @low.is_at_most(value) and value.is_at_most(@high)
}

pub fn Interval.is_empty(self) -> Bool {
  claim every value: Fraction {
    if @has(value) { not result }
  }

  claim result or @has(@low)

  not @low.is_at_most(@high)
}

pub fn Interval.intersection(self, other: Interval) -> Interval {
  claim every value: Fraction { result.has(value) == (@has(value) and other.has(value)) }

  Interval {
    low: if @low.is_at_most(other.low) { other.low } else { @low },
    high: if @high.is_at_most(other.high) { @high } else { other.high },
  }
}

pub fn Interval.nearest_to(self, target: Fraction) -> Fraction {
  require not @is_empty()
  claim @has(result)

  if target.is_at_most(@low) { @low } else if @high.is_at_most(target) { @high } else { target }
}

// Returns the same values as ranges that don't overlap, lowest first.
pub fn merge(take intervals: List<Interval>) -> List<Interval> {
  claim every value: Fraction { covers(result, value) == covers(old intervals, value) }
  claim are_apart(result)

  intervals.sort_with((a, b) => not b.low.is_at_most(a.low))

  var merged = List<Interval>()
  for index, interval in intervals {
    invariant every value: Fraction { covers(merged, value) == covers(intervals[..index], value) }
    invariant are_apart(merged)
    invariant if merged.last() is some(last) {
      every later in index..intervals.size { last.low.is_at_most(intervals[later].low) }
    }

    if interval.is_empty() { continue }
    if merged.last() is some(last) and interval.low.is_at_most(last.high) {
      if last.high.is_at_most(interval.high) { merged[merged.size - 1].high = interval.high }
    } else {
      merged.push(interval)
    }
  }

  merged
}

// Each range holds something, and ends below the start of every later one.
pub spec fn are_apart(intervals: [Interval]) -> Bool {
  every later, interval in intervals {
    interval.low.is_at_most(interval.high)
      and every earlier in 0..later { not interval.low.is_at_most(intervals[earlier].high) }
  }
}

pub spec fn covers(intervals: [Interval], value: Fraction) -> Bool {
  any interval in intervals { interval.has(value) }
}

// Whether some value is in one of the ranges of every list. Each list is as `merge` leaves it.
pub fn have_value_in_common(choices: [List<Interval>]) -> Bool {
  proved require every ranges in choices { are_apart(ranges) }
  claim result == any value: Fraction { all_cover(choices, value) }

  prove all_cover(choices, Fraction(0)) or choices.size > 0
  if choices.is_empty() { return true }

  // The lowest value that they share, if there is one, starts one of their ranges.
  prove every value: Fraction {
    if all_cover(choices, value) {
      any ranges in choices {
        any range in ranges { all_cover(choices, range.low) }
      }
    }
  } by {
    a_start_is_shared(choices, value)
  }

  choices.any(ranges => has_shared_start(choices, ranges))
}

fn has_shared_start(choices: [List<Interval>], ranges: [Interval]) -> Bool {
  proved require every others in choices { are_apart(others) }
  claim result == any range in ranges { all_cover(choices, range.low) }

  ranges.any(range => is_in_all(choices, range.low))
}

fn is_in_all(choices: [List<Interval>], value: Fraction) -> Bool {
  proved require every ranges in choices { are_apart(ranges) }
  claim result == all_cover(choices, value)

  choices.all(ranges => is_in_one(ranges, value))
}

fn is_in_one(ranges: [Interval], value: Fraction) -> Bool {
  proved require are_apart(ranges)
  claim result == covers(ranges, value)

  next = ranges.partition_point(range => not value.is_at_most(range.high))
  next < ranges.size and ranges[next].has(value)
}

pub spec fn all_cover(choices: [List<Interval>], value: Fraction) -> Bool {
  every ranges in choices { covers(ranges, value) }
}
