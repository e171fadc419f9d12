// The counts of steps on either side of a flight that falls between two, and the limits they break.
part proofs/near_misses

import ./agreement
import ./conflicts { falls_short, overshoots }
import ./fraction { Fraction, Interval, Positive }
import ./rise_ranges { comfortable_rises, joins, rises_between, stride_rises, typed_rises }
import ./stairs { Limits, Stair, is_within }

pub type Side = high | low
pub type Broken = rise | stride | both

// `count` steps climb the flight at any of `rises`, which are all too high or too low for a limit.
pub data NearMiss { count: Positive, rises: Interval, side: Side, broken: Broken }

// `too_many` is the first count whose steps are too low.
pub fn find(stair: Stair, flight: Size, too_many: Positive) -> List<NearMiss> {
  require flight < stair.flights.size, not comfortable_rises(stair.limits).is_empty()

  // Each has the rises at which its steps climb the flight.
  claim every miss in result {
    every rise: Fraction {
      miss.rises.has(rise)
        == joins(stair.levels[flight], stair.levels[flight + 1], miss.count, rise)
    }
  }

  claim if conflicts.is_true_reason(stair, flight, :between_counts(too_many)) {
    every miss in result { is_true_blame(stair.limits, miss) }
  }

  too_low = near_miss(stair, flight, too_many, :low)
  if too_many == 1 { [too_low] } else { [near_miss(stair, flight, too_many - 1, :high), too_low] }
}

fn near_miss(stair: Stair, flight: Size, count: Positive, side: Side) -> NearMiss {
  require flight < stair.flights.size, not comfortable_rises(stair.limits).is_empty()
  spec is_refused = if side is :high {
    falls_short(stair, flight, count)
  } else {
    overshoots(stair, flight, count)
  }

  claim if is_refused { is_true_blame(stair.limits, result) }

  rises = rises_between(stair.levels[flight], stair.levels[flight + 1], count)
  blame(stair.limits, count, rises, side)
}

fn blame(limits: Limits, count: Positive, rises: Interval, side: Side) -> NearMiss {
  claim if is_uncomfortable(limits, rises, side) { is_true_blame(limits, result) }

  proof ranges_meet_limits(limits)
  proof limits_are_missed_on_one_side(limits, rises, side)
  breaks_rise = rises.intersection(typed_rises(limits)).is_empty()
  breaks_stride = stride_rises(limits) is some(striding) and rises.intersection(striding).is_empty()
  broken: Broken = if not breaks_stride { :rise } else if breaks_rise { :both } else { :stride }
  NearMiss { count, rises, side, broken }
}

// A limit is named just when none of the count's rises meets it, and they miss it on that side.
pub spec fn is_true_blame(limits: Limits, miss: NearMiss) -> Bool {
  names_rise = miss.broken is :rise | :both
  names_stride = miss.broken is :stride | :both
  names_rise == (not any rise: Fraction { miss.rises.has(rise) and meets_rise(limits, rise) })
    and names_stride
      == (not any rise: Fraction { miss.rises.has(rise) and meets_stride(limits, rise) })
    and every good: Fraction {
      if (names_rise and meets_rise(limits, good))
          or (names_stride and meets_stride(limits, good)) {
        is_beyond(miss.rises, miss.side, good)
      }
    }
}

pub spec fn is_beyond(rises: Interval, side: Side, good: Fraction) -> Bool {
  if side is :high { not rises.low.is_at_most(good) } else { not good.is_at_most(rises.high) }
}

pub spec fn meets_rise(limits: Limits, rise: Fraction) -> Bool {
  is_within(limits.rise, rise.numerator, rise.denominator)
}

pub spec fn meets_stride(limits: Limits, rise: Fraction) -> Bool {
  limits.stride is none or any going: Going { makes_up_stride(limits, rise, going) }
}

// A going, over the rise's denominator. `any going: Int` would try only those that fit in 64 bits,
// and so could miss the one that makes up the stride. An Int in `spec data` has no such limit.
pub spec data Going { parts: Int }

pub spec fn makes_up_stride(limits: Limits, rise: Fraction, going: Going) -> Bool {
  limits.stride is some(stride)
    and is_within(limits.going, going.parts, rise.denominator)
    and is_within(stride, 2 * rise.numerator + going.parts, rise.denominator)
}
