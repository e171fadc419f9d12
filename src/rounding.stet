// Prints the lengths that have to be rounded, and chooses enough places to tell close ones apart.
part proofs/rounding

import ./fraction { Fraction, Interval, Positive, is_nearest }
import ./lengths { Ruler, ticks_per_unit }

const usual_places = 3

// What a length that the program works out is rounded to: exactly this many decimal places, or the
// ruler's graduation.
pub type Precision = places(Size) | graduation

// How the builder asked for such lengths to be shown. A layout always has the usual precision, but
// a failure may need a finer one, which `precision_for` chooses.
pub table Style | usual_precision: Precision {
  decimals      | :places(usual_places)
  tape          | :graduation
}

// Prints a length that's been worked out, with a ~ if it has to be rounded.
pub fn show_fraction(ruler: Ruler, ticks: Fraction, precision: Precision) -> Text {
  match precision {
    :places(places) => show_to_places(ruler, ticks, places)
    :graduation => show_to_graduation(ruler, ticks)
  }
}

fn show_to_graduation(ruler: Ruler, ticks: Fraction) -> Text {
  claim any mark: Int {
    is_nearest(mark, ruler.graduation, ticks.numerator, ticks.denominator)
      and result
        == if ticks.numerator % (ruler.graduation * ticks.denominator) == 0 {
          ruler.show(mark)
        } else {
          "~{ruler.show(mark)}"
        }
  }

  nearest = ticks.round_to(ruler.graduation)
  if nearest * ticks.denominator == ticks.numerator {
    ruler.show(nearest)
  } else {
    "~{ruler.show(nearest)}"
  }
}

// Only what falls between two ticks is rounded.
fn show_to_places(ruler: Ruler, ticks: Fraction, places: Size) -> Text {
  if ticks.numerator % ticks.denominator == 0 {
    return ruler.show(ticks.numerator / ticks.denominator)
  }

  rounded = round(ticks, places)
  sign = if rounded < 0 { "-" } else { "" }
  whole = rounded.abs() / 10.pow(places)
  remainder = Int(rounded.abs() % 10.pow(places))
  "~{sign}{whole}.{remainder.zero_pad(places)}".without_trailing_zeros()
}

pub fn show_interval(ruler: Ruler, ticks: Interval, precision: Precision) -> Text {
  show_range(ticks, end => show_fraction(ruler, end, precision))
}

pub fn show_range(ticks: Interval, show_end: fn(Fraction) -> Text) -> Text {
  if ticks.high.is_at_most(ticks.low) { return "only {show_end(ticks.low)}" }
  "{show_end(ticks.low)} to {show_end(ticks.high)}"
}

// Returns the nearest count of the last place, so 7.0568 to three places is 7057. A half rounds up.
fn round(ticks: Fraction, places: Size) -> i128 {
  claim is_nearest(result, 1, ticks.numerator * 10.pow(places), ticks.denominator * ticks_per_unit)

  width = i128(ticks.denominator) * ticks_per_unit
  (2 * i128(ticks.numerator) * 10.pow(places) + width).floor_div(2 * width)
}

// Returns what to round a failure's rises to, so that no two look the same. That's the style's
// usual precision, or else enough decimal places.
pub fn precision_for(values: [Fraction], style: Style, graduation: Positive) -> Precision {
  // Decimals have the fewest places that will do.
  claim if style is :decimals { result == :places(places_for(values, 3)) }

  claim if style is :tape and result is :places(places) {
    is_under_a_thousandth = 1000 * graduation < ticks_per_unit
    places == places_for(values, if is_under_a_thousandth { 4 } else { 3 })
  }

  // Graduations are given up only if two different values would share one.
  claim if style is :tape {
    (result is :graduation) == every a in values {
      every b in values {
        if not b.is_at_most(a) { a.round_to(graduation) != b.round_to(graduation) }
      }
    }
  }

  // The greater of two always looks the greater.
  claim every a in values {
    every b in values {
      if not b.is_at_most(a) {
        match result {
          :graduation => read_in_order(a, b, graduation)
          :places(places) => look_in_order(a, b, places)
        }
      }
    }
  } by {
    if result is :graduation and a.is_at_most(b) {
      nearest_keeps_order(a, b, graduation, a.round_to(graduation), b.round_to(graduation))
    }
  }

  // Decimals that stand in for graduations are within half of one too.
  claim if style is :tape and result is :places(places) {
    every value in values { is_within_half(value, places, graduation) }
  }

  match style {
    :decimals => :places(places_for(values, usual_places))
    :tape if are_told_apart(values, value => value.round_to(graduation)) => :graduation
    :tape => {
      places = places_for(values, places_as_fine_as(graduation))
      prove graduation * 10.pow(places) >= ticks_per_unit
      :places(places)
    }
  }
}

// A graduation can be finer than a thousandth, but no finer than a tick, which is 0.000125.
fn places_as_fine_as(graduation: Positive) -> Size {
  if graduation >= ticks_per_unit / 10.pow(usual_places) { usual_places } else { 4 }
}

// Each count of places is tried on all of the values, since two that are told apart at one count
// can meet again at the next, as 0.00049 and 0.00051 do. No rise has a denominator above 8,000,000,
// so 18 places always do, and the power of ten fits in an Int.
fn places_for(values: [Fraction], least: Size) -> Size {
  claim result >= least and are_told_apart(values, value => round(value, result))
  claim every fewer: Size {
    if least <= fewer < result { not are_told_apart(values, value => round(value, fewer)) }
  }

  // The greater of two always looks the greater.
  claim every a in values {
    every b in values {
      if not b.is_at_most(a) { look_in_order(a, b, result) }
    }
  }

  var places = least
  while not are_told_apart(values, value => round(value, places)) { places += 1 }
  places
}

// Whether `a` looks less than `b` at these places, even if one of them is printed exactly.
pub spec fn look_in_order(a: Fraction, b: Fraction, places: Size) -> Bool {
  round(a, places) < round(b, places)
    and round(a, places) * b.denominator * ticks_per_unit < b.numerator * 10.pow(places)
    and a.numerator * 10.pow(places) < round(b, places) * a.denominator * ticks_per_unit
}

// The same for graduations, beside which the builder's own limits are printed exactly.
pub spec fn read_in_order(a: Fraction, b: Fraction, graduation: Positive) -> Bool {
  a.round_to(graduation) < b.round_to(graduation)
    and a.round_to(graduation) * b.denominator < b.numerator
    and a.numerator < b.round_to(graduation) * a.denominator
}

// Whether the value, rounded to these places, is within half a graduation of the truth.
pub spec fn is_within_half(value: Fraction, places: Size, graduation: Positive) -> Bool {
  error =
    round(value, places) * value.denominator * ticks_per_unit - value.numerator * 10.pow(places)
  2 * error.abs() <= graduation * value.denominator * 10.pow(places)
}

fn are_told_apart(values: [Fraction], rounded: fn(Fraction) -> i128) -> Bool {
  claim result == every a in values {
    every b in values {
      if rounded(a) == rounded(b) { a.is_at_most(b) }
    }
  }

  var seen = Map<i128, Fraction>()
  for index, value in values {
    // Each number that's been rounded to leads back to the one value that gave it.
    invariant every earlier in values[..index] {
      seen.get(rounded(earlier)) is some(kept)
        and kept.is_at_most(earlier)
        and earlier.is_at_most(kept)
    }

    invariant every number, kept in seen { values.has(kept) and rounded(kept) == number }

    first = seen.get_or_insert(rounded(value), value)
    if not (first.is_at_most(value) and value.is_at_most(first)) { return false }
  }

  true
}
