// Rounds lengths for printing, and chooses enough places to tell close ones apart.
import ./fraction { Fraction, is_nearest }
import ./lengths { ticks_per_unit }

pub const usual_places = 3

// What a length that the program works out is rounded to.
pub type Precision = places(Size) | graduation

pub const usual_precision: Precision = :places(usual_places)

// Returns the nearest count of the last place, so 7.0568 to three places is 7057. A half rounds up.
pub fn round(ticks: Fraction, places: Size) -> i128 {
  claim is_nearest(result, 1, ticks.numerator * 10.pow(places), ticks.denominator * ticks_per_unit)

  width = i128(ticks.denominator) * ticks_per_unit
  (2 * i128(ticks.numerator) * 10.pow(places) + width).floor_div(2 * width)
}

// Each count of places is tried on all of the values, since two that are told apart at one count
// can meet again at the next, as 0.00049 and 0.00051 do. No rise has a denominator above 8,000,000,
// so 18 places always do, and the power of ten fits in an Int.
pub fn places_for(values: [Fraction]) -> Size {
  claim result >= usual_places and are_told_apart(values, result)
  claim every fewer in usual_places..result { not are_told_apart(values, fewer) }

  // The greater of two always looks the greater, even if one of them is printed exactly.
  claim every a in values {
    every b in values {
      if not b.is_at_most(a) {
        round(a, result) < round(b, result)
          and round(a, result) * b.denominator * ticks_per_unit < b.numerator * 10.pow(result)
          and a.numerator * 10.pow(result) < round(b, result) * a.denominator * ticks_per_unit
      }
    }
  }

  var places = usual_places
  while not are_told_apart(values, places) { places += 1 }
  places
}

fn are_told_apart(values: [Fraction], places: Size) -> Bool {
  claim result == every a in values {
    every b in values {
      if round(a, places) == round(b, places) { a.is_at_most(b) }
    }
  }

  var seen = Map<i128, Fraction>()
  for index, value in values {
    // Each number that's been rounded to leads back to the one value that gave it.
    invariant every earlier in values[..index] {
      seen.get(round(earlier, places)) is some(kept)
        and kept.is_at_most(earlier)
        and earlier.is_at_most(kept)
    }

    invariant every rounded, kept in seen { values.has(kept) and round(kept, places) == rounded }

    first = seen.get_or_insert(round(value, places), value)
    if not (first.is_at_most(value) and value.is_at_most(first)) { return false }
  }

  true
}
