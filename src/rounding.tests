import random
import ./full_model { Rise }
import ./lengths { Ruler }
import ./paper { Quoted }

fn hundred_thousandths(count: Int) -> Fraction { Fraction(count * ticks_per_unit, 100_000) }

test "a half rounds up, on both sides of zero" {
  expect round(hundred_thousandths(705_685), 4) == 70_569
  expect round(hundred_thousandths(705_684), 4) == 70_568
  expect round(hundred_thousandths(-705_685), 4) == -70_568
}

test "equal values need no more places, however they're written" {
  expect places_for([], 3) == 3
  expect places_for([Fraction(1, 3), Fraction(2, 6)], 3) == 3
}

test "values that are told apart can meet again at the next place" {
  expect places_for([49, 51].map(hundred_thousandths), 3) == 3
  expect places_for([49, 51, 10].map(hundred_thousandths), 3) == 5
}

// These have up to the largest denominator that a rise can, and are as close as that allows.
test "close values are printed apart and in order, to any count of places" (seed: u64) {
  var rng = random.new(seed)
  ruler = Ruler { unit: :millimetres, graduation: 8000 }
  ticks = rng.between(8000, 1_000_000)
  largest = rng.between(4, 8 * 10.pow(rng.below(7)))
  values = List.filled_by(rng.between(2, 5), _ => {
    count = largest - rng.below(4)
    Fraction(ticks * count + rng.between(-1, 1), count)
  })

  places = places_for(values, 3)
  quoted = values.map(value => Quoted {
    cell: ruler.show_fraction(value, :places(places)),
    rise: Rise { parts: value.numerator, scale: value.denominator },
  })

  expect paper.check_rises(quoted) == places
}

test "graduations are used unless two different values share one" {
  expect precision_for([], :tape, 500) == :graduation
  expect precision_for([Fraction(1, 3), Fraction(2, 6)], :tape, 500) == :graduation
  expect precision_for([Fraction(249), Fraction(250)], :tape, 500) == :graduation
  expect precision_for([Fraction(250), Fraction(749)], :tape, 500) == :places(3)
}

test "the places that stand in for a graduation are no coarser than it is" {
  expect precision_for([Fraction(9), Fraction(13)], :tape, 9) == :places(3)
  expect precision_for([Fraction(7, 2), Fraction(5)], :tape, 7) == :places(4)
}
