import random
import ./full_size_model { Rise }
import ./lengths { Height, PositiveLength, Unit }
import ./paper { Quoted }

test "a length that falls between two ticks is shown to a count of places, with a ~" {
  metric = Ruler { unit: :millimetres, graduation: 8000 }
  expect show_fraction(metric, Fraction(8_000_000, 6), :places(3)) == "~166.667"
  expect show_fraction(metric, Fraction(8_000_000, 16), :places(3)) == "62.5"
  expect show_fraction(metric, Fraction(-8000, 30), :places(3)) == "~-0.033"
  expect show_fraction(metric, Fraction(-1, 3), :places(3)) == "~0"
  expect show_fraction(metric, Fraction(1, 3), :places(5)) == "~0.00004"
}

fn on_tape(ruler: Ruler, length: Str) -> Text {
  show_fraction(ruler, Fraction(lengths.parse(length)), :graduation)
}

test "a length is shown to the nearest graduation, with a ~ unless it's on one" {
  sixteenths = Ruler { unit: :inches, graduation: 500 }
  expect on_tape(sixteenths, "0.696") == "~11/16"
  expect on_tape(sixteenths, "-11.429") == "~-11 7/16"
  expect on_tape(sixteenths, each("0.02", "-0.02")) == "~0"
  expect on_tape(sixteenths, "10.75") == "10 3/4" and on_tape(sixteenths, "0") == "0"
  expect show_fraction(sixteenths, Fraction(7 * 58_000 + 1, 7), :graduation) == "~7 1/4"
  expect on_tape(Ruler { unit: :millimetres, graduation: 4000 }, "174.8") == "~175"
  expect on_tape(Ruler { unit: :inches, graduation: 800 }, "7 1/2") == "7.5"
}

test "a length that's midway goes to the higher graduation" {
  sixteenths = Ruler { unit: :inches, graduation: 500 }
  expect on_tape(sixteenths, "7 1/32") == "~7 1/16"
  expect on_tape(sixteenths, "-21 3/32") == "~-21 1/16"
  expect on_tape(sixteenths, "-1/32") == "~0"
}

test "a range is 'only' if it holds one rise, and not because its ends round alike" {
  ruler = Ruler { unit: :millimetres, graduation: 8000 }
  expect show_interval(ruler, Interval.dividing(8_000_000, 8_000_000, 6), :graduation)
    == "only ~167"
  expect show_interval(ruler, Interval.dividing(8_000_000, 8_000_001, 6), :graduation)
    == "~167 to ~167"
}

// A rise has a denominator of up to 8,000,000.
type Scale = Int where 1 <= it <= 8_000_000

test "any length reads back as its nearest graduation" (
  unit: Unit,
  graduation: PositiveLength,
  ticks: Height,
  scale: Scale,
) {
  ruler = Ruler { unit, graduation }
  on_mark = ticks / graduation * graduation * scale
  parts = each(ticks * scale, on_mark, on_mark + graduation * scale / 2) + each(-1, 0, 1)
  cell = show_fraction(ruler, Fraction(parts, scale), :graduation)
  expect cell == paper.on_tape(ruler, Rise { parts, scale })
}

fn hundred_thousandths(count: Int) -> Fraction { Fraction(count * ticks_per_unit, 100_000) }

test "a half rounds up, on both sides of zero" {
  expect round(hundred_thousandths(705_685), 4) == 70_569
  expect round(hundred_thousandths(705_684), 4) == 70_568
  expect round(hundred_thousandths(-705_685), 4) == -70_568
}

test "equal values need no more places, however they're written" {
  expect places_for([], 3) == 3
  expect places_for([Fraction(1, 3), Fraction(2, 6)], 3) == 3
}

test "values that are told apart can meet again at the next place" {
  expect places_for([49, 51].map(hundred_thousandths), 3) == 3
  expect places_for([49, 51, 10].map(hundred_thousandths), 3) == 5
}

// These have up to the largest denominator that a rise can, and are as close as that allows.
test "close values are printed apart and in order, to any count of places" (seed: u64) {
  var rng = random.new(seed)
  ruler = Ruler { unit: :millimetres, graduation: 8000 }
  ticks = rng.between(8000, 1_000_000)
  largest = rng.between(4, 8 * 10.pow(rng.below(7)))
  values = List.filled_by(rng.between(2, 5), _ => {
    count = largest - rng.below(4)
    Fraction(ticks * count + rng.between(-1, 1), count)
  })

  places = places_for(values, 3)
  quoted = values.map(value => Quoted {
    cell: show_fraction(ruler, value, :places(places)),
    rise: Rise { parts: value.numerator, scale: value.denominator },
  })

  expect paper.check_rises(quoted) == places
}

test "graduations are used unless two different values share one" {
  expect precision_for([], :tape, 500) == :graduation
  expect precision_for([Fraction(1, 3), Fraction(2, 6)], :tape, 500) == :graduation
  expect precision_for([Fraction(249), Fraction(250)], :tape, 500) == :graduation
  expect precision_for([Fraction(250), Fraction(749)], :tape, 500) == :places(3)
}

test "the places that stand in for a graduation are no coarser than it is" {
  expect precision_for([Fraction(9), Fraction(13)], :tape, 9) == :places(3)
  expect precision_for([Fraction(7, 2), Fraction(5)], :tape, 7) == :places(4)
}
