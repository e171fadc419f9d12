test "fractions compare by value, even where their products pass 64 bits" {
  expect Fraction(2, 6).is_at_most(Fraction(1, 3)) and Fraction(1, 3).is_at_most(Fraction(2, 6))

  huge = Int.max_value()
  expect not Fraction(huge - 1, huge).is_at_most(Fraction(huge - 2, huge - 1))
}

test "a tie is rounded upward, on both sides of zero" {
  expect Fraction(15).round_to(10) == 20
  expect Fraction(-15).round_to(10) == -10
  expect Fraction(44, 3).round_to(10) == 10
  expect Fraction(-46, 3).round_to(10) == -20
}

test "ranges that only touch still share a value" {
  shared_part = Interval.dividing(0, 1000, 6).intersection(Interval.dividing(1500, 1600, 9))
  expect shared_part.has(Fraction(500, 3))
  expect Interval.dividing(0, 1000, 6).intersection(Interval.dividing(1501, 1600, 9)).is_empty()
}

test "the nearest value is the target itself, or an end" {
  range = Interval.dividing(10, 20, 3)
  expect range.nearest_to(Fraction(1)) == Fraction(10, 3)
  expect range.nearest_to(Fraction(5)) == Fraction(5)
  expect range.nearest_to(Fraction(9)) == Fraction(20, 3)
}

test "merging joins ranges that touch or nest, and keeps the gaps" {
  ranges = [(7, 8), (2, 3), (1, 4), (4, 5)].map(((low, high)) => Interval.dividing(low, high, 1))
  expect merge(ranges) == [Interval.dividing(1, 5, 1), Interval.dividing(7, 8, 1)]
}

test "merging drops a range that's empty" {
  expect merge([Interval.dividing(1, 2, 1), Interval.dividing(4, 3, 1)])
    == [Interval.dividing(1, 2, 1)]
}

test "values are put in order, and equal ones stay as they were" {
  values = [Fraction(2, 4), Fraction(3), Fraction(-1), Fraction(1, 2)]
  expect ascending_order(values) == [2, 0, 3, 1]
}

test "lists of ranges have a value in common only if all of them hold it" {
  low = Interval.dividing(1, 2, 1)
  middle = Interval.dividing(2, 3, 1)
  high = Interval.dividing(3, 4, 1)
  expect have_value_in_common([[low, high], [middle], [high]])
  expect not have_value_in_common([[low], [middle], [high]])
  expect not have_value_in_common([[low], []])
  expect have_value_in_common([])
}
