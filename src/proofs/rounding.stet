// A lemma for the proof that rises which are rounded to graduations keep their order.
part of rounding

proof fn nearest_keeps_order(a: Fraction, b: Fraction, graduation: Positive, low: Int, high: Int) {
  require a.is_at_most(b)
  require is_nearest(low, graduation, a.numerator, a.denominator)
  require is_nearest(high, graduation, b.numerator, b.denominator)
  claim low <= high

  prove (2 * low - graduation) * a.denominator * b.denominator <= 2 * a.numerator * b.denominator
  prove 2 * b.numerator * a.denominator < (2 * high + graduation) * a.denominator * b.denominator
}
