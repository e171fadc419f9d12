// Lemmas for the proof that only the starts of ranges need be tried for a value in common.
part of fraction

// Of the ranges that hold `value`, the one that starts highest.
spec fn highest_start(choices: [List<Interval>], count: Int, value: Fraction) -> Fraction {
  require 1 <= count <= choices.size, all_cover(choices, value)
  claim any ranges in choices {
    any range in ranges { range.low == result }
  }

  claim result.is_at_most(value)
  claim every index in 0..count {
    any range in choices[index] { range.has(value) and range.low.is_at_most(result) }
  }

  decreases count

  holder = choices[count - 1].first_where(range => range.has(value)) else return value
  start = holder.low
  if count == 1 { return start }
  before = highest_start(choices, count - 1, value)
  if before.is_at_most(start) { start } else { before }
}

proof fn a_start_is_shared(choices: [List<Interval>], value: Fraction) {
  require choices.size > 0, all_cover(choices, value)
  claim any ranges in choices {
    any range in ranges { all_cover(choices, range.low) }
  }

  spec start = highest_start(choices, choices.size, value)
  prove all_cover(choices, start)
}
