// Reads a number as a person would, a character at a time. It shares no code with the real reader.

// `above / below` ticks.
pub data Exact { above: i128, below: i128 }

// Returns none if the number falls between two ticks.
pub fn Exact.ticks(self) -> Int? {
  if @above % @below == 0 { Int.of(@above / @below) } else { none }
}

// Reads 180, -12.5, .5, 3/4 or 7 1/4.
pub fn read(text: Str) -> Exact? {
  sign = if text.starts_with("-") { -1 } else { 1 }
  var shape = "", numbers = List<i128>(), last_power: i128 = 1
  for byte in text.bytes[(1 - sign) / 2..] {
    if byte.to_digit(10) is some(digit) {
      if not shape.ends_with("9") {
        shape.add("9")
        numbers.push(0)
        last_power = 1
      }

      numbers[numbers.size - 1] = numbers[numbers.size - 1] * 10 + digit
      last_power *= 10
    } else if not byte.is_space() {
      shape.push_char(Char(byte))
    } else if not shape.ends_with(" ") {
      shape.add(" ")
    }
  }

  (above, below) = match shape.trim() {
    "9" => (numbers[0], i128(1))
    ".9" => (numbers[0], last_power)
    "9.9" => (numbers[0] * last_power + numbers[1], last_power)
    "9/9" if numbers[0] < numbers[1] => (numbers[0], numbers[1])
    "9 9/9" if numbers[1] < numbers[2] => (numbers[0] * numbers[2] + numbers[1], numbers[2])
    else => return none
  }

  Exact { above: above * sign * 8000, below }
}

test "the numbers in README.md are read" {
  expect read("180")?.ticks() == 1_440_000
  expect read("-12.5")?.ticks() == -100_000
  expect read("7 1/4")?.ticks() == 58_000
  expect read("1/3") == Exact { above: 8000, below: 3 }
}
