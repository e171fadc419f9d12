import random
import ./numerals
import ./typist

test "whole numbers, decimals and fractions are read exactly" {
  expect parse("180") == 1_440_000
  expect parse("-12.5") == -100_000
  expect parse(".001") == 8
  expect parse(each("7 1/4", "7.25", "7.25000000000000000000000")) == 58_000
  expect parse("-7 1/4") == -58_000
  expect parse(each("1/64", "0.015625")) == 125
  expect parse("1000000") == 8_000_000_000
}

test "what isn't a number is refused" {
  text = each(
    "",
    "-",
    ".",
    "1.",
    "--1",
    "+1",
    "1e3",
    "1 385",
    "1/0",
    "1/",
    "7-1/4",
    "1.5 1/2",
    "1.2.3",
    "1.é",
    "9mm",
  )
  expect parse(text) fails :malformed
}

test "a fraction that has lost its space is refused" {
  expect parse(each("71/4", "29/4", "1 31/2")) fails :malformed
}

test "a number is refused rather than rounded" {
  expect parse(each("1/3", "0.0001", "1/128", "1.0000001")) fails :too_fine
}

test "a huge number is refused" {
  expect parse(
    each("1000000.001", "-1000001", "9223372036854775807", "99999999999999999999")
  ) fails :too_large
}

test "lengths are printed as the ruler shows them" {
  metric = Ruler { unit: :millimetres, graduation: 8000 }
  expect metric.show(800_000) == "100" and metric.show(-4000) == "-0.5" and metric.show(0) == "0"
  expect mixed_number(Fraction(8_000_000, 6)) == "166 2/3"

  sixteenths = Ruler { unit: :inches, graduation: 500 }
  expect sixteenths.show(58_000) == "7 1/4" and sixteenths.show(-500) == "-1/16"
  expect sixteenths.show(56_800) == "7.1"
  expect Ruler { unit: :inches, graduation: 800 }.show(60_000) == "7.5"
}

test "a printed length reads back the same" (ticks: Height, unit: Unit, in_sixty_fourths: Bool) {
  ruler = Ruler { unit, graduation: unit.usual_graduation }
  length = if in_sixty_fourths { ticks / 125 * 125 } else { ticks }
  expect parse(ruler.show(length)) == length
}

fn check_reading(text: Str) {
  meant = numerals.read(text)?.ticks()
  ticks = parse(text) catch _ {
    expect meant is none or (meant is some(huge) and huge.abs() > 1_000_000 * 8000)
    return
  }

  expect meant == ticks
}

test "every short text is read as a person would read it, or refused" {
  var texts: List<Text> = [""]
  for _ in 0..6 {
    texts = texts.flat_map(start => List.filled_by(7, index => "{start}{Char("018./- "[index])}"))
    for text in texts { check_reading(text) }
  }
}

test "a length is read exactly however it's typed, even with a slip of one key" (
  ticks: Height,
  seed: u64,
) {
  var rng = random.new(seed)
  typed = typist.number(ticks, edit rng)
  expect parse(typed) == ticks
  for at in 0..=typed.size {
    for key in "0159./-+,e ".chars {
      check_reading("{typed[..at]}{key}{typed[at..]}")
      if at < typed.size { check_reading("{typed[..at]}{key}{typed[at + 1..]}") }
    }
  }
}
