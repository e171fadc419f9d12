// Types a stair out as a file, in any of the ways that README.md allows.
import random { Rng }
import ./stairs { Bounds, Stair }

pub fn file(stair: Stair, edit rng: Rng) -> Text {
  var lines = List<Text>()
  for index, level in stair.levels {
    extras = [("pack", level.max_packing), ("finish", level.finish)]
    lines.push(entry("level", level.name, ("height", level.height), extras, edit rng))
    if stair.flights.get(index) is some(flight) {
      finish = [("finish", Int(flight.finish))]
      lines.push(entry("flight", flight.name, ("length", flight.length), finish, edit rng))
    }
  }

  for line in settings(stair, edit rng) + ["", "# stride 1 to 2"] {
    lines.insert(rng.below(lines.size + 1), line)
  }

  var text = ""
  for line in lines {
    text.add(pick(["", "", "  "], edit rng))
    text.add(line.replace(" ", pick([" ", " ", "  ", "\t"], edit rng)))
    text.add(pick(["\n", "\n", " \r\n", "# was: 3, pack 9\n"], edit rng))
  }

  text
}

fn settings(stair: Stair, edit rng: Rng) -> List<Text> {
  limits = stair.limits
  var lines: List<Text> = [
    "rise {bounds(limits.rise, edit rng)}",
    "going {bounds(limits.going, edit rng)}",
  ]
  if limits.stride is some(stride) { lines.push("stride {bounds(stride, edit rng)}") }
  if limits.steps != Bounds { least: 1, most: Int.max_value() } {
    lines.push("steps {limits.steps.least} to {limits.steps.most}")
  }

  is_metric = stair.ruler.unit is :millimetres
  if not is_metric { lines.push("units in") } else if rng.chance(0.5) { lines.push("units mm") }
  if stair.ruler.graduation != (if is_metric { 8000 } else { 500 }) or rng.chance(0.5) {
    lines.push("marks {number(stair.ruler.graduation, edit rng)}")
  }

  lines
}

fn entry(
  keyword: Str,
  name: Str,
  required: (Str, Int),
  extras: [(Str, Int)],
  edit rng: Rng,
) -> Text {
  var fields: List<Text> = ["{required.0} {number(required.1, edit rng)}"]
  for (key, ticks) in extras {
    if ticks != 0 or rng.chance(0.5) { fields.push("{key} {number(ticks, edit rng)}") }
  }

  rng.shuffle(edit fields)
  "{keyword} {name}{pick([": ", ":", " : "], edit rng)}{fields.join(pick([", ", ",", " , "], edit rng))}"
}

fn bounds(limit: Bounds, edit rng: Rng) -> Text {
  "{number(limit.least, edit rng)} to {number(limit.most, edit rng)}"
}

// Writes a decimal or a fraction, which needn't be in its shortest form.
pub fn number(ticks: Int, edit rng: Rng) -> Text {
  sign = if ticks < 0 { "-" } else { "" }
  whole = ticks.abs() / 8000
  part = ticks.abs() % 8000
  if part == 0 and rng.chance(0.7) { return "{sign}{whole.zero_pad(rng.below(4))}" }

  leading = if whole == 0 and rng.chance(0.5) { "" } else { "{whole}" }
  if rng.chance(0.5) {
    var places = (part * 125).zero_pad(6) + "00"
    while places.size > 1 and places.ends_with("0") and rng.chance(0.9) { _ = places.pop() }
    return "{sign}{leading}.{places}"
  }

  common = part.gcd(8000)
  times = rng.between(1, 3)
  sign + "{leading} {part / common * times}/{8000 / common * times}".trim()
}

fn pick(choices: [Str], edit rng: Rng) -> Text { choices[rng.below(choices.size)] }
