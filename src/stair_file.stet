// Reads the file that describes a stair. README.md has the format.
import printf
import ./lengths { Height, Length, PositiveLength, Ruler, Unit }
import ./stairs { Bounds, Flight, Level, Limits, Stair }

// There's no line number if the mistake is in the file as a whole.
pub data Mistake { message: Text, line_number: Int? = none }

pub fn Mistake.new(message: Str) -> Mistake { Mistake { message } }

pub fn Mistake.describe(self) -> Text {
  if @line_number is some(number) { "line {number}: {@message}" } else { @message }
}

pub fn parse(text: Str) -> Stair {
  var draft = Draft {}
  for index, line in text.lines() {
    draft.add_line(without_comment(line)) catch mistake {
      fail Mistake { message: mistake.message, line_number: index + 1 }
    }
  }

  draft.to_stair()
}

// Some editors end a line at these and some don't, so there's no telling where a comment stops.
const unusual_breaks: [Str] = ["\r", "\u{b}", "\u{c}", "\u{85}", "\u{2028}", "\u{2029}"]

fn without_comment(line: Str) -> Str {
  if unusual_breaks.any(line_break => line.trim().contains(line_break)) {
    fail Mistake("this has an unusual line break in it: replace that with an ordinary one")
  }

  line.cut('#').0.trim()
}

// What the lines so far have said.
type Draft {
  unit: Unit? = none,
  graduation: PositiveLength? = none,
  rise: Bounds? = none,
  going: Bounds? = none,
  stride: Bounds? = none,
  steps: Bounds? = none,
  levels: List<Level> = [],
  flights: List<Flight> = [],
}

fn Draft.add_line(edit self, line: Str) {
  keyword = line.words().first() else return
  rest = line.trim_prefix(keyword).trim()
  match keyword {
    "units" => set_once(edit @unit, keyword, parse_unit(rest))
    "marks" => set_once(edit @graduation, keyword, parse_positive(keyword, rest))
    "rise" => set_once(edit @rise, keyword, parse_rise(rest))
    "going" => set_once(edit @going, keyword, parse_lengths(keyword, rest))
    "stride" => set_once(edit @stride, keyword, parse_lengths(keyword, rest))
    "steps" => set_once(edit @steps, keyword, parse_bounds(keyword, rest, parse_count))
    "level" => @add_level(parse_level(rest))
    "flight" => @add_flight(parse_flight(rest))
    else => fail Mistake(
      "expected units, marks, rise, going, stride, steps, level or flight, but found '{keyword}'"
    )
  }
}

fn Draft.add_level(edit self, take level: Level) {
  if @levels.size > @flights.size { fail Mistake("two levels need a flight between them") }
  if @levels.last() is some(below) and level.height <= below.height {
    fail Mistake("'{level.name}' isn't above '{below.name}': measure each height from the baseline")
  }

  @levels.push(level)
}

fn Draft.add_flight(edit self, take flight: Flight) {
  if @levels.size == @flights.size { fail Mistake("a flight needs a level to start from") }
  if @flights.any(other => other.name == flight.name) {
    fail Mistake("there's already a flight called '{flight.name}'")
  }

  @flights.push(flight)
}

// The order of these refusals is a rule. A finish that's too thick is reported only if the file is
// otherwise sound, and a graduation that's too coarse comes last of all.
fn Draft.to_stair(self) -> Stair {
  rise = @rise else fail Mistake("the step height needs limits, as in 'rise 150 to 190'")
  going = @going else fail Mistake("the going needs limits, as in 'going 230 to 300'")
  top_flight = @flights.last() else fail Mistake("a stair needs at least one flight")
  if @levels.size == @flights.size { fail Mistake("'{top_flight.name}' needs a level to end at") }

  unit = @unit else Unit.millimetres
  ruler = Ruler { unit, graduation: @graduation else unit.usual_graduation }
  if @flights.first_where(flight => flight.finish > rise.least) is some(thick) {
    fail Mistake(
      "flight '{thick.name}' has a finish of {ruler.show(thick.finish)}, which is thicker than the lowest rise, {ruler.show(rise.least)}"
    )
  }

  if 10 * ruler.graduation > rise.most {
    fail Mistake(
      "a graduation of {ruler.show(ruler.graduation)} {unit.symbol} is too coarse, since it's more than a tenth of the highest rise, {ruler.show(rise.most)} {unit.symbol}: check 'marks' and 'units'"
    )
  }

  steps = @steps else Bounds { least: 1, most: Int.max_value() }
  Stair {
    ruler,
    limits: Limits { rise, going, stride: @stride, steps },
    levels: @levels,
    flights: @flights,
  }
}

fn set_once<T: Plain>(edit slot: T?, keyword: Str, take value: T) {
  if slot is not none { fail Mistake("'{keyword}' is given twice") }
  slot = value
}

fn parse_level(text: Str) -> Level {
  entry = parse_entry(text, ["height", "pack", "finish"])
  Level {
    name: entry.name,
    height: parse_number("height", entry.required("height")),
    max_packing: parse_length("pack", entry.values.get("pack") else "0"),
    finish: parse_length("finish", entry.values.get("finish") else "0"),
  }
}

fn parse_flight(text: Str) -> Flight {
  entry = parse_entry(text, ["length", "finish"])
  Flight {
    name: entry.name,
    length: parse_length("length", entry.required("length")),
    finish: parse_length("finish", entry.values.get("finish") else "0"),
  }
}

// The parts of `NAME: KEY VALUE, KEY VALUE`.
type Entry { name: Text, values: Map<Text, Text> }

fn Entry.required(self, key: Str) -> Text {
  @values.get(key) else fail Mistake("'{@name}' needs a {key}")
}

fn parse_entry(text: Str, keys: [Str]) -> Entry {
  (name, some(fields)) = text.cut(':') else fail Mistake("expected a name and then a colon")
  if name.is_blank() { fail Mistake("expected a name before the colon") }

  var values = Map<Text, Text>()
  for field in fields.split(',') {
    key = field.words().first() else continue
    if not keys.has(key) {
      fail Mistake("expected {keys.join(" or ")}, but found '{key}'")
    }

    if values.has(key) { fail Mistake("'{key}' is given twice") }
    values[key] = field.trim().trim_prefix(key).trim()
  }

  Entry { name: printf.replace_control_chars(name.words().list().join(" ")), values }
}

fn parse_unit(text: Str) -> Unit {
  Unit.all.first_where(unit => unit.symbol == text) else fail Mistake("the units are mm or in")
}

// The floor of one unit catches a stair typed in metres, and bounds the count of steps.
fn parse_rise(text: Str) -> Bounds {
  rise = parse_lengths("rise", text)
  if rise.least < lengths.ticks_per_unit { fail Mistake("rise has to be at least 1") }
  rise
}

fn parse_lengths(keyword: Str, text: Str) -> Bounds {
  parse_bounds(keyword, text, number => parse_positive(keyword, number))
}

fn parse_bounds(keyword: Str, text: Str, parse_end: fn(Str) -> Int fails Mistake) -> Bounds {
  (first, some(second)) =
    text.cut_text("to") else fail Mistake("expected '{keyword} LEAST to MOST'")
  least = parse_end(first.trim())
  most = parse_end(second.trim())
  if least > most { fail Mistake("the smaller limit comes first") }
  Bounds { least, most }
}

fn parse_count(text: Str) -> Int {
  if text.parse_digits(10) is some(count) and count > 0 { return count }
  fail Mistake("'{text}' isn't a count of steps")
}

fn parse_positive(keyword: Str, text: Str) -> PositiveLength {
  PositiveLength.of(parse_number(keyword, text)) else fail Mistake("{keyword} has to be above 0")
}

fn parse_length(keyword: Str, text: Str) -> Length {
  Length.of(parse_number(keyword, text)) else fail Mistake("{keyword} can't be negative")
}

fn parse_number(keyword: Str, text: Str) -> Height {
  lengths.parse(text) catch error { fail Mistake("{keyword} '{text}' {error.message}") }
}
