// Words the reason why a stair has no layout.
import unicode
import ./conflicts { Conflict, Misfit }
import ./fraction { Fraction, Interval, Positive }
import ./lengths
import ./near_misses { Broken }
import ./rise_ranges { comfortable_rises, typed_rises }
import ./rounding { Precision }
import ./search
import ./stairs { Stair }

pub fn explain(stair: Stair, conflict: Conflict, asked: Precision) -> Text {
  match conflict {
    :limits => "no layout works: no rise and going within your limits make up the stride."
    :misfits(misfits) => {
      ranges = misfits.flat_map(misfit => ranges_shown(stair, misfit))
      precision = precision_for(stair, ranges, asked)
      reasons = misfits.map(misfit => explain_misfit(stair, misfit, precision))
      "no layout works.\n\n{reasons.join("\n")}"
    }
    :disagreement(flights) => explain_disagreement(stair, flights, asked)
  }
}

// One precision serves a whole message, so this needs every range of rise that's in it.
fn precision_for(stair: Stair, ranges: [Interval], asked: Precision) -> Precision {
  rises = ranges.flat_map(range => [range.low, range.high])
  rounding.precision_for(rises, asked, stair.ruler.graduation)
}

// The ranges of rise that `explain_misfit` prints.
fn ranges_shown(stair: Stair, misfit: Misfit) -> List<Interval> {
  :between_counts(too_many) = misfit.reason else return []
  near_misses.find(stair, misfit.flight, too_many).map(miss => miss.rises)
    + [comfortable_rises(stair.limits)]
}

fn explain_misfit(stair: Stair, misfit: Misfit, precision: Precision) -> Text {
  flight = stair.flights[misfit.flight]
  ruler = stair.ruler
  reason: Text = match misfit.reason {
    :no_climb => "has nothing to climb once the finishes are laid."
    :between_counts(too_many) => explain_no_count(stair, misfit.flight, too_many, precision)
    :count_not_allowed(fewest, most) => {
      allowed = stair.limits.steps
      "needs {count_range(fewest, most)}, but you allow {count_range(allowed.least, allowed.most)}."
    }
    :too_long(steps, least_length) => {
      // This is rounded up, so that a flight which is given this length does fit.
      enough = least_length.round_up(ruler.graduation)
      "needs a length of {ruler.show(enough)} for {steps} steps, but has {ruler.show(flight.length)}."
    }
  }

  "Flight '{flight.name}' {reason}"
}

fn explain_no_count(stair: Stair, flight: Size, too_many: Positive, precision: Precision) -> Text {
  typed = typed_rises(stair.limits)
  comfortable = comfortable_rises(stair.limits)
  is_narrowed = not (comfortable.has(typed.low) and comfortable.has(typed.high))
  allowed = lengths.show_range(comfortable, end => show_limit(stair, end, precision))
  var text = "has no whole count of steps with a rise of {allowed}"
  text.add(if is_narrowed { ", which is all that your stride and going leave." } else { "." })
  for miss in near_misses.find(stair, flight, too_many) {
    steps = miss.count.with_noun("step", "steps")
    text.add("\n  {steps}: {stair.ruler.show_interval(miss.rises, precision)}")
    if is_narrowed {
      text.add(", too {miss.side.name} for {limit_names(miss.broken)}")
    }
  }

  text
}

// A limit that the builder typed is never rounded, but one that's worked out from the stride is.
fn show_limit(stair: Stair, limit: Fraction, precision: Precision) -> Text {
  for typed in [stair.limits.rise.least, stair.limits.rise.most] {
    if limit.numerator == typed * limit.denominator { return stair.ruler.show(typed) }
  }

  stair.ruler.show_fraction(limit, precision)
}

table limit_names(broken: Broken) -> Str {
  :rise   => "the rise"
  :stride => "the stride"
  :both   => "the rise and the stride"
}

fn count_range(fewest: Int, most: Int) -> Text {
  if fewest == most { most.with_noun("step", "steps") } else { "{fewest} to {most} steps" }
}

fn explain_disagreement(stair: Stair, flights: [Int], asked: Precision) -> Text {
  separate = flights.map(flight => search.plans(stair.section(flight, flight)))
  precision = precision_for(stair, separate.flat_map(plans => plans.map(plan => plan.rises)), asked)
  var rows: List<List<Text>> = [["Flight", "Steps", "Range of rise"]]
  for position, plans in take separate {
    for index, plan in plans {
      name = if index == 0 { stair.flights[flights[position]].name } else { "" }
      rows.push([name, "{plan.steps_in(0)}", stair.ruler.show_interval(plan.rises, precision)])
    }
  }

  names = flights.map(flight => "'{stair.flights[flight].name}'")
  last = names.size - 1
  verdict = if conflicts.agree_apart(stair, flights) {
    "Where their rises match, they need different packing on a landing that they share."
  } else {
    "They have no rise in common."
  }

  """
    no layout works: flights {names[..last].join(", ")} and {names[last]} disagree.

    On its own, each could have:

    {unicode.format_table(rows, [:left, :right])}
    {verdict}
    """
}
