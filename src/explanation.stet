// Words the reason why a stair has no layout.
import unicode
import ./conflicts { Conflict, Misfit }
import ./fraction { Fraction, Interval, Positive }
import ./near_misses { Broken }
import ./rise_ranges { comfortable_rises }
import ./rounding { Precision, Style }
import ./search
import ./stairs { Stair }

// A piece of a message. Its rises are kept as numbers until the whole message is known, since they
// all share one precision, which has to tell every two of them apart.
type Piece =
  | words(Text)
  | rises(Interval)   // Both ends are rounded.
  | limits(Interval)  // An end that the builder typed is quoted exactly.

pub fn explain(stair: Stair, conflict: Conflict, style: Style) -> Text {
  match conflict {
    :limits => "no layout works: no rise and going within your limits make up the stride."
    :misfits(misfits) => {
      var pieces: List<Piece> = [:words("no layout works.\n")]
      for misfit in misfits { explain_misfit(stair, misfit, edit pieces) }
      show_pieces(stair, pieces, style)
    }
    :disagreement(flights) => explain_disagreement(stair, flights, style)
  }
}

fn show_pieces(stair: Stair, pieces: [Piece], style: Style) -> Text {
  precision = telling_apart(stair, pieces.filter_map(range_in), style)
  var text = ""
  for piece in pieces {
    match piece {
      :words(words) => text.add(words)
      :rises(range) => text.add(rounding.show_interval(stair.ruler, range, precision))
      :limits(range) =>
        text.add(rounding.show_range(range, end => show_limit(stair, end, precision)))
    }
  }

  text
}

fn range_in(piece: Piece) -> Interval? {
  match piece {
    :words(_) => none
    :rises(range) | :limits(range) => range
  }
}

// The precision at which no two different ends of these ranges look the same.
fn telling_apart(stair: Stair, ranges: [Interval], style: Style) -> Precision {
  rises = ranges.flat_map(range => [range.low, range.high])
  rounding.precision_for(rises, style, stair.ruler.graduation)
}

fn show_limit(stair: Stair, end: Fraction, precision: Precision) -> Text {
  typed = as_typed(stair, end) else return rounding.show_fraction(stair.ruler, end, precision)
  stair.ruler.show(typed)
}

// The number on the `rise` line that this end of the comfortable rises equals. If there's none, the
// end was worked out from the stride.
fn as_typed(stair: Stair, end: Fraction) -> Int? {
  for typed in [stair.limits.rise.least, stair.limits.rise.most] {
    if end.numerator == typed * end.denominator { return typed }
  }

  none
}

fn explain_misfit(stair: Stair, misfit: Misfit, edit pieces: List<Piece>) {
  flight = stair.flights[misfit.flight]
  ruler = stair.ruler
  pieces.push(:words("\nFlight '{flight.name}' "))
  reason: Text = match misfit.reason {
    :no_climb => "has nothing to climb once the finishes are laid."
    :between_counts(too_many) => {
      explain_no_count(stair, misfit.flight, too_many, edit pieces)
      return
    }
    :count_not_allowed(fewest, most) => {
      allowed = stair.limits.steps
      "needs {count_range(fewest, most)}, but you allow {count_range(allowed.least, allowed.most)}."
    }
    :too_long(steps, least_length) => {
      // This is rounded up, so that a flight which is given this length does fit.
      enough = least_length.round_up(ruler.graduation)
      "needs a length of {ruler.show(enough)} for {steps} steps, but has {ruler.show(flight.length)}."
    }
  }

  pieces.push(:words(reason))
}

fn explain_no_count(stair: Stair, flight: Size, too_many: Positive, edit pieces: List<Piece>) {
  comfortable = comfortable_rises(stair.limits)
  is_narrowed = as_typed(stair, comfortable.low) != stair.limits.rise.least
    or as_typed(stair, comfortable.high) != stair.limits.rise.most
  ending = if is_narrowed { ", which is all that your stride and going leave." } else { "." }
  pieces.push(:words("has no whole count of steps with a rise of "))
  pieces.push(:limits(comfortable))
  pieces.push(:words(ending))
  for miss in near_misses.find(stair, flight, too_many) {
    pieces.push(:words("\n  {miss.count.with_noun("step", "steps")}: "))
    pieces.push(:rises(miss.rises))
    if is_narrowed {
      pieces.push(:words(", too {miss.side.name} for {limit_names(miss.broken)}"))
    }
  }
}

table limit_names(broken: Broken) -> Str {
  :rise   => "the rise"
  :stride => "the stride"
  :both   => "the rise and the stride"
}

fn count_range(fewest: Int, most: Int) -> Text {
  if fewest == most { most.with_noun("step", "steps") } else { "{fewest} to {most} steps" }
}

fn explain_disagreement(stair: Stair, flights: [Int], style: Style) -> Text {
  separate = flights.map(flight => search.plans(stair.section(flight, flight)))
  precision = telling_apart(stair, separate.flat_map(plans => plans.map(plan => plan.rises)), style)
  var rows: List<List<Text>> = [["Flight", "Steps", "Range of rise"]]
  for position, plans in take separate {
    for index, plan in plans {
      name = if index == 0 { stair.flights[flights[position]].name } else { "" }
      rows.push([
        name,
        "{plan.steps_in(0)}",
        rounding.show_interval(stair.ruler, plan.rises, precision),
      ])
    }
  }

  names = flights.map(flight => "'{stair.flights[flight].name}'")
  last = names.size - 1
  verdict = if conflicts.agree_apart(stair, flights) {
    "Where their rises match, they need different packing on a landing that they share."
  } else {
    "They have no rise in common."
  }

  """
    no layout works: flights {names[..last].join(", ")} and {names[last]} disagree.

    On its own, each could have:

    {unicode.format_table(rows, [:left, :right])}
    {verdict}
    """
}
