// Words the reason why a stair has no layout.
import unicode
import ./conflicts { Conflict, Misfit }
import ./fraction { Positive }
import ./search
import ./stairs { Stair }

pub fn explain(stair: Stair, conflict: Conflict) -> Text {
  match conflict {
    :limits => "no layout works: no rise and going within your limits make up the stride."
    :misfits(misfits) => {
      reasons = misfits.map(misfit => explain_misfit(stair, misfit))
      "no layout works.\n\n{reasons.join("\n")}"
    }
    :disagreement(flights) => explain_disagreement(stair, flights)
  }
}

fn explain_misfit(stair: Stair, misfit: Misfit) -> Text {
  flight = stair.flights[misfit.flight]
  ruler = stair.ruler
  reason: Text = match misfit.reason {
    :no_climb => "has nothing to climb once the finishes are laid."
    :between_counts(too_many) => {
      var text = "has no whole count of steps with a rise of {ruler.show_interval(search.comfortable_rises(stair.limits))}."
      for count in max(too_many - 1, 1)..=too_many {
        text.add("\n  {near_miss(stair, misfit.flight, count)}")
      }

      text
    }
    :count_not_allowed(fewest, most) => {
      allowed = stair.limits.steps
      "needs {count_range(fewest, most)}, but you allow {count_range(allowed.least, allowed.most)}."
    }
    :too_long(steps, least_length) => {
      // This is rounded up, so that a flight which is given this length does fit.
      enough = least_length.round_up(ruler.graduation)
      "needs a length of {ruler.show(enough)} for {steps} steps, but has {ruler.show(flight.length)}."
    }
  }

  "Flight '{flight.name}' {reason}"
}

fn near_miss(stair: Stair, flight: Size, count: Positive) -> Text {
  rises = search.rises_between(stair.levels[flight], stair.levels[flight + 1], count)
  "{count.with_noun("step", "steps")}: {stair.ruler.show_interval(rises)}"
}

fn count_range(fewest: Int, most: Int) -> Text {
  if fewest == most { most.with_noun("step", "steps") } else { "{fewest} to {most} steps" }
}

fn explain_disagreement(stair: Stair, flights: [Int]) -> Text {
  separate = flights.map(flight => stair.section(flight, flight))
  var rows: List<List<Text>> = [["Flight", "Steps", "Range of rise"]]
  for alone in separate {
    for index, plan in search.plans(alone) {
      name = if index == 0 { alone.flights[0].name } else { "" }
      rows.push([name, "{plan.steps_in(0)}", stair.ruler.show_interval(plan.rises)])
    }
  }

  names = flights.map(flight => "'{stair.flights[flight].name}'")
  last = names.size - 1
  verdict = if conflicts.agree_apart(stair, flights) {
    "Where their rises match, they need different packing on a landing that they share."
  } else {
    "They have no rise in common."
  }

  """
    no layout works: flights {names[..last].join(", ")} and {names[last]} disagree.

    On its own, each could have:

    {unicode.format_table(rows, [:left, :right])}
    {verdict}
    """
}
