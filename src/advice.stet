// Words the remedies for a stair that has no layout.
import ./changes { Amounts, Change }
import ./layouts
import ./report
import ./stairs { Stair }

pub fn advise(stair: Stair, remedies: [Amounts]) -> Text {
  if remedies.is_empty() { return "No remedy found.\n" }

  var text = "Any one of these would give a layout:\n"
  for index, remedy in remedies {
    mended = changes.apply(stair, remedy)
    steps = report.step_counts(mended, first_layout(mended))
    actions =
      remedy.map((change, _) => action(stair, change, changes.in_ticks(stair, remedy, change)))
    text.add("\n{index + 1}. {actions.join(", ")}; steps {steps}\n")

    // No remedy makes two changes to one line.
    for change, _ in remedy { text.add("  {new_line(mended, change)}\n") }
  }

  text
}

fn first_layout(mended: Stair) -> layouts.Layout {
  layouts.solve(mended).first() else panic("a remedy gives a layout")
}

fn action(stair: Stair, change: Change, ticks: Int) -> Text {
  amount = stair.ruler.show(ticks)
  match change {
    :pack(level) => "pack {landing(stair, level)} {amount} more"
    :cut(level) => "cut {landing(stair, level)} by {amount}"
    :lengthen(flight) => "lengthen '{stair.flights[flight].name}' by {amount}"
    :lower(limit) | :raise(limit) => "widen {limit.name} by {amount}"
  }
}

// Levels may share a name, but no two flights do.
fn landing(stair: Stair, level: Int) -> Text {
  name = stair.levels[level].name
  is_shared = stair.levels.count(other => other.name == name) > 1
  if is_shared { "'{name}' above '{stair.flights[level - 1].name}'" } else { "'{name}'" }
}

// The line of the mended stair's file that the change is in. It's exact even with --tape, since it
// has to work as it's printed.
fn new_line(mended: Stair, change: Change) -> Text {
  ruler = mended.ruler
  match change {
    :pack(index) | :cut(index) => {
      level = mended.levels[index]
      "level {level.name}: height {ruler.show(level.height)}, pack {ruler.show(level.max_packing)}, finish {ruler.show(level.finish)}"
    }
    :lengthen(index) => {
      flight = mended.flights[index]
      "flight {flight.name}: length {ruler.show(flight.length)}, finish {ruler.show(flight.finish)}"
    }
    :lower(limit) | :raise(limit) => {
      wider =
        changes.bounds(mended.limits, limit) else panic("only a limit that's given is widened")
      "{limit.name} {ruler.show(wider.least)} to {ruler.show(wider.most)}"
    }
  }
}
