// Words the workable layouts, and the marking table for one of them.
import unicode
import ./layouts { Layout }
import ./lengths
import ./marks
import ./rounding { Precision }
import ./stairs { Stair }

// Lists no more than `max_rows` of the layouts.
pub fn summary(stair: Stair, workable: [Layout], max_rows: Size, precision: Precision) -> Text {
  var rows: List<List<Text>> = [
    ["Layout", "Steps", "Rise", "Going", "Thickest packing", "Range of rise"],
  ]
  for index, layout in workable.first_items(max_rows) {
    thickest = layout.packing.max() else panic("a stair has levels")
    rows.push([
      "{index + 1}",
      step_counts(stair, layout),
      show(stair, layout, layout.rise, precision),
      show(stair, layout, layout.going, precision),
      show(stair, layout, thickest, precision),
      rounding.show_interval(stair.ruler, layout.plan.rises, precision),
    ])
  }

  heading = "{workable.size.with_noun("workable layout", "workable layouts")}, in {stair.ruler.unit.name} (~ means rounded)"
  listing = unicode.format_table(rows, [:left, :left, :right, :right, :right])
  left_out = workable.size - max_rows
  footer = if left_out > 0 { "and {left_out.with_commas()} more, which --list shows\n" } else { "" }
  "{heading}\n\n{listing}{footer}"
}

// The steps in each flight, as in 8 + 7.
pub fn step_counts(stair: Stair, layout: Layout) -> Text {
  List.filled_by(stair.flights.size, flight => "{layout.plan.steps_in(flight)}").join(" + ")
}

pub fn details(stair: Stair, layout: Layout, number: Int, precision: Precision) -> Text {
  unit = stair.ruler.unit.symbol
  steps = layout.plan.steps_to[stair.flights.size].with_noun("step", "steps")
  rise = lengths.mixed_number(layout.in_ticks(layout.rise))
  going = show(stair, layout, layout.going, precision)
  stride = show(stair, layout, 2 * layout.rise + layout.going, precision)
  """
    Layout {number}: {steps} of exactly {rise} {unit}, going {going}, stride {stride}

    {level_table(stair, layout, precision)}
    {flight_table(stair, layout, precision)}
    Marks, to the nearest {stair.ruler.show(stair.ruler.graduation)} {unit}. Heights are from the baseline.

    {mark_table(stair, layout)}
    """
}

fn level_table(stair: Stair, layout: Layout, precision: Precision) -> Text {
  var rows: List<List<Text>> = [["Level", "Height", "Packing", "Finish", "Finished"]]
  for index, level in stair.levels {
    rows.push([
      level.name,
      stair.ruler.show(level.height),
      show(stair, layout, layout.packing[index], precision),
      stair.ruler.show(level.finish),
      show(stair, layout, layout.finished_height(stair, index), precision),
    ])
  }

  unicode.format_table(rows, [:left, :right, :right, :right, :right])
}

fn flight_table(stair: Stair, layout: Layout, precision: Precision) -> Text {
  var rows: List<List<Text>> = [["Flight", "Steps", "Length", "Available"]]
  for index, flight in stair.flights {
    steps = layout.plan.steps_in(index)
    length = show(stair, layout, (steps - 1) * layout.going, precision)
    rows.push([flight.name, "{steps}", length, stair.ruler.show(flight.length)])
  }

  unicode.format_table(rows, [:left, :right, :right, :right])
}

fn mark_table(stair: Stair, layout: Layout) -> Text {
  var rows: List<List<Text>> = [["Flight", "Step", "Structure", "Finished", "Along"]]
  for index, flight in stair.flights {
    flight_marks = marks.for_flight(stair, layout, index)
    for position, mark in flight_marks {
      rows.push([
        if position == 0 { flight.name } else { "" },
        "{mark.step}",
        stair.ruler.show(mark.structure),
        stair.ruler.show(mark.finished),
        stair.ruler.show(mark.along),
        if position == flight_marks.size - 1 { stair.levels[index + 1].name } else { "" },
      ])
    }
  }

  unicode.format_table(rows, [:left, :right, :right, :right, :right])
}

fn show(stair: Stair, layout: Layout, parts: Int, precision: Precision) -> Text {
  rounding.show_fraction(stair.ruler, layout.in_ticks(parts), precision)
}
