// Works out what to print for a stair, within a limit on memory.
import tasks
import ./advice
import ./conflicts
import ./explanation
import ./fraction { Positive }
import ./layouts
import ./remedies
import ./report
import ./rounding { Style }
import ./stairs { Stair }

// What the builder asked to see.
pub data Request {
  layout: Positive,  // the one to mark out
  max_rows: Size,    // how many layouts to list
  style: Style,
}

// The ways that a run can fail. Each one holds the message for the user.
pub type Failure = no_layout(Text) | bad_input(Text) | unfinished(Text)

pub fn answer(stair: Stair, request: Request) -> Text {
  // The search could use up its memory before it reached a flight that can never be built.
  workable = if conflicts.any_fails_alone(stair) { [] } else { layouts.solve(stair) }
  if workable.is_empty() {
    fail Failure.no_layout(explanation.explain(stair, conflicts.diagnose(stair), request.style))
  }

  chosen = workable.get(request.layout - 1)
    else fail Failure.bad_input("there's no layout {request.layout}: the last is {workable.size}")
  precision = request.style.usual_precision
  summary = report.summary(stair, workable, request.max_rows, precision)
  "{summary}\n{report.details(stair, chosen, request.layout, precision)}"
}

pub fn answer_within(memory: Size, stair: Stair, request: Request) -> Text {
  within_memory(memory, () => answer(stair, request)) else fail Failure.unfinished(
    "there are too many counts of steps to try: allow less packing, or narrow the rise"
  )
}

pub fn advice_within(memory: Size, stair: Stair) -> Text {
  within_memory(memory, () => advice.advise(stair, remedies.find(stair)))
    else fail Failure.unfinished(
      "the search for remedies couldn't finish: there are too many counts of steps to try"
    )
}

// Each landing that may be packed by more than a step multiplies the counts to try, so a short file
// could otherwise take all of the machine's memory. Returns none if the work needs more.
fn within_memory(memory: Size, work: concurrent fn() -> Text fails Failure) -> Text? {
  tasks.isolated(limits: tasks.Limits { memory }, work) catch tasks.StopReport(stop) {
    if stop.reason is not :memory { panic("the search was stopped: {stop}") }
    return none
  }
}
