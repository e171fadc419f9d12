// Towers that have few layouts, though there are millions of ways to start up them.
import tasks
import ./advice
import ./conflicts
import ./layouts
import ./remedies
import ./samples
import ./stairs { Stair }

// A test counts loop passes in place of time, so the limit is steady.
fn quickly<T: Copy + Owned>(work: concurrent fn() -> T) -> T {
  limits = tasks.Limits { memory: 1 << 24, cpu: :total(1s) }
  tasks.isolated(limits: limits, work) catch tasks.StopReport(stop) { panic("{stop}") }
}

fn counts_offered(stair: Stair) -> List<List<Int>> {
  offered = quickly(() => layouts.solve(stair))
  offered.map(layout => List.filled_by(stair.flights.size, flight => layout.plan.steps_in(flight)))
}

// Its landings are each 10 too high, and only its top flight rules out the low rises.
fn tower(packing: Int) -> Stair {
  var entries: List<Text> = ["height 0"]
  for level in 1..20 {
    entries += ["length 5000", "height {level * 1688 + 10}, pack {packing}"]
  }

  entries += ["length 1750", "height 33760"]
  samples.stair("rise 100 to 220; going 250 to 300", entries.map(entry => entry[..]))
}

// The first line of each remedy.
fn remedies_offered(stair: Stair) -> List<Text> {
  text = quickly(() => advice.advise(stair, remedies.find(stair)))
  text.split_text("\n\n")[1..].map(remedy => "{remedy.lines()[0]}")
}

fn each_landing(verb: Str, amount: Str) -> Text {
  List.filled_by(19, index => "{verb} 'L{index + 1}' {amount}").join(", ")
}

test "a tower with loose landings gets its one layout" {
  expect counts_offered(tower(178)) == [[10] + List.filled(18, 9) + [8]]
}

test "a tower gets a remedy that leaves its landings loose" {
  expect remedies_offered(tower(10)) == [
    "1. {each_landing("pack", "168 more")}; steps 10{" + 9".repeat(18)} + 8",
    "2. {each_landing("cut", "by 10")}; steps 8{" + 8".repeat(19)}",
  ]
}

test "a tower whose landings are loose, but not loose enough, gets its reason" {
  stair = tower(177)
  expect counts_offered(stair).is_empty()
  expect quickly(() => conflicts.diagnose(stair)) is :disagreement(named) and named.has(19)
}
