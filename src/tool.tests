// Runs the real main on a simulated machine, for the other tests.
import server/scenarios
import ./main
import ./samples

// The machine has one file, "house".
pub fn with_tool(scene: fn()) {
  scenarios.run(main.main, autostart: false, files: [("house", samples.house)], scene)
}
