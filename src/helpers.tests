// What the tests of several modules share.
import time { Date }
import server/scenarios
import ./main

// Runs a test's commands on a simulated machine that has these notes in plan.md.
pub fn with_notes(notes: [u8], scene: fn()) {
  scenarios.run(main.main, autostart: false, files: [("plan.md", notes)], scene)
}

pub fn date_of(text: Str) -> Date { Date.parse(text) else panic("not a date") }
