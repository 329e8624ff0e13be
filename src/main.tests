// Helpers for the tests in command/, which has a file for each subject. Those tests run the real
// main on a simulated machine.
import random
import server/scenarios { CommandResult, write_file }
import ./laps { Lap }
import ./workouts { on_and_off, paused, steady }

// The machine starts with run.csv, a short run with one pause.
pub fn with_tool(scene: fn()) {
  run = "time,distance\n0,0\n5,15\n10,40\n70,41\n75,56\n"
  scenarios.run(main, autostart: false, files: [("run.csv", run)], scene)
}

// Writes the laps to session.csv, with a reading every `reading_gap` seconds, and the plan to
// plan.txt.
pub fn write_session(laps: [Lap], plan: Str = "", reading_gap: Size = 1) {
  write_file("session.csv", workouts.as_csv(workouts.recorded(laps, reading_gap)))
  write_file("plan.txt", plan)
}

// A penalty of 10 finds none of them, and 5 finds them all.
pub fn write_ten_gentle_repeats() {
  laps = [steady(300, 256)] + on_and_off(10, 60, 333, 256) + [steady(180, 256)]
  write_session(laps, "10 x 1min at 5:00 recovery 1min")
}

// Gentle and sharp changes of pace, in no order, so that any of the penalties may do best.
pub fn mixed_laps(seed: u64) -> List<Lap> {
  var rng = random.new(seed), laps = List<Lap>()
  for _ in 0..12 {
    seconds = 15 + rng.below(30)
    laps.push(
      if rng.below(10) == 0 { paused(seconds) } else { steady(seconds, 230 + rng.below(170)) }
    )
  }

  laps
}

pub fn refusal(message: Str) -> CommandResult {
  CommandResult { exit_code: 2, stderr: "intervals: {message}\n" }
}

// Reads the number in "Ran 3 of 4 repeats."
pub fn credited(report: Str) -> Int {
  line = report.lines().first_where(line => line.starts_with("Ran ")) else panic("no verdict")
  line.words().get(1)?.to_int() else panic("no count")
}
