// Writes what the command prints.
import ./run { Run }
import ./units { clock, meters }

pub fn summary(run: Run) -> Text {
  pauses = run.sections().count(section => section.is_paused)
  distance = meters(run.distance(0, run.seconds()))
  "Run: {distance} in {clock(run.seconds())}, with {pauses.with_noun("pause", "pauses")}\n"
}
