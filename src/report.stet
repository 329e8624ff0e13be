// Writes what the command prints.
import unicode
import ./parts { Part }
import ./run { Run }
import ./units { clock, meters, pace }

pub fn summary(run: Run) -> Text {
  pauses = run.sections().count(section => section.is_paused)
  distance = meters(run.distance(0, run.seconds()))
  "Run: {distance} in {clock(run.seconds())}, with {pauses.with_noun("pause", "pauses")}\n"
}

pub fn stretches(run: Run, parts: [Part]) -> Text {
  var rows: List<List<Text>> = [["From", "To", "Time", "Distance", "Pace"]]
  for part in parts {
    distance = run.distance(part.start, part.end)
    rows.push([
      clock(part.start),
      clock(part.end),
      clock(part.seconds()),
      meters(distance),
      if part.is_paused { "paused" } else { pace(part.seconds(), distance) },
    ])
  }

  unicode.format_table(rows, [:right, :right, :right, :right, :right])
}
