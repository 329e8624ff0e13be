// Writes what the command prints.
import unicode
import ./division { Comparison, Division }
import ./parts { Part }
import ./run { Run }
import ./units { Points, clock, meters, pace, points }

pub fn summary(run: Run) -> Text {
  pauses = run.sections().count(section => section.is_paused)
  distance = meters(run.distance(0, run.seconds()))
  "Run: {distance} in {clock(run.seconds())}, with {pauses.with_noun("pause", "pauses")}\n"
}

fn score_row(name: Str, division: Division) -> List<Text> {
  [
    name,
    "{division.parts.count(part => not part.is_paused)}",
    "{Points.units(division.unsteadiness)}",
    "{Points.units(division.score - division.unsteadiness)}",
    "{Points.units(division.score)}",
  ]
}

// Lists the boundaries that `division` has and `other` lacks, if there are any.
fn own_boundaries(name: Str, division: Division, other: Division) -> Text {
  shared = Set.of(other.parts.map(part => part.end))
  times = division.parts.filter(part => not shared.has(part.end)).map(part => clock(part.end))
  if times.is_empty() { "" } else { "Only the {name} division splits at {times.join(", ")}.\n" }
}

fn verdict(comparison: Comparison) -> Text {
  gain = comparison.halved.score - comparison.optimal.score
  if gain > 0 { return "The new division scores better by {points(gain)}.\n" }
  if comparison.halved.parts == comparison.optimal.parts { return "The divisions are the same.\n" }
  "The divisions differ, but score the same.\n"
}

pub fn scores(comparison: Comparison, penalty: Int) -> Text {
  rows: List<List<Text>> = [
    ["Division", "Stretches", "Unsteadiness", "Penalties", "Score"],
    score_row("old (halving)", comparison.halved),
    score_row("new (optimal)", comparison.optimal),
  ]

  unicode.format_table(rows, [:left, :right, :right, :right, :right])
    + "Lower is better, and each extra stretch costs {points(penalty)}. {verdict(comparison)}"
    + own_boundaries("old", comparison.halved, comparison.optimal)
    + own_boundaries("new", comparison.optimal, comparison.halved)
}

pub fn stretches(run: Run, parts: [Part]) -> Text {
  var rows: List<List<Text>> = [["From", "To", "Time", "Distance", "Pace"]]
  for part in parts {
    distance = run.distance(part.start, part.end)
    rows.push([
      clock(part.start),
      clock(part.end),
      clock(part.seconds()),
      meters(distance),
      if part.is_paused { "paused" } else { pace(part.seconds(), distance) },
    ])
  }

  unicode.format_table(rows, [:right, :right, :right, :right, :right])
}
