// Writes what the command prints.
import unicode
import ./analysis { Choice, usual_penalty }
import ./division { Comparison, Division }
import ./laps { Lap, Slack, running_total, total }
import ./parts { Part }
import ./plan { Repeat }
import ./roles { Role, laps_for, may_hide }
import ./run { Run }
import ./units { Points, clock, meters, pace, points, seconds_per_km }

pub fn summary(run: Run) -> Text {
  pauses = run.sections().count(section => section.is_paused)
  distance = meters(run.distance(0, run.seconds()))
  "Run: {distance} in {clock(run.seconds())}, with {pauses.with_noun("pause", "pauses")}\n"
}

fn score_row(name: Str, division: Division) -> List<Text> {
  [
    name,
    "{division.parts.count(part => not part.is_paused)}",
    "{Points.units(division.unsteadiness)}",
    "{Points.units(division.score - division.unsteadiness)}",
    "{Points.units(division.score)}",
  ]
}

// Lists the boundaries that `division` has and `other` lacks, if there are any.
fn own_boundaries(name: Str, division: Division, other: Division) -> Text {
  shared = Set.of(other.parts.map(part => part.end))
  times = division.parts.filter(part => not shared.has(part.end)).map(part => clock(part.end))
  if times.is_empty() { "" } else { "Only the {name} division splits at {times.join(", ")}.\n" }
}

fn verdict(comparison: Comparison) -> Text {
  gain = comparison.halved.score - comparison.optimal.score
  if gain > 0 { return "The new division scores better by {points(gain)}.\n" }
  if comparison.halved.parts == comparison.optimal.parts { return "The divisions are the same.\n" }
  "The divisions differ, but score the same.\n"
}

pub fn scores(comparison: Comparison) -> Text {
  rows: List<List<Text>> = [
    ["Division", "Stretches", "Unsteadiness", "Penalties", "Score"],
    score_row("old (halving)", comparison.halved),
    score_row("new (optimal)", comparison.optimal),
  ]

  unicode.format_table(rows, [:left, :right, :right, :right, :right])
    + "Lower is better, and each extra stretch costs {points(comparison.penalty)}. "
    + verdict(comparison)
    + own_boundaries("old", comparison.halved, comparison.optimal)
    + own_boundaries("new", comparison.optimal, comparison.halved)
}

// Without a plan there are no roles, and their column is left out.
pub fn stretches(run: Run, parts: [Part], roles: [Role]) -> Text {
  var rows: List<List<Text>> = [["From", "To", "Time", "Distance", "Pace"]]
  for part in parts {
    distance = run.distance(part.start, part.end)
    rows.push([
      clock(part.start),
      clock(part.end),
      clock(part.seconds()),
      meters(distance),
      if part.is_paused { "paused" } else { pace(part.seconds(), distance) },
    ])
  }

  if not roles.is_empty() { rows[0].push("Workout") }
  for at, role in roles { rows[at + 1].push("{role}") }

  unicode.format_table(rows, [:right, :right, :right, :right, :right, :left])
}

fn effort_cells(effort: [Lap], repeat: Repeat) -> List<Text> {
  ran = running_total(effort)
  behind = seconds_per_km(ran.seconds, ran.centimeters) - repeat.pace
  [
    clock(ran.seconds),
    meters(ran.centimeters),
    pace(ran.seconds, ran.centimeters),
    if behind > 0 { "+{behind} s" } else { "{behind} s" },
  ]
}

fn recovery_cells(recovery: [Lap], repeat: Repeat) -> List<Text> {
  planned = repeat.recovery else return []
  if recovery.is_empty() { return ["{planned}", "-"] }

  taken = total(recovery)
  ["{planned}", "{clock(taken.seconds)}, {meters(taken.centimeters)}"]
}

// Says why the penalty was lowered, if it was.
fn lowering(choice: Choice) -> Text {
  found = choice.usual_count else return ""
  "The penalty was lowered to {points(choice.analysis.comparison.penalty)}, "
    + "because {points(usual_penalty)} finds {found} of the repeats.\n"
}

const doubt = "A longer stretch near the target pace may hide a repeat. Try a lower --penalty.\n"

pub fn workout(choice: Choice, roles: [Role], repeats: [Repeat], slack: Slack) -> Text {
  laps = choice.analysis.laps
  var rows: List<List<Text>> = [
    ["Repeat", "Planned", "Time", "Distance", "Pace", "Off by", "Recovery", "Taken"],
  ]

  var skipped = List<Text>(), is_in_doubt = false
  for index, repeat in repeats {
    planned: List<Text> = ["{index + 1}", "{repeat.length} at {clock(repeat.pace)}"]
    effort = laps_for(:effort(index), laps, roles)
    if effort.is_empty() {
      skipped.push("{index + 1}")
      if may_hide(repeat, laps, roles, slack) { is_in_doubt = true }
      rows.push(planned + ["skipped"])
    } else {
      recovery = laps_for(:recovery(index), laps, roles)
      rows.push(planned + effort_cells(effort, repeat) + recovery_cells(recovery, repeat))
    }
  }

  var text =
    unicode.format_table(rows, [:right, :right, :right, :right, :right, :right, :right, :left])
  text += "Ran {repeats.size - skipped.size} of {repeats.size.with_noun("repeat", "repeats")}."
  text += if skipped.is_empty() { "\n" } else { " Skipped: {skipped.join(", ")}.\n" }
  text += lowering(choice)
  if is_in_doubt { text += doubt }
  text
}
