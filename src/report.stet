// Writes what the command prints.
import unicode
import ./analysis { Analysis, Choice, is_analysis_of, usual_penalty }
import ./division { Comparison, Division, is_comparison_of }
import ./laps { Lap, Slack, running_total, total }
import ./lineup { Credit }
import ./parts { Part }
import ./plan { Repeat }
import ./roles { Role, are_roles_of, laps_for, may_hide }
import ./run { Run }
import ./units { Points, clock, meters, pace, points, seconds_per_km }

fn summary(run: Run) -> Text {
  pauses = run.sections().count(section => section.is_paused)
  distance = meters(run.distance(0, run.seconds()))
  "Run: {distance} in {clock(run.seconds())}, with {pauses.with_noun("pause", "pauses")}\n"
}

fn omissions(run: Run) -> Text {
  claim result.is_empty() == (run.left_out == 0)
  claim if run.left_out > 0 {
    result.starts_with("Left out {run.left_out.with_commas()} of ")
  }

  if run.left_out == 0 { return "" }

  point_count = run.readings.size + run.left_out
  "Left out {run.left_out.with_commas()} of {point_count.with_commas()} points.\n"
}

fn score_row(name: Str, division: Division) -> List<Text> {
  [
    name,
    "{division.parts.count(part => not part.is_paused)}",
    "{Points.units(division.unsteadiness)}",
    "{Points.units(division.score - division.unsteadiness)}",
    "{Points.units(division.score)}",
  ]
}

// Lists the boundaries that `division` has and `other` lacks, if there are any.
fn own_boundaries(name: Str, division: Division, other: Division) -> Text {
  shared = Set.of(other.parts.map(part => part.end))
  times = division.parts.filter(part => not shared.has(part.end)).map(part => clock(part.end))
  if times.is_empty() { "" } else { "Only the {name} division splits at {times.join(", ")}.\n" }
}

fn verdict(comparison: Comparison) -> Text {
  gain = comparison.halved.score - comparison.optimal.score
  if gain > 0 { return "The new division scores better by {points(gain)}.\n" }
  if comparison.halved.parts == comparison.optimal.parts { return "The divisions are the same.\n" }
  "The divisions differ, but score the same.\n"
}

fn scores(comparison: Comparison) -> Text {
  rows: List<List<Text>> = [
    ["Division", "Stretches", "Unsteadiness", "Penalties", "Score"],
    score_row("old (halving)", comparison.halved),
    score_row("new (optimal)", comparison.optimal),
  ]

  unicode.format_table(rows, [:left, :right, :right, :right, :right])
    + "Lower is better, and each extra stretch costs {points(comparison.penalty)}. "
    + verdict(comparison)
    + own_boundaries("old", comparison.halved, comparison.optimal)
    + own_boundaries("new", comparison.optimal, comparison.halved)
}

// Without a plan there are no roles, and their column is left out.
fn stretch_rows(run: Run, parts: [Part], roles: [Role]) -> List<List<Text>> {
  // Below the heading, each part has one row, in order, with its own times and its own role.
  claim result.size == parts.size + 1
  claim every at, part in parts {
    result[at + 1].size >= 5
      and result[at + 1][0] == clock(part.start)
      and result[at + 1][1] == clock(part.end)
      and if part.is_paused { result[at + 1][4] == "paused" }
  }

  claim if roles.size == parts.size {
    every at, role in roles {
      result[at + 1].size == 6 and result[at + 1][5] == role.text()
    }
  }

  var rows: List<List<Text>> = [["From", "To", "Time", "Distance", "Pace"]]
  if not roles.is_empty() { rows[0].push("Workout") }
  for at, part in parts {
    distance = run.distance(part.start, part.end)
    var row: List<Text> = [
      clock(part.start),
      clock(part.end),
      clock(part.seconds()),
      meters(distance),
      if part.is_paused { "paused" } else { pace(part.seconds(), distance) },
    ]

    if not roles.is_empty() { row.push(roles[at].text()) }
    rows.push(row)
  }

  rows
}

// The first columns hold numbers, and are aligned on the right.
fn table_of(rows: [List<Text>], number_columns: Size) -> Text {
  unicode.format_table(rows, List.filled(number_columns, unicode.Align.right))
}

fn running_cells(credited: [Lap], repeat: Repeat, slack: Slack) -> List<Text> {
  claim result.size == 4
  claim result[0] == clock(running_total(credited, repeat, slack).seconds)
  claim result[1] == meters(running_total(credited, repeat, slack).centimeters)
  claim result[2] == pace(
    running_total(credited, repeat, slack).seconds,
    running_total(credited, repeat, slack).centimeters,
  )

  ran = running_total(credited, repeat, slack)
  behind = seconds_per_km(ran.seconds, ran.centimeters) - repeat.pace
  [
    clock(ran.seconds),
    meters(ran.centimeters),
    pace(ran.seconds, ran.centimeters),
    if behind > 0 { "+{behind} s" } else { "{behind} s" },
  ]
}

fn recovery_cells(recovery: [Lap], repeat: Repeat) -> List<Text> {
  planned = repeat.recovery else return []
  if recovery.is_empty() { return ["{planned}", "-"] }

  taken = total(recovery)
  ["{planned}", "{clock(taken.seconds)}, {meters(taken.centimeters)}"]
}

spec fn is_skipped(index: Int, credits: [Credit]) -> Bool {
  every credit in credits { credit.repeat != index }
}

fn repeat_row(
  index: Size,
  repeat: Repeat,
  analysis: Analysis,
  roles: [Role],
  slack: Slack,
) -> List<Text> {
  // It says "skipped" if the repeat has no credit, and otherwise measures the credited laps.
  claim result.size >= 3 and result[0] == "{index + 1}"
  claim if is_skipped(index, analysis.credits) {
    result.size == 3 and result[2] == "skipped"
  } else {
    result.size >= 6 and any credit in analysis.credits {
      credit.repeat == index
        and credit.end <= analysis.laps.size
        and result[2..6] == running_cells(analysis.laps[credit.first..credit.end], repeat, slack)
    }
  }

  planned: List<Text> = ["{index + 1}", "{repeat.length} at {clock(repeat.pace)}"]
  credit =
    analysis.credits.first_where(credit => credit.repeat == index) else return planned + ["skipped"]

  credited = analysis.laps[credit.first..credit.end]
  recovery = laps_for(:recovery(index), analysis.laps, roles)
  planned + running_cells(credited, repeat, slack) + recovery_cells(recovery, repeat)
}

fn repeat_rows(
  repeats: [Repeat],
  analysis: Analysis,
  roles: [Role],
  slack: Slack,
) -> List<List<Text>> {
  // Below the heading, each repeat has one row, in order.
  claim result.size == repeats.size + 1
  claim every index, repeat in repeats {
    result[index + 1] == repeat_row(index, repeat, analysis, roles, slack)
  }

  var rows: List<List<Text>> = [
    ["Repeat", "Planned", "Time", "Distance", "Pace", "Off by", "Recovery", "Taken"],
  ]

  for index, repeat in repeats { rows.push(repeat_row(index, repeat, analysis, roles, slack)) }
  rows
}

// Returns the positions in the plan of the repeats that have no credit.
fn skipped_repeats(credits: [Credit], planned: Size) -> List<Size> {
  claim every index in result { index < planned }
  claim every index in 0..planned { result.has(index) == is_skipped(index, credits) }
  claim every at in 1..result.size { result[at - 1] < result[at] }

  var skipped = List<Size>()
  for index in 0..planned {
    if not credits.any(credit => credit.repeat == index) { skipped.push(index) }
  }

  skipped
}

fn numbered(indexes: [Size]) -> Text { indexes.map(index => "{index + 1}").join(", ") }

fn tally(credits: [Credit], planned: Size) -> Text {
  claim result.starts_with("Ran {credits.size} of {planned.with_commas()} ")
  claim if every index in 0..planned { not is_skipped(index, credits) } {
    result == "Ran {credits.size} of {planned.with_noun("repeat", "repeats")}.\n"
  } else {
    result.ends_with(". Skipped: {numbered(skipped_repeats(credits, planned))}.\n")
  }

  skipped = skipped_repeats(credits, planned)
  ending = if skipped.is_empty() { "" } else { " Skipped: {numbered(skipped)}." }
  "Ran {credits.size} of {planned.with_noun("repeat", "repeats")}.{ending}\n"
}

// Says why the penalty was lowered, if it was.
fn lowering(choice: Choice) -> Text {
  found = choice.usual_count else return ""
  "The penalty was lowered to {points(choice.analysis.comparison.penalty)}, "
    + "because {points(usual_penalty)} finds {found} of the repeats.\n"
}

const doubt = "A longer stretch near the target pace may hide a repeat. Try a lower --penalty.\n"

fn advice(analysis: Analysis, roles: [Role], repeats: [Repeat], slack: Slack) -> Str {
  // She's only given advice that she needs, and that she can follow.
  claim if not result.is_empty() {
    analysis.comparison.penalty > 0
      and any index in 0..repeats.size { is_skipped(index, analysis.credits) }
  }

  if analysis.comparison.penalty == 0 { return "" }

  skipped = skipped_repeats(analysis.credits, repeats.size)
  if skipped.any(index => may_hide(repeats[index], analysis.laps, roles, slack)) {
    doubt
  } else {
    ""
  }
}

const shortest_dropped = "--shortest was not used, because it would count a GPS jump as running.\n"

fn division_text(run: Run, comparison: Comparison, roles: [Role]) -> Text {
  rows = stretch_rows(run, comparison.optimal.parts, roles)
  "{summary(run)}{omissions(run)}\n{scores(comparison)}\n{table_of(rows, 5)}"
}

pub fn without_plan(run: Run, comparison: Comparison) -> Text {
  proved require is_comparison_of(comparison, run)
  claim result.starts_with(summary(run) + omissions(run))
  claim result.ends_with(table_of(stretch_rows(run, comparison.optimal.parts, []), 5))

  division_text(run, comparison, [])
}

pub fn with_plan(run: Run, repeats: [Repeat], slack: Slack, choice: Choice) -> Text {
  proved require is_analysis_of(choice.analysis, run, repeats, slack)
  claim result.starts_with(summary(run) + omissions(run))

  // It lists the new division's parts, and names them by the credits.
  claim any stretch_rows(its_run, parts, roles) returned rows {
    identical(its_run, run)
      and parts == choice.analysis.comparison.optimal.parts
      and are_roles_of(roles, choice.analysis.laps, choice.analysis.credits)
      and result.contains(table_of(rows, 5))
  }

  // The table of repeats and the line "Ran" come from the same credits.
  claim any repeat_rows(its_repeats, its_analysis, _, its_slack) returned rows {
    its_repeats == repeats
      and its_slack == slack
      and identical(its_analysis, choice.analysis)
      and result.contains(table_of(rows, 7) + tally(choice.analysis.credits, repeats.size))
  }

  // If it went without --shortest, its last line says so.
  claim if choice.analysis.dropped_shortest { result.ends_with(shortest_dropped) }

  chosen = choice.analysis
  assigned = roles.assign(chosen.laps, repeats, chosen.credits, slack)
  division_text(run, chosen.comparison, assigned)
    + "\n"
    + table_of(repeat_rows(repeats, chosen, assigned, slack), 7)
    + tally(chosen.credits, repeats.size)
    + lowering(choice)
    + advice(chosen, assigned, repeats, slack)
    + if chosen.dropped_shortest { shortest_dropped } else { "" }
}
