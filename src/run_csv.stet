// Reads a run from a CSV file that has the columns `time` and `distance`.
import csv
import time
import ./run { PauseGap, Reading, Run, bad_distance_message, parse_distance }

pub table Problem | message: Str {
  no_columns      | "the first line has to name the columns time and distance"
  bad_time        | "the time has to be in seconds, or a timestamp such as 2027-01-07T18:30:00Z"
  mixed_times     | "the times have to be all seconds or all timestamps"
  time_not_later  | "the time has to be in a later second than the one before it"
  bad_distance    | bad_distance_message
  distance_fell   | "the distance is less than the one before it, but has to be the total so far"
  too_short       | "a run needs at least two readings"
}

pub data BadCsv { line: Size, problem: Problem }

BadCsv is Shown {
  fn text(self) -> Text { "line {@line}: {@problem.message}" }
}

// The end of the year 9999 in Unix time, so that seconds reach as far as timestamps do.
const last_second = 253_402_300_799

data Stamp { second: Int, is_timestamp: Bool }

fn parse_stamp(cell: Str) -> Stamp? {
  if time.parse(cell) is some(moment) {
    return Stamp { second: moment.seconds(), is_timestamp: true }
  }

  seconds = try cell.to_float()
  Stamp { second: try seconds.floor().to_int(0, last_second), is_timestamp: false }
}

fn find_column(names: [Text], name: Str, line: Size) -> Size {
  if names.count(other => other == name) > 1 {
    fail csv.ParseError { line, kind: :duplicate_column }
  }

  names.find(name) else fail BadCsv { line, problem: :no_columns }
}

pub fn parse(text: Str, pause_gap: PauseGap) -> Run {
  claim if succeeds { result.pause_gap == pause_gap }

  // A named reader would refuse any repeated name, even that of a column that's ignored.
  var rows = csv.reader(text, ',')
  if not rows.next() { fail BadCsv { line: 1, problem: :no_columns } }
  names = rows.row.map(name => name.trim().lower_ascii())
  time_column = find_column(names, "time", rows.line)
  distance_column = find_column(names, "distance", rows.line)

  var readings = List<Reading>(), first: Stamp? = none
  while rows.next() {
    line = rows.line
    if rows.row.size != names.size { fail csv.ParseError { line, kind: :wrong_cell_count } }

    stamp = parse_stamp(rows.row[time_column].trim()) else fail BadCsv { line, problem: :bad_time }
    distance = parse_distance(rows.row[distance_column].trim())
      else fail BadCsv { line, problem: :bad_distance }

    origin = first else stamp
    first = origin
    if stamp.is_timestamp != origin.is_timestamp { fail BadCsv { line, problem: :mixed_times } }

    second = stamp.second - origin.second
    if readings.last() is some(previous) {
      if second <= previous.second { fail BadCsv { line, problem: :time_not_later } }
      if distance < previous.distance { fail BadCsv { line, problem: :distance_fell } }
    }

    readings.push(Reading { second, distance })
  }

  if readings.size < 2 { fail BadCsv { line: rows.line, problem: :too_short } }
  Run.of(readings, pause_gap) else panic("the readings were checked as they were read")
}
