fn readings(text: Str) -> List<(Int, Int)> {
  parse(text, 10).readings.map(reading => (Int(reading.second), Int(reading.distance)))
}

test "columns are found by name, and times count from the first reading" {
  expect readings("\u{feff}Pulse, Distance, Time\r\n140, 10, 100\r\n141, 13.256, 101.9\r\n")
    == [(0, 1000), (1, 1326)]
}

test "timestamps may change their offset, as when the clocks go back" {
  expect readings("time,distance\n2027-10-31T01:59:59+01:00,0\n2027-10-31T01:00:01.5Z,6\n")
    == [(0, 0), (2, 600)]
}

test "a time that can't be read is refused" {
  cell = each("", "soon", "-1", "-0.5", "1e300", "NaN", "2027-01-07 18:30")
  expect readings("time,distance\n0,0\n{cell},3\n") fails BadCsv { line: 3, problem: :bad_time }
}

test "a distance that can't be read is refused" {
  cell = each("", "far", "-1", "10000000.01", "inf", "NaN")
  expect readings("time,distance\n0,0\n1,{cell}\n") fails BadCsv { line: 3, problem: :bad_distance }
}

test "readings that make no run are refused" {
  expect readings("seconds,meters\n0,0\n1,3\n") fails BadCsv { line: 1, problem: :no_columns }
  expect readings("") fails BadCsv { line: 1, problem: :no_columns }
  expect readings("time,distance\n0,0\n") fails BadCsv { problem: :too_short, .. }
  expect readings("time,distance\n5,0\n5,3\n") fails BadCsv { line: 3, problem: :time_not_later }
  expect readings("time,distance\n5,0\n4,3\n") fails BadCsv { line: 3, problem: :time_not_later }
  expect readings("time,distance\n0,3\n1,2\n") fails BadCsv { line: 3, problem: :distance_fell }
  expect readings("time,distance\n0,0\n2027-01-07T18:30:00Z,3\n") fails BadCsv {
    line: 3,
    problem: :mixed_times,
  }
}

test "a row has to have a cell for each column" {
  expect readings("time,distance,pulse\n0,0,90\n{each("1,3", "1,3,5,90")}\n") fails csv.ParseError {
    line: 3,
    kind: :wrong_cell_count,
  }
}

test "other columns are ignored, even if they share a name" {
  expect readings("time,unknown,distance,unknown\n0,7,0,8\n1,7,3,8\n") == [(0, 0), (1, 300)]
}

// With so few names, they're often repeated.
table Other | heading: Str {
  pulse     | "pulse"
  shouted   | " PULSE"
  blank     | ""
  similar   | "lap time"
}

fn with_column(take rows: List<List<Text>>, at: u8, cells: [Str]) -> List<List<Text>> {
  for index in 0..rows.size {
    rows[index].insert(Int(at) % (rows[index].size + 1), cells[index])
  }

  rows
}

test "only the columns time and distance matter, and there has to be one of each" (
  others: List<(Other, u8)>,
  at: u8,
) {
  var rows: List<List<Text>> = [["time", "distance"], ["0", "0"], ["1", "3"]]
  for (other, place) in others { rows = with_column(rows, place, [other.heading, "9", "x"]) }
  expect readings(rows.map(row => row.join(",")).join("\n")) == [(0, 0), (1, 300)]

  rows = with_column(rows, at, [each("time", " Distance"), "5", "6"])
  expect readings(rows.map(row => row.join(",")).join("\n")) fails csv.ParseError {
    line: 1,
    kind: :duplicate_column,
  }
}
