test "each line gives its repeats in order" {
  lap = Repeat { length: :centimeters(40_000), pace: 225, recovery: :seconds(90) }
  tempo = Repeat { length: :seconds(600), pace: 270 }
  expect parse("# Tuesday\n2 x 400m at 3:45 recovery 90s\n\n10min at 4:30  # relax\n")
    == [lap, lap, tempo]

  expect parse("\u{feff}2×400M @ 3:45/km Recovery 1:30\r\n1x10:00 at 4:30") == [lap, lap, tempo]
}

expect parse_length("1.2km") == :centimeters(120_000)
expect parse_length("1mi") == :centimeters(160_934)
expect parse_length("1.5min") == :seconds(90)

test "a length needs a unit and a size" {
  word = each("400", "m", "0m", "-1km", "0:00", "1:5", "1:60", "1e99s", "nanm", "4yd")
  expect parse("{word} at 4:00") fails BadPlan { line: 1, problem: :bad_length }
  expect parse("1km at 4:00 recovery {word}") fails BadPlan { line: 1, problem: :bad_length }
}

test "a mistake is refused with its line" {
  shape = each("6 x 400m", "six x 400m at 3:45", "1km at 4:00 recovery", "1km at 4:00 rest 1min")
  expect parse("1km at 4:00\n{shape}") fails BadPlan { line: 2, problem: :bad_shape }
  expect parse("{each(0, 1000)} x 1km at 4:00") fails BadPlan { line: 1, problem: :bad_count }
  expect parse("1km at {each("4", "60:01", "6:00/mi")}") fails BadPlan { problem: :bad_pace, .. }
  expect parse("# rest day\n") fails BadPlan { problem: :no_repeats, .. }
}

test "no text makes the reader panic" (count: Text, length: Text, pace: Text) {
  _ = parse("{count} x {length} at {pace}") catch _ {}
}

test "the most repeats and the slowest pace are accepted" {
  repeats = parse("999 x 1km at 60:00")
  expect repeats.size == 999 and repeats[998].pace == 3600
}
