import ./plan
import ./workouts { paused, ran }

// Returns how many of the laps fit best as the repeat that the line plans.
fn fitted(line: Str, laps: [Lap]) -> Size? {
  attempts_from(laps, 0, plan.parse(line)[0], 15).min_by(attempt => attempt.miss)?.end
}

test "a repeat may be a quarter short or long" {
  expect fitted("400m at 4:00", [ran(72, 300)]) == 1
    and fitted("400m at 4:00", [ran(120, 500)]) == 1
  expect fitted("400m at 4:00", [each(ran(72, 299), ran(120, 501))]) is none
  expect fitted("1min at 4:00", [each(ran(45, 190), ran(75, 310))]) == 1
  expect fitted("1min at 4:00", [each(ran(44, 190), ran(76, 310))]) is none
}

test "a stride may be a few seconds short or long" {
  expect fitted("15s at 3:30", [each(ran(10, 48), ran(20, 95))]) == 1
  expect fitted("15s at 3:30", [each(ran(9, 43), ran(21, 100))]) is none
  expect fitted("60m at 3:30", [ran(7, 35)]) == 1 and fitted("60m at 3:30", [ran(7, 34)]) is none
}

test "a repeat may be slow by the slack, and no more" {
  expect fitted("1km at 4:00", [ran(276, 1000)]) == 1
  expect fitted("1km at 4:00", [ran(277, 1000)]) is none
}

test "a repeat whose pace fades takes the laps that fit best" {
  expect fitted("1km at 4:00", [ran(180, 800), ran(52, 200), ran(54, 200)]) == 2
}

test "a short stop doesn't spoil a repeat, but two efforts aren't one" {
  expect fitted("800m at 3:45", [ran(90, 400), each(paused(60), ran(60, 0)), ran(90, 400)]) == 3
  expect fitted("800m at 3:45", [ran(90, 400), each(paused(61), ran(90, 150)), ran(90, 400)])
    is none
}

test "neither a pause nor a jump in position is a repeat" {
  expect fitted("400m at 3:45", [Lap { ..ran(90, 400), is_paused: true }]) is none
  expect fitted("400m at 3:45", [ran(1, 400)]) is none
  expect fitted("400m at 3:45", [ran(45, 400)]) is none
    and fitted("400m at 3:45", [ran(46, 400)]) == 1
}
