import ./lineup
import ./plan
import ./workouts { paused, ran }

const easy = ran(600, 1800)
const quarter = ran(90, 400)
const jog = ran(90, 200)

fn named(laps: [Lap]) -> Text {
  repeats = plan.parse("2 x 400m at 3:45 recovery 90s")
  assign(laps, repeats, lineup.line_up(laps, repeats, 15), 15).map(role => "{role}").join(", ")
}

test "a recovery takes all that's between two repeats, pauses too" {
  expect named([easy, paused(60), quarter, ran(30, 50), paused(60), quarter, easy])
    == "warm-up, warm-up, repeat 1, recovery 1, recovery 1, repeat 2, cool-down"
}

test "the last recovery counts if it stands apart from the cool-down" {
  expect named([quarter, jog, quarter, jog, easy])
    == "repeat 1, recovery 1, repeat 2, recovery 2, cool-down"
}

test "an abandoned repeat shows as an extra effort" {
  expect named([quarter, jog, ran(40, 180), jog, quarter])
    == "repeat 1, recovery 1, extra effort, easy, repeat 2"
}

test "a brisk recovery is still a recovery" {
  expect named([quarter, ran(90, 360), quarter]) == "repeat 1, recovery 1, repeat 2"
}

test "a run with no efforts has no warm-up" { expect named([easy, jog]) == "easy, easy" }

test "a brisk warm-up isn't an extra effort" {
  expect named([ran(600, 2400), jog, quarter]) == "warm-up, warm-up, repeat 1"
}
