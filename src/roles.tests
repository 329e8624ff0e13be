import ./lineup
import ./plan
import ./workouts { paused, ran }

const easy = ran(600, 1800)
const quarter = ran(90, 400)
const jog = ran(90, 200)

fn named(laps: [Lap]) -> Text {
  repeats = plan.parse("2 x 400m at 3:45 recovery 90s")
  assign(laps, repeats, lineup.line_up(laps, repeats, 15), 15).map(role => "{role}").join(", ")
}

test "a recovery takes all that's between two repeats, pauses too" {
  expect named([easy, paused(60), quarter, ran(30, 50), paused(60), quarter, easy])
    == "warm-up, warm-up, repeat 1, recovery 1, recovery 1, repeat 2, cool-down"
}

test "the last recovery counts if it stands apart from the cool-down" {
  expect named([quarter, jog, quarter, jog, easy])
    == "repeat 1, recovery 1, repeat 2, recovery 2, cool-down"
}

test "an abandoned repeat shows as an extra effort" {
  expect named([quarter, jog, ran(40, 180), jog, quarter])
    == "repeat 1, recovery 1, extra effort, easy, repeat 2"
}

test "a brisk recovery is still a recovery" {
  expect named([quarter, ran(90, 360), quarter]) == "repeat 1, recovery 1, repeat 2"
}

test "a run with no efforts has no warm-up" { expect named([easy, jog]) == "easy, easy" }

test "a brisk warm-up isn't an extra effort" {
  expect named([ran(600, 2400), jog, quarter]) == "warm-up, warm-up, repeat 1"
}

test "an extra effort is within half the slack, so 7 percent if the slack is 15" {
  expect named([quarter, jog, ran(963, 4000), jog])
    == "repeat 1, recovery 1, extra effort, cool-down"
  expect named([quarter, jog, ran(964, 4000), jog]) == "repeat 1, recovery 1, cool-down, cool-down"
}

test "an extra effort is under twice the speed of the plan's fastest pace" {
  repeats = plan.parse("5min at 8:00\n400m at 3:20")
  expect assign([ran(10, each(40, 99))], repeats, [], 15) == [:extra_effort]
  expect assign([ran(10, 100)], repeats, [], 15) == [:easy]
}

test "a lap on pace is a recovery only if both of its neighbors are faster" {
  expect named([quarter, ran(47, 200), ran(84, 400)]) == "repeat 1, recovery 1, repeat 2"
  expect named([quarter, ran(47, 200), jog, quarter])
    == "repeat 1, extra effort, recovery 1, repeat 2"
  expect named([quarter, jog, ran(47, 200), quarter])
    == "repeat 1, recovery 1, extra effort, repeat 2"
}

test "extra efforts that last until the next repeat, or the run's end, leave no recovery" {
  expect named([quarter, ran(141, 600), ran(100, 400)]) == "repeat 1, extra effort, repeat 2"
  expect named([quarter, ran(10, 65)]) == "repeat 1, extra effort"
}

test "a repeat with no planned recovery is followed by none" {
  laps = [quarter, jog, quarter, jog]
  repeats = plan.parse("2 x 400m at 3:45")
  expect assign(laps, repeats, lineup.line_up(laps, repeats, 15), 15)
    == [:repeat(0), :easy, :repeat(1), :cool_down]
}

test "only an uncredited lap that's fast and too long may hide a repeat" {
  repeat = plan.parse("400m at 3:45")[0]
  expect may_hide(repeat, [ran(180, 800)], [:extra_effort], 15)
  expect not may_hide(repeat, [ran(180, 800)], [:repeat(1)], 15)
  expect not may_hide(repeat, [each(ran(45, 200), ran(110, 500), ran(240, 800))], [:easy], 15)
}

type Piece = repeat | abandoned | jogging
type Pieces = List<Piece> where it.size <= 8
type JumpSeconds = Int where 1 <= it <= 9
type JumpSpeed = Int where 9 <= it <= 1000  // In m/s. Twice the speed of 3:45/km is 8.9.

fn with_each_jog_around(middle: Lap, pieces: [Piece]) -> List<Lap> {
  pieces.flat_map(piece => match piece {
    :repeat => [quarter]
    :abandoned => [ran(40, 180)]
    :jogging => [ran(60, 150), middle, ran(60, 150)]
  })
}

test "a GPS jump in easy running changes no role, and hides no repeat" (
  pieces: Pieces,
  seconds: JumpSeconds,
  speed: JumpSpeed,
) {
  clean = with_each_jog_around(ran(seconds, seconds * 2), pieces)
  jumpy = with_each_jog_around(ran(seconds, seconds * speed), pieces)
  expect named(jumpy) == named(clean)
  expect not may_hide(plan.parse("400m at 3:45")[0], jumpy, jumpy.map(_ => Role.easy), 15)
}

type Sprints = Int where 0 <= it <= 3
type Rest = jogged | stopped | both | long | with_stride
type Rounds = List<(Sprints, Rest)> where 1 <= it.size <= 5

table laps_of(rest: Rest) -> List<Lap> {
  :jogged      => [jog]
  :stopped     => [paused(90)]
  :both        => [ran(40, 90), paused(50)]
  :long        => [ran(300, 700)]
  :with_stride => [jog, ran(15, 75), jog]
}

test "sprints after a repeat are extra efforts, and change no other role" (rounds: Rounds) {
  sprint = ran(10, 65)
  repeats = plan.parse("{rounds.size} x 400m at 3:45 {each("", "recovery 90s", "recovery 200m")}")
  var laps: List<Lap> = [easy]
  for (sprints, rest) in rounds {
    laps += [quarter] + List.filled(sprints, sprint) + laps_of(rest)
  }

  if each(false, true) { laps.push(easy) }

  clean = laps.filter(lap => lap != sprint)
  var expected = assign(clean, repeats, lineup.line_up(clean, repeats, 15), 15)
  for at, lap in laps {
    if lap == sprint { expected.insert(at, :extra_effort) }
  }

  expect assign(laps, repeats, lineup.line_up(laps, repeats, 15), 15) == expected
}
