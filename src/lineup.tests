import random
import ./laps { Attempt, attempts_from }
import ./model
import ./plan
import ./workouts { paused, ran }

const easy = ran(600, 1800)
const quarter = ran(90, 400)
const half = ran(180, 800)
const jog = ran(90, 200)

// Returns the numbers of the repeats that are credited, counting from 1.
fn done(lines: Str, laps: [Lap]) -> List<Int> {
  line_up(laps, plan.parse(lines), 15).map(credit => credit.repeat + 1)
}

test "a repeat that she jogged through is the one that's skipped" {
  lines = "4 x 400m at 3:45 recovery {each("90s", "200m")}"
  expect done(lines, [easy, quarter, ran(270, 600), quarter, jog, quarter, easy]) == [1, 3, 4]
  expect done(lines, [easy, quarter, jog, quarter, ran(270, 600), quarter, easy]) == [1, 2, 4]
}

test "if she just did fewer, the last are skipped" {
  rest = each(jog, ran(120, 200), paused(90))
  lines = "5 x 400m at 3:45 recovery {each("90s", "200m")}"
  expect done(lines, [easy, quarter, rest, quarter, rest, quarter, easy]) == [1, 2, 3]
}

test "with no recovery in the plan, an ordinary one isn't taken for a skipped repeat" {
  expect done("4 x 400m at 3:45", [quarter, jog, quarter, ran(270, 600), quarter]) == [1, 2, 4]
  expect done("6 x 400m at 3:45", [quarter, jog, quarter, jog, quarter]) == [1, 2, 3]
  expect done("3 x 400m at 3:45", [quarter, paused(10), quarter]) == [1, 2]

  lines = "800m at 3:45\n4 x 400m at 3:45 recovery 90s"
  expect done(lines, [half, ran(180, 400), quarter, jog, quarter, ran(270, 600), quarter])
    == [1, 2, 3, 5]
}

test "if all her recoveries are long, the one that stands out has the skipped repeat" {
  long = ran(180, 400)
  laps = [quarter, long, quarter, ran(450, 1000), quarter, long, quarter]
  expect done("5 x 400m at 3:45 recovery 60s", laps) == [1, 2, 4, 5]
}

// She jogs through the time of each repeat that she skips.
type WereRun = List<Bool> where 1 <= it.size <= 10

test "whichever repeats she jogs through after the first, those are called skipped" (
  later: WereRun,
) {
  var laps: List<Lap> = [easy, quarter], expected: List<Int> = [1]
  for at, was_run in later {
    laps += [jog, if was_run { quarter } else { jog }]
    if was_run { expected.push(at + 2) }
  }

  lines = "{later.size + 1} x 400m at 3:45 recovery {each("90s", "200m")}"
  expect done(lines, laps + [easy]) == expected
}

type RestSeconds = Int where 90 <= it <= 600

// She runs the first repeats, and then any of the others. The time of a skipped one, and of the
// recovery after it, is jogged.
test "however long her usual recovery is, the repeats that she jogs through are called skipped" (
  later: WereRun,
  seconds: RestSeconds,
) {
  recovery = each("", "recovery 60s", "recovery 90s", "recovery 200m")

  // A long recovery could be a planned one and a skipped repeat, unless there are too few of those.
  first_runs = 2 + if recovery.is_empty() { 0 } else { later.count(was_run => not was_run) }
  were_run = List.filled(first_runs, true) + later
  var laps: List<Lap> = [easy], expected = List<Int>()
  for at, was_run in were_run {
    laps += [if was_run { quarter } else { jog }, ran(seconds, seconds * 200 / 90)]
    if was_run { expected.push(at + 1) }
  }

  expect done("{were_run.size} x 400m at 3:45 {recovery}", laps) == expected
}

test "a set that's cut short loses its last repeat, even one with a longer recovery" {
  lines = "2 x 400m at 3:45 recovery 90s\n400m at 3:45 recovery 5min\n800m at 3:45"
  expect done(lines, [quarter, jog, quarter, each(jog, ran(300, 700)), half]) == [1, 2, 4]
}

test "lengths tell which step of a pyramid was left out" {
  lines = "400m at 3:45 recovery 90s\n800m at 3:45 recovery 90s\n400m at 3:45"
  expect done(lines, [easy, half, jog, quarter]) == [2, 3]
  expect done(lines, [easy, quarter, jog, quarter]) == [1, 3]
}

test "one effort is never two repeats, unless no recovery was planned" {
  expect done("2 x 400m at 3:45 recovery 90s", [quarter, ran(95, 400)]) == [1]
  expect done("2 x 400m at 3:45", [quarter, ran(95, 400)]) == [1, 2]
}

test "one effort isn't two repeats either when the recovery follows a skipped one between them" {
  lines = "400m at 3:45\n3km at 3:45 recovery 90s\n400m at 3:45"
  expect done(lines, [quarter, ran(95, 400)]) == [1]
  expect done(lines, [quarter, each(jog, paused(10)), ran(95, 400)]) == [1, 3]
  expect done("400m at 3:45\n3km at 3:45\n400m at 3:45", [quarter, ran(95, 400)]) == [1, 3]
}

test "a recovery has to be slower than the repeat's last lap, by however little" {
  lines = "2 x 400m at 3:45 recovery 90s"
  barely = Lap { seconds: 900, centimeters: 399_999 }
  expect done(lines, [quarter, barely, quarter]) == [1, 2]
  expect done(lines, [quarter, each(ran(900, 4000), ran(900, 4001)), quarter]) == [1]

  // The repeat averages 3:45. The lap after it is at 3:53, and the next repeat's pace is no matter.
  (faster, slower, between) = (ran(42, 200), ran(48, 200), ran(140, 600))
  expect done(lines, [slower, faster, between, ran(100, 400)]) == [1, 2]
  expect done(lines, [faster, slower, between, quarter]) == [1]
}

test "any lap between two repeats can be the rest, even a pause in which she moved fast" {
  rest = each(jog, Lap { ..half, is_paused: true }, Lap { ..ran(10, 900), is_paused: true })
  expect done("2 x 400m at 3:45 recovery 90s", [quarter, half, rest, half, quarter]) == [1, 2]
}

test "the recovery of a skipped repeat takes a rest too" {
  laps = [quarter, half, quarter]
  expect done("400m at 3:45\n3km at 3:45 recovery 90s\n400m at 3:45", laps) == [1]
  expect done("400m at 3:45\n3km at 3:45\n400m at 3:45", laps) == [1, 3]
}

test "a recovery needn't be slower than the repeats before the latest one" {
  lines = "1km at 5:00\n2 x 400m at 3:45 recovery 200m"
  expect done(lines, [ran(300, 1000), quarter, ran(54, 200), quarter]) == [1, 2, 3]
}

test "a brisk recovery isn't taken for a repeat" {
  laps = [quarter, ran(100, 400), quarter, ran(100, 400), quarter]
  credits = line_up(laps, plan.parse("4 x 400m at 3:45 recovery 400m"), 15)
  expect credits.map(credit => Int(credit.first)) == [0, 2, 4]
}

test "extra efforts earn nothing, and nor does an easy run" {
  lines = "2 x 400m at 3:45 recovery 90s"
  expect done(lines, [quarter, jog, quarter, jog, quarter]) == [1, 2]
  expect done(lines, [ran(130, 400), jog, ran(130, 400)]).is_empty()
  expect done(lines, []).is_empty()
}

// Returns the first lap of each credit, and the lap after its last.
fn spans(lines: Str, laps: [Lap]) -> List<(Int, Int)> {
  line_up(laps, plan.parse(lines), 15).map(credit => (Int(credit.first), Int(credit.end)))
}

test "a repeat gives up its closest fit only to credit one more" {
  lines = "2 x 400m at 3:45 recovery 20s"
  expect spans(lines, [ran(70, 322), ran(22, 86), ran(70, 322)]) == [(0, 1), (2, 3)]
  expect spans(lines, [ran(70, 322), ran(22, 86), ran(1, 2), quarter]) == [(0, 2), (3, 4)]
}

test "a repeat that gives up its closest fit ends at the next closest, whatever its recovery" {
  laps = [ran(70, 310), ran(10, 45), ran(10, 44), quarter]
  expect spans("2 x 400m at 3:45 recovery {each("5s", "10s", "20s")}", laps) == [(0, 2), (3, 4)]
}

test "a jump is judged by the pace of each repeat" {
  expect done("400m at 8:00\n400m at 3:45", [ran(45, 200), ran(45, 200)]) == [2]
}

test "a brisk recovery isn't credited for making the gap before it fit the plan" {
  (effort, brisk) = (ran(240, 1000), ran(each(241, 270), 1000))
  laps = [easy, brisk, effort, brisk, effort, brisk, easy]
  expect spans("3 x 1km at 4:00 recovery {each("90s", "2km")}", laps) == [(2, 3), (4, 5)]
}

test "running that follows a closer fit is still credited if that credits more" {
  laps = [quarter, ran(95, 400)]
  expect spans("400m at 3:45\n400m at 3:45 recovery 90s", laps) == [(0, 1), (1, 2)]
  expect spans("400m at 3:45 recovery 90s", [ran(80, 400), quarter]) == [(1, 2)]
}

type EffortCount = Int where 1 <= it <= 8
type BriskSeconds = Int where 241 <= it <= 276  // For a kilometer. The slack of 4:00 ends at 4:36.

test "however brisk her recoveries are, just her efforts are credited" (
  count: EffortCount,
  seconds: BriskSeconds,
) {
  brisk = ran(seconds, 1000)
  var laps: List<Lap> = [easy, brisk]
  for _ in 0..count { laps += [ran(240, 1000), brisk] }

  efforts = List.filled_by(count, at => (at * 2 + 2, at * 2 + 3))
  for recovery in ["400m", "1km", "2km", "90s", "{seconds}s", "10min"] {
    for planned in count..=count + 2 {
      expect spans("{planned} x 1km at 4:00 recovery {recovery}", laps + [easy]) == efforts
    }
  }
}

// A repeat can end after several of these, so the closest fit isn't always the one to take.
type AnyLap = short | long | brisk | scant | scrap | slow | stop | jump
type FewLaps = List<AnyLap> where it.size <= 7
type AnyRepeat = quarter_mile | half_mile | minute | unrested
type FewRepeats = List<AnyRepeat> where it.size <= 4

table lap_of(kind: AnyLap) -> Lap {
  :short => quarter
  :long  => half
  :brisk => ran(50, 200)
  :scant => ran(70, 322)
  :scrap => ran(22, 86)
  :slow  => jog
  :stop  => paused(20)
  :jump  => ran(1, 300)
}

table line_of(kind: AnyRepeat) -> Str {
  :quarter_mile => "400m at 3:45 recovery 90s"
  :half_mile    => "800m at 3:45 recovery 200m"
  :minute       => "1min at 4:00 recovery 1min"
  :unrested     => "400m at 3:45"
}

test "no other lineup credits more repeats" (lap_kinds: FewLaps, repeat_kinds: FewRepeats) {
  laps = lap_kinds.map(lap_of)
  repeats = repeat_kinds.flat_map(kind => plan.parse(line_of(kind)))
  expect line_up(laps, repeats, 15).size == model.most_credits(laps, repeats, 15)
}

test "no other lineup credits more, in any session of four laps and three repeats" {
  repeats = List.filled_by(3, _ => each(AnyRepeat.all)).flat_map(kind => plan.parse(line_of(kind)))
  kinds = AnyLap.all.size
  for number in 0..kinds.pow(4) {
    laps = List.filled_by(4, place => lap_of(AnyLap.all[number / kinds.pow(place) % kinds]))
    expect line_up(laps, repeats, 15).size == model.most_credits(laps, repeats, 15)
  }
}

test "no repeat has a closer fit that overlaps it and leaves the others their laps" (
  seed: u64,
  repeat_kinds: FewRepeats,
) {
  var rng = random.new(seed)
  laps = List.filled_by(16, _ => lap_of(AnyLap.all[rng.below(AnyLap.all.size)]))
  repeats = repeat_kinds.flat_map(kind => plan.parse(line_of(kind)))
  credits = line_up(laps, repeats, 15)
  for at, credit in credits {
    var attempts = List<Attempt>()
    for first in 0..credit.end {
      attempts += attempts_from(laps, first, repeats[credit.repeat], 15)
    }

    allowed = attempts.filter(attempt => {
      moved = Credit { ..credit, first: attempt.first, end: attempt.end }
      attempt.end > credit.first
        and model.are_spaced(credits[..at] + [moved] + credits[at + 1..], laps, repeats)
    })

    closest = allowed.min_by(attempt => attempt.miss) else panic("the credit itself is allowed")
    expect (closest.first, closest.end) == (credit.first, credit.end)
  }
}

type AnySeconds = Int where 1 <= it <= 600
type DashSeconds = Int where 1 <= it <= 15
type WaitSeconds = Int where 1 <= it <= 30
type Start = even | fast | slow
type Round { recovery: AnySeconds, dash_and_wait: (DashSeconds, WaitSeconds)?, start: Start }
type Rounds = List<Round> where 1 <= it.size <= 5

// Each is exactly 400 m at 3:45.
table exact_quarter(start: Start) -> List<Lap> {
  :even => [quarter]
  :fast => [ran(15, 80), ran(75, 320)]
  :slow => [ran(20, 80), ran(70, 320)]
}

test "an exact repeat gets just its own laps, whatever comes before it" (rounds: Rounds) {
  var laps = List<Lap>(), expected = List<(Int, Int)>()
  for round in rounds {
    laps.push(ran(round.recovery, round.recovery * 2))
    if round.dash_and_wait is some((dash, wait)) { laps += [ran(dash, dash * 5), ran(wait, 0)] }

    first = laps.size
    laps += exact_quarter(round.start)
    expected.push((first, laps.size))
  }

  recovery = each("", "recovery 90s", "recovery 5min", "recovery 200m")
  expect spans("{rounds.size + each(0, 1)} x 400m at 3:45 {recovery}", laps) == expected
}

test "a short recovery doesn't change which of several equal repeats is skipped" {
  lines = "400m at 4:10 recovery 90s\n3 x 200m at 4:10 recovery 60s"
  laps = [ran(100, 400), ran(70, 140), ran(50, 200), ran(60, 120), ran(50, 200)]
  expect done(lines, laps) == [1, 2, 3]
}

type Percent = Int where 1 <= it <= 150
type Planned = unplanned | minute | three_minutes | half_lap

table recovery_of(planned: Planned) -> Str {
  :unplanned     => ""
  :minute        => "recovery 60s"
  :three_minutes => "recovery 3min"
  :half_lap      => "recovery 200m"
}

// A recovery of so many percent of the plan's. What the plan leaves open varies widely.
fn recovered(planned: Planned, percent: Percent) -> Lap {
  match planned {
    :unplanned => ran(percent * 4, percent * 8)
    :minute => ran((percent * 60).ceil_div(100), percent)
    :three_minutes => ran((percent * 180).ceil_div(100), percent)
    :half_lap => ran(percent * 2 + percent % 7 * 60, percent * 2)
  }
}

type Effort { is_run: Bool, percent: Percent }
type Block { recovery: Planned, efforts: List<Effort> } where 1 <= efforts.size <= 3
type Blocks = List<Block> where 1 <= it.size <= 4

// The lengths are so near that most efforts could count as the repeats of another set.
test "with no overlong recovery, lengths decide, and the last of equal repeats are skipped" (
  sets: Blocks,
) {
  var lines = "", laps: List<Lap> = [easy], expected = List<Int>(), planned = 0
  for at, set in sets {
    // Her own recoveries stand in for the plan's after equal repeats, so those have one planned.
    count = if set.recovery == :unplanned { 1 } else { set.efforts.size }
    meters = [1200, 1000, 1100, 900][at]
    lines += "{count} x {meters}m at 4:10 {recovery_of(set.recovery)}\n"
    for number, effort in set.efforts[..count].filter(effort => effort.is_run) {
      laps += [ran(meters / 4, meters), recovered(set.recovery, effort.percent)]
      expected.push(planned + number + 1)
    }

    planned += count
  }

  expect done(lines, laps) == expected
}

type QuarterSeconds = Int where 90 <= it <= 103  // From 3:45 to the end of its slack.
type Quarters = List<(QuarterSeconds, Percent)> where 1 <= it.size <= 7

test "with no overlong recovery, the efforts that fit best are the ones that are credited" (
  quarters: Quarters,
  recovery: Planned,
) {
  laps =
    quarters.flat_map(((seconds, percent)) => [ran(seconds, 400), recovered(recovery, percent)])
  best_first = quarters.map(((seconds, _)) => Int(seconds)).sorted()
  for count in 1..=quarters.size {
    credited = spans("{count} x 400m at 3:45 {recovery_of(recovery)}", laps)
    expect credited.all(((first, end)) => end == first + 1)
    expect credited.map(((first, _)) => Int(laps[first].seconds)).sorted() == best_first[..count]
  }
}

test "a recovery is overlong from just past one and a half times the plan's" {
  by_time = "4 x 30s at 3:45 recovery 60s"
  stride = ran(30, 133)
  expect done(by_time, [stride, ran(60, 120), stride, ran(90, 180), stride]) == [1, 2, 3]

  by_distance = "4 x 30s at 3:45 recovery 200m"
  expect done(by_distance, [stride, jog, stride, ran(180, 300), stride]) == [1, 2, 3]
  expect done(by_distance, [stride, jog, stride, ran(180, 320), stride]) == [1, 2, 4]
}

test "a recovery that the plan allows for isn't overlong beside a quicker one" {
  laps = [quarter, ran(100, each(260, 320)), quarter, ran(270, 200), quarter]
  expect done("4 x 400m at 3:45 recovery 200m", laps) == [1, 2, 3]
}

test "a repeat that she gave up is the one that's skipped" {
  laps = [quarter, jog, ran(40, 180), ran(each(90, 140), 200), quarter, jog, quarter]
  expect done("4 x 400m at 3:45 recovery 90s", laps) == [1, 3, 4]
}

test "a stride long before the session isn't credited for fitting a little better" {
  effort = ran(92, 400)
  laps = [quarter, jog, ran(15, 75), easy, effort, jog, effort]
  expect spans("2 x 400m at 3:45 recovery 90s", laps) == [(4, 5), (6, 7)]
}

test "a recovery that's much shorter than the skipped repeat doesn't show the skip" {
  long = ran(500, 2000)
  laps = [long, ran(60, 120), long, ran(180, 360), long]
  expect done("4 x 2km at 4:10 recovery 60s", laps) == [1, 2, 3]
}
