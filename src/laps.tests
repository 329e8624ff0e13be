import ./plan
import ./workouts { paused, ran, steady }

// Returns how many of the laps fit best as the repeat that the line plans.
fn fitted(line: Str, laps: [Lap]) -> Size? {
  attempts_from(laps, 0, plan.parse(line)[0], 15).min_by(attempt => attempt.miss)?.end
}

test "a repeat may be a quarter short or long" {
  expect fitted("400m at 4:00", [ran(72, 300)]) == 1
    and fitted("400m at 4:00", [ran(120, 500)]) == 1
  expect fitted("400m at 4:00", [each(ran(72, 299), ran(120, 501))]) is none
  expect fitted("1min at 4:00", [each(ran(45, 190), ran(75, 310))]) == 1
  expect fitted("1min at 4:00", [each(ran(44, 190), ran(76, 310))]) is none
}

test "a stride may be a few seconds short or long" {
  expect fitted("15s at 3:30", [each(ran(10, 48), ran(20, 95))]) == 1
  expect fitted("15s at 3:30", [each(ran(9, 43), ran(21, 100))]) is none
  expect fitted("60m at 3:30", [ran(7, 35)]) == 1 and fitted("60m at 3:30", [ran(7, 34)]) is none
}

test "a repeat may be slow by the slack, and no more" {
  expect fitted("1km at 4:00", [ran(276, 1000)]) == 1
  expect fitted("1km at 4:00", [ran(277, 1000)]) is none
}

test "a repeat whose pace fades takes the laps that fit best" {
  expect fitted("1km at 4:00", [ran(180, 800), ran(52, 200), ran(54, 200)]) == 2
}

test "a short stop doesn't spoil a repeat, but two efforts aren't one" {
  expect fitted("800m at 3:45", [ran(90, 400), each(paused(60), ran(60, 0)), ran(90, 400)]) == 3
  expect fitted("800m at 3:45", [ran(90, 400), each(paused(61), ran(90, 150)), ran(90, 400)])
    is none
}

test "neither a pause nor a jump in position is a repeat" {
  expect fitted("400m at 3:45", [Lap { ..ran(90, 400), is_paused: true }]) is none
  expect fitted("400m at 3:45", [ran(1, 400)]) is none
  expect fitted("400m at 3:45", [ran(45, 400)]) is none
    and fitted("400m at 3:45", [ran(46, 400)]) == 1
}

const half_done = ran(45, 200)

// Returns the seconds and meters that count toward 400 m at 3:45, if the laps are that repeat.
fn counted(laps: [Lap]) -> (Int, Int)? {
  repeat = plan.parse("400m at 3:45")[0]
  if not attempts_from(laps, 0, repeat, 15).any(attempt => attempt.end == laps.size) { return none }
  running = running_total(laps, repeat, 15)
  (running.seconds, running.centimeters / 100)
}

test "a jump is a stretch at twice the target speed or more" {
  expect counted([half_done, ran(9, 80), half_done]) == (90, 400)
  expect counted([half_done, ran(9, 79), half_done]) == (99, 479)
}

test "no jump begins or ends a repeat, even after a stall" {
  expect counted([ran(1, 30), half_done, half_done]) is none
  expect counted([half_done, half_done, ran(1, 30)]) is none
  expect counted([half_done, half_done, ran(5, 0), ran(1, 30)]) is none
}

test "a jump's time counts toward the quarter that may be slow or paused" {
  expect counted([half_done, paused(20), ran(10, 500), half_done]) == (90, 400)
  expect counted([half_done, paused(20), ran(11, 500), half_done]) is none
}

test "only a jump that comes straight after a slow stretch counts as running" {
  jump = ran(1, 30)
  expect counted([half_done, ran(13, 50), jump, half_done]) == (104, 480)
  expect counted([half_done, ran(13, 51), jump, half_done]) == (103, 451)
  expect counted([half_done, ran(5, 0), jump, jump, half_done]) == (96, 430)
  expect counted([half_done, ran(5, 0), paused(10), jump, half_done]) == (95, 400)
}

test "catching up can't bring a repeat to twice the target speed" {
  expect counted([ran(20, 90), ran(4, 0), ran(1, 220), ran(20, 90)]) is none
  expect counted([ran(20, 90), ran(4, 0), ran(1, 219), ran(20, 90)]) == (45, 399)
}

// Returns how far all the laps are from the repeat, if they count as it.
fn miss_of(line: Str, laps: [Lap]) -> Int? {
  attempts = attempts_from(laps, 0, plan.parse(line)[0], 15)
  attempts.first_where(attempt => attempt.end == laps.size)?.miss
}

type HalfSeconds = Int where 38 <= it <= 50
type FastSpeed = Int where 400 <= it <= 500  // In cm/s. 4:10 is 400, and its slack ends at 348.
type SlowSeconds = Int where 1 <= it <= 12
type SlowSpeed = Int where 0 <= it <= 347

test "a repeat fits worse with a slow stretch in it than without" (
  seconds: HalfSeconds,
  speed: FastSpeed,
  slow_seconds: SlowSeconds,
  slow_speed: SlowSpeed,
) {
  line = "{each("400m", "100s")} at 4:10"
  (half, slow) = (steady(seconds, speed), steady(slow_seconds, slow_speed))
  without = miss_of(line, [half, half]) else panic("it's near enough in length and pace")

  // The slow stretch may make it too long to count at all.
  if miss_of(line, [half, slow, half]) is some(worse) { expect worse > without }
}

type TooFewSeconds = Int where 51 <= it <= 99  // For 400 m at 4:10. In 50, it's a jump.

test "no slow stretch and dash make up for a repeat that was too fast" (
  seconds: TooFewSeconds,
  slow_seconds: SlowSeconds,
  slow_speed: SlowSpeed,
) {
  laps = [ran(seconds, 400), steady(slow_seconds, slow_speed), steady(each(1, 5), 400)]
  expect fitted("{each("400m", "{seconds}s")} at 4:10", laps) == 1
}

test "a repeat still goes on past a short wait or a stall, to make up its length" {
  expect fitted("400m at 4:10", [ran(80, 320), ran(15, 0), ran(20, 80)]) == 3
  expect fitted("400m at 4:10", [ran(80, 320), ran(15, 0), ran(1, 64), ran(4, 16)]) == 4
  expect fitted("1km at 4:10", [ran(200, 800), ran(20, 50), ran(38, 150), ran(12, 50)]) == 3
}

test "a jump that's far more than the stall lost counts against the fit" {
  expect fitted("1min at 4:10", [ran(50, 200), ran(3, 0), ran(1, 150), ran(6, 24)]) == 1
}
