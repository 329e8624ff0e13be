import random
import ./plan
import ./workouts { steady }

// Jogs, efforts and jumps, some of which follow a stall. The jumps are small, since a large one
// keeps its row in any case.
fn jumpy_laps(seed: u64) -> List<Lap> {
  var rng = random.new(seed), laps = List<Lap>()
  for _ in 0..3 {
    jump = steady(1 + rng.below(2), 800 + rng.below(700))
    half = steady(12 + rng.below(8), 400)
    laps.push(steady(20 + rng.below(30), 280))
    laps += match rng.below(5) {
      0 => [jump]
      1 => [half, jump, half]
      2 => [half, steady(4, 0), jump, half]
      3 => [half, half, jump]
      else => [half, half]
    }
  }

  laps + [steady(30, 280)]
}

// Both are at 4:10, which is 4 m/s. Its slack ends at 3.48 m/s, and a jump has 8 or more.
const strides_and_efforts = "10s at 4:10\n2 x 30s at 4:10 recovery 30s"

fn is_jump(lap: Lap) -> Bool { lap.centimeters >= lap.seconds * 800 }

// Returns the seconds that count as running in a repeat. The run has no pause.
fn counted_seconds(analysis: Analysis) -> Set<Int> {
  var seconds = Set<Int>()
  for credit in analysis.credits {
    for at in credit.first..credit.end {
      if is_jump(analysis.laps[at]) {
        before = analysis.laps[at - 1]
        if before.centimeters * 115 >= before.seconds * 40_000 { continue }
      }

      part = analysis.comparison.optimal.parts[at]
      for second in part.start..part.end { seconds.add(second) }
    }
  }

  seconds
}

// Returns the seconds of the jumps that don't count as running.
fn left_out_seconds(analysis: Analysis) -> Set<Int> {
  var seconds = Set<Int>()
  for at, part in analysis.comparison.optimal.parts {
    if not is_jump(analysis.laps[at]) { continue }
    for second in part.start..part.end { seconds.add(second) }
  }

  seconds.difference(counted_seconds(analysis))
}

type FewSeconds = Int where 2 <= it <= 15

test "--shortest never makes a repeat count a jump that's left out without it" (
  seed: u64,
  shortest: FewSeconds,
) {
  run = workouts.recorded(jumpy_laps(seed))
  repeats = plan.parse(strides_and_efforts)
  penalty = each(100_000, 20_000)
  left_out = left_out_seconds(with_penalty(run, repeats, 15, penalty, 1))
  expect not counted_seconds(with_penalty(run, repeats, 15, penalty, shortest)).has_any(left_out)
}

test "--shortest is dropped just when it would count such a jump, and then changes nothing" (
  seed: u64,
  shortest: FewSeconds,
) {
  run = workouts.recorded(jumpy_laps(seed))
  repeats = plan.parse(strides_and_efforts)
  plain = with_penalty(run, repeats, 15, usual_penalty, 1)
  asked = divide_and_line_up(run, repeats, 15, usual_penalty, shortest)
  is_harmful = counted_seconds(asked).has_any(left_out_seconds(plain))
  expect with_penalty(run, repeats, 15, usual_penalty, shortest)
    == if is_harmful { Analysis { ..plain, dropped_shortest: true } } else { asked }
}

fn drops_shortest(lines: Str, work: [Lap]) -> Bool {
  run = workouts.recorded([steady(300, 100)] + work + [steady(300, 100)])
  with_penalty(run, plan.parse(lines), 15, usual_penalty, 10).dropped_shortest
}

test "a jump that catches up after a stall doesn't cost the option" {
  (half, jump) = (steady(50, 400), steady(2, 1000))
  expect not drops_shortest("400m at 4:10", [half, steady(3, 0), jump, half])
  expect drops_shortest("400m at 4:10", [half, jump, steady(3, 0), half])
}

test "a fast repeat is no jump just because a slow one is planned too" {
  expect not drops_shortest("400m at 3:45\n2min at 8:00", [steady(90, 445), steady(120, 209)])
}

test "a jump that a slow repeat leaves out can't earn a fast one" {
  // 7 m/s is a jump at 8:00, but not at 3:45.
  expect drops_shortest("5min at 8:00\n10s at 3:45", [
    steady(240, 209),
    steady(4, 700),
    steady(60, 210),
  ])
}
