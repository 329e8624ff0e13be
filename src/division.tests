import ./old_module { OldModule, Score }
import ./workouts { Leg, recorded }

test "the same pace on both sides of a pause makes two stretches, and neither is extra" {
  both = compare(recorded([:go(30, 300), :stop(60), :go(20, 300), :go(10, 500)]), 1000)
  division = each(both.halved, both.optimal)
  expect division.parts == [
    Part { start: 0, end: 30, score: 0 },
    Part { start: 30, end: 90, score: 0, is_paused: true },
    Part { start: 90, end: 110, score: 0 },
    Part { start: 110, end: 120, score: 0 },
  ]

  expect division.extra_stretches == 1 and division.score == 1000
}

type Crawl = Int where 0 <= it <= 12
type Step = go(Crawl) | stop
type FewSteps = List<Step> where 1 <= it.size <= 20

fn plain_score(speeds: [Int]) -> Int {
  count = speeds.size
  speeds.sum(speed => (speed * count - speeds.sum()).pow(2)) / (count * count)
}

test "each stretch is scored on its own seconds, and only a split within running has a penalty" (
  steps: FewSteps,
  penalty: u8,
) {
  var legs = List<Leg>(), speeds = List<Int>()
  for step in steps {
    match step {
      :go(speed) => {
        legs.push(:go(1, speed))
        speeds.push(speed)
      }
      :stop => {
        legs.push(:stop(10))
        speeds.grow_by(10, 0)
      }
    }
  }

  both = compare(recorded(legs), penalty)
  for division in [both.halved, both.optimal] {
    var expected = 0
    for at, part in division.parts {
      if part.is_paused { continue }
      expected += plain_score(speeds[part.start..part.end])
      if at > 0 and not division.parts[at - 1].is_paused { expected += penalty }
    }

    expect division.score == expected
  }
}

type Positive = Score where it > 0  // The search doesn't ask again about a stretch that scores 0.
type Scores = List<Positive> where 1 <= it.size <= 12

fn expect_added_up_or_refused(scores: [Positive]) {
  // Each second of running is between pauses, and is scored by halving and then by the search.
  for score in scores {
    for _ in 0..2 { OldModule.scores.answer_next([score]) }
  }

  run = recorded(scores.flat_map(_ => [Leg.go(1, 300), Leg.stop(10)]))
  sum = scores.sum(score => i128(score))
  if sum <= 1_000_000_000_000_000_000 {
    expect compare(run, 0).optimal.score == sum
  } else {
    expect compare(run, 0) fails old_module.WrongAnswer(_)
  }
}

test "any scores are either added up or refused" (scores: Scores) {
  expect_added_up_or_refused(scores)
}

test "scores may add up to the limit, and no more" {
  expect_added_up_or_refused([each(1, 2), 999_999_999_999_999_999])
}
