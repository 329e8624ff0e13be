import ./division_model { lowest_score, plain_score }
import ./laps { Lap }
import ./old_module { OldModule, Score }
import ./workouts { paused, recorded, steady }

test "the same pace on both sides of a pause makes two stretches, and neither is extra" {
  both = compare(recorded([steady(30, 300), paused(60), steady(20, 300), steady(10, 500)]), 1000, 1)
  division = each(both.halved, both.optimal)
  expect division.parts == [
    Part { start: 0, end: 30, score: 0 },
    Part { start: 30, end: 90, score: 0, is_paused: true },
    Part { start: 90, end: 110, score: 0 },
    Part { start: 110, end: 120, score: 0 },
  ]

  expect division.extra_stretches == 1 and division.score == 1000
}

type Crawl = Int where 0 <= it <= 12
type Step = go(Crawl) | stop
type FewSteps = List<Step> where 1 <= it.size <= 20

test "each stretch is scored on its own seconds, and only a split within running has a penalty" (
  steps: FewSteps,
  penalty: u8,
) {
  var laps = List<Lap>(), speeds = List<Int>()
  for step in steps {
    match step {
      :go(speed) => {
        laps.push(steady(1, speed))
        speeds.push(speed)
      }
      :stop => {
        laps.push(paused(10))
        speeds.grow_by(10, 0)
      }
    }
  }

  both = compare(recorded(laps), penalty, each(1, 3))
  for division in [both.halved, both.optimal] {
    var expected = 0
    for at, part in division.parts {
      if part.is_paused { continue }
      expected += plain_score(speeds[part.start..part.end])
      if at > 0 and not division.parts[at - 1].is_paused { expected += penalty }
    }

    expect division.score == expected
  }
}

type Positive = Score where it > 0  // The search doesn't ask again about a stretch that scores 0.
type Scores = List<Positive> where 1 <= it.size <= 12

fn expect_added_up_or_refused(scores: [Positive]) {
  // Each second of running is between pauses, and is scored by halving and then by the search.
  for score in scores {
    for _ in 0..2 { OldModule.scores.answer_next([score]) }
  }

  run = recorded(scores.flat_map(_ => [steady(1, 300), paused(10)]))
  sum = scores.sum(score => i128(score))
  if sum <= 1_000_000_000_000_000_000 {
    expect compare(run, 0, 1).optimal.score == sum
  } else {
    expect compare(run, 0, 1) fails old_module.WrongAnswer(_)
  }
}

test "any scores are either added up or refused" (scores: Scores) {
  expect_added_up_or_refused(scores)
}

test "scores may add up to the limit, and no more" {
  expect_added_up_or_refused([each(1, 2), 999_999_999_999_999_999])
}

fn Division.ends(self) -> List<Int> { @parts.map(part => Int(part.end)) }

test "running that's too short to divide is one stretch, and a short pause stays" {
  run = recorded([
    steady(3, 300),
    steady(3, 320),
    paused(10),
    steady(40, 300),
    paused(10),
    steady(1, 300),
  ])
  expect compare(run, 100_000, each(20, 3600)).optimal.ends() == [6, 16, 56, 66, 67]
}

// Halving sets the first steps apart, which saves 1.4 points.
const standing_start: List<Lap> = [steady(3, 100), steady(60, 300)]

// Halving misses both of these. Only the effort is worth a stretch of 10 seconds.
const dash: List<Lap> = [steady(60, 300), steady(4, 560), steady(60, 300)]
const effort: List<Lap> = [steady(100, 300), steady(30, 400), steady(100, 300)]

test "a short stretch stays if the run would score worse than the old division without it" {
  both = compare(recorded(standing_start), 100_000, each(10, 3600))
  expect both.halved.ends() == [3, 63] and both.optimal == both.halved
}

test "a short stretch goes if the run then ties with the old division" {
  run = recorded([steady(2, 100), steady(8, 300)])  // As one stretch, this scores 6.4.
  OldModule.halve.answer_next([2, 10])              // By itself, halving only splits to gain.
  expect compare(run, 64_000, 10).optimal.ends() == [10]
  expect compare(run, 63_999, 10).optimal.ends() == [2, 10]
}

test "a gain on one side of a pause pays for losing a short stretch on the other" {
  both = compare(recorded(standing_start + [paused(17)] + effort), 100_000, 10)
  expect both.halved.ends() == [3, 63, 80, 310]
  expect both.optimal.ends() == [63, 80, 180, 210, 310]
}

test "a short stretch that has to stay brings back no dash, and loses no effort" {
  run = recorded([steady(1, 3000)] + dash + effort)
  expect compare(run, 100_000, 1).optimal.ends() == [1, 61, 65, 225, 255, 355]
  both = compare(run, 100_000, 10)
  expect both.halved.ends() == [1, 355]
  expect both.optimal.ends() == [1, 225, 255, 355]
}

type Unbroken = List<Crawl> where 1 <= it.size <= 10
type BetweenPauses = List<Unbroken> where 1 <= it.size <= 3
type FewSeconds = Int where 1 <= it <= 5

test "the new division is the best without short stretches, unless that's worse than the old" (
  sections: BetweenPauses,
  penalty: u8,
  shortest: FewSeconds,
) {
  run = recorded(sections.flat_map(crawl => crawl.map(speed => steady(1, speed)) + [paused(10)]))
  both = compare(run, penalty, shortest)
  expect both.halved == compare(run, penalty, 1).halved

  lowest = sections.sum(crawl => lowest_score(crawl.map(speed => Int(speed)), penalty, shortest))
  parts = both.optimal.parts
  for at, part in parts {
    if part.is_paused or part.seconds() >= shortest { continue }
    is_boxed_in = (at == 0 or parts[at - 1].is_paused) and parts[at + 1].is_paused
    expect is_boxed_in or (lowest > both.halved.score and both.halved.parts.has(part))
  }

  expect both.optimal.score <= both.halved.score
  if lowest <= both.halved.score { expect both.optimal.score == lowest }
}
