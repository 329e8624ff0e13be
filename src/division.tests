import ./workouts { recorded }

test "the same pace on both sides of a pause makes two stretches, and neither is extra" {
  both = compare(recorded([:go(30, 300), :stop(60), :go(20, 300), :go(10, 500)]), 1000)
  division = each(both.halved, both.optimal)
  expect division.parts == [
    Part { start: 0, end: 30, score: 0 },
    Part { start: 30, end: 90, score: 0, is_paused: true },
    Part { start: 90, end: 110, score: 0 },
    Part { start: 110, end: 120, score: 0 },
  ]

  expect division.extra_stretches == 1 and division.score == 1000
}
