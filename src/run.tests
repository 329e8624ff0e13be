fn run_of(readings: [(Size, Centimeters)]) -> Run {
  Run.of(readings.map(((second, distance)) => Reading { second, distance }), 10)
    else panic("the readings are in order")
}

fn running(start: Size, end: Size) -> Section { Section { start, end, is_paused: false } }
fn paused(start: Size, end: Size) -> Section { Section { start, end, is_paused: true } }

test "a gap of ten seconds is a pause, and one of nine isn't" {
  expect run_of([(0, 0), (9, 900), (19, 900), (20, 1000)]).sections()
    == [running(0, 9), paused(9, 19), running(19, 20)]
}

test "a run can begin and end with a pause, with a lone reading between two" {
  expect run_of([(0, 0), (60, 0), (120, 0)]).sections() == [paused(0, 60), paused(60, 120)]
}

test "the distance over a short gap is spread evenly, and none is lost to rounding" {
  expect run_of([(0, 500), (1, 800), (4, 1800)]).speeds(0, 4) == [300, 333, 334, 333]
}

test "readings whose distance falls make no run" {
  expect Run.of([Reading { second: 0, distance: 5 }, Reading { second: 1, distance: 4 }], 10)
    is none
}

test "a marked stop is one pause, however short or long, unless it's before the first reading" {
  gap = each(1, 9, 10, 60)
  readings: List<Reading> = [
    Reading { second: 0, distance: 0, follows_stop: true },
    Reading { second: 5, distance: 1500 },
    Reading { second: 5 + gap, distance: 1600, follows_stop: true },
    Reading { second: 6 + gap, distance: 1900 },
  ]

  run = Run.of(readings, 10) else panic("the readings are in order")
  expect run.sections() == [running(0, 5), paused(5, 5 + gap), running(5 + gap, 6 + gap)]
}
