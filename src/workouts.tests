// Builds runs for the other tests.
import ./laps { Lap }
import ./run { Reading, Run }

// Seconds at a speed in cm/s, or seconds with the watch stopped.
pub type Leg = go(Size, Size) | stop(Size)

pub fn recorded(legs: [Leg]) -> Run {
  var readings: List<Reading> = [Reading { second: 0, distance: 0 }], second = 0, distance = 0
  for leg in legs {
    match leg {
      :go(seconds, speed) => for _ in 0..seconds {
        second += 1
        distance += speed
        readings.push(Reading { second, distance })
      }
      :stop(seconds) => {
        second += seconds
        readings.push(Reading { second, distance })
      }
    }
  }

  Run.of(readings, 10) else panic("each leg takes some time")
}

// Each lap is run at an even speed, with a reading every `gap` seconds and one at its end.
pub fn sampled(laps: [Lap], gap: Size) -> Run {
  var readings: List<Reading> = [Reading { second: 0, distance: 0 }]
  for lap in laps {
    start = readings[readings.size - 1]
    var second = 0
    while second < lap.seconds {
      second = if lap.is_paused { lap.seconds } else { min(second + gap, lap.seconds) }
      gained = (lap.centimeters * second + lap.seconds / 2) / lap.seconds
      readings.push(Reading { second: start.second + second, distance: start.distance + gained })
    }
  }

  Run.of(readings, 10) else panic("there's a lap, and each takes some time")
}

// Equal efforts, with an equal jog between each two.
pub fn on_and_off(count: Size, seconds: Size, effort: Size, jog: Size) -> List<Leg> {
  List.filled_by(count * 2 - 1, at => Leg.go(seconds, if at % 2 == 0 { effort } else { jog }))
}

pub fn as_csv(run: Run) -> Text {
  rows = run.readings.map(reading => "{reading.second},{F64(reading.distance) / 100.0}\n")
  "time,distance\n{rows.join("")}"
}

// A stretch of so many seconds and meters.
pub fn ran(seconds: Size, meters: Size) -> Lap { Lap { seconds, centimeters: meters * 100 } }

pub fn paused(seconds: Size) -> Lap { Lap { seconds, is_paused: true } }
