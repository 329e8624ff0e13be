// Builds runs for the other tests. Each is written as a list of laps.
import ./laps { Lap }
import ./run { Reading, Run }

// A stretch of so many seconds and meters.
pub fn ran(seconds: Size, meters: Size) -> Lap { Lap { seconds, centimeters: meters * 100 } }

// A stretch of so many seconds, at a speed in cm/s.
pub fn steady(seconds: Size, speed: Size) -> Lap { Lap { seconds, centimeters: seconds * speed } }

pub fn paused(seconds: Size) -> Lap { Lap { seconds, is_paused: true } }

// Each lap is run at an even speed, with a reading every `reading_gap` seconds and one at its end.
pub fn recorded(laps: [Lap], reading_gap: Size = 1) -> Run {
  var readings: List<Reading> = [Reading { second: 0, distance: 0 }]
  for lap in laps {
    start = readings[readings.size - 1]
    var second = 0
    while second < lap.seconds {
      second = if lap.is_paused { lap.seconds } else { min(second + reading_gap, lap.seconds) }
      gained = (lap.centimeters * second + lap.seconds / 2) / lap.seconds
      readings.push(Reading { second: start.second + second, distance: start.distance + gained })
    }
  }

  Run.of(readings, 10) else panic("there's a lap, and each takes some time")
}

// Equal efforts, with an equal jog between each two.
pub fn on_and_off(count: Size, seconds: Size, effort: Size, jog: Size) -> List<Lap> {
  List.filled_by(count * 2 - 1, at => steady(seconds, if at % 2 == 0 { effort } else { jog }))
}

pub fn as_csv(run: Run) -> Text {
  rows = run.readings.map(reading => "{reading.second},{F64(reading.distance) / 100.0}\n")
  "time,distance\n{rows.join("")}"
}
