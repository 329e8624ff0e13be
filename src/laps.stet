// Decides which running could be a planned repeat. A lap is a stretch or a pause, measured as the
// lap button would have measured it.
import ./parts { Part }
import ./plan { Length, Pace, Repeat }
import ./run { Run }
import ./units { centimeters_per_km }

// How much slower than its target pace a repeat may be, as a percentage.
pub type Slack = Int where 0 <= it <= 100, "has to be from 0 to 100"

pub data Lap { seconds: Size = 0, centimeters: Size = 0, is_paused: Bool = false }

pub fn measure(run: Run, parts: [Part]) -> List<Lap> {
  parts.map(part => Lap {
    seconds: part.seconds(),
    centimeters: run.distance(part.start, part.end),
    is_paused: part.is_paused,
  })
}

pub fn Lap.plus(self, other: Lap) -> Lap {
  Lap { seconds: @seconds + other.seconds, centimeters: @centimeters + other.centimeters }
}

pub fn total(laps: [Lap]) -> Lap {
  Lap { seconds: laps.sum(lap => lap.seconds), centimeters: laps.sum(lap => lap.centimeters) }
}

// Paces are worked out from this, so that a pause doesn't slow them.
pub fn running_total(laps: [Lap]) -> Lap { total(laps.filter(lap => not lap.is_paused)) }

pub fn Lap.is_fast(self, target: Pace, slack: Slack) -> Bool {
  not @is_paused and @seconds * centimeters_per_km * 100 <= @centimeters * target * (100 + slack)
}

pub fn Lap.is_faster_than(self, other: Lap) -> Bool {
  not @is_paused and i128(@centimeters) * other.seconds > i128(other.centimeters) * @seconds
}

// Returns what was run and what was planned, in the plan's unit.
fn Lap.against(self, length: Length) -> (Int, Int) {
  match length {
    :seconds(planned) => (@seconds, planned)
    :centimeters(planned) => (@centimeters, planned)
  }
}

// Whether it's within a quarter of the length. A boundary can be a few seconds out however short
// the effort is, so 5 seconds or 25 meters is always close enough.
pub fn Lap.is_about(self, length: Length) -> Bool {
  (ran, planned) = @against(length)
  leeway = if length is :seconds(_) { 5 } else { 2500 }
  (ran - planned).abs() <= max(planned / 4, leeway)
}

pub fn Lap.overruns(self, length: Length) -> Bool {
  (ran, planned) = @against(length)
  ran > planned and not @is_about(length)
}

// How far apart two amounts are, from 0 when they're equal to 1000 when just one is nothing.
pub fn miss(a: F64, b: F64) -> Int {
  if a == b { return 0 }
  (1000.0 * (1.0 - min(a, b) / max(a, b))).round().to_int(0, 1000)
    else panic("amounts aren't negative")
}

// How far the running is from the repeat, in length and in pace.
fn Lap.miss_from(self, repeat: Repeat) -> Int {
  (ran, planned) = @against(repeat.length)
  pace = F64(@seconds * centimeters_per_km) / F64(@centimeters)
  miss(F64(ran), F64(planned)) + miss(pace, F64(repeat.pace))
}

// Laps that could be a repeat: those from `first` up to, but not including, `end`.
pub data Attempt { first: Size, end: Size, miss: Int } where first < end

// Returns every way to run the repeat that begins with the lap `first`, shortest first.
pub fn attempts_from(laps: [Lap], first: Size, repeat: Repeat, slack: Slack) -> List<Attempt> {
  claim every attempt in result {
    attempt.first == first
      and attempt.end <= laps.size
      and laps[first].is_fast(repeat.pace, slack)
      and laps[attempt.end - 1].is_fast(repeat.pace, slack)
  }

  if not laps[first].is_fast(repeat.pace, slack) { return [] }

  var attempts = List<Attempt>(), running = Lap {}, elapsed = 0, fast_seconds = 0
  for at in first..laps.size {
    lap = laps[at]
    elapsed += lap.seconds
    if not lap.is_paused { running = running.plus(lap) }

    if running.overruns(repeat.length) { break }
    if not lap.is_fast(repeat.pace, slack) { continue }

    // A wait at a road doesn't spoil a repeat, but two efforts with a recovery between aren't one.
    fast_seconds += lap.seconds
    if not running.is_about(repeat.length) or fast_seconds * 4 < elapsed * 3 { continue }

    // Twice the target speed is a jump in the GPS position, and not running.
    if running.seconds * centimeters_per_km * 2 <= running.centimeters * repeat.pace { continue }

    attempts.push(Attempt { first, end: at + 1, miss: running.miss_from(repeat) })
  }

  attempts
}
