// Decides which running could be a planned repeat. A lap is a stretch or a pause, measured as the
// lap button would have measured it.
import ./parts { Part }
import ./plan { Length, Pace, Repeat }
import ./rules { as_counted, counts_as, elapsed_seconds, running_centimeters, running_seconds }
import ./run { Run, recorded_distance }
import ./units { centimeters_per_km }

// How much slower than its target pace a repeat may be, as a percentage.
pub type Slack = Int where 0 <= it <= 100, "has to be from 0 to 100"

pub data Lap { seconds: Size = 0, centimeters: Size = 0, is_paused: Bool = false }

// Whether each lap has the time and the recorded distance of the part at its position.
pub spec fn are_measured(laps: [Lap], run: Run, parts: [Part]) -> Bool {
  laps.size == parts.size and every at, part in parts {
    laps[at].seconds == part.end - part.start
      and laps[at].centimeters
        == recorded_distance(run, part.end) - recorded_distance(run, part.start)
      and laps[at].is_paused == part.is_paused
  }
}

pub fn measure(run: Run, parts: [Part]) -> List<Lap> {
  claim are_measured(result, run, parts)

  parts.map(part => Lap {
    seconds: part.seconds(),
    centimeters: run.distance(part.start, part.end),
    is_paused: part.is_paused,
  })
}

pub fn Lap.plus(self, other: Lap) -> Lap {
  Lap { seconds: @seconds + other.seconds, centimeters: @centimeters + other.centimeters }
}

pub fn total(laps: [Lap]) -> Lap {
  Lap { seconds: laps.sum(lap => lap.seconds), centimeters: laps.sum(lap => lap.centimeters) }
}

pub fn Lap.is_fast(self, target: Pace, slack: Slack) -> Bool {
  not @is_paused and @seconds * centimeters_per_km * 100 <= @centimeters * target * (100 + slack)
}

// Twice the target speed is a jump in the GPS position, and not running.
pub fn Lap.is_jump(self, target: Pace) -> Bool {
  @seconds * centimeters_per_km * 2 <= @centimeters * target
}

pub fn follows_stall(effort: [Lap], at: Size, repeat: Repeat, slack: Slack) -> Bool {
  at > 0 and not effort[at - 1].is_paused and not effort[at - 1].is_fast(repeat.pace, slack)
}

// Returns the lap at `at` as it counts for the repeat. A jump is treated as a pause, unless it
// follows a slow stretch, when it's the watch catching up after a stall.
pub fn counted_lap(effort: [Lap], at: Size, repeat: Repeat, slack: Slack) -> Lap {
  claim as_counted(effort[..at + 1], repeat, slack)
    == as_counted(effort[..at], repeat, slack) + [result]

  lap = effort[at]
  is_left_out = lap.is_jump(repeat.pace) and not follows_stall(effort, at, repeat, slack)
  if is_left_out { Lap { ..lap, is_paused: true } } else { lap }
}

// A repeat's pace is worked out from this, so that a pause doesn't slow it or a jump quicken it.
pub fn running_total(effort: [Lap], repeat: Repeat, slack: Slack) -> Lap {
  claim result.seconds == running_seconds(as_counted(effort, repeat, slack))
  claim result.centimeters == running_centimeters(as_counted(effort, repeat, slack))

  var running = Lap {}
  for at in 0..effort.size {
    invariant running.seconds == running_seconds(as_counted(effort[..at], repeat, slack))
    invariant running.centimeters == running_centimeters(as_counted(effort[..at], repeat, slack))

    lap = counted_lap(effort, at, repeat, slack)
    if not lap.is_paused { running = running.plus(lap) }
  }

  running
}

pub fn Lap.is_slower_than(self, other: Lap) -> Bool {
  i128(@centimeters) * other.seconds < i128(other.centimeters) * @seconds
}

pub fn Lap.is_faster_than(self, other: Lap) -> Bool {
  not @is_paused and other.is_slower_than(self)
}

// Returns what was run and what was planned, in the plan's unit.
fn Lap.against(self, length: Length) -> (Int, Int) {
  match length {
    :seconds(planned) => (@seconds, planned)
    :centimeters(planned) => (@centimeters, planned)
  }
}

// Whether it's within a quarter of the length. A boundary can be a few seconds out however short
// the effort is, so 5 seconds or 25 meters is always close enough.
pub fn Lap.is_about(self, length: Length) -> Bool {
  (ran, planned) = @against(length)
  leeway = if length is :seconds(_) { 5 } else { 2500 }
  (ran - planned).abs() <= max(planned / 4, leeway)
}

pub fn Lap.overruns(self, length: Length) -> Bool {
  (ran, planned) = @against(length)
  ran > planned and not @is_about(length)
}

// Misses are counted in thousandths, so that they add up and compare exactly.
pub const full_miss = 1000

// How far apart two amounts are, from 0 when they're equal to `full_miss` when just one is nothing.
pub fn miss(a: F64, b: F64) -> Int {
  if a == b { return 0 }
  (F64(full_miss) * (1.0 - min(a, b) / max(a, b))).round().to_int(0, full_miss)
    else panic("amounts aren't negative")
}

fn Lap.pace_miss(self, target: Pace) -> Int {
  miss(F64(@seconds * centimeters_per_km) / F64(@centimeters), F64(target))
}

// How far the running is from the repeat, in length and in pace. `on_pace` is the part of it that's
// within the slack and isn't a jump, and `slow` is the part that's too slow for the slack.
//
// Slow running makes up for nothing. So its share of the length and the time that it loses are
// added to the miss, and the rest has to be near the pace without it.
fn Lap.miss_from(self, repeat: Repeat, on_pace: Lap, slow: Lap) -> Int {
  (ran, planned) = @against(repeat.length)
  (ran_slowly, _) = slow.against(repeat.length)
  length_miss = miss(F64(ran), F64(planned)) + (full_miss * ran_slowly).ceil_div(planned)

  lost = slow.seconds * centimeters_per_km - slow.centimeters * repeat.pace
  pace_miss =
    on_pace.pace_miss(repeat.pace) + (full_miss * lost).ceil_div(@seconds * centimeters_per_km)

  // A jump after a stall is in neither part, and only shows in the pace of the whole.
  length_miss + max(pace_miss, @pace_miss(repeat.pace))
}

// Laps that could be a repeat: those from `first` up to, but not including, `end`.
pub data Attempt { first: Size, end: Size, miss: Int } where first < end

// Returns every way to run the repeat that begins with the lap `first`, shortest first.
pub fn attempts_from(laps: [Lap], first: Size, repeat: Repeat, slack: Slack) -> List<Attempt> {
  // All of them count as the repeat, and none that counts is left out.
  claim every attempt in result {
    attempt.first == first
      and attempt.end <= laps.size
      and counts_as(laps[first..attempt.end], repeat, slack)
  }

  claim every end in first + 1..=laps.size {
    if counts_as(laps[first..end], repeat, slack) {
      any attempt in result { attempt.end == end }
    }
  }

  if not laps[first].is_fast(repeat.pace, slack) or laps[first].is_jump(repeat.pace) { return [] }

  var attempts = List<Attempt>(), running = Lap {}, elapsed = 0, fast_seconds = 0
  var on_pace = Lap {}, slow = Lap {}
  for at in first..laps.size {
    // The totals so far are the ones that the rules speak of.
    invariant elapsed == elapsed_seconds(as_counted(laps[first..at], repeat, slack))
    invariant running.seconds == running_seconds(as_counted(laps[first..at], repeat, slack))
    invariant running.centimeters == running_centimeters(as_counted(laps[first..at], repeat, slack))
    invariant elapsed - fast_seconds
      == rules.slow_or_paused_seconds(as_counted(laps[first..at], repeat, slack), repeat, slack)

    invariant every end in first + 1..=at {
      if counts_as(laps[first..end], repeat, slack) {
        any attempt in attempts { attempt.end == end }
      }
    }

    lap = counted_lap(laps[first..], at - first, repeat, slack)
    elapsed += lap.seconds
    if not lap.is_paused { running = running.plus(lap) }

    spec done = as_counted(laps[first..at + 1], repeat, slack)
    prove running.seconds == running_seconds(done)
      and running.centimeters == running_centimeters(done)
    if running.overruns(repeat.length) {
      // More laps would only make it longer.
      prove every end in at + 1..=laps.size { not counts_as(laps[first..end], repeat, slack) } by {
        rules.running_only_grows(laps[first..end], at + 1 - first, repeat, slack)
      }

      break
    }

    if not lap.is_fast(repeat.pace, slack) {
      if not lap.is_paused { slow = slow.plus(lap) }
      continue
    }

    if not lap.is_jump(repeat.pace) { on_pace = on_pace.plus(lap) }

    // A wait at a road doesn't spoil a repeat, but two efforts with a recovery between aren't one.
    fast_seconds += lap.seconds
    if not running.is_about(repeat.length) or fast_seconds * 4 < elapsed * 3 { continue }

    // Even a jump that counts as running can't end the repeat, or double its speed.
    if lap.is_jump(repeat.pace) or running.is_jump(repeat.pace) { continue }

    attempts.push(Attempt { first, end: at + 1, miss: running.miss_from(repeat, on_pace, slow) })
  }

  attempts
}
