// Decides which running could be a planned repeat. A lap is a stretch or a pause, measured as the
// lap button would have measured it.
import ./parts { Part }
import ./plan { Length, Pace, Repeat }
import ./rules { as_counted, counts_as, elapsed_seconds, running_centimeters, running_seconds }
import ./run { Run, recorded_distance }
import ./units { centimeters_per_km }

// How much slower than its target pace a repeat may be, as a percentage.
pub type Slack = Int where 0 <= it <= 100, "has to be from 0 to 100"

pub data Lap { seconds: Size = 0, centimeters: Size = 0, is_paused: Bool = false }

// Whether each lap has the time and the recorded distance of the part at its position.
pub spec fn are_measured(laps: [Lap], run: Run, parts: [Part]) -> Bool {
  laps.size == parts.size and every at, part in parts {
    laps[at].seconds == part.end - part.start
      and laps[at].centimeters
        == recorded_distance(run, part.end) - recorded_distance(run, part.start)
      and laps[at].is_paused == part.is_paused
  }
}

pub fn measure(run: Run, parts: [Part]) -> List<Lap> {
  claim are_measured(result, run, parts)

  parts.map(part => Lap {
    seconds: part.seconds(),
    centimeters: run.distance(part.start, part.end),
    is_paused: part.is_paused,
  })
}

pub fn Lap.plus(self, other: Lap) -> Lap {
  Lap { seconds: @seconds + other.seconds, centimeters: @centimeters + other.centimeters }
}

pub fn total(laps: [Lap]) -> Lap {
  Lap { seconds: laps.sum(lap => lap.seconds), centimeters: laps.sum(lap => lap.centimeters) }
}

pub fn Lap.is_fast(self, target: Pace, slack: Slack) -> Bool {
  not @is_paused and @seconds * centimeters_per_km * 100 <= @centimeters * target * (100 + slack)
}

// A stretch at twice the target speed is a jump in the GPS position, and not running.
pub fn Lap.is_jump(self, target: Pace) -> Bool {
  not @is_paused and @seconds * centimeters_per_km * 2 <= @centimeters * target
}

// Only such a lap can begin or end a repeat.
pub fn Lap.is_on_pace(self, target: Pace, slack: Slack) -> Bool {
  @is_fast(target, slack) and not @is_jump(target)
}

pub fn follows_stall(laps: [Lap], at: Size, repeat: Repeat, slack: Slack) -> Bool {
  at > 0 and not laps[at - 1].is_paused and not laps[at - 1].is_fast(repeat.pace, slack)
}

// What a lap is to a repeat that it's in. Only running adds to the repeat's time and distance.
pub table Kind  | is_running: Bool {
  on_pace       | true
  slow          | true   // Too slow for the slack, as a wait or a stall of the watch is.
  catching_up   | true   // A jump straight after a slow lap, which makes up what the stall lost.
  left_out_jump | false  // Any other jump.
  pause         | false
}

// `laps` begins where the repeat does.
pub fn kind_of(laps: [Lap], at: Size, repeat: Repeat, slack: Slack) -> Kind {
  claim as_counted(laps[..at + 1], repeat, slack)
    == as_counted(laps[..at], repeat, slack)
      + [Lap { ..laps[at], is_paused: not result.is_running }]

  lap = laps[at]
  if lap.is_paused { return :pause }
  if lap.is_on_pace(repeat.pace, slack) { return :on_pace }
  if not lap.is_jump(repeat.pace) { return :slow }
  if follows_stall(laps, at, repeat, slack) { :catching_up } else { :left_out_jump }
}

// A repeat's pace is worked out from this, so that a pause doesn't slow it or a jump quicken it.
pub fn running_total(laps: [Lap], repeat: Repeat, slack: Slack) -> Lap {
  claim result.seconds == running_seconds(as_counted(laps, repeat, slack))
  claim result.centimeters == running_centimeters(as_counted(laps, repeat, slack))

  var running = Lap {}
  for at in 0..laps.size {
    invariant running.seconds == running_seconds(as_counted(laps[..at], repeat, slack))
    invariant running.centimeters == running_centimeters(as_counted(laps[..at], repeat, slack))

    if kind_of(laps, at, repeat, slack).is_running { running = running.plus(laps[at]) }
  }

  running
}

pub fn Lap.is_slower_than(self, other: Lap) -> Bool {
  i128(@centimeters) * other.seconds < i128(other.centimeters) * @seconds
}

pub fn Lap.is_faster_than(self, other: Lap) -> Bool {
  not @is_paused and other.is_slower_than(self)
}

// Returns what was run and what was planned, in the plan's unit.
fn Lap.against(self, length: Length) -> (Int, Int) {
  match length {
    :seconds(planned) => (@seconds, planned)
    :centimeters(planned) => (@centimeters, planned)
  }
}

// Whether it's within a quarter of the length. A boundary can be a few seconds out however short
// the laps is, so 5 seconds or 25 meters is always close enough.
pub fn Lap.is_about(self, length: Length) -> Bool {
  (ran, planned) = @against(length)
  leeway = if length is :seconds(_) { 5 } else { 2500 }
  (ran - planned).abs() <= max(planned / 4, leeway)
}

pub fn Lap.overruns(self, length: Length) -> Bool {
  (ran, planned) = @against(length)
  ran > planned and not @is_about(length)
}

// Misses are counted in thousandths, so that they add up and compare exactly.
pub const full_miss = 1000

// How far apart two amounts are, from 0 when they're equal to `full_miss` when just one is nothing.
pub fn miss(a: F64, b: F64) -> Int {
  if a == b { return 0 }
  (F64(full_miss) * (1.0 - min(a, b) / max(a, b))).round().to_int(0, full_miss)
    else panic("amounts aren't negative")
}

fn Lap.pace_miss(self, target: Pace) -> Int {
  miss(F64(@seconds * centimeters_per_km) / F64(@centimeters), F64(target))
}

// The totals of a repeat's laps, by their kinds. Each lap is in just one of them.
data Tally {
  on_pace: Lap = Lap {},
  slow: Lap = Lap {},
  catching_up: Lap = Lap {},
  left_out_seconds: Size = 0,
}

fn Tally.add(edit self, lap: Lap, kind: Kind) {
  match kind {
    :on_pace => @on_pace = @on_pace.plus(lap)
    :slow => @slow = @slow.plus(lap)
    :catching_up => @catching_up = @catching_up.plus(lap)
    :left_out_jump | :pause => @left_out_seconds += lap.seconds
  }
}

fn Tally.running(self) -> Lap { @on_pace.plus(@slow).plus(@catching_up) }

// Whether these are the totals that the rules speak of.
spec fn Tally.is_of(self, laps: [Lap], repeat: Repeat, slack: Int) -> Bool {
  counted = as_counted(laps, repeat, slack)
  running_seconds(counted) == @on_pace.seconds + @slow.seconds + @catching_up.seconds
    and running_centimeters(counted)
      == @on_pace.centimeters + @slow.centimeters + @catching_up.centimeters
    and elapsed_seconds(counted) == running_seconds(counted) + @left_out_seconds
    and rules.slow_or_paused_seconds(counted, repeat, slack) == @slow.seconds + @left_out_seconds
}

// At most a quarter of the time may be slow or left out. So a wait at a road doesn't spoil a
// repeat, but two halves with a recovery between them aren't one.
fn Tally.is_mostly_fast(self) -> Bool {
  (@slow.seconds + @left_out_seconds) * 4 <= @running().seconds + @left_out_seconds
}

// How far the running is from the repeat, in length and in pace.
//
// Slow running makes up for nothing. So its share of the length and the time that it loses are
// added to the miss, and the rest has to be near the pace without it.
fn Tally.miss_from(self, repeat: Repeat) -> Int {
  running = @running()
  (ran, planned) = running.against(repeat.length)
  (ran_slowly, _) = @slow.against(repeat.length)
  length_miss = miss(F64(ran), F64(planned)) + (full_miss * ran_slowly).ceil_div(planned)

  lost = @slow.seconds * centimeters_per_km - @slow.centimeters * repeat.pace
  pace_miss = @on_pace.pace_miss(repeat.pace)
    + (full_miss * lost).ceil_div(running.seconds * centimeters_per_km)

  // Catching up only shows in the pace of the whole.
  length_miss + max(pace_miss, running.pace_miss(repeat.pace))
}

// Laps that could be a repeat: those from `first` up to, but not including, `end`.
pub data Attempt { first: Size, end: Size, miss: Int } where first < end

// Returns every way to run the repeat that begins with the lap `first`, shortest first.
pub fn attempts_from(laps: [Lap], first: Size, repeat: Repeat, slack: Slack) -> List<Attempt> {
  // All of them count as the repeat, and none that counts is left out.
  claim every attempt in result {
    attempt.first == first
      and attempt.end <= laps.size
      and counts_as(laps[first..attempt.end], repeat, slack)
  }

  claim every end in first + 1..=laps.size {
    if counts_as(laps[first..end], repeat, slack) {
      any attempt in result { attempt.end == end }
    }
  }

  if not laps[first].is_on_pace(repeat.pace, slack) { return [] }

  var attempts = List<Attempt>(), tally = Tally {}
  for at in first..laps.size {
    invariant tally.is_of(laps[first..at], repeat, slack)
    invariant every end in first + 1..=at {
      if counts_as(laps[first..end], repeat, slack) {
        any attempt in attempts { attempt.end == end }
      }
    }

    kind = kind_of(laps[first..], at - first, repeat, slack)
    tally.add(laps[at], kind)
    prove tally.is_of(laps[first..at + 1], repeat, slack)

    running = tally.running()
    if running.overruns(repeat.length) {
      // More laps would only make it longer.
      prove every end in at + 1..=laps.size { not counts_as(laps[first..end], repeat, slack) } by {
        rules.running_only_grows(laps[first..end], at + 1 - first, repeat, slack)
      }

      break
    }

    // Catching up counts as running, but it can't end the repeat, or double its speed.
    if kind == :on_pace
        and running.is_about(repeat.length)
        and tally.is_mostly_fast()
        and not running.is_jump(repeat.pace) {
      prove counts_as(laps[first..at + 1], repeat, slack)
      attempts.push(Attempt { first, end: at + 1, miss: tally.miss_from(repeat) })
    }
  }

  attempts
}
