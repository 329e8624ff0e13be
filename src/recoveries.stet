// Judges credits by their recoveries. The gap between two credits only has a cost if it's overlong,
// which is what tells which of several equal repeats was skipped.
//
// All of this is a guess. It only chooses among lineups that credit equally many repeats, so no
// claim depends on it.
import ./laps { Attempt, Lap, Slack, full_miss, miss, total }
import ./lineup { Credit }
import ./plan { Amount, Length, Repeat }
import ./units { centimeters_per_km }

// Time and distance. What's planned may have some of each, as 90s and then 400m does.
data Amounts { seconds: Int = 0, centimeters: Int = 0 }

fn Amounts.minus(self, other: Amounts) -> Amounts {
  Amounts { seconds: @seconds - other.seconds, centimeters: @centimeters - other.centimeters }
}

fn Amounts.plus(self, length: Length?) -> Amounts {
  match length {
    some(:seconds(seconds)) => Amounts { ..self, seconds: @seconds + seconds }
    some(:centimeters(centimeters)) => Amounts { ..self, centimeters: @centimeters + centimeters }
    none => self
  }
}

// Whether it's more than one and a half times the length.
fn Amounts.far_exceeds(self, length: Length) -> Bool {
  match length {
    :seconds(seconds) => @seconds * 2 > seconds * 3
    :centimeters(centimeters) => @centimeters * 2 > centimeters * 3
  }
}

// How far the gap between two credits is from what was planned. A planned distance counts for as
// long as it would take at the gap's own speed.
fn gap_miss(gap: Amounts, planned: Amounts) -> Int {
  var seconds = F64(planned.seconds)
  if planned.centimeters > 0 {
    if gap.centimeters == 0 { return full_miss }
    seconds += F64(planned.centimeters) * F64(gap.seconds) / F64(gap.centimeters)
  }

  miss(F64(gap.seconds), seconds)
}

// A repeat's recovery. `usual` is her own, where that's a better guide than the plan's.
data Recovery { planned: Length?, usual: Length? = none }

fn Recovery.expected(self) -> Length? { @usual else @planned }

// What the plan allows for is never overlong, whatever her usual recovery is.
fn Recovery.is_overlong(self, taken: Amounts) -> Bool {
  if @planned is some(planned) and not taken.far_exceeds(planned) { return false }
  @expected() is some(expected) and taken.far_exceeds(expected)
}

// The credits show how she recovers after a repeat like this one. If the plan doesn't say, or all
// those recoveries overran it, the shortest is taken as her usual one. But if each of the long ones
// can be put down to a skipped repeat, she may well have kept to the plan.
fn recovery_after(repeat: Repeat, credits: [Credit], laps: [Lap], repeats: [Repeat]) -> Recovery {
  var taken = List<Lap>(), is_any_ordinary = false
  for at in 1..credits.size {
    (earlier, later) = (credits[at - 1], credits[at])
    if repeats[earlier.repeat] != repeat { continue }
    taken.push(total(laps[earlier.end..later.first]))
    if later.repeat == earlier.repeat + 1 { is_any_ordinary = true }
  }

  as_planned = Recovery { planned: repeat.recovery }
  shortest = taken.min_by(gap => gap.seconds) else return as_planned
  if repeat.recovery is some(planned) and not (is_any_ordinary and shortest.overruns(planned)) {
    return as_planned
  }

  usual = Amount.of(shortest.seconds) else return as_planned
  Recovery { ..as_planned, usual: :seconds(usual) }
}

// Where a repeat would start and end, if each were run as planned and had its expected recovery.
data Slot { start: Amounts, end: Amounts, recovery: Recovery }

// Running totals of the laps and of the plan, so that any gap can be judged in constant time.
pub type Timetable {
  lap_starts: List<Amounts>,
  could_begin_repeat: List<Bool>,  // For each lap.
  slots: List<Slot>,               // For each repeat.
}

// Her usual recoveries are taken from `credits`. With none, it goes by the plan alone.
pub fn Timetable.new(
  laps: [Lap],
  repeats: [Repeat],
  slack: Slack,
  credits: [Credit] = [],
) -> Timetable {
  var lap_starts = List<Amounts>(), run = Amounts {}
  for lap in laps {
    lap_starts.push(run)
    run.seconds += lap.seconds
    run.centimeters += lap.centimeters
  }

  could_begin_repeat = laps.map(lap => repeats.any(repeat => lap.is_on_pace(repeat.pace, slack)))

  var slots = List<Slot>(), start = Amounts {}
  for repeat in repeats {
    seconds = match repeat.length {
      :seconds(planned) => planned
      :centimeters(planned) => planned * repeat.pace / centimeters_per_km
    }

    end = Amounts { ..start, seconds: start.seconds + seconds }
    recovery = recovery_after(repeat, credits, laps, repeats)
    slots.push(Slot { start, end, recovery })
    start = end.plus(recovery.expected())
  }

  Timetable { lap_starts, could_begin_repeat, slots }
}

pub fn Timetable.departs_from_plan(self) -> Bool {
  @slots.any(slot => slot.recovery.usual is not none)
}

// The gaps that could come before the credit `later`. A break is a part of a gap in which no lap
// could begin a repeat.
pub type Gaps {
  timetable: read Timetable,
  later: Credit,
  longest_breaks: List<Amounts>,  // By time and by distance, for each lap where a gap could start.
}

pub fn Timetable.gaps_before(self, later: Credit) -> Gaps {
  var longest_breaks = List.filled(later.first + 1, Amounts {}), break_end = later.first
  for at in reverse 0..later.first {
    if @could_begin_repeat[at] { break_end = at }
    easy = @lap_starts[break_end].minus(@lap_starts[at])
    longest_breaks[at] = Amounts {
      seconds: max(easy.seconds, longest_breaks[at + 1].seconds),
      centimeters: max(easy.centimeters, longest_breaks[at + 1].centimeters),
    }
  }

  Gaps { timetable: self, later, longest_breaks }
}

// If she skipped repeats between the two credits, she may have taken the recovery after the one or
// the recovery before the other.
fn Gaps.is_overlong(self, taken: Amounts, earlier: Credit) -> Bool {
  @timetable.slots[earlier.repeat].recovery.is_overlong(taken)
    and @timetable.slots[@later.repeat - 1].recovery.is_overlong(taken)
}

// An overlong gap is judged against those two recoveries, and against all that was planned between
// the credits, since she may have jogged through the time of the repeats that she skipped.
fn Gaps.overlong_miss(self, gap: Amounts, earlier: Credit) -> Int {
  slots = @timetable.slots
  whole = slots[@later.repeat].start.minus(slots[earlier.repeat].end)
  after_earlier = slots[earlier.repeat + 1].start.minus(slots[earlier.repeat].end)
  before_later = slots[@later.repeat].start.minus(slots[@later.repeat - 1].end)
  min(gap_miss(gap, whole), min(gap_miss(gap, after_earlier), gap_miss(gap, before_later)))
}

// `miss` is weighed against lengths and paces. `tie_break` only chooses among equal fits.
pub data GapCost { miss: Int = 0, tie_break: Int = 0 }

pub fn Gaps.cost_after(self, earlier: Credit) -> GapCost {
  gap = @timetable.lap_starts[@later.first].minus(@timetable.lap_starts[earlier.end])
  if not @is_overlong(gap, earlier) { return GapCost {} }

  // A gap that's only long for the fast running in it may still show a skip. But it mustn't get
  // that running credited in place of running that fits better.
  amount = @overlong_miss(gap, earlier)
  if @is_overlong(@longest_breaks[earlier.end], earlier) {
    GapCost { miss: amount }
  } else {
    GapCost { tie_break: amount }
  }
}

// Whether the attempt begins by slowing down from a closer one, as the repeat's recovery would.
// `misses` has the least miss of the attempts that end before each lap.
pub fn looks_like_recovery(attempt: Attempt, misses: [Int?], laps: [Lap], repeat: Repeat) -> Bool {
  earlier_miss = misses[attempt.first] else return false
  repeat.recovery is not none
    and earlier_miss < attempt.miss
    and laps[attempt.first].is_slower_than(laps[attempt.first - 1])
}
