// The rules in README.md and NOTES.md for crediting repeats, as the claims state them. They call
// none of the code that they judge and share none of its constants, so that one slip can't change
// both.
import ./analysis { Analysis }
import ./laps { Lap }
import ./lineup { Credit }
import ./parts { Part }
import ./plan { Length, Repeat }

// Whether the lap's seconds per kilometer are at most `slack` percent above the target.
pub spec fn keeps_pace(lap: Lap, repeat: Repeat, slack: Int) -> Bool {
  not lap.is_paused and lap.seconds * 10_000_000 <= lap.centimeters * repeat.pace * (100 + slack)
}

// Whether the lap is a stretch at twice the target speed or more.
pub spec fn is_jump(lap: Lap, repeat: Repeat) -> Bool {
  not lap.is_paused and lap.seconds * 200_000 <= lap.centimeters * repeat.pace
}

// Whether the last of the laps is a stretch that's too slow for the slack.
pub spec fn ends_in_stall(laps: [Lap], repeat: Repeat, slack: Int) -> Bool {
  laps.last() is some(last) and not last.is_paused and not keeps_pace(last, repeat, slack)
}

// The laps as they count for the repeat. A jump is as good as a pause, unless it follows a stall.
pub spec fn as_counted(effort: [Lap], repeat: Repeat, slack: Int) -> [Lap] {
  claim elapsed_seconds(result) == elapsed_seconds(effort)

  last = effort.last() else return []
  earlier = effort[..effort.size - 1]
  is_left_out = is_jump(last, repeat) and not ends_in_stall(earlier, repeat, slack)
  as_counted(earlier, repeat, slack) + [Lap { ..last, is_paused: last.is_paused or is_left_out }]
}

pub spec fn elapsed_seconds(laps: [Lap]) -> Int { laps.sum(lap => lap.seconds) }

pub spec fn running_seconds(laps: [Lap]) -> Int {
  laps.sum(lap => if lap.is_paused { 0 } else { lap.seconds })
}

pub spec fn running_centimeters(laps: [Lap]) -> Int {
  laps.sum(lap => if lap.is_paused { 0 } else { lap.centimeters })
}

pub spec fn slow_or_paused_seconds(laps: [Lap], repeat: Repeat, slack: Int) -> Int {
  laps.sum(lap => if keeps_pace(lap, repeat, slack) { 0 } else { lap.seconds })
}

spec fn is_near(ran: Int, planned: Int, leeway: Int) -> Bool {
  planned * 3 <= ran * 4 <= planned * 5 or planned - leeway <= ran <= planned + leeway
}

// Within a quarter of the length, or within 5 seconds or 25 meters.
pub spec fn has_length(seconds: Int, centimeters: Int, length: Length) -> Bool {
  match length {
    :seconds(planned) => is_near(seconds, planned, 5)
    :centimeters(planned) => is_near(centimeters, planned, 2500)
  }
}

spec fn can_begin_or_end(lap: Lap, repeat: Repeat, slack: Int) -> Bool {
  keeps_pace(lap, repeat, slack) and not is_jump(lap, repeat)
}

// Whether these laps count as the repeat. They begin and end on pace, and not with a jump. As
// they're counted, they're near its length, at most a quarter of their time is slow or paused, and
// they average less than twice its speed.
pub spec fn counts_as(effort: [Lap], repeat: Repeat, slack: Int) -> Bool {
  counted = as_counted(effort, repeat, slack)
  effort.size > 0
    and can_begin_or_end(effort[0], repeat, slack)
    and can_begin_or_end(effort[effort.size - 1], repeat, slack)
    and has_length(running_seconds(counted), running_centimeters(counted), repeat.length)
    and slow_or_paused_seconds(counted, repeat, slack) * 4 <= elapsed_seconds(counted)
    and running_centimeters(counted) * repeat.pace < running_seconds(counted) * 200_000
}

// Whether the credit is for a repeat in the plan, and its laps count as that repeat.
pub spec fn is_earned(credit: Credit, laps: [Lap], repeats: [Repeat], slack: Int) -> Bool {
  credit.repeat < repeats.size
    and credit.end <= laps.size
    and counts_as(laps[credit.first..credit.end], repeats[credit.repeat], slack)
}

// Whether `earlier` comes before `later`, both in the plan and in the run.
pub spec fn precedes(earlier: Credit, later: Credit, repeats: [Repeat]) -> Bool {
  earlier.repeat < later.repeat < repeats.size and earlier.end <= later.first
}

// Whether the lap is a pause, or is slower than `effort`.
pub spec fn is_rest(lap: Lap, effort: Lap) -> Bool {
  lap.is_paused or lap.centimeters * effort.seconds < effort.centimeters * lap.seconds
}

// Whether she paused, or ran slower than in the lap `last`, after that lap and before `next`.
pub spec fn rests_between(laps: [Lap], last: Int, next: Int) -> Bool {
  0 <= last < next <= laps.size and any at in last + 1..next { is_rest(laps[at], laps[last]) }
}

// Whether `later` can be the next credit after `earlier`. She has to rest if a recovery was planned
// after the earlier repeat, or after one that was skipped between them.
pub spec fn may_follow(earlier: Credit, later: Credit, laps: [Lap], repeats: [Repeat]) -> Bool {
  precedes(earlier, later, repeats) and every at in earlier.repeat..later.repeat {
    if repeats[at].recovery is not none { rests_between(laps, earlier.end - 1, later.first) }
  }
}

// Whether the credits keep all the rules. So no repeat is credited twice, and no lap is credited to
// two repeats.
pub spec fn is_lineup(credits: [Credit], laps: [Lap], repeats: [Repeat], slack: Int) -> Bool {
  credits.all(credit => is_earned(credit, laps, repeats, slack))
    and (every at in 1..credits.size { may_follow(credits[at - 1], credits[at], laps, repeats) })
    and every later in 0..credits.size {
      every earlier in 0..later { precedes(credits[earlier], credits[later], repeats) }
    }
}

// Whether as many repeats as possible are credited.
pub spec fn is_fullest(credits: [Credit], laps: [Lap], repeats: [Repeat], slack: Int) -> Bool {
  every rival: List<Credit> {
    if is_lineup(rival, laps, repeats, slack) { rival.size <= credits.size }
  }
}

// Whether the credit counts any of the seconds of `part` as running.
pub spec fn counts_some_of(
  part: Part,
  credit: Credit,
  analysis: Analysis,
  repeat: Repeat,
  slack: Int,
) -> Bool {
  parts = analysis.comparison.optimal.parts
  credit.end <= analysis.laps.size
    and credit.end <= parts.size
    and any at in credit.first..credit.end {
      parts[at].start < part.end
        and part.start < parts[at].end
        and as_counted(analysis.laps[credit.first..at + 1], repeat, slack).last() is some(lap)
        and not lap.is_paused
    }
}

// Whether the lap at `at` is a jump that doesn't count as running. It's judged by the pace of
// `repeat`, and by that of any repeat that it's in. Only a stall in that one lets it off.
pub spec fn is_left_out_jump(
  at: Int,
  analysis: Analysis,
  repeat: Repeat,
  repeats: [Repeat],
  slack: Int,
) -> Bool {
  lap = analysis.laps.get(at) else return false
  own = analysis.credits.first_where(credit => credit.first <= at < credit.end)
    else return is_jump(lap, repeat)
  its_repeat = repeats.get(own.repeat) else return false
  (is_jump(lap, repeat) or is_jump(lap, its_repeat))
    and not ends_in_stall(analysis.laps[own.first..at], its_repeat, slack)
}

// Whether a credit of `analysis` counts as running any second of a jump that `plain` leaves out.
pub spec fn counts_left_out_jump(
  analysis: Analysis,
  plain: Analysis,
  repeats: [Repeat],
  slack: Int,
) -> Bool {
  any at, part in plain.comparison.optimal.parts {
    any credit in analysis.credits {
      repeats.get(credit.repeat) is some(repeat)
        and is_left_out_jump(at, plain, repeat, repeats, slack)
        and counts_some_of(part, credit, analysis, repeat, slack)
    }
  }
}

// Wherever a recovery was planned between two credited repeats, she paused or slowed down between
// them. That holds however many other repeats were credited or skipped on the way.
pub proof fn no_recovery_is_run_through(
  credits: [Credit],
  laps: [Lap],
  repeats: [Repeat],
  slack: Int,
  earlier: Int,
  later: Int,
  planned: Int,
) {
  require is_lineup(credits, laps, repeats, slack) and 0 <= earlier < later < credits.size
  require credits[earlier].repeat <= planned < credits[later].repeat
  require repeats[planned].recovery is not none
  claim any last in credits[earlier].end - 1..credits[later].first {
    rests_between(laps, last, credits[later].first)
  }

  if planned >= credits[earlier + 1].repeat {
    no_recovery_is_run_through(credits, laps, repeats, slack, earlier + 1, later, planned)
  }
}

pub proof fn running_only_grows(effort: [Lap], end: Int, repeat: Repeat, slack: Int) {
  require 0 <= end <= effort.size

  spec start = as_counted(effort[..end], repeat, slack)
  spec whole = as_counted(effort, repeat, slack)
  claim running_seconds(start) <= running_seconds(whole)
  claim running_centimeters(start) <= running_centimeters(whole)

  if end < effort.size {
    running_only_grows(effort[..effort.size - 1], end, repeat, slack)
  }
}

// Unless it follows a stall, a jump adds nothing to a repeat's time or distance, and so nothing to
// its pace. They're just those of the laps before it and the laps after it.
pub proof fn a_jump_adds_nothing(
  before: [Lap],
  jump: Lap,
  after: [Lap],
  repeat: Repeat,
  slack: Int,
) {
  require slack >= 0 and is_jump(jump, repeat) and not ends_in_stall(before, repeat, slack)

  spec whole = as_counted(before + [jump] + after, repeat, slack)
  spec apart = as_counted(before, repeat, slack) + as_counted(after, repeat, slack)
  claim running_seconds(whole) == running_seconds(apart)
  claim running_centimeters(whole) == running_centimeters(apart)

  if after.size > 0 {
    a_jump_adds_nothing(before, jump, after[..after.size - 1], repeat, slack)
  }
}

// Easy jogging earns nothing, however it's mixed with faster laps. Even with the time of its
// pauses and jumps counted in, an effort's average pace is at most a third slower than the slack
// allows.
pub proof fn no_effort_is_a_jog(effort: [Lap], repeat: Repeat, slack: Int) {
  require slack >= 0 and counts_as(effort, repeat, slack)
  claim elapsed_seconds(effort) * 30_000_000
    <= running_centimeters(as_counted(effort, repeat, slack)) * repeat.pace * (100 + slack) * 4

  fast_seconds_cover_ground(as_counted(effort, repeat, slack), repeat, slack)
}

proof fn fast_seconds_cover_ground(laps: [Lap], repeat: Repeat, slack: Int) {
  require slack >= 0
  claim (elapsed_seconds(laps) - slow_or_paused_seconds(laps, repeat, slack)) * 10_000_000
    <= running_centimeters(laps) * repeat.pace * (100 + slack)

  if laps.size > 0 {
    fast_seconds_cover_ground(laps[..laps.size - 1], repeat, slack)
  }
}
