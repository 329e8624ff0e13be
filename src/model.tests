// A slow, plain version of the rules in README.md for crediting repeats. It calls none of the code
// that it checks.
import ./laps { Lap }
import ./lineup { Credit }
import ./plan { Repeat }

fn keeps_pace(lap: Lap, repeat: Repeat, slack: Int) -> Bool {
  not lap.is_paused and lap.seconds * 10_000_000 <= lap.centimeters * repeat.pace * (100 + slack)
}

fn is_jump(lap: Lap, repeat: Repeat) -> Bool {
  not lap.is_paused and lap.centimeters * repeat.pace >= lap.seconds * 200_000
}

pub fn counts_as(effort: [Lap], repeat: Repeat, slack: Int) -> Bool {
  var elapsed = 0, slow = 0, seconds = 0, centimeters = 0, is_stalled = false
  for lap in effort {
    is_left_out = lap.is_paused or (is_jump(lap, repeat) and not is_stalled)
    is_stalled = not lap.is_paused and not keeps_pace(lap, repeat, slack)
    elapsed += lap.seconds
    if is_left_out or is_stalled { slow += lap.seconds }
    if is_left_out { continue }
    seconds += lap.seconds
    centimeters += lap.centimeters
  }

  (off_by, planned, leeway) = match repeat.length {
    :seconds(length) => ((seconds - length).abs(), length, 5)
    :centimeters(length) => ((centimeters - length).abs(), length, 2500)
  }

  ends = [effort[0], effort[effort.size - 1]]
  ends.all(lap => keeps_pace(lap, repeat, slack) and not is_jump(lap, repeat))
    and (off_by * 4 <= planned or off_by <= leeway)
    and slow * 4 <= elapsed
    and centimeters * repeat.pace < seconds * 200_000
}

// Whether any of the laps is a pause, or is slower than `last`.
fn has_rest(laps: [Lap], last: Lap) -> Bool {
  laps.any(lap => lap.is_paused or lap.centimeters * last.seconds < last.centimeters * lap.seconds)
}

// Tries every way to credit or skip each repeat. `last` is the lap that ended the latest credit,
// and `is_rest_due` is whether a recovery has been planned since then.
pub fn most_credits(
  laps: [Lap],
  repeats: [Repeat],
  slack: Int,
  last: Lap? = none,
  is_rest_due: Bool = false,
) -> Int {
  repeat = repeats.first() else return 0
  has_recovery = repeat.recovery is not none
  var most = most_credits(laps, repeats[1..], slack, last, is_rest_due or has_recovery)
  for first in 0..laps.size {
    if is_rest_due and last is some(lap) and not has_rest(laps[..first], lap) { continue }
    for end in first + 1..=laps.size {
      if not counts_as(laps[first..end], repeat, slack) { continue }
      more = most_credits(laps[end..], repeats[1..], slack, laps[end - 1], has_recovery)
      most = max(most, 1 + more)
    }
  }

  most
}

// Whether each credit comes after the one before, with a rest between them if one was planned.
pub fn are_spaced(credits: [Credit], laps: [Lap], repeats: [Repeat]) -> Bool {
  for at in 1..credits.size {
    (earlier, later) = (credits[at - 1], credits[at])
    if earlier.end > later.first { return false }

    is_rest_due = repeats[earlier.repeat..later.repeat].any(repeat => repeat.recovery is not none)
    if is_rest_due and not has_rest(laps[earlier.end..later.first], laps[earlier.end - 1]) {
      return false
    }
  }

  true
}
