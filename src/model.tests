// A slow, plain version of the rules in NOTES.md for crediting repeats. It calls none of the code
// that it checks.
import ./laps { Lap }
import ./plan { Repeat }

fn keeps_pace(lap: Lap, repeat: Repeat, slack: Int) -> Bool {
  not lap.is_paused and lap.seconds * 10_000_000 <= lap.centimeters * repeat.pace * (100 + slack)
}

pub fn counts_as(effort: [Lap], repeat: Repeat, slack: Int) -> Bool {
  var elapsed = 0, slow = 0, seconds = 0, centimeters = 0
  for lap in effort {
    elapsed += lap.seconds
    if not keeps_pace(lap, repeat, slack) { slow += lap.seconds }
    if lap.is_paused { continue }
    seconds += lap.seconds
    centimeters += lap.centimeters
  }

  (off_by, planned, leeway) = match repeat.length {
    :seconds(length) => ((seconds - length).abs(), length, 5)
    :centimeters(length) => ((centimeters - length).abs(), length, 2500)
  }

  keeps_pace(effort[0], repeat, slack)
    and keeps_pace(effort[effort.size - 1], repeat, slack)
    and (off_by * 4 <= planned or off_by <= leeway)
    and slow * 4 <= elapsed
    and centimeters * repeat.pace < seconds * 200_000
}

// Tries every way to credit or skip each repeat. `is_rest_due` is whether a recovery has been
// planned since the last credit, so that the first lap can't be used. It's none before any credit.
pub fn most_credits(laps: [Lap], repeats: [Repeat], slack: Int, is_rest_due: Bool? = none) -> Int {
  repeat = repeats.first() else return 0
  has_recovery = repeat.recovery is not none
  var most = most_credits(laps, repeats[1..], slack, is_rest_due.map(due => due or has_recovery))
  for first in 0..laps.size {
    if first == 0 and is_rest_due == true { continue }
    for end in first + 1..=laps.size {
      if not counts_as(laps[first..end], repeat, slack) { continue }
      most = max(most, 1 + most_credits(laps[end..], repeats[1..], slack, has_recovery))
    }
  }

  most
}
