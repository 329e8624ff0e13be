// The search may have stretched or trimmed a repeat to suit a recovery, which has no say in where
// a repeat begins or ends. This moves each credit to where it fits its length and pace best.
import ./laps { Lap, Slack, attempts_from }
import ./lineup { Credit }
import ./plan { Repeat }
import ./rests { Rests, can_follow }
import ./rules { is_earned, is_lineup, may_follow }

// Returns the closest fit that overlaps the credit at `at`, and leaves the others as they are. A
// tie goes to the earliest.
fn closest_fit(
  credits: [Credit],
  at: Size,
  laps: [Lap],
  repeats: [Repeat],
  slack: Slack,
  rests: Rests,
) -> Credit {
  proved require rests.are_of(laps)
  proved require at < credits.size and is_lineup(credits, laps, repeats, slack)
  claim result.repeat == credits[at].repeat and is_earned(result, laps, repeats, slack)
  claim if at > 0 { may_follow(credits[at - 1], result, laps, repeats) }
  claim if at + 1 < credits.size { may_follow(result, credits[at + 1], laps, repeats) }

  credit = credits[at]
  earliest = if at > 0 { credits[at - 1].end } else { 0 }
  var best = credit, least_miss = Int.max_value()
  for first in earliest..credit.end {
    for attempt in attempts_from(laps, first, repeats[credit.repeat], slack) {
      if attempt.end <= credit.first or attempt.miss >= least_miss { continue }

      moved = Credit { ..credit, first, end: attempt.end }
      if (at == 0 or can_follow(credits[at - 1], moved, laps, repeats, rests))
          and (at + 1 == credits.size or can_follow(moved, credits[at + 1], laps, repeats, rests)) {
        best = moved
        least_miss = attempt.miss
      }
    }
  }

  best
}

// One credit's move can make room for its neighbor, so this goes on until none moves.
pub fn refitted(
  take credits: List<Credit>,
  laps: [Lap],
  repeats: [Repeat],
  slack: Slack,
  rests: Rests,
) -> List<Credit> {
  proved require rests.are_of(laps) and is_lineup(credits, laps, repeats, slack)
  claim is_lineup(result, laps, repeats, slack)
  claim result.size == (old credits).size

  // This ends, because a credit's own place is always among its choices. So it only moves to a
  // closer fit, or to an equally close one that's earlier, and it can never come back to a place.
  loop {
    unmoved = copy credits
    for at in 0..credits.size {
      credits[at] = closest_fit(credits, at, laps, repeats, slack, rests)
    }

    if credits == unmoved { return credits }
  }
}
