// Lines the laps up with the plan. It credits as many repeats as it can, in order, and of the ways
// to do that it takes the closest in lengths and paces.
//
// chains.stet does the search. It asks rests.stet which credits can follow each other, and
// recoveries.stet what the gap between them costs. refit.stet then settles where each begins and
// ends.
import ./chains { best_lineup }
import ./laps { Lap, Slack }
import ./plan { Repeat }
import ./recoveries { Timetable }
import ./refit { refitted }
import ./rests { Rests }
import ./rules { is_fullest, is_lineup }

// The repeat at this position in the plan was run in the laps from `first` up to `end`.
pub data Credit { repeat: Size, first: Size, end: Size } where first < end

fn fitted_lineup(
  laps: [Lap],
  repeats: [Repeat],
  slack: Slack,
  rests: Rests,
  timetable: Timetable,
) -> List<Credit> {
  proved require rests.are_of(laps)
  claim is_lineup(result, laps, repeats, slack)
  claim is_fullest(result, laps, repeats, slack)
  claim result.size <= repeats.size

  credits = best_lineup(laps, repeats, slack, rests, timetable)
  refitted(credits, laps, repeats, slack, rests)
}

pub fn line_up(laps: [Lap], repeats: [Repeat], slack: Slack) -> List<Credit> {
  claim is_lineup(result, laps, repeats, slack)
  claim is_fullest(result, laps, repeats, slack)
  claim result.size <= repeats.size

  rests = Rests(laps)
  credits = fitted_lineup(laps, repeats, slack, rests, Timetable(laps, repeats, slack))
  if credits.size == repeats.size { return credits }

  // Now that her repeats are known, her own recoveries can show which ones she skipped.
  as_run = Timetable(laps, repeats, slack, credits)
  if not as_run.departs_from_plan() { return credits }
  fitted_lineup(laps, repeats, slack, rests, as_run)
}
