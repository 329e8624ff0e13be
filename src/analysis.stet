// Divides a run and lines it up with the plan, and chooses the penalty if she didn't type one.
import ./division { Comparison }
import ./laps { Lap, Slack }
import ./lineup { Credit }
import ./old_module { Penalty }
import ./plan { Repeat }
import ./run { Run }

// These are 10, 5 and 2 points. A gentle repeat may not be worth the usual penalty.
pub const usual_penalty: Penalty = 100_000
const lower_penalties: List<Penalty> = [50_000, 20_000]

// All that one penalty leads to.
pub data Analysis { comparison: Comparison, laps: List<Lap>, credits: List<Credit> }

pub fn with_penalty(run: Run, repeats: [Repeat], slack: Slack, penalty: Penalty) -> Analysis {
  claim if succeeds { result.comparison.penalty == penalty }
  claim if succeeds { result.credits.size <= repeats.size }

  comparison = division.compare(run, penalty)
  measured = laps.measure(run, comparison.optimal.parts)
  Analysis { comparison, laps: measured, credits: lineup.line_up(measured, repeats, slack) }
}

// If the penalty was lowered, `usual_count` is how many repeats the usual one credits.
pub data Choice { analysis: Analysis, usual_count: Size? = none }

// Takes the penalty that credits the most repeats. A tie goes to the highest.
pub fn choose(run: Run, repeats: [Repeat], slack: Slack) -> Choice {
  // Each of 10, 5 and 2 is tried on this session, unless every repeat is credited, which none
  // beats.
  claim before with_penalty(its_run, its_repeats, its_slack, penalty) {
    identical(its_run, run)
      and its_repeats == repeats
      and its_slack == slack
      and penalty is 100_000 | 50_000 | 20_000
  }

  claim if succeeds and result.analysis.credits.size < repeats.size {
    with_penalty(penalty: 100_000) returned _
      and with_penalty(penalty: 50_000) returned _
      and with_penalty(penalty: 20_000) returned _
  }

  // The answer is one of those, whole, and none of them credits more.
  claim if succeeds {
    any with_penalty returned tried { identical(tried, result.analysis) }
  }

  claim if succeeds {
    every with_penalty returned tried { tried.credits.size <= result.analysis.credits.size }
  }

  var best = Choice { analysis: with_penalty(run, repeats, slack, usual_penalty) }
  usual_count = best.analysis.credits.size
  for penalty in lower_penalties {
    if best.analysis.credits.size == repeats.size { break }

    lowered = with_penalty(run, repeats, slack, penalty)
    if lowered.credits.size > best.analysis.credits.size {
      best = Choice { analysis: lowered, usual_count }
    }
  }

  best
}
