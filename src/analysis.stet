// Divides a run and lines it up with the plan, and chooses the penalty if she didn't type one.
import ./division { Comparison, is_comparison_of }
import ./jumps
import ./laps { Lap, Slack, are_measured }
import ./lineup { Credit }
import ./old_module { Penalty }
import ./parts { Shortest }
import ./plan { Repeat }
import ./rules { counts_left_out_jump, is_fullest, is_lineup }
import ./run { Run }

// These are 10, 5 and 2 points. A gentle repeat may not be worth the usual penalty.
pub const usual_penalty: Penalty = 100_000
const lower_penalties: List<Penalty> = [50_000, 20_000]

// All that one penalty leads to.
pub data Analysis {
  comparison: Comparison,
  laps: List<Lap>,
  credits: List<Credit>,
  dropped_shortest: Bool = false,  // It went without --shortest, so as not to count a jump.
}

// Whether it was made with this shortest stretch, or else says that it went without.
pub spec fn Analysis.accounts_for(self, shortest: Int) -> Bool {
  @comparison.shortest == if @dropped_shortest { 1 } else { shortest }
}

// Whether the divisions are of this run, the laps are those of the new division, and the credits
// are as many as the rules allow for those laps.
pub spec fn is_analysis_of(analysis: Analysis, run: Run, repeats: [Repeat], slack: Int) -> Bool {
  is_comparison_of(analysis.comparison, run)
    and are_measured(analysis.laps, run, analysis.comparison.optimal.parts)
    and is_lineup(analysis.credits, analysis.laps, repeats, slack)
    and is_fullest(analysis.credits, analysis.laps, repeats, slack)
}

fn divide_and_line_up(
  run: Run,
  repeats: [Repeat],
  slack: Slack,
  penalty: Penalty,
  shortest: Shortest,
) -> Analysis {
  claim if succeeds { is_analysis_of(result, run, repeats, slack) }
  claim if succeeds { result.comparison.penalty == penalty }
  claim if succeeds {
    result.comparison.shortest == shortest and not result.dropped_shortest
  }

  claim if succeeds { result.credits.size <= repeats.size }

  comparison = division.compare(run, penalty, shortest)
  measured = laps.measure(run, comparison.optimal.parts)
  Analysis { comparison, laps: measured, credits: lineup.line_up(measured, repeats, slack) }
}

// Goes without `shortest` if a repeat would then count a jump as running.
pub fn with_penalty(
  run: Run,
  repeats: [Repeat],
  slack: Slack,
  penalty: Penalty,
  shortest: Shortest,
) -> Analysis {
  claim if succeeds { is_analysis_of(result, run, repeats, slack) }
  claim if succeeds { result.comparison.penalty == penalty }
  claim if succeeds { result.accounts_for(shortest) }
  claim if succeeds { result.credits.size <= repeats.size }

  // Whatever is compared is of this session, at this penalty.
  claim before divide_and_line_up(its_run, its_repeats, its_slack, its_penalty, _) {
    identical(its_run, run)
      and its_repeats == repeats
      and its_slack == slack
      and its_penalty == penalty
  }

  // If the option is used, no repeat counts a jump that's left out without it.
  claim if succeeds and result.comparison.shortest > 1 and not result.credits.is_empty() {
    any divide_and_line_up returned plain {
      plain.comparison.shortest == 1 and not counts_left_out_jump(result, plain, repeats, slack)
    }
  }

  // It's only dropped if one would.
  claim if succeeds and result.dropped_shortest {
    any divide_and_line_up returned asked {
      shortest > 1
        and asked.comparison.shortest == shortest
        and counts_left_out_jump(asked, result, repeats, slack)
    }
  }

  asked = divide_and_line_up(run, repeats, slack, penalty, shortest)
  if shortest == 1 or asked.credits.is_empty() { return asked }

  plain = divide_and_line_up(run, repeats, slack, penalty, 1)
  if not jumps.counts_left_out_jump(asked, plain, repeats, slack) { return asked }
  Analysis { ..plain, dropped_shortest: true }
}

// If the penalty was lowered, `usual_count` is how many repeats the usual one credits.
pub data Choice { analysis: Analysis, usual_count: Size? = none }

// Takes the penalty that credits the most repeats. A tie goes to the highest.
pub fn choose(run: Run, repeats: [Repeat], slack: Slack, shortest: Shortest) -> Choice {
  claim if succeeds { is_analysis_of(result.analysis, run, repeats, slack) }
  claim if succeeds { result.analysis.accounts_for(shortest) }

  // Each of 10, 5 and 2 is tried on this session, unless every repeat is credited, which none
  // beats.
  claim before with_penalty(its_run, its_repeats, its_slack, penalty, its_shortest) {
    identical(its_run, run)
      and its_repeats == repeats
      and its_slack == slack
      and its_shortest == shortest
      and penalty is 100_000 | 50_000 | 20_000
  }

  claim if succeeds and result.analysis.credits.size < repeats.size {
    with_penalty(penalty: 100_000) returned _
      and with_penalty(penalty: 50_000) returned _
      and with_penalty(penalty: 20_000) returned _
  }

  // The answer is one of those, whole, and none of them credits more.
  claim if succeeds {
    any with_penalty returned tried { identical(tried, result.analysis) }
  }

  claim if succeeds {
    every with_penalty returned tried { tried.credits.size <= result.analysis.credits.size }
  }

  // A tie goes to the highest penalty.
  claim if succeeds {
    with_penalty(penalty: 100_000) returned _
      and if result.analysis.comparison.penalty == 20_000 {
        with_penalty(penalty: 50_000) returned _
      }
  }

  claim if succeeds {
    every with_penalty(_, _, _, penalty, _) returned tried {
      if penalty > result.analysis.comparison.penalty {
        tried.credits.size < result.analysis.credits.size
      }
    }
  }

  // It's called lowered just when it isn't 10, and the count that's given is the one for 10.
  claim if succeeds {
    (result.usual_count is none) == (result.analysis.comparison.penalty == 100_000)
  }

  claim if succeeds and result.usual_count is some(count) {
    any with_penalty(_, _, _, penalty, _) returned usual {
      penalty == 100_000 and usual.credits.size == count
    }
  }

  var best = Choice { analysis: with_penalty(run, repeats, slack, usual_penalty, shortest) }
  usual_count = best.analysis.credits.size
  for penalty in lower_penalties {
    if best.analysis.credits.size == repeats.size { break }

    lowered = with_penalty(run, repeats, slack, penalty, shortest)
    if lowered.credits.size > best.analysis.credits.size {
      best = Choice { analysis: lowered, usual_count }
    }
  }

  best
}
