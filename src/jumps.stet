// `--shortest` can merge a GPS jump into a longer stretch, where the rules for a repeat can't see
// it. This looks for such a jump in the `plain` analysis, which was made without the option.
import ./analysis { Analysis }
import ./laps { Slack, follows_stall, kind_of }
import ./lineup { Credit }
import ./parts { Part }
import ./plan { Repeat }
import ./rules { counts_left_out_jump, counts_some_of }

// Whether each lap has its part, and each credit has its laps and its repeat.
spec fn is_whole(analysis: Analysis, repeats: [Repeat]) -> Bool {
  analysis.laps.size == analysis.comparison.optimal.parts.size
    and every credit in analysis.credits {
      credit.repeat < repeats.size and credit.end <= analysis.laps.size
    }
}

// Whether the credit counts any of the seconds of `jump` as running.
fn counts_any_of(
  jump: Part,
  credit: Credit,
  analysis: Analysis,
  repeats: [Repeat],
  slack: Slack,
) -> Bool {
  proved require credit.repeat < repeats.size
  proved require credit.end <= analysis.laps.size == analysis.comparison.optimal.parts.size
  claim result == counts_some_of(jump, credit, analysis, repeats[credit.repeat], slack)

  for at in credit.first..credit.end {
    part = analysis.comparison.optimal.parts[at]
    kind = kind_of(analysis.laps[credit.first..], at - credit.first, repeats[credit.repeat], slack)
    if part.start < jump.end and jump.start < part.end and kind.is_running { return true }
  }

  false
}

pub fn counts_a_jump(analysis: Analysis, plain: Analysis, repeats: [Repeat], slack: Slack) -> Bool {
  proved require is_whole(analysis, repeats) and is_whole(plain, repeats)
  claim result == counts_left_out_jump(analysis, plain, repeats, slack)

  for at, lap in plain.laps {
    if lap.is_paused { continue }

    // What follows a stall in a repeat is running. Any other jump in one is left out, and stays so
    // even for a repeat that's too fast to call it a jump.
    var is_left_out = false
    if plain.credits.first_where(credit => credit.first <= at < credit.end) is some(own) {
      if follows_stall(plain.laps[own.first..], at - own.first, repeats[own.repeat], slack) {
        continue
      }

      is_left_out = lap.is_jump(repeats[own.repeat].pace)
    }

    for credit in analysis.credits {
      if (is_left_out or lap.is_jump(repeats[credit.repeat].pace))
          and counts_any_of(plain.comparison.optimal.parts[at], credit, analysis, repeats, slack) {
        return true
      }
    }
  }

  false
}
