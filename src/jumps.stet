// `--shortest` can merge a GPS jump into a longer stretch, where the rules for a repeat can't see
// it. This looks for such a jump in the `plain` analysis, which was made without the option.
import ./analysis { Analysis }
import ./laps { Slack, follows_stall, kind_of }
import ./lineup { Credit }
import ./parts { Part }
import ./plan { Repeat }
import ./rules { counts_some_of }

// Whether each lap has its part, and each credit has its laps and its repeat.
spec fn is_whole(analysis: Analysis, repeats: [Repeat]) -> Bool {
  analysis.laps.size == analysis.comparison.optimal.parts.size
    and every credit in analysis.credits {
      credit.repeat < repeats.size and credit.end <= analysis.laps.size
    }
}

// Whether the credit counts any of the seconds of `jump` as running.
fn counts_any_of(
  jump: Part,
  credit: Credit,
  analysis: Analysis,
  repeats: [Repeat],
  slack: Slack,
) -> Bool {
  proved require credit.repeat < repeats.size
  proved require credit.end <= analysis.laps.size == analysis.comparison.optimal.parts.size
  claim result == counts_some_of(jump, credit, analysis, repeats[credit.repeat], slack)

  for at in credit.first..credit.end {
    part = analysis.comparison.optimal.parts[at]
    kind = kind_of(analysis.laps[credit.first..], at - credit.first, repeats[credit.repeat], slack)
    if part.start < jump.end and jump.start < part.end and kind.is_running { return true }
  }

  false
}

// Whether the lap at `at` is a jump that `plain` leaves out, so that `repeat` mustn't count it.
// `own` is the credit that it's in there, if any.
fn is_left_out_jump(
  at: Size,
  own: Credit?,
  plain: Analysis,
  repeat: Repeat,
  repeats: [Repeat],
  slack: Slack,
) -> Bool {
  lap = plain.laps[at]
  credit = own else return lap.is_jump(repeat.pace)

  own_laps = plain.laps[credit.first..]
  own_repeat = repeats[credit.repeat]
  match kind_of(own_laps, at - credit.first, own_repeat, slack) {
    // It stays left out, even if `repeat` is too fast to call it a jump.
    :left_out_jump => true
    :catching_up | :pause => false
    // It's no jump for its own repeat, but may be one for a slower repeat.
    :on_pace | :slow =>
      lap.is_jump(repeat.pace) and not follows_stall(own_laps, at - credit.first, own_repeat, slack)
  }
}

// Whether a credit of `analysis` counts as running any second of a jump that `plain` leaves out.
pub fn counts_left_out_jump(
  analysis: Analysis,
  plain: Analysis,
  repeats: [Repeat],
  slack: Slack,
) -> Bool {
  proved require is_whole(analysis, repeats) and is_whole(plain, repeats)
  claim result == rules.counts_left_out_jump(analysis, plain, repeats, slack)

  for at, part in plain.comparison.optimal.parts {
    own = plain.credits.first_where(credit => credit.first <= at < credit.end)
    for credit in analysis.credits {
      if is_left_out_jump(at, own, plain, repeats[credit.repeat], repeats, slack)
          and counts_any_of(part, credit, analysis, repeats, slack) {
        return true
      }
    }
  }

  false
}
