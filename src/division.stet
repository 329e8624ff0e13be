// Divides a whole run. The running between each two pauses is divided by itself.
import ./halving
import ./old_module { Penalty, Score, Scorer, WrongAnswer }
import ./optimal
import ./parts { Part, Shortest, cost, costs_more, covers, parts_stay_within }
import ./run { Run, Section, avoids_pauses, is_pause }

pub data Division {
  parts: List<Part>,
  unsteadiness: Int,     // The sum of the stretches' scores.
  extra_stretches: Int,  // Those beyond the ones that the pauses make necessary.
  score: Int,            // The unsteadiness, plus the penalty for each extra stretch.
}

fn scored(take parts: List<Part>, section_count: Size, penalty: Penalty) -> Division {
  claim if succeeds {
    result.parts == old parts and is_scored_with(result, penalty)
  }

  claim if succeeds { result.extra_stretches == result.parts.size - section_count }
  claim if succeeds {
    result.score == cost(result.parts, penalty) - section_count * penalty
  }

  unsteadiness =
    Score.of(parts.sum(part => i128(part.score))) else fail WrongAnswer.scores_too_large
  extra_stretches = parts.size - section_count
  Division { parts, unsteadiness, extra_stretches, score: unsteadiness + extra_stretches * penalty }
}

fn shifted(parts: [Part], offset: Size) -> List<Part> {
  parts.map(part => Part { ..part, start: part.start + offset, end: part.end + offset })
}

// Whether the pauses among the parts are real ones, and no stretch spans a pause.
pub spec fn respects_pauses(parts: [Part], run: Run) -> Bool {
  every part in parts {
    if part.is_paused {
      is_pause(run, part.start, part.end)
    } else {
      avoids_pauses(run, part.start, part.end)
    }
  }
}

spec fn is_scored_with(division: Division, penalty: Penalty) -> Bool {
  division.unsteadiness == division.parts.sum(part => part.score)
    and division.score == division.unsteadiness + division.extra_stretches * penalty
}

// Like `cost`, but a pause has no penalty.
spec fn running_cost(parts: [Part], penalty: Penalty) -> Int {
  parts.sum(part => if part.is_paused { part.score } else { part.score + penalty })
}

// Whether the part is long enough, or is a pause, or is all the running from one pause to the next.
spec fn is_long_or_whole(part: Part, sections: [Section], shortest: Int) -> Bool {
  part.end - part.start >= shortest
    or any section in sections { section.start == part.start and section.end == part.end }
}

// `halved` is the old division, and `optimal` is the new one.
pub data Comparison { penalty: Penalty, shortest: Shortest, halved: Division, optimal: Division }

// Whether the comparison keeps every rule for dividing this run.
pub spec fn is_comparison_of(both: Comparison, run: Run) -> Bool {
  // The stretches and pauses cover every recorded second exactly once.
  covers(both.optimal.parts, 0, run.seconds())
    and covers(both.halved.parts, 0, run.seconds())
    // No stretch spans a pause.
    and respects_pauses(both.optimal.parts, run)
    and respects_pauses(both.halved.parts, run)
    // Both are scored with the penalty that's named, and are let off it for equally many parts.
    and is_scored_with(both.optimal, both.penalty)
    and is_scored_with(both.halved, both.penalty)
    and both.optimal.parts.size - both.optimal.extra_stretches
      == both.halved.parts.size - both.halved.extra_stretches
    // The new division never scores worse.
    and both.optimal.score <= both.halved.score
}

// Three divisions of the same seconds. `compare` takes one of the last two as the new division.
type Drafts {
  halved: List<Part> = [],
  without_short: List<Part> = [],  // The best with no short stretch. It may lose to `halved`.
  blended: List<Part> = [],        // The same, but mended in each section where it loses.
}

spec fn is_division_of(parts: [Part], run: Run, start: Int, end: Int) -> Bool {
  covers(parts, start, end) and respects_pauses(parts, run)
}

spec fn Drafts.are_divisions_of(self, run: Run, start: Int, end: Int) -> Bool {
  is_division_of(@halved, run, start, end)
    and is_division_of(@without_short, run, start, end)
    and is_division_of(@blended, run, start, end)
}

// The blend is no worse than the old division, and the pauses cost the same in `without_short` as
// there.
spec fn Drafts.are_ranked(self, penalty: Penalty) -> Bool {
  cost(@blended, penalty) <= cost(@halved, penalty)
    and cost(@without_short, penalty) - running_cost(@without_short, penalty)
      == cost(@halved, penalty) - running_cost(@halved, penalty)
}

spec fn Drafts.avoid_short(self, sections: [Section], shortest: Int) -> Bool {
  (every part in @without_short { is_long_or_whole(part, sections, shortest) })
    and every part in @blended {
      is_long_or_whole(part, sections, shortest) or @halved.has(part)
    }
}

fn Drafts.append(edit self, next: Drafts) {
  @halved.extend(next.halved)
  @without_short.extend(next.without_short)
  @blended.extend(next.blended)
}

fn draft_section(run: Run, section: Section, penalty: Penalty, shortest: Shortest) -> Drafts {
  proved require if section.is_paused {
    is_pause(run, section.start, section.end)
  } else {
    avoids_pauses(run, section.start, section.end)
  }

  claim if succeeds { result.are_divisions_of(run, section.start, section.end) }
  claim if succeeds { result.are_ranked(penalty) }
  claim if succeeds { result.avoid_short([section], shortest) }
  claim if succeeds {
    running_cost(result.halved, penalty)
      == halving.divide.calls.sum(call => running_cost(call.result else [], penalty))
  }

  claim if succeeds {
    running_cost(result.without_short, penalty)
      == optimal.divide.calls.sum(call => running_cost(call.result else [], penalty))
  }

  if section.is_paused {
    pause = Part { start: section.start, end: section.end, score: 0, is_paused: true }
    return Drafts { halved: [pause], without_short: [pause], blended: [pause] }
  }

  seconds = section.end - section.start
  scorer = Scorer.of(run.speeds(section.start, section.end))
  halved = halving.divide(scorer, seconds, penalty)
  without_short = optimal.divide(scorer, seconds, penalty, shortest, halved)

  // Only `compare` can tell whether the blend is needed, but it's made here, with this scorer.
  section_loses = costs_more(without_short, halved, penalty)
  blended = if section_loses {
    optimal.blend(scorer, seconds, penalty, shortest, halved, without_short)
  } else {
    copy without_short
  }

  // The stretches stay inside their section, which has no pause.
  proof parts_stay_within(halved, seconds)
  proof parts_stay_within(without_short, seconds)
  proof parts_stay_within(blended, seconds)

  drafts = Drafts {
    halved: shifted(halved, section.start),
    without_short: shifted(without_short, section.start),
    blended: shifted(blended, section.start),
  }

  // Moving them to their place in the run changes no cost, and equal stretches stay equal.
  prove cost(drafts.halved, penalty) == cost(halved, penalty)
  prove cost(drafts.blended, penalty) == cost(blended, penalty)
  prove every at, part in blended {
    every old_at, old_part in halved {
      if part == old_part { drafts.blended[at] == drafts.halved[old_at] }
    }
  }

  drafts
}

// The new division avoids short stretches, unless that makes the whole run score worse than the old
// one does. Then it's blended with the old one, in just the sections where it scores worse.
pub fn compare(run: Run, penalty: Penalty, shortest: Shortest) -> Comparison {
  claim if succeeds {
    is_comparison_of(result, run) and result.shortest == shortest
  }

  // Both are made with the one penalty that the comparison names.
  claim if succeeds { result.penalty == penalty }
  claim before Scorer.halve(_, used) { used == penalty }
  claim before optimal.divide(_, _, used, least, _) { used == penalty and least == shortest }
  claim before optimal.blend(_, _, used, _, _, _) { used == penalty }

  // The score to beat is that of the old module's own stretches.
  claim if succeeds {
    running_cost(result.halved.parts, penalty)
      == halving.divide.calls.sum(call => running_cost(call.result else [], penalty))
  }

  // A short stretch that the pauses don't force is one of the old division's.
  claim if succeeds {
    every part in result.optimal.parts {
      is_long_or_whole(part, run.sections(), shortest) or result.halved.parts.has(part)
    }
  }

  // There's none, unless what the search found without them scores worse over the whole run.
  claim if succeeds {
    (every part in result.optimal.parts { is_long_or_whole(part, run.sections(), shortest) })
      or optimal.divide.calls.sum(call => running_cost(call.result else [], penalty))
        > running_cost(result.halved.parts, penalty)
  }

  sections = run.sections()
  var drafts = Drafts {}
  for at, section in sections {
    invariant drafts.are_divisions_of(run, 0, if at == 0 { 0 } else { sections[at - 1].end })
    invariant drafts.are_ranked(penalty)
    invariant drafts.avoid_short(sections, shortest)
    invariant running_cost(drafts.halved, penalty)
      == halving.divide.calls.sum(call => running_cost(call.result else [], penalty))
    invariant running_cost(drafts.without_short, penalty)
      == optimal.divide.calls.sum(call => running_cost(call.result else [], penalty))

    drafts.append(draft_section(run, section, penalty, shortest))
  }

  // Gains in other sections may pay for those that lose, and then no short stretch has to stay.
  Drafts { halved, without_short, blended } = take drafts
  whole_run_loses = costs_more(without_short, halved, penalty)
  best = if whole_run_loses { blended } else { without_short }
  Comparison {
    penalty,
    shortest,
    halved: scored(halved, sections.size, penalty),
    optimal: scored(best, sections.size, penalty),
  }
}
