// Divides a whole run. The running between each two pauses is divided by itself.
import ./halving
import ./old_module { Penalty, Score, Scorer, WrongAnswer }
import ./optimal
import ./parts { Part, Shortest, cost, costs_more, covers, parts_stay_within }
import ./run { Run, avoids_pauses, is_pause }

pub data Division {
  parts: List<Part>,
  unsteadiness: Int,     // The sum of the stretches' scores.
  extra_stretches: Int,  // Those beyond the ones that the pauses make necessary.
  score: Int,            // The unsteadiness, plus the penalty for each extra stretch.
}

fn scored(take parts: List<Part>, section_count: Size, penalty: Penalty) -> Division {
  claim if succeeds { result.parts == old parts }
  claim if succeeds {
    result.score == cost(result.parts, penalty) - section_count * penalty
  }

  unsteadiness =
    Score.of(parts.sum(part => i128(part.score))) else fail WrongAnswer.scores_too_large
  extra_stretches = parts.size - section_count
  Division { parts, unsteadiness, extra_stretches, score: unsteadiness + extra_stretches * penalty }
}

fn shifted(parts: [Part], offset: Size) -> List<Part> {
  parts.map(part => Part { ..part, start: part.start + offset, end: part.end + offset })
}

// Whether the pauses among the parts are real ones, and no stretch spans a pause.
pub spec fn respects_pauses(parts: [Part], run: Run) -> Bool {
  every part in parts {
    if part.is_paused {
      is_pause(run, part.start, part.end)
    } else {
      avoids_pauses(run, part.start, part.end)
    }
  }
}

spec fn is_scored_with(division: Division, penalty: Penalty) -> Bool {
  division.unsteadiness == division.parts.sum(part => part.score)
    and division.score == division.unsteadiness + division.extra_stretches * penalty
}

// Like `cost`, but a pause has no penalty.
spec fn running_cost(parts: [Part], penalty: Penalty) -> Int {
  parts.sum(part => if part.is_paused { part.score } else { part.score + penalty })
}

pub data Comparison { penalty: Penalty, shortest: Shortest, halved: Division, optimal: Division }

// Whether the comparison keeps every rule for dividing this run.
pub spec fn is_comparison_of(both: Comparison, run: Run) -> Bool {
  // The stretches and pauses cover every recorded second exactly once.
  covers(both.optimal.parts, 0, run.seconds())
    and covers(both.halved.parts, 0, run.seconds())
    // No stretch spans a pause.
    and respects_pauses(both.optimal.parts, run)
    and respects_pauses(both.halved.parts, run)
    // Both are scored with the penalty that's named, and are let off it for equally many parts.
    and is_scored_with(both.optimal, both.penalty)
    and is_scored_with(both.halved, both.penalty)
    and both.optimal.parts.size - both.optimal.extra_stretches
      == both.halved.parts.size - both.halved.extra_stretches
    // The new division never scores worse.
    and both.optimal.score <= both.halved.score
}

// The new division avoids short stretches, unless that makes the whole run score worse than the old
// one does. Then it's blended with the old one, in just the sections where it scores worse.
pub fn compare(run: Run, penalty: Penalty, shortest: Shortest) -> Comparison {
  claim if succeeds {
    is_comparison_of(result, run) and result.shortest == shortest
  }

  // Both are made with the one penalty that the comparison names.
  claim if succeeds { result.penalty == penalty }
  claim before Scorer.halve(_, used) { used == penalty }
  claim before optimal.divide(_, _, used, _, _) { used == penalty }

  // The score to beat is that of the old module's own stretches.
  claim if succeeds {
    running_cost(result.halved.parts, penalty)
      == halving.divide.calls.sum(call => running_cost(call.result else [], penalty))
  }

  sections = run.sections()
  var halved = List<Part>(), tidy = List<Part>(), blended = List<Part>()
  for at, section in sections {
    invariant covers(halved, 0, if at == 0 { 0 } else { sections[at - 1].end })
    invariant covers(tidy, 0, if at == 0 { 0 } else { sections[at - 1].end })
    invariant covers(blended, 0, if at == 0 { 0 } else { sections[at - 1].end })
    invariant respects_pauses(halved, run)
    invariant respects_pauses(tidy, run) and respects_pauses(blended, run)
    invariant cost(blended, penalty) <= cost(halved, penalty)
    invariant running_cost(halved, penalty)
      == halving.divide.calls.sum(call => running_cost(call.result else [], penalty))

    if section.is_paused {
      pause = Part { start: section.start, end: section.end, score: 0, is_paused: true }
      halved.push(pause)
      tidy.push(pause)
      blended.push(pause)
      continue
    }

    seconds = section.end - section.start
    scorer = Scorer.of(run.speeds(section.start, section.end))
    old_way = halving.divide(scorer, seconds, penalty)
    tidy_way = optimal.divide(scorer, seconds, penalty, shortest, old_way)
    blended_way = if costs_more(tidy_way, old_way, penalty) {
      optimal.blend(scorer, seconds, penalty, shortest, old_way, tidy_way)
    } else {
      copy tidy_way
    }

    // The stretches stay inside their section, which has no pause.
    proof parts_stay_within(old_way, seconds)
    proof parts_stay_within(tidy_way, seconds)
    proof parts_stay_within(blended_way, seconds)

    halved.append(shifted(old_way, section.start))
    tidy.append(shifted(tidy_way, section.start))
    blended.append(shifted(blended_way, section.start))
  }

  best = if costs_more(tidy, halved, penalty) { blended } else { tidy }
  Comparison {
    penalty,
    shortest,
    halved: scored(halved, sections.size, penalty),
    optimal: scored(best, sections.size, penalty),
  }
}
