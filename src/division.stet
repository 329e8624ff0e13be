// Divides a whole run. The running between each two pauses is divided by itself.
import ./halving
import ./old_module { Penalty, Scorer }
import ./optimal
import ./parts { Part }
import ./run { Run }

pub data Division {
  parts: List<Part>,
  unsteadiness: Int,     // The sum of the stretches' scores.
  extra_stretches: Int,  // Those beyond the ones that the pauses make necessary.
  score: Int,            // The unsteadiness, plus the penalty for each extra stretch.
}

fn scored(take parts: List<Part>, section_count: Size, penalty: Penalty) -> Division {
  unsteadiness = parts.sum(part => Int(part.score))
  extra_stretches = parts.size - section_count
  Division { parts, unsteadiness, extra_stretches, score: unsteadiness + extra_stretches * penalty }
}

fn shifted(parts: [Part], offset: Size) -> List<Part> {
  parts.map(part => Part { ..part, start: part.start + offset, end: part.end + offset })
}

pub data Comparison { halved: Division, optimal: Division }

pub fn compare(run: Run, penalty: Penalty) -> Comparison {
  sections = run.sections()
  var halved = List<Part>(), best = List<Part>()
  for section in sections {
    if section.is_paused {
      pause = Part { start: section.start, end: section.end, score: 0, is_paused: true }
      halved.push(pause)
      best.push(pause)
      continue
    }

    seconds = section.end - section.start
    scorer = Scorer.of(run.speeds(section.start, section.end))
    old_way = halving.divide(scorer, seconds, penalty)
    new_way = optimal.divide(scorer, seconds, penalty, old_way)
    halved.append(shifted(old_way, section.start))
    best.append(shifted(new_way, section.start))
  }

  Comparison {
    halved: scored(halved, sections.size, penalty),
    optimal: scored(best, sections.size, penalty),
  }
}
