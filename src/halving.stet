// The old module's division. Nothing is proved about Python, so its answer is checked here.
import ./old_module { Penalty, Scorer, WrongAnswer }
import ./parts { Part, covers, has_no_pause }

pub fn divide(scorer: Scorer, seconds: Size, penalty: Penalty) -> List<Part> {
  claim if succeeds { covers(result, 0, seconds) and has_no_pause(result) }

  // The stretches end just where the old module says.
  claim if succeeds {
    any Scorer.halve returned ends {
      result.size == ends.size and every at, end in ends { result[at].end == end }
    }
  }

  var stretches = List<Part>(), start: Size = 0
  ends = scorer.halve(penalty)
  for done, end in ends {
    invariant stretches.size == done and every at, part in stretches { part.end == ends[at] }
    invariant covers(stretches, 0, start) and has_no_pause(stretches)

    if end <= start or end > seconds { fail WrongAnswer.bad_division }
    stretches.push(Part { start, end, score: scorer.score(start, end) })
    start = end
  }

  if start != seconds { fail WrongAnswer.bad_division }
  stretches
}
