// The old module's division. Nothing is proved about Python, so its answer is checked here.
import ./old_module { Penalty, Scorer, WrongAnswer }
import ./parts { Part, covers, has_no_pause }

pub fn divide(scorer: Scorer, seconds: Size, penalty: Penalty) -> List<Part> {
  claim if succeeds { covers(result, 0, seconds) and has_no_pause(result) }

  var stretches = List<Part>(), start: Size = 0
  for end in scorer.halve(penalty) {
    invariant covers(stretches, 0, start) and has_no_pause(stretches)

    if end <= start or end > seconds { fail WrongAnswer.bad_division }
    stretches.push(Part { start, end, score: scorer.score(start, end) })
    start = end
  }

  if start != seconds { fail WrongAnswer.bad_division }
  stretches
}
