// Calls the runner's old Python module, python/steady.py. old_module.py answers the port.
import glue

// How unsteady a stretch is, in (cm/s)². The limit is the square of the longest run.
pub type Score = Int where 0 <= it <= 1_000_000_000_000_000_000

// What each extra stretch adds to a division's score, in the same unit.
pub type Penalty = Int where 0 <= it <= 10_000_000_000

// The old module's view of some unbroken running. Its seconds count from 0.
pub foreign type Scorer

pub port OldModule {
  Scorer.of(speeds: [Int]) -> Scorer fails glue.LibraryError

  // Scores the stretch from each of `starts` up to `end`.
  Scorer.scores(self, starts: [Size], end: Size) readonly -> List<Score> fails glue.LibraryError
    guarded claim if succeeds { result.size == starts.size }

  // Returns where each stretch ends when the running is divided by repeated halving.
  Scorer.halve(self, penalty: Penalty) readonly -> List<Size> fails glue.LibraryError
}

pub fn Scorer.score(self, start: Size, end: Size) -> Score { @scores([start], end)[0] }

pub table WrongAnswer | message: Str {
  bad_division        | "its stretches don't cover the run exactly once"
  score_fell          | "a stretch's score fell when the stretch grew"
  scores_too_large    | "its scores add up to more than 10^18"
}
