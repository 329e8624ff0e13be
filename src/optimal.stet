// Optimal partitioning, with the old module's score.
//
// The best division of the first n seconds is the best division of some fewer seconds, followed by
// one stretch. So the search works those out for n = 1, 2, 3 and so on.
//
// Asking Python about every possible last stretch would take minutes on a long run. But a score
// never falls as its stretch grows, so the latest score for each start is a floor under its next
// one, and a start is only asked about again when that floor would let it win.
import ./old_module { Penalty, Score, Scorer, WrongAnswer }
import ./parts { Part, cost, covers, has_no_pause }

type Search {
  penalty: Penalty,
  costs: List<Int> = [0],    // costs[n] is the cost of the best division of the first n seconds.
  lasts: List<Part> = [],    // lasts[n - 1] is that division's last stretch.
  floors: List<Score> = [],  // floors[n] is the latest score for a stretch that starts at n.
}

// Finds the best division of one more second. It ends with `guess` unless another is better.
fn Search.advance(edit self, scorer: Scorer, guess: Part) {
  end = guess.end
  @floors.push(0)

  var last = guess, lowest = @costs[guess.start] + guess.score
  var contenders = List<Size>()
  for start in 0..end {
    if @costs[start] + @floors[start] < lowest { contenders.push(start) }
  }

  scores = scorer.scores(contenders, end)
  for at, start in contenders {
    score = scores[at]
    if score < @floors[start] { fail WrongAnswer.score_fell }
    @floors[start] = score

    if @costs[start] + score < lowest {
      last = Part { start, end, score }
      lowest = @costs[start] + score
    }
  }

  @lasts.push(last)
  @costs.push(lowest + @penalty)
}

fn Search.division(self) -> List<Part> {
  var stretches = List<Part>(), end = @lasts.size
  while end > 0 {
    stretches.push(@lasts[end - 1])
    end = @lasts[end - 1].start
  }

  stretches.reversed()
}

// Returns the division with the lowest cost. Each of the rival's stretches is tried first where it
// ends, so the result is no worse than the rival even for a score that misleads the search.
pub fn divide(scorer: Scorer, seconds: Size, penalty: Penalty, rival: [Part]) -> List<Part> {
  proved require covers(rival, 0, seconds) and has_no_pause(rival)
  claim if succeeds { covers(result, 0, seconds) and has_no_pause(result) }
  claim if succeeds { cost(result, penalty) <= cost(rival, penalty) }

  var search = Search { penalty }
  for stretch in rival {
    for end in stretch.start + 1..stretch.end {
      // The pace has most likely not changed in the last second.
      start = search.lasts.last()?.start else 0
      search.advance(scorer, Part { start, end, score: scorer.score(start, end) })
    }

    search.advance(scorer, stretch)
  }

  search.division()
}
