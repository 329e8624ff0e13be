// Optimal partitioning, with the old module's score.
//
// The best division of the first n seconds is the best division of some fewer seconds, followed by
// one stretch. So the search works those out for n = 1, 2, 3 and so on.
//
// Asking Python about every possible last stretch would take minutes on a long run. But a score
// never falls as its stretch grows, so the latest score for each start is a floor under its next
// one, and a start is only asked about again when that floor would let it win.
import ./old_module { Penalty, Scorer, WrongAnswer }
import ./parts { Part, Shortest, cost, covers, has_no_pause }

// A second where a stretch may start. Its floor is the cost up to there, plus the latest score of a
// stretch from there.
type Start { second: Size, floor: Int }

// Where no stretch may end, the cost and the last stretch are none.
type Search {
  penalty: Penalty,
  shortest: Shortest,
  costs: List<Int?> = [0],  // costs[n] is the cost of the best division of the first n seconds.
  lasts: List<Part?> = [],  // lasts[n - 1] is that division's last stretch.
  starts: List<Start> = [Start { second: 0, floor: 0 }],
}
  claim @costs.size == @lasts.size + 1 and @costs[0] == 0
  claim every at, entry in @lasts {
    if entry is some(last) {
      last.end == at + 1
        and not last.is_paused
        and @costs[last.start] is some(before)
        and @costs[at + 1] is some(after)
        and after == before + last.score + @penalty
    }
  }

fn Search.cost_to(self, second: Size) -> Int {
  @costs[second] else panic("a stretch only starts where one may end")
}

// Goes on by one second, at which no stretch may end.
fn Search.skip(edit self) {
  @lasts.push(none)
  @costs.push(none)
}

// Finds the best division of one more second. It ends with `guess`, unless a stretch that's long
// enough is better.
fn Search.advance(edit self, scorer: Scorer, guess: Part) {
  proved require guess.end == @costs.size and not guess.is_paused
  claim @penalty == old @penalty and @shortest == old @shortest
  claim if succeeds {
    @costs.size == guess.end + 1 and @costs[..guess.end] == old @costs
  }

  claim if succeeds {
    @cost_to(guess.end) <= @cost_to(guess.start) + guess.score + @penalty
  }

  end = guess.end
  var last = guess, lowest = @cost_to(guess.start) + guess.score
  var contenders = List<Size>()
  for index, start in @starts {
    if start.floor < lowest and end - start.second >= @shortest { contenders.push(index) }
  }

  scores = scorer.scores(contenders.map(index => @starts[index].second), end)
  for at, index in contenders {
    start = @starts[index]
    total = @cost_to(start.second) + scores[at]
    if total < start.floor { fail WrongAnswer.score_fell }
    @starts[index].floor = total

    if total < lowest {
      last = Part { start: start.second, end, score: scores[at] }
      lowest = total
    }
  }

  @lasts.push(last)
  @costs.push(lowest + @penalty)
  @starts.push(Start { second: end, floor: lowest + @penalty })
}

// Goes on by one second, and guesses that the pace hasn't changed in it.
fn Search.extend(edit self, scorer: Scorer) {
  end = @costs.size
  if end < @shortest { return @skip() }

  start = if @lasts.last() is some(some(last)) { last.start } else { 0 }
  @advance(scorer, Part { start, end, score: scorer.score(start, end) })
}

fn Search.division(self) -> List<Part> {
  claim covers(result, 0, @lasts.size) and has_no_pause(result)
  claim cost(result, @penalty) == @cost_to(@lasts.size)

  var stretches = List<Part>(), end = @lasts.size
  while end > 0 {
    invariant 0 <= end <= @lasts.size and covers(stretches.reversed(), end, @lasts.size)
    invariant cost(stretches, @penalty) + @cost_to(end) == @cost_to(@lasts.size)

    last = @lasts[end - 1] else panic("a stretch only starts where one may end")
    stretches.push(last)
    end = last.start
  }

  stretches.reversed()
}

// Returns the division with the lowest cost that has no short stretch, or just one stretch if all
// the running is short. Each of the rival's stretches that's allowed is tried first where it ends.
// So if they all are, the result is no worse than the rival even for a score that misleads the
// search.
pub fn divide(
  scorer: Scorer,
  seconds: Size,
  penalty: Penalty,
  shortest: Shortest,
  rival: [Part],
) -> List<Part> {
  proved require covers(rival, 0, seconds) and has_no_pause(rival)
  claim if succeeds { covers(result, 0, seconds) and has_no_pause(result) }
  claim if succeeds and shortest == 1 { cost(result, penalty) <= cost(rival, penalty) }

  if 0 < seconds < shortest {
    return [Part { start: 0, end: seconds, score: scorer.score(0, seconds) }]
  }

  var search = Search { penalty, shortest }
  for at, stretch in rival {
    invariant search.lasts.size == if at == 0 { 0 } else { rival[at - 1].end }
    invariant if shortest == 1 {
      search.cost_to(search.lasts.size) <= cost(rival[..at], penalty)
    }

    for _ in stretch.start + 1..stretch.end { search.extend(scorer) }

    if stretch.seconds() >= shortest and search.costs[stretch.start] is not none {
      search.advance(scorer, stretch)
    } else {
      search.extend(scorer)
    }
  }

  search.division()
}

// Returns the best division whose boundaries come from `tidy` and `rival`, and which may keep the
// rival's short stretches. The rival is one of those, so the result is no worse. Trying every
// second again would double the time that a run takes.
pub fn blend(
  scorer: Scorer,
  seconds: Size,
  penalty: Penalty,
  shortest: Shortest,
  rival: [Part],
  tidy: [Part],
) -> List<Part> {
  proved require covers(rival, 0, seconds) and has_no_pause(rival) and has_no_pause(tidy)
  claim if succeeds { covers(result, 0, seconds) and has_no_pause(result) }
  claim if succeeds { cost(result, penalty) <= cost(rival, penalty) }

  tidy_by_end = Map.of(tidy, part => (part.end, part))
  var search = Search { penalty, shortest }
  for at, stretch in rival {
    invariant search.lasts.size == if at == 0 { 0 } else { rival[at - 1].end }
    invariant search.cost_to(search.lasts.size) <= cost(rival[..at], penalty)

    for end in stretch.start + 1..stretch.end {
      if tidy_by_end.get(end) is some(part) { search.advance(scorer, part) } else { search.skip() }
    }

    search.advance(scorer, stretch)
  }

  search.division()
}
