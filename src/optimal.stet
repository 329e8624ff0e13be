// Optimal partitioning, with the old module's score.
//
// The best division of the first n seconds is the best division of some fewer seconds, followed by
// one stretch. So the search works those out for n = 1, 2, 3 and so on.
//
// Asking Python about every possible last stretch would take minutes on a long run. But a score
// never falls as its stretch grows, so the latest score for each start is a floor under its next
// one, and a start is only asked about again when that floor would let it win.
import ./old_module { Penalty, Scorer, WrongAnswer }
import ./parts { Part, Shortest, cost, covers, has_no_pause }
import ./shelf { Shelf }

// These only affect the speed. A mark that's a little way back gives higher floors.
const batch_size = 32
const mark_lag = 32

// Where no stretch may end, the cost and the last stretch are none.
type Search {
  penalty: Penalty,
  shortest: Shortest,
  costs: List<Int?> = [0],   // costs[n] is the cost of the best division of the first n seconds.
  lasts: List<Part?> = [],   // lasts[n - 1] is that division's last stretch.
  starts: List<Size> = [0],  // Where a stretch may start, apart from what's on the shelf.
  floors: List<Int> = [0],   // Each start's cost, plus the latest score of a stretch from it.
  shelf: Shelf = Shelf(),
}
  claim @costs.size == @lasts.size + 1 and @costs[0] == 0
  claim every at, entry in @lasts {
    if entry is some(last) {
      last.end == at + 1
        and not last.is_paused
        and @costs[last.start] is some(before)
        and @costs[at + 1] is some(after)
        and after == before + last.score + @penalty
    }
  }

// Whether every stretch that has been chosen is long enough, or is one of `excused`.
spec fn Search.keeps_only(self, excused: [Part]) -> Bool {
  every entry in @lasts {
    if entry is some(last) { last.end - last.start >= @shortest or excused.has(last) }
  }
}

fn Search.cost_to(self, second: Size) -> Int {
  @costs[second] else panic("a stretch only starts where one may end")
}

// Goes on by one second, at which no stretch may end.
fn Search.skip(edit self) {
  @lasts.push(none)
  @costs.push(none)
}

// Finds the best division of one more second. It ends with `guess`, unless a stretch that's long
// enough is better.
fn Search.advance(edit self, scorer: Scorer, guess: Part) {
  proved require guess.end == @costs.size and not guess.is_paused
  claim @penalty == old @penalty and @shortest == old @shortest
  claim if succeeds {
    @costs.size == guess.end + 1 and @costs[..guess.end] == old @costs
  }

  claim if succeeds {
    @costs[guess.start] is some(before)
      and @costs[guess.end] is some(after)
      and after <= before + guess.score + @penalty
  }

  claim if succeeds {
    @lasts[..guess.end - 1] == old @lasts
      and @lasts[guess.end - 1] is some(last)
      and (last == guess or last.end - last.start >= @shortest)
  }

  end = guess.end
  var last = guess, lowest = @cost_to(guess.start) + guess.score
  for entry in @shelf.take_below(scorer, end, lowest) {
    @starts.push(entry.start)
    @floors.push(entry.cost)
  }

  var contenders = List<Size>()
  for index, floor in @floors {
    if floor < lowest and end - @starts[index] >= @shortest { contenders.push(index) }
  }

  scores = scorer.scores(contenders.map(index => @starts[index]), end)
  for at, index in contenders {
    start = @starts[index]
    total = @cost_to(start) + scores[at]
    if total < @floors[index] { fail WrongAnswer.score_fell }
    @floors[index] = total

    if total < lowest {
      last = Part { start, end, score: scores[at] }
      lowest = total
    }
  }

  @lasts.push(last)
  @costs.push(lowest + @penalty)
  @starts.push(end)
  @floors.push(lowest + @penalty)
}

// Shelves all but the latest starts, if there are enough of them.
fn Search.shelve(edit self, scorer: Scorer) {
  if @starts.size <= @shortest + mark_lag + batch_size { return }

  mark = @lasts.size - @shortest - mark_lag
  early = @starts.filter(start => start < mark)
  @shelf.put(scorer, early.map(start => shelf.Entry { start, cost: @cost_to(start) }), mark)
  @starts.retain(start => start >= mark)
  @floors = @starts.map(start => @cost_to(start))
}

// Goes on by one second, and guesses that the pace hasn't changed in it.
fn Search.extend(edit self, scorer: Scorer) {
  proved require @keeps_only([])
  claim @penalty == old @penalty and @shortest == old @shortest
  claim if succeeds {
    @costs.size == (old @costs).size + 1 and @costs[..@lasts.size] == old @costs
  }

  claim if succeeds { @keeps_only([]) }

  end = @costs.size
  if end < @shortest { return @skip() }

  // The shelf asks more of the score, so it's only used where it's needed.
  if @shortest > 1 { @shelve(scorer) }

  start = if @lasts.last() is some(some(last)) { last.start } else { 0 }
  @advance(scorer, Part { start, end, score: scorer.score(start, end) })
}

fn Search.division(self) -> List<Part> {
  claim covers(result, 0, @lasts.size) and has_no_pause(result)
  claim cost(result, @penalty) == @cost_to(@lasts.size)
  claim every part in result { @lasts.has(some(part)) }

  var stretches = List<Part>(), end = @lasts.size
  while end > 0 {
    invariant 0 <= end <= @lasts.size and covers(stretches.reversed(), end, @lasts.size)
    invariant cost(stretches, @penalty) + @cost_to(end) == @cost_to(@lasts.size)

    last = @lasts[end - 1] else panic("a stretch only starts where one may end")
    stretches.push(last)
    end = last.start
  }

  stretches.reversed()
}

// Whether each stretch is long enough, or is all of the running.
spec fn avoids_short(stretches: [Part], seconds: Int, shortest: Int) -> Bool {
  every part in stretches {
    part.end - part.start >= shortest or (part.start == 0 and part.end == seconds)
  }
}

// Returns the division with the lowest cost that has no short stretch, or just one stretch if all
// the running is short. `halved` is the old division. Each of its stretches that's allowed is tried
// first where it ends. So if they all are, the result is no worse than the old division, even for a
// score that misleads the search.
pub fn divide(
  scorer: Scorer,
  seconds: Size,
  penalty: Penalty,
  shortest: Shortest,
  halved: [Part],
) -> List<Part> {
  proved require covers(halved, 0, seconds) and has_no_pause(halved)
  claim if succeeds { covers(result, 0, seconds) and has_no_pause(result) }
  claim if succeeds and shortest == 1 { cost(result, penalty) <= cost(halved, penalty) }
  claim if succeeds { avoids_short(result, seconds, shortest) }

  if 0 < seconds < shortest {
    return [Part { start: 0, end: seconds, score: scorer.score(0, seconds) }]
  }

  var search = Search { penalty, shortest }
  for at, stretch in halved {
    invariant search.lasts.size == if at == 0 { 0 } else { halved[at - 1].end }
    invariant search.keeps_only([])
    invariant if shortest == 1 {
      search.cost_to(search.lasts.size) <= cost(halved[..at], penalty)
    }

    for _ in stretch.start + 1..stretch.end { search.extend(scorer) }

    if stretch.seconds() >= shortest and search.costs[stretch.start] is not none {
      search.advance(scorer, stretch)
    } else {
      search.extend(scorer)
    }
  }

  search.division()
}

// Returns the best division whose boundaries come from `without_short` and `halved`, and which may
// keep the old division's short stretches. The old division is one of those, so the result is no
// worse. Trying every second again would double the time that a run takes.
pub fn blend(
  scorer: Scorer,
  seconds: Size,
  penalty: Penalty,
  shortest: Shortest,
  halved: [Part],
  without_short: [Part],
) -> List<Part> {
  proved require covers(halved, 0, seconds) and has_no_pause(halved)
  proved require has_no_pause(without_short) and avoids_short(without_short, seconds, shortest)
  claim if succeeds { covers(result, 0, seconds) and has_no_pause(result) }
  claim if succeeds { cost(result, penalty) <= cost(halved, penalty) }
  claim if succeeds {
    every part in result { part.end - part.start >= shortest or halved.has(part) }
  }

  stretches_by_end = Map.of(without_short, part => (part.end, part))
  var search = Search { penalty, shortest }
  for at, stretch in halved {
    invariant search.lasts.size == if at == 0 { 0 } else { halved[at - 1].end }
    invariant search.keeps_only(halved)
    invariant search.cost_to(search.lasts.size) <= cost(halved[..at], penalty)

    for end in stretch.start + 1..stretch.end {
      if stretches_by_end.get(end) is some(part) {
        search.advance(scorer, part)
      } else {
        search.skip()
      }
    }

    search.advance(scorer, stretch)
  }

  search.division()
}
