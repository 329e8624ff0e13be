import random
import ./division_model { lowest_score, plain_score }
import ./halving
import ./old_module { OldModule }

// Returns the cost of the division that the search finds, after checking each stretch.
fn found_cost(speeds: [Int], penalty: Penalty, shortest: Shortest) -> Int {
  scorer = Scorer.of(speeds)
  halved = halving.divide(scorer, speeds.size, penalty)
  stretches = divide(scorer, speeds.size, penalty, shortest, halved)
  expect stretches.flat_map(part => speeds[part.start..part.end]) == speeds
  for part in stretches {
    expect part.score == plain_score(speeds[part.start..part.end])
    expect part.seconds() >= min(shortest, speeds.size)
  }

  stretches.sum(part => part.score + penalty)
}

// With so few speeds, divisions often tie.
type Crawl = Int where 0 <= it <= 12
type ShortRun = List<Crawl> where 1 <= it.size <= 10

test "no division of a short run is better" (crawl: ShortRun, penalty: u8) {
  speeds = crawl.map(speed => Int(speed))
  for shortest in 1..=5 {
    // Unlike a score, a cost has the penalty for the first stretch too.
    lowest_cost = lowest_score(speeds, penalty, shortest) + penalty
    expect found_cost(speeds, penalty, shortest) == lowest_cost
  }
}

// Tries every start for every end.
fn unpruned_cost(speeds: [Int], penalty: Int, shortest: Int) -> Int {
  var costs = Map.of_pairs([(0, 0)])
  for end in shortest..=speeds.size {
    choices = costs.filter_map((start, before) => {
      if end - start < shortest { return none }
      some(before + plain_score(speeds[start..end]) + penalty)
    })

    costs[end] = choices.min() else panic("there's a start before each end")
  }

  costs.get(speeds.size) else panic("the run is long enough")
}

test "passing over starts loses nothing on a longer, noisy run" {
  var rng = random.new(each(0..8)), speeds = List<Int>(), pace = 300
  for _ in 0..200 {
    if rng.below(25) == 0 { pace = 200 + rng.below(300) }
    speeds.push(pace + rng.below(80))
  }

  penalty = each(0, 1000, 10_000, 100_000)
  shortest = each(1, 10)
  expect found_cost(speeds, penalty, shortest) == unpruned_cost(speeds, penalty, shortest)
}

// Noisy running with a dash about every 20 seconds, and now and then a slight change of pace.
fn with_dashes(seed: u64, seconds: Size) -> List<Int> {
  var rng = random.new(seed), speeds = List<Int>(), pace = 300
  for _ in 0..seconds {
    if rng.below(150) == 0 { pace = 260 + rng.below(80) }
    speeds.push(pace + rng.below(if rng.below(20) == 0 { 600 } else { 40 }))
  }

  speeds
}

test "shelving starts loses nothing" {
  speeds = with_dashes(u64(each(0..6)), 400)
  (penalty, shortest) = each((0, 10), (20_000, 2), (20_000, 60), (50_000, 10), (100_000, 5))
  expect found_cost(speeds, penalty, shortest) == unpruned_cost(speeds, penalty, shortest)
}

fn scores_asked_for() -> Int { OldModule.scores.calls.sum(call => call.args.starts.size) }

test "dashes that are too short to set apart don't have every start asked about again" {
  scorer = Scorer.of(List.filled_by(3600, second => if second % 97 is 40..=42 { 750 } else { 300 }))
  halved = halving.divide(scorer, 3600, 100_000)
  expect divide(scorer, 3600, 100_000, 10, halved).size == 1
  expect scores_asked_for() < 3600 * 20
}

test "a short stretch stays, grows or vanishes, whichever scores best" {
  scorer = Scorer.of(List.filled(60, 290) + List.filled(4, 560) + List.filled(60, 300))
  halved = halving.divide(scorer, 124, 100_000)
  ends = [4, 5, 10].map(
    shortest => divide(scorer, 124, 100_000, shortest, halved).map(part => Int(part.end))
  )
  expect ends == [[60, 64, 124], [60, 65, 124], [124]]
}

test "it finds an effort that halving misses" {
  scorer = Scorer.of(List.filled(100, 300) + List.filled(30, 400) + List.filled(100, 300))
  halved = halving.divide(scorer, 230, 100_000)
  expect halved.size == 1
  expect divide(scorer, 230, 100_000, 1, halved).map(part => Int(part.end)) == [100, 130, 230]
}

test "a score that falls as its stretch grows is refused" {
  scorer = Scorer.of([300, 300])
  OldModule.scores.answer_next([50])  // The guess for the first second.
  OldModule.scores.answer_next([50])  // The same stretch, as a contender.
  expect divide(scorer, 2, 0, 1, [
    Part { start: 0, end: 2, score: 60 },
  ]) fails WrongAnswer.score_fell
}
