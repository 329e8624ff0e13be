// A slow, plain version of the score and of the best division. It calls neither Python nor any of
// the code that it checks.

// The score of one stretch, as the old module describes it.
pub fn plain_score(speeds: [Int]) -> Int {
  count = speeds.size
  total = speeds.sum()
  speeds.sum(speed => (speed * count - total).pow(2)) / (count * count)
}

// Tries every division of unbroken running into stretches that are long enough, and no split too.
// Each stretch but the first adds the penalty.
pub fn lowest_score(speeds: [Int], penalty: Int, shortest: Int) -> Int {
  var lowest = plain_score(speeds)
  for cut in shortest..=speeds.size - shortest {
    rest = lowest_score(speeds[cut..], penalty, shortest)
    lowest = min(lowest, plain_score(speeds[..cut]) + penalty + rest)
  }

  lowest
}
