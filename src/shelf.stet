// Starts that the search has put aside until they could win.
//
// Dashes and wobbles break a long run up, and that keeps the search quick. If they're too short to
// be set apart, a stretch may last for hours, and each of them has the search ask about all of its
// starts again.
//
// But a stretch scores at least as much as its two parts do together. So once a batch of starts has
// been scored up to some mark, one score from that mark on raises the floors of them all.
import ./old_module { Score, Scorer }

// The cost is that of the best division up to the start, and the score is from there to the mark.
pub data Entry { start: Size, cost: Int, score: Score = 0 }

type Batch {
  entries: List<Entry>,  // The one with the lowest floor is last.
  mark: Size,
  since_mark: Score = 0,  // The latest score of a stretch from the mark.
}

fn Batch.has_floor_below(self, limit: Int) -> Bool {
  @entries.last() is some(entry) and entry.cost + entry.score + @since_mark < limit
}

pub type Shelf { batches: List<Batch> = [] }

pub fn Shelf.new() -> Shelf { Shelf {} }

// The mark has to come after these starts, and after all that are on the shelf.
pub fn Shelf.put(edit self, scorer: Scorer, take entries: List<Entry>, mark: Size) {
  // Taking in the batches that are no larger keeps them few, and seldom scores a start again.
  while @batches.last() is some(last) and last.entries.size <= entries.size {
    entries.extend(last.entries)
    @batches.pop()
  }

  scores = scorer.scores(entries.map(entry => entry.start), mark)
  for at, score in scores { entries[at].score = score }
  entries.sort_by_int(entry => -(entry.cost + entry.score))
  @batches.push(Batch { entries, mark })
}

// Takes off every start whose cost, plus its score up to `end`, may be below `limit`.
pub fn Shelf.take_below(edit self, scorer: Scorer, end: Size, limit: Int) -> List<Entry> {
  var due = List<Size>()
  for index, batch in @batches {
    if batch.has_floor_below(limit) { due.push(index) }
  }

  if due.is_empty() { return [] }

  var taken = List<Entry>()
  scores = scorer.scores(due.map(index => @batches[index].mark), end)
  for at, index in due {
    edit batch = @batches[index]
    batch.since_mark = scores[at]
    while batch.has_floor_below(limit) and batch.entries.pop() is some(entry) { taken.push(entry) }
  }

  taken
}
