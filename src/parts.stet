// The stretches and pauses that a run is divided into.
import ./old_module { Penalty, Score }

// The seconds from `start` up to, but not including, `end`. A pause scores 0.
pub data Part { start: Size, end: Size, score: Score, is_paused: Bool = false } where start < end

pub fn Part.seconds(self) -> Size { @end - @start }

pub const min_shortest = 1
pub const max_shortest = 3600

// The fewest seconds that a stretch of the new division should have.
pub type Shortest = Int where min_shortest <= it <= max_shortest

// Whether the parts follow one another from `start` to `end`, with no gap and no overlap.
pub spec fn covers(parts: [Part], start: Int, end: Int) -> Bool {
  if parts.size == 0 { return start == end }

  parts[0].start == start
    and parts[parts.size - 1].end == end
    and every at in 1..parts.size { parts[at - 1].end == parts[at].start }
}

pub spec fn has_no_pause(parts: [Part]) -> Bool {
  every part in parts { not part.is_paused }
}

// This charges for every part, and not only for the extra ones. That adds the same amount to every
// division of a run, so it ranks them as their scores do.
pub spec fn cost(parts: [Part], penalty: Penalty) -> Int { parts.sum(part => part.score + penalty) }

pub fn costs_more(parts: [Part], others: [Part], penalty: Penalty) -> Bool {
  claim result == (cost(parts, penalty) > cost(others, penalty))

  parts.sum(part => i128(part.score + penalty)) > others.sum(part => i128(part.score + penalty))
}

pub proof fn parts_stay_within(parts: [Part], end: Int) {
  require covers(parts, 0, end)
  claim every part in parts { part.end <= end }

  if parts.last() is some(last) { parts_stay_within(parts[..parts.size - 1], last.start) }
}

// This says what `covers` is for, without its talk of neighbors.
pub proof fn each_second_is_in_one_part(parts: [Part], end: Int, second: Int) {
  require covers(parts, 0, end)
  claim parts.count(part => part.start <= second < part.end)
    == if 0 <= second < end { 1 } else { 0 }
  claim end >= 0

  if parts.last() is some(last) {
    each_second_is_in_one_part(parts[..parts.size - 1], last.start, second)
  }
}
