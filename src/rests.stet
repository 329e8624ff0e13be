// Decides whether one credit can follow another. A planned recovery takes a rest, which is a pause
// or a slower lap, or else two brisk recoveries could pass for repeats.
import ./laps { Lap }
import ./lineup { Credit }
import ./plan { Repeat }
import ./rules { may_follow, rests_between }

// Returns where the first pause or slower lap after `last` is, or the number of laps if there's
// none.
fn next_rest(laps: [Lap], last: Size) -> Size {
  claim every next in 0..=laps.size { (result < next) == rests_between(laps, last, next) }

  for at in last + 1..laps.size {
    if laps[at].is_paused or laps[at].is_slower_than(laps[last]) { return at }
  }

  laps.size
}

// Each lap's next rest, so that the laps between two credits needn't be searched for one.
pub type Rests { next_rests: List<Size> }

pub spec fn Rests.are_of(self, laps: [Lap]) -> Bool {
  @next_rests.size == laps.size and every last, rest in @next_rests {
    every next in 0..=laps.size { (rest < next) == rests_between(laps, last, next) }
  }
}

pub fn Rests.new(laps: [Lap]) -> Rests {
  claim result.are_of(laps)

  Rests { next_rests: List.filled_by(laps.size, last => next_rest(laps, last)) }
}

pub fn can_follow(
  earlier: Credit,
  later: Credit,
  laps: [Lap],
  repeats: [Repeat],
  rests: Rests,
) -> Bool {
  proved require later.repeat < repeats.size and later.end <= laps.size
  proved require rests.are_of(laps)
  claim result == may_follow(earlier, later, laps, repeats)

  if earlier.repeat >= later.repeat or earlier.end > later.first { return false }

  rests.next_rests[earlier.end - 1] < later.first
    or repeats[earlier.repeat..later.repeat].all(repeat => repeat.recovery is none)
}
