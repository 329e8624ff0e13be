// Searches for a lineup that credits the most repeats, and proves that none credits more.
//
// It takes the repeats in the plan's order. Each way to run one is added to the best chain of
// earlier credits that it can follow.
import ./laps { Lap, Slack, attempts_from }
import ./lineup { Credit }
import ./plan { Repeat }
import ./recoveries { Timetable, looks_like_recovery }
import ./rests { Rests, can_follow }
import ./rules { is_earned, is_fullest, is_lineup, may_follow, precedes }

// The best lineup that ends with `credit`. `previous` is the position of the one that it extends.
// A compromise is a credit that doesn't end where it would fit its repeat best, or that looks like
// the repeat's recovery. `miss` adds up those of its attempts and of its gaps' costs, and
// `tie_break` adds up the rest of those costs.
data Chain {
  credit: Credit,
  previous: Size? = none,
  count: Int = 1,
  compromises: Int = 0,
  miss: Int = 0,
  tie_break: Int = 0,
}

// Lower is better, so a compromise is only made to credit more repeats.
fn Chain.rank(self) -> (Int, Int, Int, Int) { (-@count, @compromises, @miss, @tie_break) }

spec fn is_linked(chain: Chain, made: [Chain], laps: [Lap], repeats: [Repeat]) -> Bool {
  at = chain.previous else return chain.count == 1
  at < made.size
    and may_follow(made[at].credit, chain.credit, laps, repeats)
    and chain.count == made[at].count + 1
}

// Whether the chain ends as the credit does, and is as long as any that the credit could make by
// following one of `made`.
spec fn stands_for(
  chain: Chain,
  credit: Credit,
  made: [Chain],
  laps: [Lap],
  repeats: [Repeat],
) -> Bool {
  chain.credit.repeat == credit.repeat
    and chain.credit.end == credit.end
    and chain.count >= 1
    and every earlier in made {
      if may_follow(earlier.credit, credit, laps, repeats) { earlier.count < chain.count }
    }
}

// Whether a chain stands for each credit that could be earned for the first `count` repeats.
spec fn misses_none(made: [Chain], count: Int, laps: [Lap], repeats: [Repeat], slack: Int) -> Bool {
  every credit: Credit {
    if credit.repeat < count and is_earned(credit, laps, repeats, slack) {
      any chain in made { stands_for(chain, credit, made, laps, repeats) }
    }
  }
}

// By induction, any lineup has a chain that ends as it does and is at least as long.
proof fn a_chain_matches(
  rival: [Credit],
  made: [Chain],
  laps: [Lap],
  repeats: [Repeat],
  slack: Int,
) {
  require misses_none(made, repeats.size, laps, repeats, slack)
  require is_lineup(rival, laps, repeats, slack)
  claim if rival.last() is some(last) {
    any chain in made {
      chain.credit.repeat == last.repeat
        and chain.credit.end == last.end
        and chain.count >= rival.size
    }
  }

  if rival.last() is some(last) {
    a_chain_matches(rival[..rival.size - 1], made, laps, repeats, slack)
  }
}

// Returns the best of `made` that the credit can follow, with the credit added but not yet judged.
// A tie goes to the chain that was made first, so it's the later repeats that are called skipped.
fn best_lead(
  credit: Credit,
  made: [Chain],
  laps: [Lap],
  repeats: [Repeat],
  rests: Rests,
  timetable: Timetable,
) -> Chain {
  proved require credit.repeat < repeats.size and credit.end <= laps.size
  proved require rests.are_of(laps)
  claim result.credit == credit and is_linked(result, made, laps, repeats)
  claim stands_for(result, credit, made, laps, repeats)

  var best = Chain { credit }
  if made.is_empty() { return best }

  gaps = timetable.gaps_before(credit)
  for at, earlier in made {
    if earlier.count + 1 < best.count
        or not can_follow(earlier.credit, credit, laps, repeats, rests) {
      continue
    }

    cost = gaps.cost_after(earlier.credit)
    longer = Chain {
      ..earlier,
      credit,
      previous: at,
      count: earlier.count + 1,
      miss: earlier.miss + cost.miss,
      tie_break: earlier.tie_break + cost.tie_break,
    }

    if longer.rank() < best.rank() { best = longer }
  }

  best
}

// What can follow a chain depends only on its last repeat and where that ends. So of the chains
// that end with the repeat at `index`, this keeps just the best for each end.
fn chains_by_end(
  index: Size,
  made: [Chain],
  laps: [Lap],
  repeats: [Repeat],
  slack: Slack,
  rests: Rests,
  timetable: Timetable,
) -> List<Chain?> {
  proved require rests.are_of(laps)
  claim result.size == laps.size + 1
  claim every slot in result {
    if slot is some(chain) {
      chain.credit.repeat == index
        and is_earned(chain.credit, laps, repeats, slack)
        and is_linked(chain, made, laps, repeats)
    }
  }

  claim every credit: Credit {
    if credit.repeat == index and is_earned(credit, laps, repeats, slack) {
      result[credit.end] is some(chain) and stands_for(chain, credit, made, laps, repeats)
    }
  }

  var by_end: List<Chain?> = List.filled(laps.size + 1, none)
  var misses: List<Int?> = List.filled(laps.size + 1, none)
  for first in 0..laps.size {
    invariant every end, slot in by_end {
      if slot is some(chain) { chain.credit.repeat == index and chain.credit.end == end }
    }

    invariant every credit: Credit {
      if credit.repeat == index
          and credit.first < first
          and is_earned(credit, laps, repeats, slack) {
        by_end[credit.end] is some(chain) and stands_for(chain, credit, made, laps, repeats)
      }
    }

    attempts = attempts_from(laps, first, repeats[index], slack)
    closest = attempts.min_by(attempt => attempt.miss) else continue
    fitted = Credit { repeat: index, first, end: closest.end }
    lead = best_lead(fitted, made, laps, repeats, rests, timetable)
    spec before = by_end
    for at, attempt in attempts {
      // A chain only gives way to one that's at least as long.
      invariant every end, slot in before {
        if slot is some(was) { by_end[end] is some(kept) and kept.count >= was.count }
      }

      invariant every done in attempts[..at] {
        by_end[done.end] is some(kept) and kept.count >= lead.count
      }

      is_compromise =
        attempt != closest or looks_like_recovery(attempt, misses, laps, repeats[index])
      misses[attempt.end] = min(attempt.miss, misses[attempt.end] else attempt.miss)
      chain = Chain {
        ..lead,
        credit: Credit { repeat: index, first, end: attempt.end },
        compromises: lead.compromises + if is_compromise { 1 } else { 0 },
        miss: lead.miss + attempt.miss,
      }

      if by_end[attempt.end] is some(kept) and kept.rank() <= chain.rank() { continue }
      by_end[attempt.end] = chain
    }
  }

  by_end
}

fn all_chains(
  laps: [Lap],
  repeats: [Repeat],
  slack: Slack,
  rests: Rests,
  timetable: Timetable,
) -> List<Chain> {
  proved require rests.are_of(laps)
  claim every chain in result {
    is_earned(chain.credit, laps, repeats, slack) and is_linked(chain, result, laps, repeats)
  }

  claim misses_none(result, repeats.size, laps, repeats, slack)

  var made = List<Chain>()
  for index in 0..repeats.size {
    invariant misses_none(made, index, laps, repeats, slack)

    made.append(
      chains_by_end(index, made, laps, repeats, slack, rests, timetable).filter_map(slot => slot)
    )
  }

  made
}

pub fn best_lineup(
  laps: [Lap],
  repeats: [Repeat],
  slack: Slack,
  rests: Rests,
  timetable: Timetable,
) -> List<Credit> {
  proved require rests.are_of(laps)
  claim is_lineup(result, laps, repeats, slack)
  claim is_fullest(result, laps, repeats, slack)
  claim result.size <= repeats.size

  made = all_chains(laps, repeats, slack, rests, timetable)
  var credits = List<Credit>(), next = made.find_min_by(chain => chain.rank())

  // No lineup is longer than the best chain, and the loop copies out all of that chain.
  spec most = if next is some(top) { made[top].count } else { 0 }
  prove every rival: List<Credit> {
    if is_lineup(rival, laps, repeats, slack) { rival.size <= max(most, 0) }
  } by {
    a_chain_matches(rival, made, laps, repeats, slack)
  }

  while next is some(at) {
    invariant most == credits.size + if next is some(link) { made[link].count } else { 0 }

    // The next link comes before all the credits so far, and the first of them may follow it.
    invariant if next is some(link) {
      link < made.size and every credit in credits { precedes(made[link].credit, credit, repeats) }
    }

    invariant if next is some(link) and credits.first() is some(credit) {
      may_follow(made[link].credit, credit, laps, repeats)
    }

    invariant credits.size
      <= repeats.size - if next is some(link) { made[link].credit.repeat + 1 } else { 0 }

    credits.insert(0, made[at].credit)
    next = made[at].previous
  }

  credits
}
