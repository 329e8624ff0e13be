// Says what each lap was for, once the repeats have been credited.
import ./laps { Lap, Slack }
import ./lineup { Credit }
import ./plan { Repeat }
import ./rules { is_lineup }

// `repeat` and `recovery` hold the repeat's position in the plan. An extra effort is fast running
// that no repeat is credited with.
pub type Role = warm_up | repeat(Size) | recovery(Size) | extra_effort | easy | cool_down

Role is Shown {
  fn text(self) -> Text {
    claim if self is :repeat(repeat) {
      result == "repeat {repeat + 1}"
    } else {
      not result.starts_with("repeat")
    }

    match self {
      :warm_up => "warm-up"
      :repeat(repeat) => "repeat {repeat + 1}"
      :recovery(repeat) => "recovery {repeat + 1}"
      :extra_effort => "extra effort"
      :easy => "easy"
      :cool_down => "cool-down"
    }
  }
}

// With no planned length to go by, a lap has to be nearer the pace, or a warm-up might count.
fn could_be_extra_effort(lap: Lap, repeats: [Repeat], slack: Slack) -> Bool {
  repeats.any(repeat => lap.is_fast(repeat.pace, slack / 2))
    and not repeats.all(repeat => lap.is_jump(repeat.pace))
}

// A lap between two faster ones is a recovery, however brisk it is.
fn is_dip(laps: [Lap], at: Size) -> Bool {
  0 < at < laps.size - 1
    and laps[at - 1].is_faster_than(laps[at])
    and laps[at + 1].is_faster_than(laps[at])
}

// A recovery begins after any extra efforts that directly follow its repeat, such as a sprint past
// the line.
fn recovery_start(roles: [Role], credit: Credit) -> Size {
  sprints = roles[credit.end..].find_where(role => role != :extra_effort) else return roles.size
  credit.end + sprints
}

// Returns where the repeat's recovery ends, if it begins with the lap `start`.
fn recovery_end(roles: [Role], laps: [Lap], start: Size, repeat: Repeat) -> Size {
  proved require roles.size == laps.size
  claim every at in start..result { roles[at] == :easy }

  planned = repeat.recovery else return start
  if roles[start..].find_where(role => role != :easy) is some(easy_laps) {
    return start + easy_laps
  }

  // The last recovery usually runs into the cool-down, and only counts if it stands apart.
  if laps.get(start) is some(next) and next.is_about(planned) { start + 1 } else { start }
}

// Whether every credited lap is named as its repeat.
spec fn names_each_credit(roles: [Role], credits: [Credit]) -> Bool {
  every credit in credits {
    credit.end <= roles.size
      and every at in credit.first..credit.end { roles[at] == :repeat(credit.repeat) }
  }
}

// Whether every lap that's named as a repeat is credited to it.
spec fn names_only_credits(roles: [Role], credits: [Credit]) -> Bool {
  every at, role in roles {
    if role is :repeat(repeat) {
      any credit in credits { credit.repeat == repeat and credit.first <= at < credit.end }
    }
  }
}

pub spec fn are_roles_of(roles: [Role], laps: [Lap], credits: [Credit]) -> Bool {
  roles.size == laps.size
    and names_each_credit(roles, credits)
    and names_only_credits(roles, credits)
}

pub fn assign(laps: [Lap], repeats: [Repeat], credits: [Credit], slack: Slack) -> List<Role> {
  proved require is_lineup(credits, laps, repeats, slack)
  claim are_roles_of(result, laps, credits)

  var roles = List.filled(laps.size, Role.easy)
  for at, lap in laps {
    invariant roles.size == laps.size and every role in roles { role is not :repeat(_) }

    if could_be_extra_effort(lap, repeats, slack) and not is_dip(laps, at) {
      roles[at] = :extra_effort
    }
  }

  for done, credit in credits {
    invariant names_each_credit(roles, credits[..done])

    roles[credit.first..credit.end].fill(:repeat(credit.repeat))
  }

  for credit in credits {
    invariant are_roles_of(roles, laps, credits)

    start = recovery_start(roles, credit)
    end = recovery_end(roles, laps, start, repeats[credit.repeat])
    roles[start..end].fill(:recovery(credit.repeat))
  }

  if roles.find_where(role => role != :easy) is some(first) { roles[..first].fill(:warm_up) }
  if roles.find_last_where(role => role != :easy) is some(last) {
    roles[last + 1..].fill(:cool_down)
  }

  roles
}

pub fn laps_for(wanted: Role, laps: [Lap], roles: [Role]) -> List<Lap> {
  var found = List<Lap>()
  for at, role in roles {
    if role == wanted { found.push(laps[at]) }
  }

  found
}

// Whether some uncredited lap is fast enough for the repeat, and too long. A gentle repeat can be
// hidden that way, when the change of pace wasn't worth the penalty for a stretch of its own.
pub fn may_hide(repeat: Repeat, laps: [Lap], roles: [Role], slack: Slack) -> Bool {
  for at, lap in laps {
    if roles[at] is :repeat(_) { continue }
    if lap.is_on_pace(repeat.pace, slack) and lap.overruns(repeat.length) { return true }
  }

  false
}
