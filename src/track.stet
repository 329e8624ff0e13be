// Makes a run of an export's points, and decides which of them are readings.
import ./run {
  Centimeters, PauseGap, Reading, Run, avoids_pauses, bad_distance_message, to_centimeters,
}
import ./sphere { Position }

// TCX gives the distance so far, and GPX a position.
pub type Place = distance(Centimeters) | position(Position)

// A point that has all its values. `marks` counts the marks of a stop that come before it.
pub data Fix { second: Int, place: Place, marks: Size }

pub table Problem | message: Str {
  bad_time        | "the time has to be a timestamp such as 2027-01-07T18:30:00Z"
  time_fell       | "the time is earlier than the last reading's"
  bad_distance    | bad_distance_message
  distance_fell   | "the distance is less than the last reading's, but has to be the total so far"
  bad_latitude    | "the latitude has to be in degrees, from -90 to 90"
  bad_longitude   | "the longitude has to be in degrees, from -180 to 180"
  too_far         | "the distance so far is more than 10000000 meters"
}

pub type Point = whole(Fix) | incomplete | unreadable(Problem)

pub type BadTrack =
  | bad_point(number: Size, problem: Problem)
  | too_short(left_out: Size, points: Size)

BadTrack is Shown {
  fn text(self) -> Text {
    match self {
      :bad_point(number, problem) => "point {number}: {problem.message}"
      :too_short(left_out, points) => "a run needs at least two readings "
        + "(left out {left_out.with_commas()} of {points.with_noun("point", "points")})"
    }
  }
}

// The points that are readings: each whole one that isn't in the last reading's second.
spec fn kept(points: [Point]) -> [Fix] {
  point = points.last() else return []
  earlier = kept(points[..points.size - 1])
  :whole(fix) = point else return earlier
  if earlier.last() is some(last) and last.second == fix.second { earlier } else { earlier + [fix] }
}

// Whether the readings have the fixes' times and any distances, and a stop just where one is
// marked.
spec fn are_readings_of(readings: [Reading], fixes: [Fix]) -> Bool {
  readings.size == fixes.size and every at in 0..fixes.size {
    readings[at].second == fixes[at].second - fixes[0].second
      and readings[at].follows_stop == (at > 0 and fixes[at].marks != fixes[at - 1].marks)
      and if fixes[at].place is :distance(given) { readings[at].distance == given }
  }
}

// Whether every point is either one of the run's readings or counted as left out.
pub spec fn is_run_of(run: Run, points: [Point]) -> Bool {
  are_readings_of(run.readings, kept(points)) and run.readings.size + run.left_out == points.size
}

// This says what `follows_stop` is for: no mark lies between any two readings of one stretch.
pub proof fn no_stretch_spans_a_stop(
  run: Run,
  points: [Point],
  start: Int,
  end: Int,
  first: Int,
  last: Int,
) {
  require is_run_of(run, points) and avoids_pauses(run, start, end)
  require 0 <= first <= last < run.readings.size
  require start <= run.readings[first].second and run.readings[last].second <= end
  claim kept(points)[first].marks == kept(points)[last].marks
  decreases last

  if first < last {
    no_stretch_spans_a_stop(run, points, start, end, first, last - 1)
  }
}

// Returns none if the point is left out.
fn new_fix(point: Point, last: Fix?) -> Fix? {
  :whole(fix) = point else return none
  if last?.second == fix.second { none } else { fix }
}

pub fn to_run(points: [Point], pause_gap: PauseGap) -> Run {
  claim if succeeds { result.pause_gap == pause_gap }
  claim if succeeds { is_run_of(result, points) }

  var readings = List<Reading>(), left_out: Size = 0, last: Fix? = none, first_second = 0
  var meters = 0.0  // The steps between positions so far, with no rounding.
  for at, point in points {
    invariant are_readings_of(readings, kept(points[..at])) and readings.size + left_out == at
    invariant identical(last, kept(points[..at]).last())
    invariant if readings.size > 0 { first_second == kept(points[..at])[0].second }

    if point is :unreadable(problem) { fail BadTrack.bad_point(at + 1, problem) }
    fix = new_fix(point, last) else {
      left_out += 1
      continue
    }

    if last is none { first_second = fix.second }
    before = last else fix
    if fix.second < before.second { fail BadTrack.bad_point(at + 1, :time_fell) }

    follows_stop = fix.marks != before.marks
    if not follows_stop and (before.place, fix.place) is (:position(from), :position(to)) {
      meters += from.meters_to(to)
    }

    distance = match fix.place {
      :distance(given) => given
      :position(_) => to_centimeters(meters) else fail BadTrack.bad_point(at + 1, :too_far)
    }

    if readings.last() is some(previous) and distance < previous.distance {
      fail BadTrack.bad_point(at + 1, :distance_fell)
    }

    readings.push(Reading { second: fix.second - first_second, distance, follows_stop })
    last = fix
  }

  if readings.size < 2 { fail BadTrack.too_short(left_out, points.size) }
  Run.of(readings, pause_gap, left_out) else panic("the readings were checked as they were made")
}
