fn at(second: Int, distance: Centimeters, marks: Size = 0) -> Point {
  :whole(Fix { second, distance, marks })
}

fn readings(points: [Point]) -> List<(Int, Int)> {
  to_run(points, 10).readings.map(reading => (Int(reading.second), Int(reading.distance)))
}

fn pauses(points: [Point]) -> List<(Int, Int)> {
  paused = to_run(points, 10).sections().filter(section => section.is_paused)
  paused.map(section => (Int(section.start), Int(section.end)))
}

test "a point is left out if it lacks a value, or is in the last reading's second" {
  points: List<Point> = [:incomplete, at(100, 500), :incomplete, at(100, 400), at(103, 900)]
  expect readings(points) == [(0, 500), (3, 900)]
  expect to_run(points, 10).left_out == 3
}

test "any marks between two readings make one pause, and the watch's distances stand" {
  points: List<Point> = [at(0, 0, marks: 1), at(1, 300, marks: 1), at(2, 700, marks: each(2, 5))]
  expect pauses(points) == [(1, 2)]
  expect readings(points) == [(0, 0), (1, 300), (2, 700)]
}

test "a mark isn't lost when the point after it is left out" {
  left_out = each(Point.incomplete, at(1, 300, marks: 1))
  expect pauses([at(0, 0), at(1, 300), left_out, at(3, 600, marks: 1)]) == [(1, 3)]
}

test "a gap that left-out points make is a pause" {
  expect pauses([at(0, 0), :incomplete, at(10, 3000), at(19, 6000)]) == [(0, 10)]
}

test "the earliest faulty point is refused, counting those that were left out" {
  (faulty, problem) = each(
    (at(4, 600), Problem.time_fell),
    (at(0, 600), Problem.time_fell),
    (at(6, 499), Problem.distance_fell),
    (Point.unreadable(:bad_distance), Problem.bad_distance),
  )

  points: List<Point> = [at(0, 0), :incomplete, at(5, 500), faulty, :unreadable(:bad_time)]
  expect readings(points) fails BadTrack.bad_point(4, found) and found == problem
}

test "fewer than two readings make no run" {
  expect readings([]) fails BadTrack.too_short(0, 0)
  expect readings([at(0, 0), at(0, 5), :incomplete]) fails BadTrack.too_short(2, 3)
}
