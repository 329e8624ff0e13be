fn at(second: Int, distance: Centimeters, marks: Size = 0) -> Point {
  :whole(Fix { second, place: :distance(distance), marks })
}

fn readings(points: [Point]) -> List<(Int, Int)> {
  to_run(points, 10).readings.map(reading => (Int(reading.second), Int(reading.distance)))
}

fn pauses(points: [Point]) -> List<(Int, Int)> {
  paused = to_run(points, 10).sections().filter(section => section.is_paused)
  paused.map(section => (Int(section.start), Int(section.end)))
}

test "a point is left out if it lacks a value, or is in the last reading's second" {
  points: List<Point> = [:incomplete, at(100, 500), :incomplete, at(100, 400), at(103, 900)]
  expect readings(points) == [(0, 500), (3, 900)]
  expect to_run(points, 10).left_out == 3
}

test "any marks between two readings make one pause, and the watch's distances stand" {
  points: List<Point> = [at(0, 0, marks: 1), at(1, 300, marks: 1), at(2, 700, marks: each(2, 5))]
  expect pauses(points) == [(1, 2)]
  expect readings(points) == [(0, 0), (1, 300), (2, 700)]
}

test "a mark isn't lost when the point after it is left out" {
  left_out = each(Point.incomplete, at(1, 300, marks: 1))
  expect pauses([at(0, 0), at(1, 300), left_out, at(3, 600, marks: 1)]) == [(1, 3)]
}

test "a gap that left-out points make is a pause" {
  expect pauses([at(0, 0), :incomplete, at(10, 3000), at(19, 6000)]) == [(0, 10)]
}

test "the earliest faulty point is refused, counting those that were left out" {
  (faulty, problem) = each(
    (at(4, 600), Problem.time_fell),
    (at(0, 600), Problem.time_fell),
    (at(6, 499), Problem.distance_fell),
    (Point.unreadable(:bad_distance), Problem.bad_distance),
  )

  points: List<Point> = [at(0, 0), :incomplete, at(5, 500), faulty, :unreadable(:bad_time)]
  expect readings(points) fails BadTrack.bad_point(4, found) and found == problem
}

test "fewer than two readings make no run" {
  expect readings([]) fails BadTrack.too_short(0, 0)
  expect readings([at(0, 0), at(0, 5), :incomplete]) fails BadTrack.too_short(2, 3)
}

// On the equator, so many meters east of Greenwich.
fn east(second: Int, meters: F64, marks: Size = 0) -> Point {
  position = Position { latitude: 0.0, longitude: meters / 111_194.926_644_558_74 }
  :whole(Fix { second, place: :position(position), marks })
}

test "the distance between positions starts at 0, and each total is rounded, not each step" {
  points = List.filled_by(5, second => east(second, 500.0 + 0.004 * F64(second)))
  expect readings(points) == [(0, 0), (1, 0), (2, 1), (3, 1), (4, 2)]
}

test "a step is measured from the last reading, and not from a point that was left out" {
  points: List<Point> = [east(0, 0.0), east(0, 900.0), east(1, 3.0), east(2, 1.0)]
  expect readings(points) == [(0, 0), (1, 300), (2, 500)]
}

test "the step across a stop adds no distance, but one across an unmarked pause does" {
  points: List<Point> = [east(0, 0.0), east(20, 50.0), east(40, 90.0, 1), east(41, 93.0, 1)]
  expect readings(points) == [(0, 0), (20, 5000), (40, 5000), (41, 5300)]
  expect pauses(points) == [(0, 20), (20, 40)]
}

test "positions may add up to 10,000 km, and no more" {
  points: List<Point> = [east(0, 0.0), east(1, 5_000_000.0), east(2, 0.0)]
  expect readings(points)[2] == (2, 1_000_000_000)
  expect readings(points + [east(3, 0.01)]) fails BadTrack.bad_point(4, :too_far)
}
