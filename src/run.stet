// A recorded run, and where it was paused. Times are seconds from the first reading.

// Up to 10,000 km, which is as far as a run can go with every score sure to fit in an Int.
pub type Centimeters = Int where 0 <= it <= 1_000_000_000

pub fn to_centimeters(meters: F64) -> Centimeters? {
  Centimeters.of(try (meters * 100.0).round().to_int())
}

// Reads a distance in meters, as a CSV or a TCX gives it.
pub fn parse_distance(text: Str) -> Centimeters? { to_centimeters(try text.to_float()) }

pub const bad_distance_message = "the distance has to be in meters, from 0 to 10000000"

// The shortest gap between two readings that counts as a pause, in seconds.
pub type PauseGap = Int where 2 <= it <= 3600, "has to be from 2 to 3600 seconds"

// `follows_stop` says that the watch marked a stop between this reading and the one before.
pub data Reading { second: Size, distance: Centimeters, follows_stop: Bool = false }

pub type Run {
  pub readonly readings: List<Reading>,
  pub readonly pause_gap: PauseGap,
  pub readonly left_out: Size,  // How many of an export's points aren't readings.
}
  claim @readings.size >= 2 and @readings[0].second == 0
  claim every later in 0..@readings.size {
    every earlier in 0..later { @readings[earlier].second < @readings[later].second }
  }

  claim every at in 1..@readings.size { @readings[at - 1].distance <= @readings[at].distance }

// Returns none unless there are two readings or more, in order of time and starting at 0, and the
// distance never falls.
pub fn Run.of(take readings: List<Reading>, pause_gap: PauseGap, left_out: Size = 0) -> Run? {
  if readings.size < 2 or readings[0].second != 0 { return none }
  for at in 1..readings.size {
    if readings[at].second <= readings[at - 1].second { return none }
    if readings[at].distance < readings[at - 1].distance { return none }
  }

  Run { readings, pause_gap, left_out }
}

pub fn Run.seconds(self) -> Size { @readings[@readings.size - 1].second }

// The distance that the readings give for this second, to the nearest centimeter.
pub spec fn recorded_distance(run: Run, second: Int) -> Int {
  next = run.readings.find_where(reading => reading.second >= second) else return 0
  after = run.readings[next]
  if next == 0 { return after.distance }

  before = run.readings[next - 1]
  gap = max(after.second - before.second, 1)
  before.distance
    + ((after.distance - before.distance) * (second - before.second) * 2 + gap) / (gap * 2)
}

// Between two readings, she's taken to have run at an even speed.
fn Run.distance_at(self, second: Size) -> Int {
  require second <= @seconds()
  claim result == recorded_distance(self, second)

  next = @readings.partition_point(reading => reading.second < second)

  // The binary search finds the reading that the spec's plain search does.
  prove @readings.find_where(reading => reading.second >= second) == next
  after = @readings[next]
  if after.second == second { return after.distance }

  before = @readings[next - 1]
  gained = after.distance - before.distance
  share = gained.mul_div(second - before.second, after.second - before.second, :half_up)
    else panic("a share is no more than the whole")

  spec gap = after.second - before.second
  spec exact = gained * (second - before.second)
  prove share == (exact * 2 + gap) / (gap * 2)
  before.distance + share
}

pub fn Run.distance(self, start: Size, end: Size) -> Int { @distance_at(end) - @distance_at(start) }

// Returns the centimeters covered in each second from `start` up to `end`.
pub fn Run.speeds(self, start: Size, end: Size) -> List<Int> {
  List.filled_by(end - start, offset => @distance(start + offset, start + offset + 1))
}

// Whether nothing was recorded from `start` to `end`, and that's a marked stop or a long enough
// gap.
pub spec fn is_pause(run: Run, start: Int, end: Int) -> Bool {
  any at in 1..run.readings.size {
    run.readings[at - 1].second == start
      and run.readings[at].second == end
      and (run.readings[at].follows_stop or end - start >= run.pause_gap)
  }
}

// Whether no second from `start` up to `end` falls in a pause.
pub spec fn avoids_pauses(run: Run, start: Int, end: Int) -> Bool {
  every at in 1..run.readings.size {
    gap = run.readings[at].second - run.readings[at - 1].second
    if run.readings[at].follows_stop or gap >= run.pause_gap {
      end <= run.readings[at - 1].second or run.readings[at].second <= start
    }
  }
}

// A pause, or all the running from one pause to the next.
pub data Section { start: Size, end: Size, is_paused: Bool } where start < end

pub fn Run.sections(self) -> List<Section> {
  claim result.size > 0 and result[0].start == 0 and result[result.size - 1].end == @seconds()
  claim every at in 1..result.size { result[at - 1].end == result[at].start }
  claim every at in 1..result.size { result[at - 1].is_paused or result[at].is_paused }
  claim every section in result {
    if section.is_paused {
      is_pause(self, section.start, section.end)
    } else {
      avoids_pauses(self, section.start, section.end)
    }
  }

  var sections = List<Section>(), resumed: Size = 0
  for at in 1..@readings.size {
    invariant resumed == if sections.last() is some(last) { last.end } else { 0 }
    invariant resumed <= @readings[at - 1].second

    start = @readings[at - 1].second
    end = @readings[at].second
    if end - start < @pause_gap and not @readings[at].follows_stop { continue }

    if resumed < start {
      sections.push(Section { start: resumed, end: start, is_paused: false })
    }

    sections.push(Section { start, end, is_paused: true })
    resumed = end
  }

  if resumed < @seconds() {
    sections.push(Section { start: resumed, end: @seconds(), is_paused: false })
  }

  sections
}
