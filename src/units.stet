// Writes scores, times, distances and paces as a runner reads them.

// A score in (m/s)². With four places, its units are the (cm/s)² that the old module counts in.
pub type Points = Decimal(4)

pub fn points(score: Int) -> Text { Points.units(score).text().without_trailing_zeros() }

pub const centimeters_per_km = 100_000

// Writes 1:30, or 1:01:30 from an hour up.
pub fn clock(seconds: Size) -> Text {
  if seconds < 3600 { return "{seconds / 60}:{(seconds % 60).zero_pad(2)}" }
  "{seconds / 3600}:{(seconds / 60 % 60).zero_pad(2)}:{(seconds % 60).zero_pad(2)}"
}

pub fn meters(centimeters: Int) -> Text { "{((centimeters + 50) / 100).with_commas()} m" }

// Writes the time for each kilometer. There's no pace to give for standing still.
pub fn pace(seconds: Size, centimeters: Int) -> Text {
  if centimeters == 0 { return "-" }
  "{clock(seconds_per_km(seconds, centimeters))}/km"
}

pub fn seconds_per_km(seconds: Size, centimeters: Int) -> Int {
  require centimeters > 0

  (seconds * centimeters_per_km + centimeters / 2) / centimeters
}

expect points(100_000) == "10" and points(1) == "0.0001" and points(0) == "0"
expect pace(90, 40_000) == "3:45/km" and pace(2999, 1_000_000) == "5:00/km" and pace(9, 0) == "-"
expect clock(0) == "0:00" and clock(3599) == "59:59" and clock(3690) == "1:01:30"
expect meters(149) == "1 m" and meters(160_950) == "1,610 m"
