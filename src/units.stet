// Writes times, distances and paces as a runner reads them.

pub const centimeters_per_km = 100_000

// Writes 1:30, or 1:01:30 from an hour up.
pub fn clock(seconds: Size) -> Text {
  if seconds < 3600 { return "{seconds / 60}:{(seconds % 60).zero_pad(2)}" }
  "{seconds / 3600}:{(seconds / 60 % 60).zero_pad(2)}:{(seconds % 60).zero_pad(2)}"
}

pub fn meters(centimeters: Int) -> Text { "{((centimeters + 50) / 100).with_commas()} m" }

expect clock(0) == "0:00" and clock(3599) == "59:59" and clock(3690) == "1:01:30"
expect meters(149) == "1 m" and meters(160_950) == "1,610 m"
