// Distances on the Earth, taken as a sphere.

const radius_meters = 6_371_000.0

// Both are in degrees.
pub data Position { latitude: F64, longitude: F64 }

fn haversine(degrees: F64) -> F64 { (degrees.to_radians() / 2.0).sin().powi(2) }

// The great-circle distance. Unlike the law of cosines, this formula is precise for a short step.
pub fn Position.meters_to(self, other: Position) -> F64 {
  narrowing = @latitude.to_radians().cos() * other.latitude.to_radians().cos()
  apart =
    haversine(other.latitude - @latitude) + narrowing * haversine(other.longitude - @longitude)

  // Between opposite points, rounding can take it just past 1.
  2.0 * radius_meters * min(apart, 1.0).sqrt().asin()
}
