fn meters(from: (F64, F64), to: (F64, F64)) -> Text {
  start = Position { latitude: from.0, longitude: from.1 }
  start.meters_to(Position { latitude: to.0, longitude: to.1 }).to_fixed(3)
}

test "a degree is as long along a meridian, across the date line and over a pole" {
  expect meters((51.0, 7.0), (52.0, 7.0)) == "111194.927"
  expect meters((0.0, 179.5), (0.0, -179.5)) == "111194.927"
  expect meters((89.5, 0.0), (89.5, 180.0)) == "111194.927"
}

test "a short step east is half as long at 60 degrees as at the equator" {
  expect meters((0.0, 0.0), (0.0, 0.000002)) == "0.222"
  expect meters((-60.0, 0.0), (-60.0, 0.000002)) == "0.111"
}

test "opposite points are half the way round" {
  latitude = F64(each(0..=90))
  expect meters((latitude, 0.0), (-latitude, 180.0)).starts_with("20015086.")
}
