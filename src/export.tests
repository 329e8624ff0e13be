import ./run { Centimeters }
import ./track { Place }
import ./watch { activity, element, gpx, lap, stamp, tcx, trackpoint, trk, trkpt }

fn measured(second: Int, distance: Centimeters, marks: Size = 0) -> Point {
  :whole(Fix { second: watch.start + second, place: :distance(distance), marks })
}

fn in_tcx(point: Str) -> List<Point> { points(tcx(activity([lap([[point]])])), :tcx) }

test "a format is known by how the name ends, capitals or not" {
  expect format_of(each("run.tcx", "RUN.TCX", "run.csv.Tcx", ".tcx")) == :tcx
  expect format_of(each("run.gpx", "run.tcx.GPX")) == :gpx
  expect format_of(each("run.csv", "tcx", "run.tcx.csv", "runs.tcx/monday")) is none
}

test "a time is a timestamp, in UTC if it has no zone" {
  when = each("2027-01-07T18:30:05", "2027-01-07T18:30:05.9", "\n 2027-01-07T19:30:05+01:00\t")
  expect in_tcx(trackpoint(when, " 13.256\r\n")) == [measured(5, 1326)]
}

test "a point with a missing or empty value is incomplete" {
  point = each("<Trackpoint/>", trackpoint(" ", "3"), trackpoint(stamp(0), ""))
  expect in_tcx(point) == [Point.incomplete]
}

test "a value that can't be read is found, even if the other is empty" {
  when = each("soon", "5", "2027-01-07", "2027-01-07T18:30", "2027-02-30T18:30:00")
  expect in_tcx(trackpoint(when, each("3", ""))) == [Point.unreadable(:bad_time)]
}

test "a distance has the same range as in a CSV" {
  expect in_tcx(trackpoint(stamp(0), "1e7")) == [measured(0, 1_000_000_000)]

  meters = each("far", "-1", "10000000.01", "inf", "NaN", "1 2")
  expect in_tcx(trackpoint(each(stamp(0), ""), meters)) == [Point.unreadable(:bad_distance)]
}

test "a point's values are its own first ones, however the XML spells them" {
  expect in_tcx("""
    <x:Trackpoint>
      <Position><LatitudeDegrees>north</LatitudeDegrees></Position>
      <Extensions><Time>soon</Time>{trackpoint(stamp(9), "9")}</Extensions>
      <x:DistanceMeters>1<!-- 9 --><![CDATA[2]]>&#51;</x:DistanceMeters>
      <Time>{stamp(1)}</Time><Time>{stamp(2)}</Time>
    </x:Trackpoint>
    """)
    == [measured(1, 12_300)]
}

test "courses and extensions have no points, marks or activities" {
  other = activity([lap([[trackpoint(stamp(9), "9")], []])])
  extensions = element("Extensions", [other, "<Track/>", trackpoint(stamp(9), "9")])
  own = element("Lap", [extensions, element("Track", [extensions, trackpoint(stamp(0), "1")])])
  document = element("TrainingCenterDatabase", [
    element("Activities", [activity([own, extensions]), extensions]),
    "<Courses><Course><Track>{trackpoint(stamp(9), "9")}</Track></Course></Courses>",
    extensions,
  ])

  expect points(document, :tcx) == [measured(0, 100)]
}

test "a further track in a lap is a mark, even if it's empty, and a new lap isn't" {
  point = trackpoint(stamp(0), "0")
  document = tcx(activity([lap([[point], [point]]), lap([[point], []]), lap([]), lap([[point]])]))
  expect points(document, :tcx) == [0, 1, 1, 2].map(marks => measured(0, 0, marks))
}

test "several activities are refused, even as the sports of one session" {
  one = activity([])
  session = "<MultiSportSession><FirstSport>{one}</FirstSport>"
    + "<NextSport>{one}</NextSport></MultiSportSession>"
  expect points(tcx(each(one + one, session)), :tcx) fails BadExport.several_activities
}

test "a byte order mark or white space may come first" {
  document = tcx(activity([lap([[trackpoint(stamp(0), "1")]])]))
  expect points(each("\u{feff}", " \r\n\t", "\u{feff}\n ") + document, :tcx) == [measured(0, 100)]
}

test "an export that's cut short anywhere is refused as XML, even inside a character" {
  document = tcx(activity([lap([[trackpoint("soon", "1")]]), "<Notes>côte</Notes>"]) + activity([]))
  expect points(document.bytes[..each(0..document.size)], :tcx) fails e and "{e}".contains("XML")
}

test "XML that's broken is refused, even where it would be ignored" {
  document = each(tcx("<Notes>a & b</Notes>"), tcx("<a></b>"), tcx("") + "<more/>")
  expect points(document, :tcx) fails BadExport.broken(_)
}

test "a prefix doesn't matter, even if it isn't declared" {
  expect in_tcx("<y:Trackpoint/>") == [Point.incomplete]
}

test "the root has to be the format's own" {
  expect points("<gpx/>", :tcx) fails BadExport.wrong_root(:tcx)
  expect points(tcx(""), :gpx) fails BadExport.wrong_root(:gpx)
  expect points("<t:TrainingCenterDatabase xmlns:t='urn:other'/>", :tcx).is_empty()
}

fn located(second: Int, latitude: F64, longitude: F64, marks: Size = 1) -> Point {
  place = Place.position(Position { latitude, longitude })
  :whole(Fix { second: watch.start + second, place, marks })
}

fn in_gpx(point: Str) -> List<Point> { points(gpx(trk([[point]])), :gpx) }

test "a position is accepted up to its limits" {
  expect in_gpx(trkpt(stamp(0), " 90 ", "-180")) == [located(0, 90.0, -180.0)]
  expect in_gpx(trkpt(stamp(0), "-90.0", "+180")) == [located(0, -90.0, 180.0)]
}

test "a position that's out of range or can't be read is found, even if another value is empty" {
  (lat, lon) = each(("90.0001", "180.0001"), ("-90.0001", "-180.0001"), ("NaN", "1,5"))
  when = each(stamp(0), "")
  expect in_gpx(trkpt(when, lat, each("0", ""))) == [Point.unreadable(:bad_latitude)]
  expect in_gpx(trkpt(when, each("0", ""), lon)) == [Point.unreadable(:bad_longitude)]
  expect in_gpx(trkpt("soon", "", "")) == [Point.unreadable(:bad_time)]
}

test "a GPX point needs its own time, lat and lon" {
  point = each(
    "<trkpt lat='1' lon='2'><extensions><time>{stamp(0)}</time></extensions></trkpt>",
    "<trkpt lat='1'><time>{stamp(0)}</time></trkpt>",
    trkpt(stamp(0), " ", "2"),
  )

  expect in_gpx(point) == [Point.incomplete]
}

test "an attribute may have a prefix, but one without goes first" {
  point = "<x:trkpt x:lat='9' lat='1' x:lon='2'><x:time>{stamp(0)}</x:time></x:trkpt>"
  expect in_gpx(point) == [located(0, 1.0, 2.0)]
}

test "waypoints, routes and extensions have no points or marks" {
  extensions = element("extensions", [trk([[trkpt("soon", "9", "9")]])])
  others = "<wpt lat='99' lon='9'><time>soon</time></wpt><rte><rtept lat='9' lon='9'/></rte>"
  document = gpx(others + extensions + trk([[extensions, trkpt(stamp(0), "1", "2")]]))
  expect points(document, :gpx) == [located(0, 1.0, 2.0)]
}

test "each new segment is a mark, even if it's empty or in a new track" {
  point = trkpt(stamp(0), "1", "2")
  document = gpx(trk([[point, point], [point], []]) + trk([[point]]))
  expect points(document, :gpx) == [1, 1, 2, 4].map(marks => located(0, 1.0, 2.0, marks))
}
