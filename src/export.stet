// Finds the points in a TCX or GPX export. Elements are known by their names without any prefix.
import scan
import time
import ./run { parse_distance }
import ./sphere { Position }
import ./track { Fix, Point, Problem }
import ./xml_reader { Reader }

pub table Format | ending: Str | root: Str {
  tcx            | ".tcx"      | "TrainingCenterDatabase"
  gpx            | ".gpx"      | "gpx"
}

pub fn format_of(file_name: Str) -> Format? {
  Format.all.first_where(format => file_name.lower_ascii().ends_with(format.ending))
}

pub type BadExport = not_utf8 | broken(scan.ParseError) | wrong_root(Format) | several_activities

BadExport is Shown {
  fn text(self) -> Text {
    match self {
      :not_utf8 => "the XML is broken: it isn't UTF-8"
      :broken(error) => "the XML is broken: {error}"
      :wrong_root(format) => "the XML's root has to be {format.root}"
      :several_activities => "it has more than one activity"
    }
  }
}

// An empty value is none, as a missing one is.
fn value_of<T>(text: Str, problem: Problem, parse: fn(Str) -> T?) -> T? {
  if text.trim().is_empty() { return none }
  some(parse(text.trim()) else fail problem)
}

// A timestamp with no zone is in UTC.
fn parse_second(text: Str) -> Int? {
  moment = try (time.parse(text) else time.parse("{text}Z"))
  moment.seconds()
}

fn parse_degrees(text: Str, limit: F64) -> F64? {
  degrees = try text.to_float()
  if degrees.abs() <= limit { degrees } else { none }
}

// Reads to the end of the element that has just opened. Returns the text of its first child with
// each of the names, or "" if it has none. Deeper elements don't count.
fn child_texts(edit reader: Reader, names: [Str]) -> List<Text> {
  depth = reader.depth()
  var texts: List<Text?> = List.filled(names.size, none)
  while reader.next_inside(depth) {
    if names.find(reader.name()) is some(at) and texts[at] is none {
      texts[at] = reader.inner_text()
    } else {
      reader.skip_element()
    }
  }

  texts.map(text => text else "")
}

fn tcx_point(time_text: Str, distance_text: Str, marks: Size) -> Point {
  values = (
    value_of(time_text, :bad_time, parse_second),
    value_of(distance_text, :bad_distance, parse_distance),
  ) catch problem {
    return :unreadable(problem)
  }

  (some(second), some(distance)) = values else return :incomplete
  :whole(Fix { second, place: :distance(distance), marks })
}

fn activity_points(edit reader: Reader) -> List<Point> {
  depth = reader.depth()
  var points = List<Point>(), marks: Size = 0, lap_has_track = false
  while reader.next_inside(depth) {
    match reader.name() {
      "Lap" => lap_has_track = false
      "Track" => {
        if lap_has_track { marks += 1 }
        lap_has_track = true
      }
      "Trackpoint" => {
        texts = child_texts(edit reader, ["Time", "DistanceMeters"])
        points.push(tcx_point(texts[0], texts[1], marks))
      }
      else => reader.skip_element()
    }
  }

  points
}

fn tcx_points(edit reader: Reader) -> List<Point> {
  var activities = List<List<Point>>()
  while reader.next_inside(1) {
    match reader.name() {
      "Activities" | "MultiSportSession" | "FirstSport" | "NextSport" => {}
      "Activity" => activities.push(activity_points(edit reader))
      else => reader.skip_element()
    }
  }

  if activities.size > 1 { fail BadExport.several_activities }
  activities.pop() else []
}

fn gpx_point(time_text: Str, lat: Str, lon: Str, marks: Size) -> Point {
  values = (
    value_of(time_text, :bad_time, parse_second),
    value_of(lat, :bad_latitude, text => parse_degrees(text, 90.0)),
    value_of(lon, :bad_longitude, text => parse_degrees(text, 180.0)),
  ) catch problem {
    return :unreadable(problem)
  }

  (some(second), some(latitude), some(longitude)) = values else return :incomplete
  :whole(Fix { second, place: :position(Position { latitude, longitude }), marks })
}

fn gpx_points(edit reader: Reader) -> List<Point> {
  var points = List<Point>(), marks: Size = 0
  while reader.next_inside(1) {
    match reader.name() {
      "trk" => {}
      "trkseg" => marks += 1
      "trkpt" => {
        lat = reader.attribute("lat") else ""
        lon = reader.attribute("lon") else ""
        points.push(gpx_point(child_texts(edit reader, ["time"])[0], lat, lon, marks))
      }
      else => reader.skip_element()
    }
  }

  points
}

fn document_points(text: Str, format: Format) -> List<Point> {
  var reader = Reader(text)
  if reader.name() != format.root { fail BadExport.wrong_root(format) }

  match format {
    :tcx => tcx_points(edit reader)
    :gpx => gpx_points(edit reader)
  }
}

// Returns every point, in the file's order.
pub fn points(contents: [u8], format: Format) -> List<Point> {
  text = contents.utf8() else fail BadExport.not_utf8
  document_points(text, format) catch scan.ParseError(error) { fail BadExport.broken(error) }
}
