// Finds the points in a TCX or GPX export. Elements are known by their names without any prefix.
import time
import xml
import ./run_file { parse_distance }
import ./sphere { Position }
import ./track { Fix, Point, Problem }

pub table Format | ending: Str | root: Str {
  tcx            | ".tcx"      | "TrainingCenterDatabase"
  gpx            | ".gpx"      | "gpx"
}

pub fn format_of(file_name: Str) -> Format? {
  Format.all.first_where(format => file_name.lower_ascii().ends_with(format.ending))
}

pub type BadExport = not_utf8 | broken(xml.ParseError) | wrong_root(Format) | several_activities

BadExport is Shown {
  fn text(self) -> Text {
    match self {
      :not_utf8 => "the XML is broken: it isn't UTF-8"
      :broken(error) => "the XML is broken: {error}"
      :wrong_root(format) => "the XML's root has to be {format.root}"
      :several_activities => "it has more than one activity"
    }
  }
}

// An empty value is none, as a missing one is.
fn value_of<T>(text: Str, problem: Problem, parse: fn(Str) -> T?) -> T? {
  if text.trim().is_empty() { return none }
  some(parse(text.trim()) else fail problem)
}

// A timestamp with no zone is in UTC.
fn parse_second(text: Str) -> Int? {
  moment = try (time.parse(text) else time.parse("{text}Z"))
  moment.seconds()
}

fn parse_degrees(text: Str, limit: F64) -> F64? {
  degrees = try text.to_float()
  if degrees.abs() <= limit { degrees } else { none }
}

// Reads to the end of the element that has just opened. Returns the text of its first child with
// each of the names, or "" if it has none. Deeper elements don't count.
fn child_texts(edit reader: xml.Reader, names: [Str]) -> List<Text> {
  depth = reader.depth()
  var texts: List<Text?> = List.filled(names.size, none)
  while reader.next_child(depth) {
    if names.find(reader.local_name) is some(at) and texts[at] is none {
      texts[at] = reader.inner_text()
    }
  }

  texts.map(text => text else "")
}

// Returns "" if there's no such attribute. One with no prefix goes before any that has one.
fn attribute_text(reader: xml.Reader, name: Str) -> Text {
  if reader.attribute(name) is some(value) { return value }
  reader.attributes().first_where(attribute => attribute.name == name)?.value else ""
}

fn skip_element(edit reader: xml.Reader) {
  depth = reader.depth()
  while reader.next_child(depth) {}
}

fn tcx_point(time_text: Str, distance_text: Str, marks: Size) -> Point {
  values = (
    value_of(time_text, :bad_time, parse_second),
    value_of(distance_text, :bad_distance, parse_distance),
  ) catch problem {
    return :unreadable(problem)
  }

  (some(second), some(distance)) = values else return :incomplete
  :whole(Fix { second, place: :distance(distance), marks })
}

fn activity_points(edit reader: xml.Reader) -> List<Point> {
  depth = reader.depth()
  var points = List<Point>(), marks: Size = 0, lap_has_track = false
  while reader.next() is some(event) and reader.depth() >= depth {
    if event != :open { continue }
    match reader.local_name {
      "Lap" => lap_has_track = false
      "Track" => {
        if lap_has_track { marks += 1 }
        lap_has_track = true
      }
      "Trackpoint" => {
        texts = child_texts(edit reader, ["Time", "DistanceMeters"])
        points.push(tcx_point(texts[0], texts[1], marks))
      }
      else => skip_element(edit reader)
    }
  }

  points
}

fn tcx_points(edit reader: xml.Reader) -> List<Point> {
  var activities = List<List<Point>>()
  while reader.next() is some(event) {
    if event != :open { continue }
    match reader.local_name {
      "Activities" | "MultiSportSession" | "FirstSport" | "NextSport" => {}
      "Activity" => activities.push(activity_points(edit reader))
      else => skip_element(edit reader)
    }
  }

  if activities.size > 1 { fail BadExport.several_activities }
  activities.pop() else []
}

fn gpx_point(time_text: Str, lat: Str, lon: Str, marks: Size) -> Point {
  values = (
    value_of(time_text, :bad_time, parse_second),
    value_of(lat, :bad_latitude, text => parse_degrees(text, 90.0)),
    value_of(lon, :bad_longitude, text => parse_degrees(text, 180.0)),
  ) catch problem {
    return :unreadable(problem)
  }

  (some(second), some(latitude), some(longitude)) = values else return :incomplete
  :whole(Fix { second, place: :position(Position { latitude, longitude }), marks })
}

fn gpx_points(edit reader: xml.Reader) -> List<Point> {
  var points = List<Point>(), marks: Size = 0
  while reader.next() is some(event) {
    if event != :open { continue }
    match reader.local_name {
      "trk" => {}
      "trkseg" => marks += 1
      "trkpt" => {
        (lat, lon) = (attribute_text(reader, "lat"), attribute_text(reader, "lon"))
        points.push(gpx_point(child_texts(edit reader, ["time"])[0], lat, lon, marks))
      }
      else => skip_element(edit reader)
    }
  }

  points
}

fn document_points(text: Str, format: Format) -> List<Point> {
  // Nothing here recurses, so the reader's limits would only refuse files that could be read.
  no_limits = xml.Limits { max_depth: Int.max_value(), max_attributes: Int.max_value() }
  var reader = xml.new_reader(text, no_limits)
  if reader.next() != :open or reader.local_name != format.root {
    fail BadExport.wrong_root(format)
  }

  match format {
    :tcx => tcx_points(edit reader)
    :gpx => gpx_points(edit reader)
  }
}

// Returns every point, in the file's order.
pub fn points(contents: [u8], format: Format) -> List<Point> {
  text = contents.utf8() else fail BadExport.not_utf8
  document_points(text, format) catch xml.ParseError(error) { fail BadExport.broken(error) }
}
