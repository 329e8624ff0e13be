// Writes exports for the other tests.
import time

// This is 2027-01-07T18:30:00Z, which the seconds below count from.
pub const start = 1_799_346_600

pub fn stamp(second: Int) -> Text { time.format(Moment.from_seconds(start + second)) }

pub fn element(name: Str, children: [Text]) -> Text { "<{name}>{children.join("\n")}</{name}>" }

pub fn trackpoint(when: Str, meters: Str) -> Text {
  "<Trackpoint><Time>{when}</Time><DistanceMeters>{meters}</DistanceMeters></Trackpoint>"
}

// Each track is a list of points. The lap's totals are wrong, since nothing should read them.
pub fn lap(tracks: [List<Text>]) -> Text {
  totals = "<TotalTimeSeconds>135</TotalTimeSeconds><DistanceMeters>466.0</DistanceMeters>"
  "<Lap>{totals}{tracks.map(points => element("Track", points)).join("\n")}</Lap>"
}

pub fn activity(laps: [Text]) -> Text {
  "<Activity Sport='Running'><Id>{stamp(0)}</Id>{laps.join("\n")}</Activity>"
}

const declaration = `<?xml version="1.0" encoding="UTF-8"?>`

pub fn tcx(activities: Str) -> Text {
  """
    {declaration}
    <TrainingCenterDatabase xmlns="urn:example:tcx" xmlns:x="urn:example:more">
    <Activities>{activities}</Activities></TrainingCenterDatabase>
    """
}

// A point every five seconds, at each of the distances in meters.
pub fn trackpoints(first_second: Int, distances: Str) -> List<Text> {
  meters = distances.words().list()
  List.filled_by(meters.size, at => trackpoint(stamp(first_second + at * 5), meters[at]))
}

pub fn trkpt(when: Str, lat: Str, lon: Str) -> Text {
  extensions = "<extensions><x:time>soon</x:time></extensions>"
  "<trkpt lat='{lat}' lon='{lon}'><ele>20</ele>{extensions}<time>{when}</time></trkpt>"
}

// Each segment is a list of points.
pub fn trk(segments: [List<Text>]) -> Text {
  name = "<name><![CDATA[Track & <hills>]]></name>"
  "<trk>{name}{segments.map(points => element("trkseg", points)).join("\n")}</trk>"
}

pub fn gpx(tracks: Str) -> Text {
  """
    {declaration}
    <gpx version="1.1" creator="phone" xmlns="urn:example:gpx" xmlns:x="urn:example:more">
    <metadata><time>2027-01-07T21:00:00Z</time></metadata>
    <wpt lat="10" lon="10"><time>2027-01-07T18:29:00Z</time></wpt>
    <!-- <trkpt lat="0" lon="0"/> -->
    {tracks}</gpx>
    """
}
