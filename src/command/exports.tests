// Runs that are read from TCX and GPX exports.
import server/scenarios { CommandResult, run_command, write_file }
import /src/main { refusal, with_tool }
import /src/watch { activity, gpx, stamp, tcx, trackpoint, trackpoints, trk, trkpt }

// A point every five seconds, at each of the longitudes. The times have no zone.
fn on_equator(first_second: Int, longitudes: Str) -> List<Text> {
  lons = longitudes.words().list()
  List.filled_by(
    lons.size,
    at => trkpt(stamp(first_second + at * 5).trim_suffix("Z"), "0", lons[at]),
  )
}

test "a TCX export is read as it is, and a new lap is no boundary" with scenarios {
  first = trackpoints(0, """
    0 14 28 42 56 70 84 98 112 134 156 178 200 222 244 266 288 310
    321 332 343 354 365 376 398.5 421 443.5 466
    """)

  second =
    trackpoints(140, "488.5 511 533.5 556 578.5 591.5 604.5 617.5 630.5 643.5 656.5 669.5 682.5")
  stdout = """
    Run: 683 m in 3:20, with 0 pauses

    Division       Stretches  Unsteadiness  Penalties    Score
    old (halving)          5        0.0000    40.0000  40.0000
    new (optimal)          5        0.0000    40.0000  40.0000
    Lower is better, and each extra stretch costs 10. The divisions are the same.

    From    To  Time  Distance     Pace  Workout
    0:00  0:40  0:40     112 m  5:57/km  warm-up
    0:40  1:25  0:45     198 m  3:47/km  repeat 1
    1:25  1:55  0:30      66 m  7:35/km  recovery 1
    1:55  2:40  0:45     203 m  3:42/km  repeat 2
    2:40  3:20  0:40     104 m  6:25/km  cool-down

    Repeat        Planned  Time  Distance     Pace  Off by  Recovery  Taken
         1  200 m at 3:45  0:45     198 m  3:47/km    +2 s      0:30  0:30, 66 m
         2  200 m at 3:45  0:45     203 m  3:42/km    -3 s      0:30  -
    Ran 2 of 2 repeats.

    """

  document = tcx(activity([watch.lap([first]), watch.lap([second])]))
  with_tool(() => {
    write_file("run.tcx", document)
    write_file("plan.txt", "2 x 200m at 3:45 recovery 30s")
    expect run_command("run.tcx plan.txt") == CommandResult { stdout }
  })
}

test "a short stop is a pause in a repeat or a recovery, whatever --pause says" with scenarios {
  tracks = [
    trackpoints(0, "0 14 28 42 56 70 84 106 128 150 172"),
    trackpoints(57, "174 196 218 240 262 284"),
    trackpoints(90, "287 309 331 353 375 397 419 441 463 485 498 511 524 537 550 563"),
  ]

  stdout = """
    Run: 563 m in 2:45, with 2 pauses

    Division       Stretches  Unsteadiness  Penalties    Score
    old (halving)          5        0.0000    20.0000  20.0000
    new (optimal)          5        0.0000    20.0000  20.0000
    Lower is better, and each extra stretch costs 10. The divisions are the same.

    From    To  Time  Distance     Pace  Workout
    0:00  0:30  0:30      84 m  5:57/km  warm-up
    0:30  0:50  0:20      88 m  3:47/km  repeat 1
    0:50  0:57  0:07       2 m   paused  repeat 1
    0:57  1:22  0:25     110 m  3:47/km  repeat 1
    1:22  1:30  0:08       3 m   paused  recovery 1
    1:30  2:15  0:45     198 m  3:47/km  repeat 2
    2:15  2:45  0:30      78 m  6:25/km  cool-down

    Repeat        Planned  Time  Distance     Pace  Off by  Recovery  Taken
         1  200 m at 3:45  0:45     198 m  3:47/km    +2 s      0:10  0:08, 3 m
         2  200 m at 3:45  0:45     198 m  3:47/km    +2 s      0:10  -
    Ran 2 of 2 repeats.

    """

  document = tcx(activity([watch.lap(tracks)]))
  with_tool(() => {
    write_file("run.tcx", document)
    write_file("plan.txt", "2 x 200m at 3:45 recovery 10s")
    expect run_command("run.tcx plan.txt --pause 60") == CommandResult { stdout }
  })
}

test "the report says how many points were left out" with scenarios {
  first: List<Text> = [
    "<Trackpoint><Time>{stamp(-4)}</Time></Trackpoint>",
    trackpoint(stamp(0), "0"),
    trackpoint(stamp(5), " 15 "),
    trackpoint("2027-01-07T18:30:05.900Z", "14"),
    trackpoint(stamp(10), "30"),
    trackpoint(stamp(15), ""),
    "<Trackpoint><DistanceMeters>50</DistanceMeters></Trackpoint>",
    trackpoint(stamp(20), "60"),
    trackpoint("2027-01-07T19:30:25+01:00", "75"),
  ]

  stdout = """
    Run: 105 m in 0:35, with 1 pause
    Left out 5 of 12 points.

    Division       Stretches  Unsteadiness  Penalties   Score
    old (halving)          2        0.0000     0.0000  0.0000
    new (optimal)          2        0.0000     0.0000  0.0000
    Lower is better, and each extra stretch costs 10. The divisions are the same.

    From    To  Time  Distance     Pace
    0:00  0:10  0:10      30 m  5:33/km
    0:10  0:20  0:10      30 m   paused
    0:20  0:35  0:15      45 m  5:33/km

    """

  document = tcx(activity([watch.lap([first]), watch.lap([trackpoints(25, "75 90 105")])]))
  with_tool(() => {
    write_file("RUN.TCX", "          {document}")
    expect run_command("RUN.TCX") == CommandResult { stdout }
  })
}

test "the counts of points have commas from 1,000" with scenarios {
  points = trackpoints(0, "0 15") + ["<Trackpoint/>".repeat(1000)]
  with_tool(() => {
    write_file("run.tcx", tcx(activity([watch.lap([points])])))
    write_file("plan.txt", "400m at 3:45")
    expect run_command("run.tcx plan.txt").stdout.lines()[1] == "Left out 1,000 of 1,002 points."
  })
}

test "a GPX export's distances come from its positions" with scenarios {
  positions = """
    51.5000000,-0.0020000 51.5000755,-0.0018382 51.5001511,-0.0016764 51.5002266,-0.0015146
    51.5003022,-0.0013528 51.5003777,-0.0011910 51.5004533,-0.0010292 51.5005288,-0.0008674
    51.5006043,-0.0007056 51.5007231,-0.0004513 51.5008418,-0.0001971 51.5009605,0.0000572
    51.5010792,0.0003115 51.5011979,0.0005657 51.5013166,0.0008200 51.5014353,0.0010742
    51.5015540,0.0013285 51.5016727,0.0015828 51.5017321,0.0017099 51.5017914,0.0018370
    51.5018508,0.0019641 51.5019102,0.0020913 51.5019695,0.0022184 51.5020289,0.0023455
    51.5021503,0.0026056 51.5022717,0.0028656 51.5023931,0.0031257 51.5025145,0.0033857
    51.5026359,0.0036457 51.5027573,0.0039058 51.5028787,0.0041658 51.5030001,0.0044258
    51.5031215,0.0046859 51.5031917,0.0048361 51.5032618,0.0049864 51.5033320,0.0051366
    51.5034021,0.0052869 51.5034723,0.0054371 51.5035424,0.0055874 51.5036126,0.0057376
    51.5036827,0.0058878
    """

  var points = List<Text>()
  for position in positions.words() {
    (lat, some(lon)) = position.cut(',') else panic("each has a comma")
    points.push(trkpt(stamp(points.size * 5), lat, lon))
  }

  stdout = """
    Run: 682 m in 3:20, with 0 pauses

    Division       Stretches  Unsteadiness  Penalties    Score
    old (halving)          5        0.0012    40.0000  40.0012
    new (optimal)          5        0.0012    40.0000  40.0012
    Lower is better, and each extra stretch costs 10. The divisions are the same.

    From    To  Time  Distance     Pace  Workout
    0:00  0:40  0:40     112 m  5:57/km  warm-up
    0:40  1:25  0:45     198 m  3:47/km  repeat 1
    1:25  1:55  0:30      66 m  7:35/km  recovery 1
    1:55  2:40  0:45     203 m  3:42/km  repeat 2
    2:40  3:20  0:40     104 m  6:25/km  cool-down

    Repeat        Planned     Time  Distance     Pace  Off by  Recovery  Taken
         1  200 m at 3:45     0:45     198 m  3:47/km    +2 s      0:30  0:30, 66 m
         2  200 m at 3:45     0:45     203 m  3:42/km    -3 s      0:30  -
         3  200 m at 3:45  skipped
    Ran 2 of 3 repeats. Skipped: 3.

    """

  with_tool(() => {
    write_file("run.gpx", gpx(trk([points])))
    write_file("plan.txt", "3 x 200m at 3:45 recovery 30s")
    expect run_command("run.gpx plan.txt") == CommandResult { stdout }
  })
}

test "in GPX, a stop adds no distance, and an unmarked pause keeps its own" with scenarios {
  before = on_equator(0, "179.9997000 179.9998349 179.9999698 -179.9998953 -179.9997604")
  after = on_equator(21, "-179.9988611 -179.9987262 -179.9985913 -179.9984564 -179.9983215")
    + on_equator(61, "-179.9978718 -179.9977369 -179.9976020 -179.9974671 -179.9973322")

  stdout = """
    Run: 230 m in 1:21, with 2 pauses

    Division       Stretches  Unsteadiness  Penalties   Score
    old (halving)          3        0.0000     0.0000  0.0000
    new (optimal)          3        0.0000     0.0000  0.0000
    Lower is better, and each extra stretch costs 10. The divisions are the same.

    From    To  Time  Distance     Pace
    0:00  0:20  0:20      60 m  5:33/km
    0:20  0:21  0:01       0 m   paused
    0:21  0:41  0:20      60 m  5:33/km
    0:41  1:01  0:20      50 m   paused
    1:01  1:21  0:20      60 m  5:33/km

    """

  with_tool(() => {
    write_file("run.gpx", gpx(trk([[], before, []]) + trk([after, []])))
    expect run_command("run.gpx") == CommandResult { stdout }
  })
}

type Gap = Int where 1 <= it <= 14
type Speed = Int where 0 <= it <= 6
type Entry = reading(Gap, Speed) | same_second(u8) | no_time | no_distance | new_lap
type Entries = List<Entry> where it.size <= 40

test "an export with no marked stop gives the report that a CSV of its readings does" (
  entries: Entries,
) with scenarios {
  var laps: List<List<Text>> = [trackpoints(0, "0 15")], csv = "time,distance\n0,0\n5,15\n"
  var second = 5, meters = 15
  for entry in entries {
    point = match entry {
      :reading(gap, speed) => {
        second += gap
        meters += gap * speed
        csv += "{second},{meters}\n"
        trackpoint(stamp(second), "{meters}")
      }
      :same_second(other) => trackpoint(stamp(second), "{other}")
      :no_time => trackpoint("", "0")
      :no_distance => trackpoint(stamp(0), "")
      :new_lap => {
        laps.push([])
        continue
      }
    }

    laps[laps.size - 1].push(point)
  }

  left_out = entries.count(entry => entry is :same_second(_) | :no_time | :no_distance)
  line = "Left out {left_out} of {laps.sum(points => points.size)} points.\n"
  with_tool(() => {
    write_file("run.csv", csv)
    write_file("run.tcx", tcx(activity(laps.map(points => watch.lap([points])))))
    write_file("plan.txt", "2 x 10s at 3:45 recovery 10s")
    report = run_command("run.csv plan.txt").stdout
    (summary, some(rest)) = report.cut('\n') else panic("no report")
    stdout = if left_out == 0 { report } else { "{summary}\n{line}{rest}" }
    expect run_command("run.tcx plan.txt") == CommandResult { stdout }
  })
}

test "a missing export is refused as a missing CSV is" with scenarios {
  with_tool(() => {
    expect run_command("lost.tcx") == refusal("lost.tcx: no such file or folder")
  })
}

test "a TCX export that can't be read is refused, with its name" with scenarios {
  first: List<Text> = [
    trackpoint(stamp(0), "0"),
    "<Trackpoint><Time>{stamp(3)}</Time></Trackpoint>",
    trackpoint(stamp(5), "15"),
  ]

  (document, message) = each(
    (
      tcx(activity([watch.lap([first]), watch.lap([trackpoints(10, "14 30")])])),
      "point 4: the distance is less than the last reading's, but has to be the total so far",
    ),
    (
      tcx(activity([watch.lap([first])]) + activity([watch.lap([trackpoints(60, "20 35")])])),
      "it has more than one activity",
    ),
    (
      tcx(activity([watch.lap([first[..2]])])),
      "a run needs at least two readings (left out 1 of 2 points)",
    ),
    ("<gpx/>", "the XML's root has to be TrainingCenterDatabase"),
  )

  with_tool(() => {
    write_file("run.tcx", document)
    expect run_command("run.tcx") == refusal("run.tcx: {message}")
  })
}

test "a GPX export that's cut short is refused, though its points would make a run" with scenarios {
  whole = gpx(trk([on_equator(0, "179.9997000 179.9998349 179.9999698 -179.9998953 -179.9997604")]))
  cut_short = whole.trim_suffix("</trkseg></trk></gpx>") + "\n"
  message = "run.gpx: the XML is broken: it's cut short, on line 11, column 1"
  with_tool(() => {
    write_file("run.gpx", cut_short)
    expect run_command("run.gpx") == refusal(message)
  })
}
