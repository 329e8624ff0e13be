// What --shortest does to the stretches. What it does about GPS jumps is in jumps.tests.
import server/scenarios { CommandResult, run_command, write_file }
import /src/laps { Lap }
import /src/main { mixed_laps, with_tool, write_session }
import /src/watch { activity, tcx, trackpoints }
import /src/workouts { steady }

const four_second_dash: List<Lap> = [steady(60, 290), steady(4, 560), steady(60, 300)]

test "--shortest 1 is the default" (seed: u64) with scenarios {
  with_tool(() => {
    laps = [steady(1, 900)] + mixed_laps(seed)[..2] + [steady(2, 0)]
    write_session(laps, "30s at 4:40")
    expect run_command("session.csv plan.txt --shortest 1") == run_command("session.csv plan.txt")
  })
}

test "a stretch of exactly --shortest is fine" with scenarios {
  stdout = """
    Run: 376 m in 2:04, with 0 pauses

    Division       Stretches  Unsteadiness  Penalties    Score
    old (halving)          1       27.4838     0.0000  27.4838
    new (optimal)          3        0.0000    20.0000  20.0000
    Lower is better, and each extra stretch costs 10. The new division scores better by 7.4838.
    Only the new division splits at 1:00, 1:04.

    From    To  Time  Distance     Pace
    0:00  1:00  1:00     174 m  5:45/km
    1:00  1:04  0:04      22 m  2:59/km
    1:04  2:04  1:00     180 m  5:33/km

    """

  with_tool(() => {
    write_session(four_second_dash, reading_gap: 5)
    expect run_command("session.csv --shortest 4") == CommandResult { stdout }
  })
}

test "a short stretch may grow" with scenarios {
  stdout = """
    Run: 376 m in 2:04, with 0 pauses

    Division       Stretches  Unsteadiness  Penalties    Score
    old (halving)          1       27.4838     0.0000  27.4838
    new (optimal)          3        5.4080    20.0000  25.4080
    Lower is better, and each extra stretch costs 10. The new division scores better by 2.0758.
    Only the new division splits at 1:00, 1:05.

    From    To  Time  Distance     Pace
    0:00  1:00  1:00     174 m  5:45/km
    1:00  1:05  0:05      25 m  3:17/km
    1:05  2:04  0:59     177 m  5:33/km

    """

  with_tool(() => {
    write_session(four_second_dash, reading_gap: 5)
    expect run_command("session.csv --shortest 5") == CommandResult { stdout }
  })
}

test "a short stretch vanishes if it isn't worth growing" with scenarios {
  stdout = """
    Run: 376 m in 2:04, with 0 pauses

    Division       Stretches  Unsteadiness  Penalties    Score
    old (halving)          1       27.4838     0.0000  27.4838
    new (optimal)          1       27.4838     0.0000  27.4838
    Lower is better, and each extra stretch costs 10. The divisions are the same.

    From    To  Time  Distance     Pace
    0:00  2:04  2:04     376 m  5:29/km

    """

  with_tool(() => {
    write_session(four_second_dash, reading_gap: 5)
    expect run_command("session.csv --shortest 10") == CommandResult { stdout }
  })
}

test "a standing start keeps its row if hiding it would score worse" with scenarios {
  stdout = """
    Run: 183 m in 1:03, with 0 pauses

    Division       Stretches  Unsteadiness  Penalties    Score
    old (halving)          2        0.0000    10.0000  10.0000
    new (optimal)          2        0.0000    10.0000  10.0000
    Lower is better, and each extra stretch costs 10. The divisions are the same.

    From    To  Time  Distance      Pace
    0:00  0:03  0:03       3 m  16:40/km
    0:03  1:03  1:00     180 m   5:33/km

    """

  laps = [steady(3, 100), steady(60, 300)]
  with_tool(() => {
    write_session(laps, reading_gap: 5)
    expect run_command("session.csv --shortest 10") == CommandResult { stdout }
  })
}

test "--shortest moves the boundaries, and the repeats go by the new ones" with scenarios {
  stdout = """
    Run: 722 m in 3:49, with 0 pauses

    Division       Stretches  Unsteadiness  Penalties    Score
    old (halving)          6        6.6938    50.0000  56.6938
    new (optimal)          5       14.3868    40.0000  54.3868
    Lower is better, and each extra stretch costs 10. The new division scores better by 2.307.
    Only the old division splits at 0:03, 1:17, 1:49.
    Only the new division splits at 1:15, 1:47.

    From    To  Time  Distance     Pace  Workout
    0:00  0:43  0:43     119 m  6:01/km  warm-up
    0:43  1:15  0:32     136 m  3:55/km  repeat 1
    1:15  1:47  0:32      72 m  7:22/km  recovery 1
    1:47  2:19  0:32     142 m  3:45/km  repeat 2
    2:19  3:49  1:30     252 m  5:57/km  cool-down

    Repeat       Planned  Time  Distance     Pace  Off by  Recovery  Taken
         1  0:30 at 3:45  0:32     136 m  3:55/km   +10 s      0:30  0:32, 72 m
         2  0:30 at 3:45  0:32     142 m  3:45/km     0 s      0:30  -
    Ran 2 of 2 repeats.

    """

  laps = [
    steady(3, 100),
    steady(40, 290),
    steady(2, 360),
    steady(30, 430),
    steady(2, 320),
    steady(30, 220),
    steady(2, 360),
    steady(30, 450),
    steady(90, 280),
  ]
  with_tool(() => {
    write_session(laps, "2 x 30s at 3:45 recovery 30s", reading_gap: 5)
    expect run_command("session.csv plan.txt --shortest 10") == CommandResult { stdout }
  })
}

test "--shortest applies at a lowered penalty too" with scenarios {
  stdout = """
    Run: 1,541 m in 8:43, with 0 pauses

    Division       Stretches  Unsteadiness  Penalties    Score
    old (halving)          3       37.3878    10.0000  47.3878
    new (optimal)          7       12.7326    30.0000  42.7326
    Lower is better, and each extra stretch costs 5. The new division scores better by 4.6552.
    Only the new division splits at 2:43, 3:43, 4:43, 5:43.

    From    To  Time  Distance     Pace  Workout
    0:00  1:43  1:43     285 m  6:01/km  warm-up
    1:43  2:43  1:00     200 m  5:00/km  repeat 1
    2:43  3:43  1:00     166 m  6:02/km  recovery 1
    3:43  4:43  1:00     201 m  4:59/km  repeat 2
    4:43  5:43  1:00     165 m  6:04/km  recovery 2
    5:43  6:43  1:00     200 m  4:59/km  repeat 3
    6:43  8:43  2:00     324 m  6:10/km  cool-down

    Repeat       Planned  Time  Distance     Pace  Off by  Recovery  Taken
         1  1:00 at 5:00  1:00     200 m  5:00/km     0 s      1:00  1:00, 166 m
         2  1:00 at 5:00  1:00     201 m  4:59/km    -1 s      1:00  1:00, 165 m
         3  1:00 at 5:00  1:00     200 m  4:59/km    -1 s      1:00  -
    Ran 3 of 3 repeats.
    The penalty was lowered to 5, because 10 finds 0 of the repeats.

    """

  laps = [
    steady(50, 270),
    steady(3, 480),
    steady(50, 272),
    steady(60, 333),
    steady(60, 276),
    steady(60, 335),
    steady(60, 275),
    steady(60, 334),
    steady(120, 270),
  ]
  with_tool(() => {
    write_session(laps, "3 x 1min at 5:00 recovery 1min", reading_gap: 5)
    expect run_command("session.csv plan.txt --shortest 10") == CommandResult { stdout }
  })
}

test "--shortest works on an export with a typed penalty, and a short stop stays" with scenarios {
  stdout = """
    Run: 311 m in 1:43, with 1 pause

    Division       Stretches  Unsteadiness  Penalties   Score
    old (halving)          3        6.8393     3.0000  9.8393
    new (optimal)          3        6.8393     3.0000  9.8393
    Lower is better, and each extra stretch costs 3. The divisions are the same.

    From    To  Time  Distance     Pace
    0:00  1:00  1:00     173 m  5:46/km
    1:00  1:03  0:03       0 m   paused
    1:03  1:23  0:20      88 m  3:47/km
    1:23  1:43  0:20      50 m  6:40/km

    """

  before = trackpoints(0, "0 14 28 42 56 70 84")
    + trackpoints(32, "93.4 107.65 121.9 136.15 150.4 164.65")
    + trackpoints(60, "173.2")

  after = trackpoints(63, "173.2 195.2 217.2 239.2 261.2 273.7 286.2 298.7 311.2")
  document = tcx(activity([watch.lap([before, after])]))
  with_tool(() => {
    write_file("run.tcx", document)
    expect run_command("run.tcx --shortest 15 --penalty 3") == CommandResult { stdout }
  })
}
