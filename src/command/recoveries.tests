// What counts as a recovery, and when one has a say in what's credited.
import server/scenarios { CommandResult, run_command }
import /src/laps { Lap }
import /src/main { with_tool, write_session }
import /src/workouts { paused, ran, steady }

test "a brisk recovery or a pause is enough between two repeats" with scenarios {
  stdout = """
    Run: 5,120 m in 24:10, with 1 pause

    Division       Stretches  Unsteadiness  Penalties    Score
    old (halving)          4       37.0593    20.0000  57.0593
    new (optimal)          6        0.0221    40.0000  40.0221
    Lower is better, and each extra stretch costs 10. The new division scores better by 17.0372.
    Only the new division splits at 7:20, 11:50.

     From     To  Time  Distance     Pace  Workout
     0:00   3:20  3:20     560 m  5:57/km  warm-up
     3:20   7:20  4:00   1,000 m  4:00/km  repeat 1
     7:20  11:50  4:30   1,000 m  4:30/km  recovery 1
    11:50  15:50  4:00   1,000 m  4:00/km  repeat 2
    15:50  16:50  1:00       0 m   paused  recovery 2
    16:50  20:50  4:00   1,000 m  4:00/km  repeat 3
    20:50  24:10  3:20     560 m  5:57/km  cool-down

    Repeat          Planned  Time  Distance     Pace  Off by  Recovery  Taken
         1  1,000 m at 4:00  4:00   1,000 m  4:00/km     0 s   1,000 m  4:30, 1,000 m
         2  1,000 m at 4:00  4:00   1,000 m  4:00/km     0 s   1,000 m  1:00, 0 m
         3  1,000 m at 4:00  4:00   1,000 m  4:00/km     0 s   1,000 m  -
    Ran 3 of 3 repeats.

    """

  (easy, effort) = (ran(200, 560), ran(240, 1000))
  laps = [easy, effort, ran(270, 1000), effort, paused(60), effort, easy]
  with_tool(() => {
    write_session(laps, "3 x 1km at 4:00 recovery 1km", reading_gap: 9)
    expect run_command("session.csv plan.txt") == CommandResult { stdout }
  })
}

test "brisk recoveries aren't credited in place of the efforts" with scenarios {
  stdout = """
    Run: 12,400 m in 55:20, with 0 pauses

    Division       Stretches  Unsteadiness  Penalties     Score
    old (halving)         11       35.6764   100.0000  135.6764
    new (optimal)         13        0.0637   120.0000  120.0637
    Lower is better, and each extra stretch costs 10. The new division scores better by 15.6127.
    Only the new division splits at 43:30, 47:30.

     From     To  Time  Distance     Pace  Workout
     0:00   5:00  5:00     840 m  5:57/km  warm-up
     5:00   9:30  4:30   1,000 m  4:30/km  warm-up
     9:30  13:30  4:00   1,000 m  4:00/km  repeat 1
    13:30  18:00  4:30   1,000 m  4:30/km  recovery 1
    18:00  22:00  4:00   1,000 m  4:00/km  repeat 2
    22:00  26:30  4:30   1,000 m  4:30/km  recovery 2
    26:30  30:30  4:00   1,000 m  4:00/km  repeat 3
    30:30  35:00  4:30   1,000 m  4:30/km  recovery 3
    35:00  39:00  4:00   1,000 m  4:00/km  repeat 4
    39:00  43:30  4:30   1,000 m  4:30/km  recovery 4
    43:30  47:30  4:00   1,000 m  4:00/km  repeat 5
    47:30  52:00  4:30   1,000 m  4:30/km  recovery 5
    52:00  55:20  3:20     560 m  5:57/km  cool-down

    Repeat          Planned     Time  Distance     Pace  Off by  Recovery  Taken
         1  1,000 m at 4:00     4:00   1,000 m  4:00/km     0 s   1,000 m  4:30, 1,000 m
         2  1,000 m at 4:00     4:00   1,000 m  4:00/km     0 s   1,000 m  4:30, 1,000 m
         3  1,000 m at 4:00     4:00   1,000 m  4:00/km     0 s   1,000 m  4:30, 1,000 m
         4  1,000 m at 4:00     4:00   1,000 m  4:00/km     0 s   1,000 m  4:30, 1,000 m
         5  1,000 m at 4:00     4:00   1,000 m  4:00/km     0 s   1,000 m  4:30, 1,000 m
         6  1,000 m at 4:00  skipped
    Ran 5 of 6 repeats. Skipped: 6.

    """

  var laps: List<Lap> = [ran(300, 840), ran(270, 1000)]
  for _ in 0..5 { laps += [ran(240, 1000), ran(270, 1000)] }
  with_tool(() => {
    write_session(laps + [ran(200, 560)], "6 x 1km at 4:00 recovery 1km", reading_gap: 9)
    expect run_command("session.csv plan.txt") == CommandResult { stdout }
  })
}

test "a brisk recovery isn't joined to a repeat if that would cost the next one its credit"
    with scenarios {
  with_tool(() => {
    laps = [steady(300, 300), steady(70, 460), steady(22, 390), steady(70, 460), steady(300, 300)]
    write_session(laps, "2 x 400m at 3:45 recovery 20s")
    expect run_command("session.csv plan.txt").stdout.ends_with("""
      From     To  Time  Distance     Pace  Workout
      0:00   5:00  5:00     900 m  5:33/km  warm-up
      5:00   6:10  1:10     322 m  3:37/km  repeat 1
      6:10   6:32  0:22      86 m  4:16/km  recovery 1
      6:32   7:42  1:10     322 m  3:37/km  repeat 2
      7:42  12:42  5:00     900 m  5:33/km  cool-down

      Repeat        Planned  Time  Distance     Pace  Off by  Recovery  Taken
           1  400 m at 3:45  1:10     322 m  3:37/km    -8 s      0:20  0:22, 86 m
           2  400 m at 3:45  1:10     322 m  3:37/km    -8 s      0:20  -
      Ran 2 of 2 repeats.
      The penalty was lowered to 2, because 10 finds 0 of the repeats.

      """)
  })
}

test "a sprint past the line doesn't hide the recovery" with scenarios {
  stdout = """
    Run: 1,831 m in 9:40, with 0 pauses

    Division       Stretches  Unsteadiness  Penalties    Score
    old (halving)          6        0.0044    50.0000  50.0044
    new (optimal)          6        0.0044    50.0000  50.0044
    Lower is better, and each extra stretch costs 10. The divisions are the same.

    From    To  Time  Distance     Pace  Workout
    0:00  2:00  2:00     300 m  6:40/km  warm-up
    2:00  3:30  1:30     400 m  3:45/km  repeat 1
    3:30  3:40  0:10      65 m  2:34/km  extra effort
    3:40  5:10  1:30     216 m  6:57/km  recovery 1
    5:10  6:40  1:30     400 m  3:45/km  repeat 2
    6:40  9:40  3:00     450 m  6:40/km  cool-down

    Repeat        Planned  Time  Distance     Pace  Off by  Recovery  Taken
         1  400 m at 3:45  1:30     400 m  3:45/km     0 s      1:30  1:30, 216 m
         2  400 m at 3:45  1:30     400 m  3:45/km     0 s      1:30  -
    Ran 2 of 2 repeats.

    """

  laps = [ran(120, 300), ran(90, 400), ran(10, 65), ran(90, 216), ran(90, 400), ran(180, 450)]
  with_tool(() => {
    write_session(laps, "2 x 400m at 3:45 recovery 90s", reading_gap: 5)
    expect run_command("session.csv plan.txt") == CommandResult { stdout }
  })
}

test "a sprint past the line doesn't hide the last recovery either" with scenarios {
  stdout = """
    Run: 1,386 m in 8:10, with 0 pauses

    Division       Stretches  Unsteadiness  Penalties    Score
    old (halving)          5        0.0022    40.0000  40.0022
    new (optimal)          5        0.0022    40.0000  40.0022
    Lower is better, and each extra stretch costs 10. The divisions are the same.

    From    To  Time  Distance      Pace  Workout
    0:00  2:00  2:00     300 m   6:40/km  warm-up
    2:00  3:30  1:30     400 m   3:45/km  repeat 1
    3:30  3:40  0:10      65 m   2:34/km  extra effort
    3:40  5:10  1:30     135 m  11:07/km  recovery 1
    5:10  8:10  3:00     486 m   6:10/km  cool-down

    Repeat        Planned  Time  Distance     Pace  Off by  Recovery  Taken
         1  400 m at 3:45  1:30     400 m  3:45/km     0 s      1:30  1:30, 135 m
    Ran 1 of 1 repeat.

    """

  laps = [ran(120, 300), ran(90, 400), ran(10, 65), ran(90, 135), ran(180, 486)]
  with_tool(() => {
    write_session(laps, "400m at 3:45 recovery 90s", reading_gap: 5)
    expect run_command("session.csv plan.txt") == CommandResult { stdout }
  })
}

test "a slightly long recovery doesn't get the warm-up credited" with scenarios {
  stdout = """
    Run: 6,930 m in 39:30, with 0 pauses

    Division       Stretches  Unsteadiness  Penalties    Score
    old (halving)          6        0.0000    50.0000  50.0000
    new (optimal)          6        0.0000    50.0000  50.0000
    Lower is better, and each extra stretch costs 10. The divisions are the same.

     From     To   Time  Distance     Pace  Workout
     0:00  10:00  10:00   1,800 m  5:33/km  warm-up
    10:00  12:00   2:00       0 m        -  warm-up
    12:00  22:00  10:00   2,040 m  4:54/km  repeat 1
    22:00  24:30   2:30     300 m  8:20/km  recovery 1
    24:30  34:30  10:00   2,040 m  4:54/km  repeat 2
    34:30  39:30   5:00     750 m  6:40/km  cool-down

    Repeat        Planned   Time  Distance     Pace  Off by  Recovery  Taken
         1  10:00 at 4:54  10:00   2,040 m  4:54/km     0 s      2:00  2:30, 300 m
         2  10:00 at 4:54  10:00   2,040 m  4:54/km     0 s      2:00  -
    Ran 2 of 2 repeats.

    """

  laps = [ran(600, 1800), ran(120, 0), ran(600, 2040), ran(150, 300), ran(600, 2040), ran(300, 750)]
  with_tool(() => {
    write_session(laps, "2 x 10min at 4:54 recovery 2min", reading_gap: 5)
    expect run_command("session.csv plan.txt") == CommandResult { stdout }
  })
}

test "an overlong recovery counts even when nothing is skipped" with scenarios {
  stdout = """
    Run: 4,560 m in 26:34, with 0 pauses

    Division       Stretches  Unsteadiness  Penalties    Score
    old (halving)          7        0.0000    60.0000  60.0000
    new (optimal)          7        0.0000    60.0000  60.0000
    Lower is better, and each extra stretch costs 10. The divisions are the same.

     From     To   Time  Distance     Pace  Workout
     0:00   5:00   5:00     840 m  5:57/km  warm-up
     5:00   6:40   1:40     400 m  4:10/km  extra effort
     6:40  16:40  10:00   1,500 m  6:40/km  easy
    16:40  18:22   1:42     400 m  4:15/km  repeat 1
    18:22  19:52   1:30     180 m  8:20/km  recovery 1
    19:52  21:34   1:42     400 m  4:15/km  repeat 2
    21:34  26:34   5:00     840 m  5:57/km  cool-down

    Repeat        Planned  Time  Distance     Pace  Off by  Recovery  Taken
         1  400 m at 4:10  1:42     400 m  4:15/km    +5 s      1:30  1:30, 180 m
         2  400 m at 4:10  1:42     400 m  4:15/km    +5 s      1:30  -
    Ran 2 of 2 repeats.

    """

  (easy, exact, near) = (ran(300, 840), ran(100, 400), steady(102, 392))
  laps = [easy, exact, ran(600, 1500), near, ran(90, 180), near, easy]
  with_tool(() => {
    write_session(laps, "2 x 400m at 4:10 recovery 90s", reading_gap: 5)
    expect run_command("session.csv plan.txt") == CommandResult { stdout }
  })
}

test "if every recovery ran long, the one that stands out shows the skip" with scenarios {
  stdout = """
    Run: 4,920 m in 30:20, with 0 pauses

    Division       Stretches  Unsteadiness  Penalties    Score
    old (halving)          9        0.0000    80.0000  80.0000
    new (optimal)          9        0.0000    80.0000  80.0000
    Lower is better, and each extra stretch costs 10. The divisions are the same.

     From     To  Time  Distance     Pace  Workout
     0:00   5:00  5:00     840 m  5:57/km  warm-up
     5:00   6:40  1:40     400 m  4:10/km  repeat 1
     6:40   9:40  3:00     360 m  8:20/km  recovery 1
     9:40  11:20  1:40     400 m  4:10/km  repeat 2
    11:20  19:00  7:40     920 m  8:20/km  recovery 2
    19:00  20:40  1:40     400 m  4:10/km  repeat 4
    20:40  23:40  3:00     360 m  8:20/km  recovery 4
    23:40  25:20  1:40     400 m  4:10/km  repeat 5
    25:20  30:20  5:00     840 m  5:57/km  cool-down

    Repeat        Planned     Time  Distance     Pace  Off by  Recovery  Taken
         1  400 m at 4:10     1:40     400 m  4:10/km     0 s      1:00  3:00, 360 m
         2  400 m at 4:10     1:40     400 m  4:10/km     0 s      1:00  7:40, 920 m
         3  400 m at 4:10  skipped
         4  400 m at 4:10     1:40     400 m  4:10/km     0 s      1:00  3:00, 360 m
         5  400 m at 4:10     1:40     400 m  4:10/km     0 s      1:00  -
    Ran 4 of 5 repeats. Skipped: 3.

    """

  (easy, quarter, jog) = (ran(300, 840), ran(100, 400), ran(180, 360))
  laps = [easy, quarter, jog, quarter, ran(460, 920), quarter, jog, quarter, easy]
  with_tool(() => {
    write_session(laps, "5 x 400m at 4:10 recovery 60s", reading_gap: 5)
    expect run_command("session.csv plan.txt") == CommandResult { stdout }
  })
}

test "the gap around a repeat that she gave up shows which was skipped" with scenarios {
  stdout = """
    Run: 3,580 m in 20:10, with 0 pauses

    Division       Stretches  Unsteadiness  Penalties    Score
    old (halving)          9        0.0000    80.0000  80.0000
    new (optimal)          9        0.0000    80.0000  80.0000
    Lower is better, and each extra stretch costs 10. The divisions are the same.

     From     To  Time  Distance     Pace  Workout
     0:00   5:00  5:00     840 m  5:57/km  warm-up
     5:00   6:40  1:40     400 m  4:10/km  repeat 1
     6:40   8:10  1:30     180 m  8:20/km  recovery 1
     8:10   8:50  0:40     160 m  4:10/km  extra effort
     8:50  10:20  1:30     180 m  8:20/km  easy
    10:20  12:00  1:40     400 m  4:10/km  repeat 3
    12:00  13:30  1:30     180 m  8:20/km  recovery 3
    13:30  15:10  1:40     400 m  4:10/km  repeat 4
    15:10  20:10  5:00     840 m  5:57/km  cool-down

    Repeat        Planned     Time  Distance     Pace  Off by  Recovery  Taken
         1  400 m at 4:10     1:40     400 m  4:10/km     0 s      1:30  1:30, 180 m
         2  400 m at 4:10  skipped
         3  400 m at 4:10     1:40     400 m  4:10/km     0 s      1:30  1:30, 180 m
         4  400 m at 4:10     1:40     400 m  4:10/km     0 s      1:30  -
    Ran 3 of 4 repeats. Skipped: 2.

    """

  (easy, quarter, jog) = (ran(300, 840), ran(100, 400), ran(90, 180))
  laps = [easy, quarter, jog, ran(40, 160), jog, quarter, jog, quarter, easy]
  with_tool(() => {
    write_session(laps, "4 x 400m at 4:10 recovery 90s", reading_gap: 5)
    expect run_command("session.csv plan.txt") == CommandResult { stdout }
  })
}
