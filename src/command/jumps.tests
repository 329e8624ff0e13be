// Jumps in the GPS position, first by themselves and then with --shortest.
import server/scenarios { CommandResult, run_command }
import /src/laps { Lap }
import /src/main { with_tool, write_session }
import /src/workouts { on_and_off, ran, steady }

// Returns the row of a 400 m repeat that's run between two jogs.
fn row_for(work: [Lap]) -> Text {
  laps = [steady(30, 250)] + work + [steady(30, 250)]
  write_session(laps, "400m at 3:45")
  report = run_command("session.csv plan.txt").stdout
  report.lines().first_where(line => line.contains("400 m at 3:45")) else panic("no row")
}

test "a GPS jump doesn't finish a repeat that she gave up" with scenarios {
  stdout = """
    Run: 908 m in 4:41, with 0 pauses

    Division       Stretches  Unsteadiness  Penalties    Score
    old (halving)          4        0.0000    30.0000  30.0000
    new (optimal)          4        0.0000    30.0000  30.0000
    Lower is better, and each extra stretch costs 10. The divisions are the same.

    From    To  Time  Distance     Pace  Workout
    0:00  2:00  2:00     300 m  6:40/km  warm-up
    2:00  2:40  0:40     178 m  3:45/km  extra effort
    2:40  2:41  0:01     130 m  0:08/km  cool-down
    2:41  4:41  2:00     300 m  6:40/km  cool-down

    Repeat        Planned     Time  Distance  Pace  Off by  Recovery  Taken
         1  400 m at 3:45  skipped
    Ran 0 of 1 repeat. Skipped: 1.

    """

  laps = [ran(120, 300), ran(40, 178), ran(1, 130), ran(120, 300)]
  with_tool(() => {
    write_session(laps, "400m at 3:45", reading_gap: 5)
    expect run_command("session.csv plan.txt") == CommandResult { stdout }
  })
}

test "a GPS jump inside a repeat is named as the repeat, and adds nothing to it" with scenarios {
  stdout = """
    Run: 1,134 m in 5:31, with 0 pauses

    Division       Stretches  Unsteadiness  Penalties    Score
    old (halving)          5        0.0022    40.0000  40.0022
    new (optimal)          5        0.0022    40.0000  40.0022
    Lower is better, and each extra stretch costs 10. The divisions are the same.

    From    To  Time  Distance     Pace  Workout
    0:00  2:00  2:00     300 m  6:40/km  warm-up
    2:00  2:45  0:45     200 m  3:45/km  repeat 1
    2:45  2:46  0:01     134 m  0:07/km  repeat 1
    2:46  3:31  0:45     200 m  3:45/km  repeat 1
    3:31  5:31  2:00     300 m  6:40/km  cool-down

    Repeat        Planned  Time  Distance     Pace  Off by  Recovery  Taken
         1  400 m at 3:45  1:30     400 m  3:45/km     0 s
    Ran 1 of 1 repeat.

    """

  laps = [ran(120, 300), ran(45, 200), ran(1, 134), ran(45, 200), ran(120, 300)]
  with_tool(() => {
    write_session(laps, "400m at 3:45", reading_gap: 5)
    expect run_command("session.csv plan.txt") == CommandResult { stdout }
  })
}

test "a GPS jump at the end of a repeat belongs to the recovery" with scenarios {
  stdout = """
    Run: 1,766 m in 9:22, with 0 pauses

    Division       Stretches  Unsteadiness  Penalties    Score
    old (halving)          6        0.0042    50.0000  50.0042
    new (optimal)          6        0.0042    50.0000  50.0042
    Lower is better, and each extra stretch costs 10. The divisions are the same.

    From    To  Time  Distance     Pace  Workout
    0:00  2:00  2:00     300 m  6:40/km  warm-up
    2:00  3:21  1:21     360 m  3:45/km  repeat 1
    3:21  3:22  0:01      40 m  0:25/km  recovery 1
    3:22  4:52  1:30     216 m  6:57/km  recovery 1
    4:52  6:22  1:30     400 m  3:45/km  repeat 2
    6:22  9:22  3:00     450 m  6:40/km  cool-down

    Repeat        Planned  Time  Distance     Pace  Off by  Recovery  Taken
         1  400 m at 3:45  1:21     360 m  3:45/km     0 s      1:30  1:31, 256 m
         2  400 m at 3:45  1:30     400 m  3:45/km     0 s      1:30  -
    Ran 2 of 2 repeats.

    """

  laps = [ran(120, 300), ran(81, 360), ran(1, 40), ran(90, 216), ran(90, 400), ran(180, 450)]
  with_tool(() => {
    write_session(laps, "2 x 400m at 3:45 recovery 90s", reading_gap: 5)
    expect run_command("session.csv plan.txt") == CommandResult { stdout }
  })
}

test "a jump in the GPS position doesn't cut a recovery short" with scenarios {
  with_tool(() => {
    laps = [
      steady(60, 300),
      steady(90, 445),
      steady(20, 240),
      steady(1, 3000),
      steady(69, 240),
      steady(90, 445),
      steady(30, 300),
    ]
    write_session(laps, "2 x 400m at 3:45 recovery 90s")
    expect run_command("session.csv plan.txt").stdout.ends_with("""
      From    To  Time  Distance     Pace  Workout
      0:00  1:00  1:00     180 m  5:33/km  warm-up
      1:00  2:30  1:30     401 m  3:45/km  repeat 1
      2:30  2:50  0:20      48 m  6:57/km  recovery 1
      2:50  2:51  0:01      30 m  0:33/km  recovery 1
      2:51  4:00  1:09     166 m  6:57/km  recovery 1
      4:00  5:30  1:30     401 m  3:45/km  repeat 2
      5:30  6:00  0:30      90 m  5:33/km  cool-down

      Repeat        Planned  Time  Distance     Pace  Off by  Recovery  Taken
           1  400 m at 3:45  1:30     401 m  3:45/km     0 s      1:30  1:30, 244 m
           2  400 m at 3:45  1:30     401 m  3:45/km     0 s      1:30  -
      Ran 2 of 2 repeats.

      """)
  })
}

test "a watch that catches up after a stall loses none of the repeat" with scenarios {
  stdout = """
    Run: 1,000 m in 5:30, with 0 pauses

    Division       Stretches  Unsteadiness  Penalties    Score
    old (halving)          6        0.0019    50.0000  50.0019
    new (optimal)          6        0.0019    50.0000  50.0019
    Lower is better, and each extra stretch costs 10. The divisions are the same.

    From    To  Time  Distance     Pace  Workout
    0:00  2:00  2:00     300 m  6:40/km  warm-up
    2:00  2:40  0:40     178 m  3:45/km  repeat 1
    2:40  2:45  0:05       0 m        -  repeat 1
    2:45  2:46  0:01      27 m  0:37/km  repeat 1
    2:46  3:30  0:44     196 m  3:45/km  repeat 1
    3:30  5:30  2:00     300 m  6:40/km  cool-down

    Repeat        Planned  Time  Distance     Pace  Off by  Recovery  Taken
         1  400 m at 3:45  1:30     400 m  3:45/km     0 s
    Ran 1 of 1 repeat.

    """

  laps = [
    ran(120, 300),
    Lap { seconds: 40, centimeters: 17_780 },
    ran(5, 0),
    Lap { seconds: 1, centimeters: 2670 },
    Lap { seconds: 44, centimeters: 19_550 },
    ran(120, 300),
  ]

  with_tool(() => {
    write_session(laps, "400m at 3:45", reading_gap: 5)
    expect run_command("session.csv plan.txt") == CommandResult { stdout }
  })
}

type PartSeconds = Int where 15 <= it <= 60
type JumpSeconds = Int where 1 <= it <= 5
type JumpSpeed = Int where 1500 <= it <= 30_000  // In cm/s, and enough to be set apart.

test "a GPS jump in or beside a repeat changes nothing in its row" (
  first: PartSeconds,
  second: PartSeconds,
  seconds: JumpSeconds,
  speed: JumpSpeed,
) with scenarios {
  clean: List<Lap> = [steady(first, 445), steady(second, 445)]
  at = each(0, 1, 2)
  jumpy = clean[..at] + [steady(seconds, speed)] + clean[at..]
  with_tool(() => { expect row_for(jumpy) == row_for(clean) })
}

test "a GPS jump keeps its row if hiding it would score worse than the old division"
    with scenarios {
  with_tool(() => {
    laps = [steady(120, 250), steady(45, 445), steady(1, 4000), steady(45, 445), steady(120, 250)]
    write_session(laps, "400m at 3:45")
    result = run_command("session.csv plan.txt --shortest 10")
    expect result.stdout.contains("2:45  2:46  0:01")
    expect result == run_command("session.csv plan.txt")
  })
}

test "--shortest isn't used if it would make a repeat of a GPS jump" with scenarios {
  stdout = """
    Run: 1,710 m in 10:01, with 0 pauses

    Division       Stretches  Unsteadiness  Penalties     Score
    old (halving)          1      738.6089     0.0000  738.6089
    new (optimal)          3        0.0000    20.0000   20.0000
    Lower is better, and each extra stretch costs 10. The new division scores better by 718.6089.
    Only the new division splits at 5:00, 5:01.

    From     To  Time  Distance     Pace  Workout
    0:00   5:00  5:00     840 m  5:57/km  easy
    5:00   5:01  0:01      30 m  0:33/km  easy
    5:01  10:01  5:00     840 m  5:57/km  easy

    Repeat       Planned     Time  Distance  Pace  Off by  Recovery  Taken
         1  0:15 at 3:20  skipped
    Ran 0 of 1 repeat. Skipped: 1.
    --shortest was not used, because it would count a GPS jump as running.

    """

  laps = [steady(300, 280), steady(1, 3000), steady(300, 280)]
  with_tool(() => {
    write_session(laps, "15s at 3:20", reading_gap: 5)
    expect run_command("session.csv plan.txt --shortest 10") == CommandResult { stdout }
  })
}

test "--shortest isn't used if it would count a GPS jump inside a repeat" with scenarios {
  stdout = """
    Run: 2,100 m in 11:42, with 0 pauses

    Division       Stretches  Unsteadiness  Penalties    Score
    old (halving)          3       70.5882    20.0000  90.5882
    new (optimal)          5        0.0000    40.0000  40.0000
    Lower is better, and each extra stretch costs 10. The new division scores better by 50.5882.
    Only the new division splits at 5:50, 5:52.

    From     To  Time  Distance     Pace  Workout
    0:00   5:00  5:00     840 m  5:57/km  warm-up
    5:00   5:50  0:50     200 m  4:10/km  repeat 1
    5:50   5:52  0:02      20 m  1:40/km  repeat 1
    5:52   6:42  0:50     200 m  4:10/km  repeat 1
    6:42  11:42  5:00     840 m  5:57/km  cool-down

    Repeat        Planned  Time  Distance     Pace  Off by  Recovery  Taken
         1  400 m at 4:10  1:40     400 m  4:10/km     0 s
    Ran 1 of 1 repeat.
    --shortest was not used, because it would count a GPS jump as running.

    """

  laps = [steady(300, 280), steady(50, 400), steady(2, 1000), steady(50, 400), steady(300, 280)]
  with_tool(() => {
    write_session(laps, "400m at 4:10", reading_gap: 5)
    expect run_command("session.csv plan.txt --shortest 10") == CommandResult { stdout }
  })
}

test "--shortest is still used if it only hides a GPS jump outside the repeats" with scenarios {
  stdout = """
    Run: 2,017 m in 11:41, with 0 pauses

    Division       Stretches  Unsteadiness  Penalties     Score
    old (halving)          3       89.7558    20.0000  109.7558
    new (optimal)          3       89.7558    20.0000  109.7558
    Lower is better, and each extra stretch costs 10. The divisions are the same.

    From     To  Time  Distance     Pace  Workout
    0:00   5:01  5:01     777 m  6:27/km  warm-up
    5:01   6:41  1:40     400 m  4:10/km  repeat 1
    6:41  11:41  5:00     840 m  5:57/km  cool-down

    Repeat        Planned  Time  Distance     Pace  Off by  Recovery  Taken
         1  400 m at 4:10  1:40     400 m  4:10/km     0 s
    Ran 1 of 1 repeat.

    """

  laps = [steady(150, 260), steady(1, 1200), steady(150, 250), steady(100, 400), steady(300, 280)]
  with_tool(() => {
    write_session(laps, "400m at 4:10", reading_gap: 5)
    expect run_command("session.csv plan.txt --shortest 10") == CommandResult { stdout }
  })
}

test "a pause in which she moved fast is no jump, and doesn't cost --shortest" with scenarios {
  stdout = """
    Run: 2,380 m in 12:00, with 1 pause

    Division       Stretches  Unsteadiness  Penalties    Score
    old (halving)          4        0.0000    20.0000  20.0000
    new (optimal)          4        0.0000    20.0000  20.0000
    Lower is better, and each extra stretch costs 10. The divisions are the same.

    From     To  Time  Distance     Pace  Workout
    0:00   5:00  5:00     840 m  5:57/km  warm-up
    5:00   5:50  0:50     200 m  4:10/km  repeat 1
    5:50   6:10  0:20     300 m   paused  repeat 1
    6:10   7:00  0:50     200 m  4:10/km  repeat 1
    7:00  12:00  5:00     840 m  5:57/km  cool-down

    Repeat        Planned  Time  Distance     Pace  Off by  Recovery  Taken
         1  400 m at 4:10  1:40     400 m  4:10/km     0 s
    Ran 1 of 1 repeat.

    """

  moved = Lap { ..ran(20, 300), is_paused: true }
  laps = [ran(300, 840), ran(50, 200), moved, ran(50, 200), ran(300, 840)]
  with_tool(() => {
    write_session(laps, "400m at 4:10", reading_gap: 5)
    expect run_command("session.csv plan.txt --shortest 10") == CommandResult { stdout }
  })
}

test "the line about --shortest comes after any advice, and not without a plan" with scenarios {
  with_tool(() => {
    laps = [steady(300, 280), steady(1, 3000), steady(300, 280), steady(60, 500), steady(300, 280)]
    write_session(laps, "15s at 3:20")
    without = run_command("session.csv plan.txt").stdout
    expect without.ends_with("Try a lower --penalty.\n")
    expect run_command("session.csv plan.txt --shortest 10").stdout
      == without + "--shortest was not used, because it would count a GPS jump as running.\n"
    expect not run_command("session.csv --shortest 10").stdout.contains("--shortest")
  })
}

test "the penalty is chosen among what's left once --shortest is dropped" with scenarios {
  with_tool(() => {
    // The jump would earn the first repeat. The gentle ones need a penalty of 5.
    laps = [steady(300, 256), steady(1, 3000), steady(300, 256)]
      + on_and_off(10, 60, 333, 256)
      + [steady(180, 256)]
    write_session(laps, "15s at 3:20\n10 x 1min at 5:00 recovery 1min")
    expect run_command("session.csv plan.txt --shortest 10").stdout.ends_with("""
      Ran 10 of 11 repeats. Skipped: 1.
      The penalty was lowered to 5, because 10 finds 0 of the repeats.
      --shortest was not used, because it would count a GPS jump as running.

      """)
  })
}
