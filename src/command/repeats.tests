// Which running is credited to a repeat, by its length and its pace.
import server/scenarios { CommandResult, run_command }
import /src/laps { Lap }
import /src/main { credited, with_tool, write_session }
import /src/units { clock }
import /src/workouts { paused, ran, steady }

test "a session is lined up with its plan, and the skipped repeat is named" with scenarios {
  // She jogs through the second repeat's time, and stops her watch during the last.
  laps = [
    steady(100, 300),
    steady(80, 500),
    steady(200, 200),
    steady(75, 520),
    steady(60, 200),
    steady(40, 480),
    paused(20),
    steady(45, 480),
    steady(100, 280),
  ]

  with_tool(() => {
    write_session(laps, "4 x 400m at 3:20 recovery 1min")
    result = run_command("session.csv plan.txt")
    expect result.exit_code == 0 and result.stdout.ends_with("""
       From     To  Time  Distance     Pace  Workout
       0:00   1:40  1:40     300 m  5:33/km  warm-up
       1:40   3:00  1:20     400 m  3:20/km  repeat 1
       3:00   6:20  3:20     400 m  8:20/km  recovery 1
       6:20   7:35  1:15     390 m  3:12/km  repeat 3
       7:35   8:35  1:00     120 m  8:20/km  recovery 3
       8:35   9:15  0:40     192 m  3:28/km  repeat 4
       9:15   9:35  0:20       0 m   paused  repeat 4
       9:35  10:20  0:45     216 m  3:28/km  repeat 4
      10:20  12:00  1:40     280 m  5:57/km  cool-down

      Repeat        Planned     Time  Distance     Pace  Off by  Recovery  Taken
           1  400 m at 3:20     1:20     400 m  3:20/km     0 s      1:00  3:20, 400 m
           2  400 m at 3:20  skipped
           3  400 m at 3:20     1:15     390 m  3:12/km    -8 s      1:00  1:00, 120 m
           4  400 m at 3:20     1:25     408 m  3:28/km    +8 s      1:00  -
      Ran 3 of 4 repeats. Skipped: 2.

      """)

    expect run_command("session.csv plan.txt --slack 4").stdout.ends_with("Skipped: 2, 4.\n")
  })
}

type WereRun = List<Bool> where 1 <= it.size <= 8
type EffortSeconds = Int where 30 <= it <= 90
type TargetPace = Int where 210 <= it <= 330
type JogPercent = Int where 60 <= it <= 78

test "an everyday session is credited with just the repeats that were run" (
  were_run: WereRun,
  seconds: EffortSeconds,
  pace: TargetPace,
  percent: JogPercent,
) with scenarios {
  effort = 100_000 / pace
  jog = effort * percent / 100
  var work = List<Lap>()
  for was_run in were_run {
    work += [steady(seconds, if was_run { effort } else { jog }), steady(seconds, jog)]
  }

  with_tool(() => {
    plan = "{were_run.size} x {seconds}s at {clock(pace)} recovery {seconds}s"
    laps = [steady(120, jog)] + work + [steady(60, jog)]
    write_session(laps, plan)
    expect credited(run_command("session.csv plan.txt").stdout)
      == were_run.count(was_run => was_run)
  })
}

test "a repeat may be slower than its target by exactly --slack" with scenarios {
  stdout = """
    Run: 880 m in 6:05, with 0 pauses

    Division       Stretches  Unsteadiness  Penalties    Score
    old (halving)          3        0.0000    20.0000  20.0000
    new (optimal)          3        0.0000    20.0000  20.0000
    Lower is better, and each extra stretch costs 10. The divisions are the same.

    From    To  Time  Distance     Pace  Workout
    0:00  2:00  2:00     240 m  8:20/km  warm-up
    2:00  4:05  2:05     400 m  5:13/km  repeat 1
    4:05  6:05  2:00     240 m  8:20/km  cool-down

    Repeat        Planned  Time  Distance     Pace  Off by  Recovery  Taken
         1  400 m at 4:10  2:05     400 m  5:13/km   +63 s
    Ran 1 of 1 repeat.

    """

  laps = [ran(120, 240), ran(125, 400), ran(120, 240)]
  with_tool(() => {
    write_session(laps, "400m at 4:10", reading_gap: 5)
    expect run_command("session.csv plan.txt --slack 25") == CommandResult { stdout }
  })
}

test "a repeat that fades past the slack is only credited if the slack is raised" with scenarios {
  with_tool(() => {
    laps = [steady(60, 250), steady(54, 465), steady(40, 377), steady(60, 250)]
    write_session(laps, "400m at 3:45")
    expect credited(run_command("session.csv plan.txt").stdout) == 0
    expect credited(run_command("session.csv plan.txt --slack 20").stdout) == 1
  })
}

test "a repeat that starts too slowly is only credited if the slack is raised" with scenarios {
  laps = [steady(300, 280), steady(40, 330), steady(60, 450), steady(300, 280)]
  with_tool(() => {
    write_session(laps, "400m at 4:10")
    expect credited(run_command("session.csv plan.txt").stdout) == 0
    expect credited(run_command("session.csv plan.txt --slack 25").stdout) == 1
  })
}

test "a repeat with a long loss of signal is only credited if --pause is raised" with scenarios {
  no_signal = Lap { ..steady(30, 400), is_paused: true }
  laps = [steady(300, 280), steady(35, 400), no_signal, steady(35, 400), steady(300, 280)]
  with_tool(() => {
    write_session(laps, "400m at 4:10")
    expect credited(run_command("session.csv plan.txt").stdout) == 0
    expect credited(run_command("session.csv plan.txt --pause 31").stdout) == 1
  })
}

test "with a reading every 10 seconds, a repeat is only credited if --pause is raised"
    with scenarios {
  laps = [steady(300, 280), steady(100, 400), steady(300, 280)]
  with_tool(() => {
    write_session(laps, "400m at 4:10", reading_gap: 10)
    expect credited(run_command("session.csv plan.txt").stdout) == 0
    expect credited(run_command("session.csv plan.txt --pause 11").stdout) == 1
  })
}

test "equal repeats that are run as one stretch are called skipped" with scenarios {
  with_tool(() => {
    laps = [steady(60, 250), steady(180, 445), steady(60, 250)]
    write_session(laps, "2 x 400m at 3:45")
    expect run_command("session.csv plan.txt").stdout.contains("Skipped: 1, 2.\n")
  })
}

test "a dash and a wait aren't counted in the next repeat" with scenarios {
  stdout = """
    Run: 2,680 m in 15:20, with 0 pauses

    Division       Stretches  Unsteadiness  Penalties    Score
    old (halving)          7        0.0000    60.0000  60.0000
    new (optimal)          7        0.0000    60.0000  60.0000
    Lower is better, and each extra stretch costs 10. The divisions are the same.

     From     To  Time  Distance     Pace  Workout
     0:00   5:00  5:00     840 m  5:57/km  warm-up
     5:00   6:40  1:40     400 m  4:10/km  repeat 1
     6:40   8:10  1:30     180 m  8:20/km  recovery 1
     8:10   8:15  0:05      20 m  4:10/km  extra effort
     8:15   8:40  0:25       0 m        -  easy
     8:40  10:20  1:40     400 m  4:10/km  repeat 2
    10:20  15:20  5:00     840 m  5:57/km  cool-down

    Repeat        Planned  Time  Distance     Pace  Off by  Recovery  Taken
         1  400 m at 4:10  1:40     400 m  4:10/km     0 s      1:30  1:30, 180 m
         2  400 m at 4:10  1:40     400 m  4:10/km     0 s      1:30  -
    Ran 2 of 2 repeats.

    """

  laps = [
    ran(300, 840),
    ran(100, 400),
    ran(90, 180),
    ran(5, 20),
    ran(25, 0),
    ran(100, 400),
    ran(300, 840),
  ]
  with_tool(() => {
    write_session(laps, "2 x 400m at 4:10 recovery 90s", reading_gap: 5)
    expect run_command("session.csv plan.txt") == CommandResult { stdout }
  })
}

test "a wait and a dash don't put a repeat that was too fast on pace" with scenarios {
  stdout = """
    Run: 2,630 m in 14:10, with 0 pauses

    Division       Stretches  Unsteadiness  Penalties    Score
    old (halving)          7        0.0000    60.0000  60.0000
    new (optimal)          7        0.0000    60.0000  60.0000
    Lower is better, and each extra stretch costs 10. The divisions are the same.

    From     To  Time  Distance     Pace  Workout
    0:00   5:00  5:00     840 m  5:57/km  warm-up
    5:00   6:20  1:20     400 m  3:20/km  repeat 1
    6:20   6:40  0:20       0 m        -  recovery 1
    6:40   6:45  0:05      20 m  4:10/km  extra effort
    6:45   7:50  1:05     130 m  8:20/km  easy
    7:50   9:10  1:20     400 m  3:20/km  repeat 2
    9:10  14:10  5:00     840 m  5:57/km  cool-down

    Repeat        Planned  Time  Distance     Pace  Off by  Recovery  Taken
         1  400 m at 4:10  1:20     400 m  3:20/km   -50 s      1:30  0:20, 0 m
         2  400 m at 4:10  1:20     400 m  3:20/km   -50 s      1:30  -
    Ran 2 of 2 repeats.

    """

  laps = [
    ran(300, 840),
    ran(80, 400),
    ran(20, 0),
    ran(5, 20),
    ran(65, 130),
    ran(80, 400),
    ran(300, 840),
  ]
  with_tool(() => {
    write_session(laps, "2 x 400m at 4:10 recovery 90s", reading_gap: 5)
    expect run_command("session.csv plan.txt") == CommandResult { stdout }
  })
}

test "lengths show that the first repeat was skipped, though a recovery ran long" with scenarios {
  stdout = """
    Run: 3,520 m in 18:40, with 0 pauses

    Division       Stretches  Unsteadiness  Penalties    Score
    old (halving)          5        0.0000    40.0000  40.0000
    new (optimal)          5        0.0000    40.0000  40.0000
    Lower is better, and each extra stretch costs 10. The divisions are the same.

     From     To  Time  Distance     Pace  Workout
     0:00   5:00  5:00     840 m  5:57/km  warm-up
     5:00   9:10  4:10   1,000 m  4:10/km  repeat 2
     9:10  11:10  2:00     240 m  8:20/km  recovery 2
    11:10  13:40  2:30     600 m  4:10/km  repeat 3
    13:40  18:40  5:00     840 m  5:57/km  cool-down

    Repeat          Planned     Time  Distance     Pace  Off by  Recovery  Taken
         1  1,200 m at 4:10  skipped
         2  1,000 m at 4:10     4:10   1,000 m  4:10/km     0 s      1:30  2:00, 240 m
         3    600 m at 4:10     2:30     600 m  4:10/km     0 s
    Ran 2 of 3 repeats. Skipped: 1.

    """

  laps = [ran(300, 840), ran(250, 1000), ran(120, 240), ran(150, 600), ran(300, 840)]
  with_tool(() => {
    write_session(
      laps,
      "1200m at 4:10 recovery 2min\n1000m at 4:10 recovery 90s\n600m at 4:10",
      reading_gap: 5,
    )
    expect run_command("session.csv plan.txt") == CommandResult { stdout }
  })
}

test "lengths show that the first repeat was skipped, with no recoveries planned" with scenarios {
  stdout = """
    Run: 3,520 m in 18:40, with 0 pauses

    Division       Stretches  Unsteadiness  Penalties    Score
    old (halving)          5        0.0000    40.0000  40.0000
    new (optimal)          5        0.0000    40.0000  40.0000
    Lower is better, and each extra stretch costs 10. The divisions are the same.

     From     To  Time  Distance     Pace  Workout
     0:00   5:00  5:00     840 m  5:57/km  warm-up
     5:00   9:10  4:10   1,000 m  4:10/km  repeat 2
     9:10  11:10  2:00     240 m  8:20/km  easy
    11:10  13:40  2:30     600 m  4:10/km  repeat 3
    13:40  18:40  5:00     840 m  5:57/km  cool-down

    Repeat          Planned     Time  Distance     Pace  Off by  Recovery  Taken
         1  1,200 m at 4:10  skipped
         2  1,000 m at 4:10     4:10   1,000 m  4:10/km     0 s
         3    600 m at 4:10     2:30     600 m  4:10/km     0 s
    Ran 2 of 3 repeats. Skipped: 1.

    """

  laps = [ran(300, 840), ran(250, 1000), ran(120, 240), ran(150, 600), ran(300, 840)]
  with_tool(() => {
    write_session(laps, "1200m at 4:10\n1000m at 4:10\n600m at 4:10", reading_gap: 5)
    expect run_command("session.csv plan.txt") == CommandResult { stdout }
  })
}
