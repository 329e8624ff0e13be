// Helpers for the tests in command/, which has a file for each subject. Those tests run the real
// main on a simulated machine.
import random
import server/scenarios { CommandResult, run_command, write_file }
import ./laps { Lap }
import ./units { clock }
import ./workouts { on_and_off, paused, ran, steady }

// The machine starts with run.csv, a short run with one pause.
pub fn with_tool(scene: fn()) {
  run = "time,distance\n0,0\n5,15\n10,40\n70,41\n75,56\n"
  scenarios.run(main, autostart: false, files: [("run.csv", run)], scene)
}

// Writes the laps to session.csv, with a reading every `reading_gap` seconds, and the plan to
// plan.txt.
pub fn write_session(laps: [Lap], plan: Str = "", reading_gap: Size = 1) {
  write_file("session.csv", workouts.as_csv(workouts.recorded(laps, reading_gap)))
  write_file("plan.txt", plan)
}

// A penalty of 10 finds none of them, and 5 finds them all.
pub fn write_ten_gentle_repeats() {
  laps = [steady(300, 256)] + on_and_off(10, 60, 333, 256) + [steady(180, 256)]
  write_session(laps, "10 x 1min at 5:00 recovery 1min")
}

// Gentle and sharp changes of pace, in no order, so that any of the penalties may do best.
pub fn mixed_laps(seed: u64) -> List<Lap> {
  var rng = random.new(seed), laps = List<Lap>()
  for _ in 0..12 {
    seconds = 15 + rng.below(30)
    laps.push(
      if rng.below(10) == 0 { paused(seconds) } else { steady(seconds, 230 + rng.below(170)) }
    )
  }

  laps
}

pub fn refusal(message: Str) -> CommandResult {
  CommandResult { exit_code: 2, stderr: "intervals: {message}\n" }
}

// Reads the number in "Ran 3 of 4 repeats."
pub fn credited(report: Str) -> Int {
  line = report.lines().first_where(line => line.starts_with("Ran ")) else panic("no verdict")
  line.words().get(1)?.to_int() else panic("no count")
}

test "a session is lined up with its plan, and the skipped repeat is named" with scenarios {
  // She jogs through the second repeat's time, and stops her watch during the last.
  laps = [
    steady(100, 300),
    steady(80, 500),
    steady(200, 200),
    steady(75, 520),
    steady(60, 200),
    steady(40, 480),
    paused(20),
    steady(45, 480),
    steady(100, 280),
  ]

  with_tool(() => {
    write_session(laps, "4 x 400m at 3:20 recovery 1min")
    result = run_command("session.csv plan.txt")
    expect result.exit_code == 0 and result.stdout.ends_with("""
       From     To  Time  Distance     Pace  Workout
       0:00   1:40  1:40     300 m  5:33/km  warm-up
       1:40   3:00  1:20     400 m  3:20/km  repeat 1
       3:00   6:20  3:20     400 m  8:20/km  recovery 1
       6:20   7:35  1:15     390 m  3:12/km  repeat 3
       7:35   8:35  1:00     120 m  8:20/km  recovery 3
       8:35   9:15  0:40     192 m  3:28/km  repeat 4
       9:15   9:35  0:20       0 m   paused  repeat 4
       9:35  10:20  0:45     216 m  3:28/km  repeat 4
      10:20  12:00  1:40     280 m  5:57/km  cool-down

      Repeat        Planned     Time  Distance     Pace  Off by  Recovery  Taken
           1  400 m at 3:20     1:20     400 m  3:20/km     0 s      1:00  3:20, 400 m
           2  400 m at 3:20  skipped
           3  400 m at 3:20     1:15     390 m  3:12/km    -8 s      1:00  1:00, 120 m
           4  400 m at 3:20     1:25     408 m  3:28/km    +8 s      1:00  -
      Ran 3 of 4 repeats. Skipped: 2.

      """)

    expect run_command("session.csv plan.txt --slack 4").stdout.ends_with("Skipped: 2, 4.\n")
  })
}

test "a brisk recovery isn't joined to a repeat if that would cost the next one its credit"
    with scenarios {
  with_tool(() => {
    laps = [steady(300, 300), steady(70, 460), steady(22, 390), steady(70, 460), steady(300, 300)]
    write_session(laps, "2 x 400m at 3:45 recovery 20s")
    expect run_command("session.csv plan.txt").stdout.ends_with("""
      From     To  Time  Distance     Pace  Workout
      0:00   5:00  5:00     900 m  5:33/km  warm-up
      5:00   6:10  1:10     322 m  3:37/km  repeat 1
      6:10   6:32  0:22      86 m  4:16/km  recovery 1
      6:32   7:42  1:10     322 m  3:37/km  repeat 2
      7:42  12:42  5:00     900 m  5:33/km  cool-down

      Repeat        Planned  Time  Distance     Pace  Off by  Recovery  Taken
           1  400 m at 3:45  1:10     322 m  3:37/km    -8 s      0:20  0:22, 86 m
           2  400 m at 3:45  1:10     322 m  3:37/km    -8 s      0:20  -
      Ran 2 of 2 repeats.
      The penalty was lowered to 2, because 10 finds 0 of the repeats.

      """)
  })
}

type WereRun = List<Bool> where 1 <= it.size <= 8
type EffortSeconds = Int where 30 <= it <= 90
type TargetPace = Int where 210 <= it <= 330
type JogPercent = Int where 60 <= it <= 78

test "an everyday session is credited with just the repeats that were run" (
  were_run: WereRun,
  seconds: EffortSeconds,
  pace: TargetPace,
  percent: JogPercent,
) with scenarios {
  effort = 100_000 / pace
  jog = effort * percent / 100
  var work = List<Lap>()
  for was_run in were_run {
    work += [steady(seconds, if was_run { effort } else { jog }), steady(seconds, jog)]
  }

  with_tool(() => {
    plan = "{were_run.size} x {seconds}s at {clock(pace)} recovery {seconds}s"
    laps = [steady(120, jog)] + work + [steady(60, jog)]
    write_session(laps, plan)
    expect credited(run_command("session.csv plan.txt").stdout)
      == were_run.count(was_run => was_run)
  })
}

test "brisk recoveries aren't credited in place of the efforts" with scenarios {
  stdout = """
    Run: 12,400 m in 55:20, with 0 pauses

    Division       Stretches  Unsteadiness  Penalties     Score
    old (halving)         11       35.6764   100.0000  135.6764
    new (optimal)         13        0.0637   120.0000  120.0637
    Lower is better, and each extra stretch costs 10. The new division scores better by 15.6127.
    Only the new division splits at 43:30, 47:30.

     From     To  Time  Distance     Pace  Workout
     0:00   5:00  5:00     840 m  5:57/km  warm-up
     5:00   9:30  4:30   1,000 m  4:30/km  warm-up
     9:30  13:30  4:00   1,000 m  4:00/km  repeat 1
    13:30  18:00  4:30   1,000 m  4:30/km  recovery 1
    18:00  22:00  4:00   1,000 m  4:00/km  repeat 2
    22:00  26:30  4:30   1,000 m  4:30/km  recovery 2
    26:30  30:30  4:00   1,000 m  4:00/km  repeat 3
    30:30  35:00  4:30   1,000 m  4:30/km  recovery 3
    35:00  39:00  4:00   1,000 m  4:00/km  repeat 4
    39:00  43:30  4:30   1,000 m  4:30/km  recovery 4
    43:30  47:30  4:00   1,000 m  4:00/km  repeat 5
    47:30  52:00  4:30   1,000 m  4:30/km  recovery 5
    52:00  55:20  3:20     560 m  5:57/km  cool-down

    Repeat          Planned     Time  Distance     Pace  Off by  Recovery  Taken
         1  1,000 m at 4:00     4:00   1,000 m  4:00/km     0 s   1,000 m  4:30, 1,000 m
         2  1,000 m at 4:00     4:00   1,000 m  4:00/km     0 s   1,000 m  4:30, 1,000 m
         3  1,000 m at 4:00     4:00   1,000 m  4:00/km     0 s   1,000 m  4:30, 1,000 m
         4  1,000 m at 4:00     4:00   1,000 m  4:00/km     0 s   1,000 m  4:30, 1,000 m
         5  1,000 m at 4:00     4:00   1,000 m  4:00/km     0 s   1,000 m  4:30, 1,000 m
         6  1,000 m at 4:00  skipped
    Ran 5 of 6 repeats. Skipped: 6.

    """

  var laps: List<Lap> = [ran(300, 840), ran(270, 1000)]
  for _ in 0..5 { laps += [ran(240, 1000), ran(270, 1000)] }
  with_tool(() => {
    write_session(laps + [ran(200, 560)], "6 x 1km at 4:00 recovery 1km", reading_gap: 9)
    expect run_command("session.csv plan.txt") == CommandResult { stdout }
  })
}

test "a brisk recovery or a pause is enough between two repeats" with scenarios {
  stdout = """
    Run: 5,120 m in 24:10, with 1 pause

    Division       Stretches  Unsteadiness  Penalties    Score
    old (halving)          4       37.0593    20.0000  57.0593
    new (optimal)          6        0.0221    40.0000  40.0221
    Lower is better, and each extra stretch costs 10. The new division scores better by 17.0372.
    Only the new division splits at 7:20, 11:50.

     From     To  Time  Distance     Pace  Workout
     0:00   3:20  3:20     560 m  5:57/km  warm-up
     3:20   7:20  4:00   1,000 m  4:00/km  repeat 1
     7:20  11:50  4:30   1,000 m  4:30/km  recovery 1
    11:50  15:50  4:00   1,000 m  4:00/km  repeat 2
    15:50  16:50  1:00       0 m   paused  recovery 2
    16:50  20:50  4:00   1,000 m  4:00/km  repeat 3
    20:50  24:10  3:20     560 m  5:57/km  cool-down

    Repeat          Planned  Time  Distance     Pace  Off by  Recovery  Taken
         1  1,000 m at 4:00  4:00   1,000 m  4:00/km     0 s   1,000 m  4:30, 1,000 m
         2  1,000 m at 4:00  4:00   1,000 m  4:00/km     0 s   1,000 m  1:00, 0 m
         3  1,000 m at 4:00  4:00   1,000 m  4:00/km     0 s   1,000 m  -
    Ran 3 of 3 repeats.

    """

  (easy, effort) = (ran(200, 560), ran(240, 1000))
  laps = [easy, effort, ran(270, 1000), effort, paused(60), effort, easy]
  with_tool(() => {
    write_session(laps, "3 x 1km at 4:00 recovery 1km", reading_gap: 9)
    expect run_command("session.csv plan.txt") == CommandResult { stdout }
  })
}

test "a repeat that fades past the slack is only credited if the slack is raised" with scenarios {
  with_tool(() => {
    laps = [steady(60, 250), steady(54, 465), steady(40, 377), steady(60, 250)]
    write_session(laps, "400m at 3:45")
    expect credited(run_command("session.csv plan.txt").stdout) == 0
    expect credited(run_command("session.csv plan.txt --slack 20").stdout) == 1
  })
}

test "equal repeats that are run as one stretch are called skipped" with scenarios {
  with_tool(() => {
    laps = [steady(60, 250), steady(180, 445), steady(60, 250)]
    write_session(laps, "2 x 400m at 3:45")
    expect run_command("session.csv plan.txt").stdout.contains("Skipped: 1, 2.\n")
  })
}

test "a sprint past the line doesn't hide the recovery" with scenarios {
  stdout = """
    Run: 1,831 m in 9:40, with 0 pauses

    Division       Stretches  Unsteadiness  Penalties    Score
    old (halving)          6        0.0044    50.0000  50.0044
    new (optimal)          6        0.0044    50.0000  50.0044
    Lower is better, and each extra stretch costs 10. The divisions are the same.

    From    To  Time  Distance     Pace  Workout
    0:00  2:00  2:00     300 m  6:40/km  warm-up
    2:00  3:30  1:30     400 m  3:45/km  repeat 1
    3:30  3:40  0:10      65 m  2:34/km  extra effort
    3:40  5:10  1:30     216 m  6:57/km  recovery 1
    5:10  6:40  1:30     400 m  3:45/km  repeat 2
    6:40  9:40  3:00     450 m  6:40/km  cool-down

    Repeat        Planned  Time  Distance     Pace  Off by  Recovery  Taken
         1  400 m at 3:45  1:30     400 m  3:45/km     0 s      1:30  1:30, 216 m
         2  400 m at 3:45  1:30     400 m  3:45/km     0 s      1:30  -
    Ran 2 of 2 repeats.

    """

  laps = [ran(120, 300), ran(90, 400), ran(10, 65), ran(90, 216), ran(90, 400), ran(180, 450)]
  with_tool(() => {
    write_session(laps, "2 x 400m at 3:45 recovery 90s", reading_gap: 5)
    expect run_command("session.csv plan.txt") == CommandResult { stdout }
  })
}

test "a sprint past the line doesn't hide the last recovery either" with scenarios {
  stdout = """
    Run: 1,386 m in 8:10, with 0 pauses

    Division       Stretches  Unsteadiness  Penalties    Score
    old (halving)          5        0.0022    40.0000  40.0022
    new (optimal)          5        0.0022    40.0000  40.0022
    Lower is better, and each extra stretch costs 10. The divisions are the same.

    From    To  Time  Distance      Pace  Workout
    0:00  2:00  2:00     300 m   6:40/km  warm-up
    2:00  3:30  1:30     400 m   3:45/km  repeat 1
    3:30  3:40  0:10      65 m   2:34/km  extra effort
    3:40  5:10  1:30     135 m  11:07/km  recovery 1
    5:10  8:10  3:00     486 m   6:10/km  cool-down

    Repeat        Planned  Time  Distance     Pace  Off by  Recovery  Taken
         1  400 m at 3:45  1:30     400 m  3:45/km     0 s      1:30  1:30, 135 m
    Ran 1 of 1 repeat.

    """

  laps = [ran(120, 300), ran(90, 400), ran(10, 65), ran(90, 135), ran(180, 486)]
  with_tool(() => {
    write_session(laps, "400m at 3:45 recovery 90s", reading_gap: 5)
    expect run_command("session.csv plan.txt") == CommandResult { stdout }
  })
}

test "a dash and a wait aren't counted in the next repeat" with scenarios {
  stdout = """
    Run: 2,680 m in 15:20, with 0 pauses

    Division       Stretches  Unsteadiness  Penalties    Score
    old (halving)          7        0.0000    60.0000  60.0000
    new (optimal)          7        0.0000    60.0000  60.0000
    Lower is better, and each extra stretch costs 10. The divisions are the same.

     From     To  Time  Distance     Pace  Workout
     0:00   5:00  5:00     840 m  5:57/km  warm-up
     5:00   6:40  1:40     400 m  4:10/km  repeat 1
     6:40   8:10  1:30     180 m  8:20/km  recovery 1
     8:10   8:15  0:05      20 m  4:10/km  extra effort
     8:15   8:40  0:25       0 m        -  easy
     8:40  10:20  1:40     400 m  4:10/km  repeat 2
    10:20  15:20  5:00     840 m  5:57/km  cool-down

    Repeat        Planned  Time  Distance     Pace  Off by  Recovery  Taken
         1  400 m at 4:10  1:40     400 m  4:10/km     0 s      1:30  1:30, 180 m
         2  400 m at 4:10  1:40     400 m  4:10/km     0 s      1:30  -
    Ran 2 of 2 repeats.

    """

  laps = [
    ran(300, 840),
    ran(100, 400),
    ran(90, 180),
    ran(5, 20),
    ran(25, 0),
    ran(100, 400),
    ran(300, 840),
  ]
  with_tool(() => {
    write_session(laps, "2 x 400m at 4:10 recovery 90s", reading_gap: 5)
    expect run_command("session.csv plan.txt") == CommandResult { stdout }
  })
}

test "a wait and a dash don't put a repeat that was too fast on pace" with scenarios {
  stdout = """
    Run: 2,630 m in 14:10, with 0 pauses

    Division       Stretches  Unsteadiness  Penalties    Score
    old (halving)          7        0.0000    60.0000  60.0000
    new (optimal)          7        0.0000    60.0000  60.0000
    Lower is better, and each extra stretch costs 10. The divisions are the same.

    From     To  Time  Distance     Pace  Workout
    0:00   5:00  5:00     840 m  5:57/km  warm-up
    5:00   6:20  1:20     400 m  3:20/km  repeat 1
    6:20   6:40  0:20       0 m        -  recovery 1
    6:40   6:45  0:05      20 m  4:10/km  extra effort
    6:45   7:50  1:05     130 m  8:20/km  easy
    7:50   9:10  1:20     400 m  3:20/km  repeat 2
    9:10  14:10  5:00     840 m  5:57/km  cool-down

    Repeat        Planned  Time  Distance     Pace  Off by  Recovery  Taken
         1  400 m at 4:10  1:20     400 m  3:20/km   -50 s      1:30  0:20, 0 m
         2  400 m at 4:10  1:20     400 m  3:20/km   -50 s      1:30  -
    Ran 2 of 2 repeats.

    """

  laps = [
    ran(300, 840),
    ran(80, 400),
    ran(20, 0),
    ran(5, 20),
    ran(65, 130),
    ran(80, 400),
    ran(300, 840),
  ]
  with_tool(() => {
    write_session(laps, "2 x 400m at 4:10 recovery 90s", reading_gap: 5)
    expect run_command("session.csv plan.txt") == CommandResult { stdout }
  })
}

test "a slightly long recovery doesn't get the warm-up credited" with scenarios {
  stdout = """
    Run: 6,930 m in 39:30, with 0 pauses

    Division       Stretches  Unsteadiness  Penalties    Score
    old (halving)          6        0.0000    50.0000  50.0000
    new (optimal)          6        0.0000    50.0000  50.0000
    Lower is better, and each extra stretch costs 10. The divisions are the same.

     From     To   Time  Distance     Pace  Workout
     0:00  10:00  10:00   1,800 m  5:33/km  warm-up
    10:00  12:00   2:00       0 m        -  warm-up
    12:00  22:00  10:00   2,040 m  4:54/km  repeat 1
    22:00  24:30   2:30     300 m  8:20/km  recovery 1
    24:30  34:30  10:00   2,040 m  4:54/km  repeat 2
    34:30  39:30   5:00     750 m  6:40/km  cool-down

    Repeat        Planned   Time  Distance     Pace  Off by  Recovery  Taken
         1  10:00 at 4:54  10:00   2,040 m  4:54/km     0 s      2:00  2:30, 300 m
         2  10:00 at 4:54  10:00   2,040 m  4:54/km     0 s      2:00  -
    Ran 2 of 2 repeats.

    """

  laps = [ran(600, 1800), ran(120, 0), ran(600, 2040), ran(150, 300), ran(600, 2040), ran(300, 750)]
  with_tool(() => {
    write_session(laps, "2 x 10min at 4:54 recovery 2min", reading_gap: 5)
    expect run_command("session.csv plan.txt") == CommandResult { stdout }
  })
}

test "lengths show that the first repeat was skipped, though a recovery ran long" with scenarios {
  stdout = """
    Run: 3,520 m in 18:40, with 0 pauses

    Division       Stretches  Unsteadiness  Penalties    Score
    old (halving)          5        0.0000    40.0000  40.0000
    new (optimal)          5        0.0000    40.0000  40.0000
    Lower is better, and each extra stretch costs 10. The divisions are the same.

     From     To  Time  Distance     Pace  Workout
     0:00   5:00  5:00     840 m  5:57/km  warm-up
     5:00   9:10  4:10   1,000 m  4:10/km  repeat 2
     9:10  11:10  2:00     240 m  8:20/km  recovery 2
    11:10  13:40  2:30     600 m  4:10/km  repeat 3
    13:40  18:40  5:00     840 m  5:57/km  cool-down

    Repeat          Planned     Time  Distance     Pace  Off by  Recovery  Taken
         1  1,200 m at 4:10  skipped
         2  1,000 m at 4:10     4:10   1,000 m  4:10/km     0 s      1:30  2:00, 240 m
         3    600 m at 4:10     2:30     600 m  4:10/km     0 s
    Ran 2 of 3 repeats. Skipped: 1.

    """

  laps = [ran(300, 840), ran(250, 1000), ran(120, 240), ran(150, 600), ran(300, 840)]
  with_tool(() => {
    write_session(
      laps,
      "1200m at 4:10 recovery 2min\n1000m at 4:10 recovery 90s\n600m at 4:10",
      reading_gap: 5,
    )
    expect run_command("session.csv plan.txt") == CommandResult { stdout }
  })
}

test "lengths show that the first repeat was skipped, with no recoveries planned" with scenarios {
  stdout = """
    Run: 3,520 m in 18:40, with 0 pauses

    Division       Stretches  Unsteadiness  Penalties    Score
    old (halving)          5        0.0000    40.0000  40.0000
    new (optimal)          5        0.0000    40.0000  40.0000
    Lower is better, and each extra stretch costs 10. The divisions are the same.

     From     To  Time  Distance     Pace  Workout
     0:00   5:00  5:00     840 m  5:57/km  warm-up
     5:00   9:10  4:10   1,000 m  4:10/km  repeat 2
     9:10  11:10  2:00     240 m  8:20/km  easy
    11:10  13:40  2:30     600 m  4:10/km  repeat 3
    13:40  18:40  5:00     840 m  5:57/km  cool-down

    Repeat          Planned     Time  Distance     Pace  Off by  Recovery  Taken
         1  1,200 m at 4:10  skipped
         2  1,000 m at 4:10     4:10   1,000 m  4:10/km     0 s
         3    600 m at 4:10     2:30     600 m  4:10/km     0 s
    Ran 2 of 3 repeats. Skipped: 1.

    """

  laps = [ran(300, 840), ran(250, 1000), ran(120, 240), ran(150, 600), ran(300, 840)]
  with_tool(() => {
    write_session(laps, "1200m at 4:10\n1000m at 4:10\n600m at 4:10", reading_gap: 5)
    expect run_command("session.csv plan.txt") == CommandResult { stdout }
  })
}
