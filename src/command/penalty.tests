// Which penalty is used, and what the report says about it.
import server/scenarios { CommandResult, run_command }
import /src/laps { Lap }
import /src/main { credited, mixed_laps, with_tool, write_session, write_ten_gentle_repeats }
import /src/old_module { OldModule }
import /src/workouts { on_and_off, paused, steady }

// Returns the report's comparison of the divisions, and all from the line that begins "Ran".
fn scores_and_verdict(arguments: Str) -> Text {
  result = run_command(arguments)
  expect result.exit_code == 0
  [_, scores, _, workout] = result.stdout.split_text("\n\n").list() else panic("not a whole report")
  verdict = workout.find_bytes("Ran ") else panic("no verdict")
  "{scores}\n{workout[verdict..].trim_end()}"
}

test "ten gentle repeats that were run on pace are credited with no options" with scenarios {
  stdout = """
    Run: 4,609 m in 27:00, with 0 pauses

    Division       Stretches  Unsteadiness  Penalties     Score
    old (halving)         21        0.0000   100.0000  100.0000
    new (optimal)         21        0.0000   100.0000  100.0000
    Lower is better, and each extra stretch costs 5. The divisions are the same.

     From     To  Time  Distance     Pace  Workout
     0:00   5:00  5:00     768 m  6:31/km  warm-up
     5:00   6:00  1:00     200 m  5:00/km  repeat 1
     6:00   7:00  1:00     154 m  6:31/km  recovery 1
     7:00   8:00  1:00     200 m  5:00/km  repeat 2
     8:00   9:00  1:00     154 m  6:31/km  recovery 2
     9:00  10:00  1:00     200 m  5:00/km  repeat 3
    10:00  11:00  1:00     154 m  6:31/km  recovery 3
    11:00  12:00  1:00     200 m  5:00/km  repeat 4
    12:00  13:00  1:00     154 m  6:31/km  recovery 4
    13:00  14:00  1:00     200 m  5:00/km  repeat 5
    14:00  15:00  1:00     154 m  6:31/km  recovery 5
    15:00  16:00  1:00     200 m  5:00/km  repeat 6
    16:00  17:00  1:00     154 m  6:31/km  recovery 6
    17:00  18:00  1:00     200 m  5:00/km  repeat 7
    18:00  19:00  1:00     154 m  6:31/km  recovery 7
    19:00  20:00  1:00     200 m  5:00/km  repeat 8
    20:00  21:00  1:00     154 m  6:31/km  recovery 8
    21:00  22:00  1:00     200 m  5:00/km  repeat 9
    22:00  23:00  1:00     154 m  6:31/km  recovery 9
    23:00  24:00  1:00     200 m  5:00/km  repeat 10
    24:00  27:00  3:00     461 m  6:31/km  cool-down

    Repeat       Planned  Time  Distance     Pace  Off by  Recovery  Taken
         1  1:00 at 5:00  1:00     200 m  5:00/km     0 s      1:00  1:00, 154 m
         2  1:00 at 5:00  1:00     200 m  5:00/km     0 s      1:00  1:00, 154 m
         3  1:00 at 5:00  1:00     200 m  5:00/km     0 s      1:00  1:00, 154 m
         4  1:00 at 5:00  1:00     200 m  5:00/km     0 s      1:00  1:00, 154 m
         5  1:00 at 5:00  1:00     200 m  5:00/km     0 s      1:00  1:00, 154 m
         6  1:00 at 5:00  1:00     200 m  5:00/km     0 s      1:00  1:00, 154 m
         7  1:00 at 5:00  1:00     200 m  5:00/km     0 s      1:00  1:00, 154 m
         8  1:00 at 5:00  1:00     200 m  5:00/km     0 s      1:00  1:00, 154 m
         9  1:00 at 5:00  1:00     200 m  5:00/km     0 s      1:00  1:00, 154 m
        10  1:00 at 5:00  1:00     200 m  5:00/km     0 s      1:00  -
    Ran 10 of 10 repeats.
    The penalty was lowered to 5, because 10 finds 0 of the repeats.

    """

  with_tool(() => {
    write_ten_gentle_repeats()
    expect run_command("session.csv plan.txt") == CommandResult { stdout }
  })
}

test "30 seconds on and 30 off needs a penalty of 2" with scenarios {
  with_tool(() => {
    laps = [steady(180, 280)] + on_and_off(6, 30, 357, 280) + [steady(150, 280)]
    write_session(laps, "6 x 30s at 4:40 recovery 30s")
    expect scores_and_verdict("session.csv plan.txt") == """
      Division       Stretches  Unsteadiness  Penalties    Score
      old (halving)         13        0.0000    24.0000  24.0000
      new (optimal)         13        0.0000    24.0000  24.0000
      Lower is better, and each extra stretch costs 2. The divisions are the same.
      Ran 6 of 6 repeats.
      The penalty was lowered to 2, because 10 finds 0 of the repeats.
      """
  })
}

test "a skipped repeat stays skipped, and a tie between 5 and 2 goes to 5" with scenarios {
  with_tool(() => {
    laps = [steady(300, 272)]
      + on_and_off(3, 60, 333, 272)
      + [steady(180, 272)]
      + on_and_off(2, 60, 333, 272)
      + [steady(180, 272)]
    write_session(laps, "6 x 1min at 5:00 recovery 1min")
    expect scores_and_verdict("session.csv plan.txt") == """
      Division       Stretches  Unsteadiness  Penalties    Score
      old (halving)          5       44.6520    20.0000  64.6520
      new (optimal)         11        0.0000    50.0000  50.0000
      Lower is better, and each extra stretch costs 5. The new division scores better by 14.652.
      Only the new division splits at 7:00, 8:00, 9:00, 10:00, 13:00, 14:00.
      Ran 5 of 6 repeats. Skipped: 4.
      The penalty was lowered to 5, because 10 finds 0 of the repeats.
      """
  })
}

test "the penalty is lowered even if 10 finds some of the repeats" with scenarios {
  with_tool(() => {
    plan = "2 x 400m at 3:45 recovery 90s\n4 x 1min at 5:00 recovery 1min"
    sharp: List<Lap> = [steady(90, 444), paused(90), steady(90, 444), steady(90, 272)]
    laps = [steady(180, 272)] + sharp + on_and_off(4, 60, 333, 272) + [steady(180, 272)]
    write_session(laps, plan)
    expect scores_and_verdict("session.csv plan.txt") == """
      Division       Stretches  Unsteadiness  Penalties    Score
      old (halving)          6       38.2731    20.0000  58.2731
      new (optimal)         12        0.0000    50.0000  50.0000
      Lower is better, and each extra stretch costs 5. The new division scores better by 8.2731.
      Only the new division splits at 10:00, 11:00, 12:00, 13:00, 14:00, 15:00.
      Ran 6 of 6 repeats.
      The penalty was lowered to 5, because 10 finds 2 of the repeats.
      """
  })
}

test "the penalty stays at 10 if a lower one finds no more" with scenarios {
  with_tool(() => {
    laps = [steady(180, 280), steady(90, 444), steady(270, 240), steady(90, 444), steady(180, 280)]
    write_session(laps, "3 x 400m at 3:45 recovery 90s")
    expect scores_and_verdict("session.csv plan.txt") == """
      Division       Stretches  Unsteadiness  Penalties    Score
      old (halving)          5        0.0000    40.0000  40.0000
      new (optimal)          5        0.0000    40.0000  40.0000
      Lower is better, and each extra stretch costs 10. The divisions are the same.
      Ran 2 of 3 repeats. Skipped: 2.
      """
  })
}

test "no lower penalty is tried once every repeat is credited" with scenarios {
  with_tool(() => {
    write_ten_gentle_repeats()
    expect run_command("session.csv plan.txt").exit_code == 0
    expect OldModule.halve.calls.map(call => Int(call.args.penalty)) == [100_000, 50_000]
  })
}

type RepeatCount = Int where 1 <= it <= 6

test "with no --penalty, the report is that of the highest of 10, 5 and 2 that credits most" (
  seed: u64,
  count: RepeatCount,
) with scenarios {
  with_tool(() => {
    laps = [steady(60, 280)] + mixed_laps(seed) + [steady(60, 280)]
    write_session(laps, "{count} x 30s at 4:40 recovery 30s")
    typed = [10, 5, 2].map(penalty => {
      (penalty, run_command("session.csv plan.txt --penalty {penalty}").stdout)
    })

    (best, report) =
      typed.max_by(((penalty, text)) => (credited(text), penalty)) else panic("three were typed")

    var expected = ""
    for line in report.lines() {
      expected += "{line}\n"
      if line.starts_with("Ran ") and best != 10 {
        found = credited(typed[0].1)
        expected += "The penalty was lowered to {best}, because 10 finds {found} of the repeats.\n"
      }
    }

    expect run_command("session.csv plan.txt") == CommandResult { stdout: expected }
  })
}

test "a typed penalty is used as it is, even 10" with scenarios {
  with_tool(() => {
    write_ten_gentle_repeats()
    expect scores_and_verdict("session.csv plan.txt --penalty 10") == """
      Division       Stretches  Unsteadiness  Penalties     Score
      old (halving)          3      168.5084    20.0000  188.5084
      new (optimal)          3      168.5084    20.0000  188.5084
      Lower is better, and each extra stretch costs 10. The divisions are the same.
      Ran 0 of 10 repeats. Skipped: 1, 2, 3, 4, 5, 6, 7, 8, 9, 10.
      A longer stretch near the target pace may hide a repeat. Try a lower --penalty.
      """
  })
}

test "without a plan, the penalty stays at 10" with scenarios {
  stdout = """
    Run: 4,609 m in 27:00, with 0 pauses

    Division       Stretches  Unsteadiness  Penalties     Score
    old (halving)          3      168.5084    20.0000  188.5084
    new (optimal)          3      168.5084    20.0000  188.5084
    Lower is better, and each extra stretch costs 10. The divisions are the same.

     From     To   Time  Distance     Pace
     0:00   5:00   5:00     768 m  6:31/km
     5:00  24:00  19:00   3,380 m  5:37/km
    24:00  27:00   3:00     461 m  6:31/km

    """

  with_tool(() => {
    write_ten_gentle_repeats()
    expect run_command("session.csv") == CommandResult { stdout }
  })
}

test "a gentle repeat that's lost in the warm-up isn't called skipped without a warning"
    with scenarios {
  laps = [steady(600, 300), steady(60, 333), steady(60, 240)]
  with_tool(() => {
    write_session(laps, "1min at 5:00")
    expect run_command("session.csv plan.txt --penalty 10").stdout
      .ends_with("Try a lower --penalty.\n")
    expect credited(run_command("session.csv plan.txt").stdout) == 1
    expect run_command("session.csv plan.txt --penalty 3").stdout.ends_with("Ran 1 of 1 repeat.\n")
  })
}

test "a lower penalty isn't advised when it's 0 already" with scenarios {
  with_tool(() => {
    laps = [steady(30, 300), steady(150, 445), steady(30, 300)]
    write_session(laps, "400m at 3:45")
    expect run_command("session.csv plan.txt --penalty 0").stdout.ends_with("Skipped: 1.\n")
    expect run_command("session.csv plan.txt --penalty 0.0001").stdout
      .ends_with("Try a lower --penalty.\n")
  })
}

test "the line about a lowered penalty comes before any advice" with scenarios {
  with_tool(() => {
    laps = [steady(120, 272)]
      + on_and_off(3, 60, 333, 272)
      + [steady(60, 272), steady(180, 333), steady(120, 272)]
    write_session(laps, "4 x 1min at 5:00 recovery 1min")
    expect scores_and_verdict("session.csv plan.txt") == """
      Division       Stretches  Unsteadiness  Penalties    Score
      old (halving)          5       26.7912    20.0000  46.7912
      new (optimal)          9        0.0000    40.0000  40.0000
      Lower is better, and each extra stretch costs 5. The new division scores better by 6.7912.
      Only the new division splits at 4:00, 5:00, 6:00, 7:00.
      Ran 3 of 4 repeats. Skipped: 4.
      The penalty was lowered to 5, because 10 finds 0 of the repeats.
      A longer stretch near the target pace may hide a repeat. Try a lower --penalty.
      """
  })
}
