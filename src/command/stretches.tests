// The table of stretches and pauses, and the comparison of the two divisions.
import server/scenarios { CommandResult, run_command, write_file }
import /src/main { with_tool }

test "each stretch and pause is listed with its pace" with scenarios {
  stdout = """
    Run: 56 m in 1:15, with 1 pause

    Division       Stretches  Unsteadiness  Penalties   Score
    old (halving)          3        0.0000     9.9999  9.9999
    new (optimal)          3        0.0000     9.9999  9.9999
    Lower is better, and each extra stretch costs 9.9999. The divisions are the same.

    From    To  Time  Distance     Pace
    0:00  0:05  0:05      15 m  5:33/km
    0:05  0:10  0:05      25 m  3:20/km
    0:10  1:10  1:00       1 m   paused
    1:10  1:15  0:05      15 m  5:33/km

    """

  with_tool(() => {
    expect run_command("run.csv --penalty 9.9999") == CommandResult { stdout }
    expect run_command("run.csv").stdout.contains("0:00  0:10  0:10      40 m  4:10/km")
    expect run_command("run.csv --penalty=-1").exit_code == 2
  })
}

test "the report says where the divisions differ" with scenarios {
  with_tool(() => {
    // A 30-second effort at 4 m/s, in a run at 3 m/s. No single split is worth its penalty.
    write_file("hidden.csv", "time,distance\n0,0\n100,300\n130,420\n230,720\n")
    expect run_command("hidden.csv --pause 200").stdout.contains("""
      Division       Stretches  Unsteadiness  Penalties    Score
      old (halving)          1       26.0869     0.0000  26.0869
      new (optimal)          3        0.0000    20.0000  20.0000
      Lower is better, and each extra stretch costs 10. The new division scores better by 6.0869.
      Only the new division splits at 1:40, 2:10.

      """)
  })
}

test "--pause chooses which gaps are pauses" with scenarios {
  with_tool(() => {
    expect run_command("run.csv").stdout.starts_with("Run: 56 m in 1:15, with 1 pause\n")
    expect run_command("run.csv --pause 61").stdout.contains("with 0 pauses\n")
    expect run_command("run.csv --pause 1").exit_code == 2
  })
}

test "distance gained in a pause counts toward the run and a recovery, but toward no pace"
    with scenarios {
  // The readings are 100 seconds apart, and 120 across each of the two pauses.
  run = "time,distance\n0,0\n100,400\n200,800\n320,850\n420,1250\n520,1650\n640,1720\n"
  with_tool(() => {
    write_file("drift.csv", run)
    write_file("plan.txt", "1600m at 4:10 recovery 2min")
    report = run_command("drift.csv plan.txt --pause 120").stdout
    expect report.starts_with("Run: 1,720 m in 10:40, with 2 pauses\n")
    expect report.contains(
      "1  1,600 m at 4:10  6:40   1,600 m  4:10/km     0 s      2:00  2:00, 70 m\n"
    )
  })
}
