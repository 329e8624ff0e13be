// A CSV or a plan that can't be read, and a Python module that fails. Exports that are refused are
// in exports.tests.
import glue
import server/scenarios { CommandResult, run_command, write_file }
import /src/main { refusal, with_tool, write_session, write_ten_gentle_repeats }
import /src/old_module { OldModule }
import /src/workouts { paused, steady }

test "a run that can't be read is refused, with its name and line" with scenarios {
  with_tool(() => {
    expect run_command("lost.csv") == refusal("lost.csv: no such file or folder")

    write_file("short.csv", "time,distance\n0,0\n")
    expect run_command("short.csv")
      == refusal("short.csv: line 2: a run needs at least two readings")

    write_file("torn.csv", "time,distance\n0,0\n1\n")
    expect run_command("torn.csv")
      == refusal("torn.csv: a row has a different number of cells than the header, on line 3")
  })
}

test "a distance past the limit is refused, with its line and the range" with scenarios {
  with_tool(() => {
    write_file("far.csv", "time,distance\n0,0\n5,15\n10,10000000.01\n")
    expect run_command("far.csv")
      == refusal("far.csv: line 4: the distance has to be in meters, from 0 to 10000000")
  })
}

test "a plan that can't be read is refused" with scenarios {
  with_tool(() => {
    write_file("plan.txt", "# Tuesday\n6 x 400m")
    expect run_command("run.csv plan.txt")
      == refusal("plan.txt: line 2: expected a line such as: 6 x 400m at 3:45 recovery 90s")
  })
}

test "a failure in Python is reported, and no division is printed" with scenarios {
  with_tool(() => {
    OldModule.halve.answer_next([])
    message = "the Python module's answer is wrong: its stretches don't cover the run exactly once"
    expect run_command("run.csv")
      == CommandResult { exit_code: 1, stderr: "intervals: {message}\n" }
  })
}

test "an exception in Python is reported, and no division is printed" with scenarios {
  with_tool(() => {
    OldModule.scores.answer_next(glue.LibraryError { message: "ZeroDivisionError" })
    expect run_command("run.csv") == CommandResult {
      exit_code: 1,
      stderr: "intervals: the Python module failed: ZeroDivisionError\n",
    }
  })
}

test "scores that are too large to add up are reported, and no division is printed" with scenarios {
  with_tool(() => {
    // Ten seconds of running, with a pause after each. Each is scored by halving and by the search.
    laps = List.filled_by(20, at => if at % 2 == 0 { steady(1, 300) } else { paused(10) })
    write_session(laps)
    for _ in 0..20 { OldModule.scores.answer_next([1_000_000_000_000_000_000]) }
    message = "the Python module's answer is wrong: its scores add up to more than 10^18"
    expect run_command("session.csv")
      == CommandResult { exit_code: 1, stderr: "intervals: {message}\n" }
  })
}

test "a failure in Python at a lower penalty is reported too" with scenarios {
  with_tool(() => {
    write_ten_gentle_repeats()
    OldModule.halve.answer_next([300, 1440, 1620])  // Its real answer at 10.
    OldModule.halve.answer_next([])
    message = "the Python module's answer is wrong: its stretches don't cover the run exactly once"
    expect run_command("session.csv plan.txt")
      == CommandResult { exit_code: 1, stderr: "intervals: {message}\n" }
  })
}
