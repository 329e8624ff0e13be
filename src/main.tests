// These tests run the real main on a simulated machine.
import server/scenarios { CommandResult, run_command, write_file }

fn with_tool(scene: fn()) {
  run = "time,distance\n0,0\n5,15\n10,40\n70,41\n75,56\n"
  scenarios.run(main, autostart: false, files: [("run.csv", run)], scene)
}

fn refusal(message: Str) -> CommandResult {
  CommandResult { exit_code: 2, stderr: "intervals: {message}\n" }
}

test "--pause chooses which gaps are pauses" with scenarios {
  with_tool(() => {
    expect run_command("run.csv").stdout.starts_with("Run: 56 m in 1:15, with 1 pause\n")
    expect run_command("run.csv --pause 61").stdout.contains("with 0 pauses\n")
    expect run_command("run.csv --pause 1").exit_code == 2
  })
}

test "a run that can't be read is refused, with its name and line" with scenarios {
  with_tool(() => {
    expect run_command("lost.csv") == refusal("lost.csv: no such file or folder")

    write_file("short.csv", "time,distance\n0,0\n")
    expect run_command("short.csv")
      == refusal("short.csv: line 2: a run needs at least two readings")

    write_file("torn.csv", "time,distance\n0,0\n1\n")
    expect run_command("torn.csv")
      == refusal("torn.csv: a row has a different number of cells than the header, on line 3")
  })
}
