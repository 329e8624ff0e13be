// The options' ranges, and the help.
import server/scenarios { run_command }
import /src/main { refusal, with_tool }

test "each option is accepted up to its limits, and refused past them" with scenarios {
  (option, low, high) =
    each(("pause", 2, 3600), ("shortest", 1, 3600), ("slack", 0, 100), ("penalty", 0, 1_000_000))
  with_tool(() => {
    codes = [low - 1, low, high, high + 1].map(
      value => run_command("run.csv --{option}={value}").exit_code
    )
    expect codes == [2, 0, 0, 2]
  })
}

test "--shortest has to be a whole number, and one that's out of range is told the range"
    with scenarios {
  with_tool(() => {
    for value in ["0", "3601", "-1", "99999999999999999999"] {
      expect run_command("run.csv --shortest {value}")
        == refusal("--shortest: has to be from 1 to 3600 seconds (see --help)")
    }

    for option in ["--shortest 2.5", "--shortest 10s", "--shortest=", "--shortest"] {
      result = run_command("run.csv {option}")
      expect result.exit_code == 2 and result.stdout == ""
    }
  })
}

test "the help names the formats" with scenarios {
  with_tool(() => {
    help = run_command("--help").stdout
    expect ["TCX", "GPX", "CSV"].all(format => help.contains(format))
  })
}

test "the help describes --shortest, and gives its range once" with scenarios {
  with_tool(() => {
    help = run_command("--help").stdout
    expect help.contains("--shortest SECONDS  avoid") and help.count("1 to 3600") == 1
  })
}
