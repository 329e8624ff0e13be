// intervals RUN
import cli
import glue
import io
import system
import ./division
import ./old_module { WrongAnswer }
import ./report
import ./run { PauseGap }
import ./run_file
import ./units { Points }

type PenaltyPoints = Points where 0 <= it <= 1_000_000, "has to be from 0 to 1000000"

// Divides a run into stretches of steady pace.
data Options {
  run: cli.File,                // a CSV file with the columns time and distance
  penalty: PenaltyPoints = 10,  // what each extra stretch adds to the score
  pause: PauseGap = 10,         // the shortest gap in the recording that's a pause
}

Options is cli.Cli {
  run as "RUN", penalty as "--penalty POINTS", pause as "--pause SECONDS"
}

// The ways that the command can fail. Each one holds the message for the user.
type Failure = python_failed(Text) | bad_input(Text) | write_failed(Text)

fn read_text(file: cli.File) -> Text {
  io.read_text(file.path()) catch e { fail Failure.bad_input("{e.unquoted()}") }
}

fn analyze(options: Options) -> Text {
  run_text = read_text(options.run)
  run = run_file.parse(run_text, options.pause) catch e {
    fail Failure.bad_input("{options.run}: {e}")
  }

  comparison = division.compare(run, options.penalty.units) catch e {
    fail Failure.python_failed(match e {
      glue.LibraryError(error) => "the Python module failed: {error}"
      WrongAnswer(wrong) => "the Python module's answer is wrong: {wrong.message}"
    })
  }

  blocks = [
    report.summary(run),
    report.scores(comparison, options.penalty.units),
    report.stretches(run, comparison.optimal.parts),
  ]

  blocks.join("\n")
}

fn print_analysis(options: Options) {
  text = analyze(options)
  io.with_stdout(print => print(text)) catch e {
    fail Failure.write_failed("the output is incomplete: {e}")
  }
}

fn report_error(exit_code: u8, message: Str) -> u8 {
  io.report(exit_code, "intervals: {system.unquoted_line(message)}")
}

fn main() -> u8 {
  options = cli.read<Options>("intervals") catch e { return cli.report(e) }
  print_analysis(options) catch failure {
    return match failure {
      :python_failed(message) => report_error(1, message)
      :bad_input(message) => report_error(2, message)
      :write_failed(message) => report_error(3, message)
    }
  }

  0
}
