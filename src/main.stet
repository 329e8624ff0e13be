// intervals RUN [PLAN]
import cli
import glue
import io
import system
import ./analysis { Choice, usual_penalty }
import ./division
import ./export
import ./laps { Slack }
import ./old_module { WrongAnswer }
import ./parts { Shortest, max_shortest, min_shortest }
import ./plan { Repeat }
import ./report
import ./run { PauseGap, Run }
import ./run_csv
import ./track
import ./units { Points }

type PenaltyPoints = Points where 0 <= it <= 1_000_000, "has to be from 0 to 1000000"

// Divides a run into stretches of steady pace, and lines them up with the planned workout.
data Options {
  run: cli.File,            // a TCX (.tcx) or GPX (.gpx) export, or a CSV with time and distance
  plan: cli.File?,          // a text file with lines such as: 6 x 400m at 3:45 recovery 90s
  penalty: PenaltyPoints?,  // what each extra stretch adds to the score (10, 5 or 2 by default)
  shortest: Shortest = 1,   // avoid shorter stretches than this
  pause: PauseGap = 10,     // the shortest gap in the recording that's a pause
  slack: Slack = 15,        // how much slower than its target pace a repeat may be
}

Options is cli.Cli {
  run as "RUN",
  plan as "PLAN",
  penalty as "--penalty POINTS",
  shortest as "--shortest SECONDS",
  pause as "--pause SECONDS",
  slack as "--slack PERCENT"
}

// The ways that the command can fail. Each one holds the message for the user.
type Failure = python_failed(Text) | bad_input(Text) | write_failed(Text)

fn read_text(file: cli.File) -> Text {
  io.read_text(file.path()) catch e { fail Failure.bad_input("{e.unquoted()}") }
}

fn read_points(file: cli.File, format: export.Format) -> List<track.Point> {
  contents = io.read(file.path()) catch e { fail Failure.bad_input("{e.unquoted()}") }
  export.points(contents, format) catch e { fail Failure.bad_input("{file}: {e}") }
}

fn read_run(file: cli.File, pause_gap: PauseGap) -> Run {
  claim if succeeds { result.pause_gap == pause_gap }
  claim if succeeds and export.format_of(file.text()) is not none {
    any read_points returned points { track.is_run_of(result, points) }
  }

  if export.format_of(file.text()) is some(format) {
    points = read_points(file, format)
    return track.to_run(points, pause_gap) catch e { fail Failure.bad_input("{file}: {e}") }
  }

  text = read_text(file)
  run_csv.parse(text, pause_gap) catch e { fail Failure.bad_input("{file}: {e}") }
}

fn read_plan(file: cli.File) -> List<Repeat> {
  text = read_text(file)
  plan.parse(text) catch e { fail Failure.bad_input("{file}: {e}") }
}

fn report_without_plan(run: Run, options: Options) -> Text {
  // It's the report for this run and shortest stretch, at the typed penalty or else at 10.
  claim if succeeds {
    any report.without_plan(its_run, comparison) returned text {
      result == text
        and identical(its_run, run)
        and comparison.penalty == (options.penalty?.units else 100_000)
        and comparison.shortest == options.shortest
    }
  }

  comparison = division.compare(run, options.penalty?.units else usual_penalty, options.shortest)
  report.without_plan(run, comparison)
}

fn report_with_plan(run: Run, repeats: [Repeat], options: Options) -> Text {
  // It's the report for this run, plan, slack and shortest stretch. A typed penalty is used as it
  // is.
  claim if succeeds {
    any report.with_plan(its_run, its_repeats, slack, choice) returned text {
      result == text
        and identical(its_run, run)
        and its_repeats == repeats
        and slack == options.slack
        and choice.analysis.accounts_for(options.shortest)
        and if options.penalty is some(typed) {
          choice.analysis.comparison.penalty == typed.units
            and choice.usual_count is none
            and any analysis.with_penalty returned made { identical(made, choice.analysis) }
        } else {
          any analysis.choose returned chosen { identical(chosen, choice) }
        }
    }
  }

  claim before analysis.choose(its_run, its_repeats, slack, _) {
    identical(its_run, run) and its_repeats == repeats and slack == options.slack
  }

  claim before analysis.with_penalty(its_run, its_repeats, slack, _, shortest) {
    identical(its_run, run)
      and its_repeats == repeats
      and slack == options.slack
      and shortest == options.shortest
  }

  choice = if options.penalty is some(typed) {
    Choice {
      analysis: analysis.with_penalty(run, repeats, options.slack, typed.units, options.shortest),
    }
  } else {
    analysis.choose(run, repeats, options.slack, options.shortest)
  }

  report.with_plan(run, repeats, options.slack, choice)
}

fn analyze(options: Options) -> Text {
  // It's one of those two reports, for the files and the options that she gave.
  claim before read_run(file, pause_gap) {
    identical(file, options.run) and pause_gap == options.pause
  }

  claim before read_plan(file) { identical(some(file), options.plan) }
  claim before report_without_plan(run, given) {
    identical(given, options) and any read_run returned its_run { identical(its_run, run) }
  }

  claim before report_with_plan(run, repeats, given) {
    identical(given, options)
      and (any read_run returned its_run { identical(its_run, run) })
      and any read_plan returned its_repeats { its_repeats == repeats }
  }

  claim if succeeds {
    if options.plan is none {
      any report_without_plan returned text { result == text }
    } else {
      any report_with_plan returned text { result == text }
    }
  }

  run = read_run(options.run, options.pause)
  planned = if options.plan is some(file) { some(read_plan(file)) } else { none }
  match planned {
    some(repeats) => report_with_plan(run, repeats, options)
    none => report_without_plan(run, options)
  } catch e {
    fail Failure.python_failed(match e {
      glue.LibraryError(error) => "the Python module failed: {error}"
      WrongAnswer(wrong) => "the Python module's answer is wrong: {wrong.message}"
    })
  }
}

fn print_analysis(options: Options) {
  claim if succeeds {
    any analyze(given) returned text { identical(given, options) and io.printed() == text }
  }

  text = analyze(options)
  io.with_stdout(print => print(text)) catch e {
    fail Failure.write_failed("the output is incomplete: {e}")
  }
}

fn report_error(exit_code: u8, message: Str) -> u8 {
  io.report(exit_code, "intervals: {system.unquoted_line(message)}")
}

// Gives one message for every --shortest that's out of range. cli's own has no unit, and has no
// range either if the number is too large for an Int. A message on the type, as the other options
// have, wouldn't cover that number, and would take the range out of the help.
fn reword_bad_shortest(take error: cli.Error) -> cli.Error {
  if error.reason != :invalid or "{error.name}" != "--shortest" { return error }
  cli.invalid("intervals", "--shortest: has to be from {min_shortest} to {max_shortest} seconds")
}

fn main() -> u8 {
  // If it accepts the command line and exits with 0, it has printed that report and nothing else.
  claim before analyze(given) {
    any cli.read<Options>(_, _, _, _, _) returned options { identical(given, options) }
  }

  claim if result == 0 {
    cli.read<Options> failed _ or any analyze returned text { io.printed() == text }
  }

  options = cli.read<Options>("intervals") catch e { return cli.report(reword_bad_shortest(e)) }
  print_analysis(options) catch failure {
    return match failure {
      :python_failed(message) => report_error(1, message)
      :bad_input(message) => report_error(2, message)
      :write_failed(message) => report_error(3, message)
    }
  }

  0
}
