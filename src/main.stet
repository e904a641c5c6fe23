// The command: it reads the two files, and prints the report.
import cli
import io
import system
import time { Date }
import zone
import ./code
import ./history
import ./ordinances
import ./report
import ./sheet { Mistake }
import ./survey
import ./warnings

// Lists the sections of a municipal code that have gone longest without a substantive amendment.
data Options {
  sections: cli.File,  // CSV of the sections, in code order
  history: cli.File,   // CSV of what each ordinance did to them
  as_of: Date?,        // the day to measure ages on, if not today
  oldest: Count = 3,   // how many sections to list for each chapter
}

Options is cli.Cli {
  sections as "SECTIONS", history as "HISTORY", as_of as "--as-of DATE"
}

type Count = Size where it >= 1, "has to be at least 1"

type Failure { exit_code: u8, message: Text }

const exit_bad_input: u8 = 1
const exit_cannot_start: u8 = 2
const exit_output_lost: u8 = 3

fn today() -> Date {
  local = zone.local(system.time_zone()) catch e {
    fail Failure { exit_code: exit_cannot_start, message: "{e}, so pass --as-of" }
  }

  local.to_local(Clock.now()).date
}

fn load<T: Owned>(file: cli.File, parse: fn(Str) -> T fails Mistake) -> T {
  text = io.read_text(file.path()) catch e {
    fail Failure { exit_code: exit_cannot_start, message: "{e}" }
  }

  parse(text) catch e {
    fail Failure { exit_code: exit_bad_input, message: "{file.text()}:{e.line}: {e.message}" }
  }
}

fn run(options: Options) {
  as_of = options.as_of else today()
  listed = load(options.sections, text => code.parse(text))
  (doubts, outcome) = load(options.history, text => {
    entries = history.parse(text, as_of)
    (warnings.changed_figures(entries), ordinances.replay(entries))
  })

  for warning in doubts + warnings.unmatched_numbers(listed, outcome) {
    Log.line("staleness: warning: {system.unquoted_line(warning)}")
  }

  chapters = survey.measure(listed, outcome.register, as_of)

  io.with_stdout(add => add(report.text(chapters, as_of, options.oldest))) catch e {
    fail Failure { exit_code: exit_output_lost, message: "the report is incomplete: {e}" }
  }
}

fn main() -> u8 {
  options = cli.read<Options>("staleness") catch e { return cli.report(e) }
  run(options) catch failure {
    return io.report(failure.exit_code, "staleness: {system.unquoted_line(failure.message)}")
  }

  0
}
