// The command: it reads the two files, saves the map, and prints a report, a trace or a worklist.
import cli
import io
import system
import time { Date }
import zone
import ./checks { Checked }
import ./code
import ./history
import ./outcome { Outcome }
import ./picture
import ./report
import ./sheet { Mistake }
import ./survey
import ./tracing
import ./worklist

// Maps the years since each section of a municipal code was substantively amended.
data Options {
  sections: cli.File,     // CSV of the sections, in code order
  history: cli.File,      // CSV of what each ordinance did to them
  out: cli.File?,         // where to save the map, as a PPM (required for the report)
  as_of: Date?,           // the day to measure ages on, if not today
  oldest: Count = 3,      // how many sections to list for each chapter
  columns: Count = 30,    // the most cells in a row
  ancient: Horizon = 60,  // the age that gets the darkest color
  trace: Text?,           // print this section's record, and not the report
  worklist: MinYears?,    // print the sections this old or undated as CSV, and not the report
}
  where trace is none or worklist is none, "--trace and --worklist can't be given together",
    out is not none or trace is not none or worklist is not none, "--out is needed"

Options is cli.Cli {
  sections as "SECTIONS",
  history as "HISTORY",
  out as "-o --out",
  as_of as "--as-of DATE",
  ancient as "--ancient YEARS",
  trace as "--trace NUMBER",
  worklist as "--worklist YEARS"
}

type Count = Int where it >= 1
type MinYears = Int where it >= 0
type Horizon = Int where 1 <= it <= 9999

type Failure { exit_code: u8, message: Text }

const exit_bad_input: u8 = 1
const exit_cannot_start: u8 = 2
const exit_output_lost: u8 = 3

fn today() -> Date {
  local = zone.local(system.time_zone()) catch e {
    fail Failure { exit_code: exit_cannot_start, message: "{e}, so pass --as-of" }
  }

  local.to_local(Clock.now()).date
}

fn load<T: Owned>(file: cli.File, parse: fn(Str) -> T fails Mistake) -> T {
  text = io.read_text(file.path()) catch e {
    fail Failure { exit_code: exit_cannot_start, message: "{e}" }
  }

  parse(text) catch e {
    fail Failure { exit_code: exit_bad_input, message: "{file.text()}:{e.line}: {e.message}" }
  }
}

fn refuse_to_overwrite(input: cli.File, out: cli.File) {
  is_same = io.is_same_file(input.path(), out.path()) catch e {
    fail Failure { exit_code: exit_cannot_start, message: "{e}" }
  }

  if is_same {
    fail Failure { exit_code: exit_cannot_start, message: "--out is one of the inputs" }
  }
}

fn printout(options: Options, chapters: [survey.Chapter], outcome: Outcome, as_of: Date) -> Text {
  if options.trace is some(given) {
    number = sheet.trim(given)
    section = survey.find(chapters, number) else fail Failure {
      exit_code: exit_cannot_start,
      message: tracing.unlisted(number, chapters, outcome),
    }

    return tracing.text(section, outcome.record(number), as_of)
  }

  if options.worklist is some(min_years) {
    return worklist.text(chapters, outcome, as_of, min_years, options.columns)
  }

  report.text(chapters, as_of, options.oldest)
}

fn run(options: Options) {
  if options.out is some(out) {
    refuse_to_overwrite(options.sections, out)
    refuse_to_overwrite(options.history, out)
  }

  as_of = options.as_of else today()
  listed = load(options.sections, text => code.parse(text))
  Checked { outcome, warnings } =
    load(options.history, text => checks.check_and_replay(history.parse(text), listed, as_of))
  for warning in warnings {
    Log.line("staleness: warning: {system.unquoted_line(warning)}")
  }

  chapters = survey.measure(listed, outcome, as_of)

  // This comes before the map, so that a trace that's refused saves nothing.
  printed = printout(options, chapters, outcome, as_of)
  if options.out is some(out) {
    style = picture.Style { columns: options.columns, ancient: options.ancient }
    io.save_or_print(out.path(), add => picture.write(chapters, as_of, style, add)) catch e {
      fail Failure { exit_code: exit_output_lost, message: "the map wasn't saved: {e}" }
    }
  }

  io.with_stdout(add => add(printed)) catch e {
    fail Failure { exit_code: exit_output_lost, message: "the report is incomplete: {e}" }
  }
}

fn main() -> u8 {
  options = cli.read<Options>("staleness") catch e { return cli.report(e) }
  run(options) catch failure {
    return io.report(failure.exit_code, "staleness: {system.unquoted_line(failure.message)}")
  }

  0
}
