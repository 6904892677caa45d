// The command: reads the logs, and reports on them. No other module uses a port.
import cli
import io
import json
import system
import tzdata
import zone { Zone }
import ./events { Events }
import ./json_report
import ./json_table
import ./pauses { Pause }
import ./robots { RunLength }
import ./stitch { Report, Rules, stitch }
import ./tables { Grouping }
import ./text_report
import ./text_table

// Stitches page views into visitor sessions. Reads JSON Lines from each FILE, or standard input.
data Options {
  files: List<cli.File>,
  pause: Pause = 30m,         // a gap this long ends a session
  robot_run: RunLength = 10,  // this many evenly spaced views in a row are a robot's
  json: Bool,                 // print JSON Lines, with every view or row
  by: By?,                    // print a table of totals, with a row for each day or page
  zone: ZoneName?,            // for --by day, use this IANA time zone and not UTC
  merge_pages: Bool,          // for --by page, give a page one row, however its address is written
}
  where zone is none or by == :day, "--zone can only be used with --by day",
    not merge_pages or by == :page, "--merge-pages can only be used with --by page"

type By = day | page

type ZoneName = Text
  where tzdata.load(it) is not none, "must be the name of an IANA time zone, such as Europe/Berlin"

Options is cli.Cli { files as "FILE", by as "--by", zone as "--zone NAME" }

fn Options.clocks(self) -> Zone {
  name = @zone else return Zone.new_utc()
  tzdata.load(name) else panic("a ZoneName is known")
}

// Returns none for the ordinary report.
fn Options.grouping(self) -> Grouping? {
  match try @by {
    :day => :day(@clocks())
    :page => if @merge_pages { :merged_page } else { :page }
  }
}

type Failure = invalid_line(Text) | read_failed(Text)

// Adds the events in a file, or in standard input if there's none.
fn read_into(edit log: Events, file: cli.File?) {
  var line_number = 0
  io.reader_or_stdin(file?.path()).each_line(line => {
    line_number += 1
    log.add_line(line)
  }) catch e {
    name = file?.text() else "standard input"
    match e {
      json.Error(problem) => fail Failure.invalid_line("{name}, line {line_number}: {problem}")
      io.Error(problem) => fail Failure.read_failed("{problem}")
    }
  }
}

fn read_events(files: [cli.File]) -> Events {
  var log = Events {}
  if files.is_empty() { read_into(edit log, none) }
  for file in files { read_into(edit log, file) }
  log
}

fn report_error(exit_code: u8, message: Str) -> u8 {
  io.report(exit_code, "visits: {system.unquoted_line(message)}")
}

// Sends what `write` adds to standard output, and returns the exit code.
fn print(write: fn(fn([u8]) fails io.Error) fails io.Error) -> u8 {
  io.with_stdout(write) catch e { return report_error(3, "the output is incomplete: {e}") }
  0
}

// `cli` would print this itself, but would exit with 101 if it couldn't.
fn print_help(lines: [LogLine]) -> u8 {
  print(add => for line in lines { add("{line}\n") })
}

fn print_report(report: Report, options: Options) -> u8 {
  print(add => {
    if options.json { json_report.write(report, add) } else { text_report.write(report, add) }
  })
}

fn print_table(report: Report, grouping: Grouping, options: Options) -> u8 {
  totals = tables.tabulate(report, options.pause, grouping) catch e {
    return report_error(1, "{e}")
  }

  print(add => {
    if options.json { json_table.write(totals, add) } else { text_table.write(totals, add) }
  })
}

fn main() -> u8 {
  options = cli.read<Options>("visits", prints_help: false) catch e {
    return if e.reason is :help { print_help(e.help) } else { cli.report(e) }
  }

  log = read_events(options.files) catch failure {
    return match failure {
      :invalid_line(message) => report_error(1, message)
      :read_failed(message) => report_error(2, message)
    }
  }

  report = stitch(log, Rules { pause: options.pause, robot_run: options.robot_run })
  match options.grouping() {
    some(grouping) => print_table(report, grouping, options)
    none => print_report(report, options)
  }
}
