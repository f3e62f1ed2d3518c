// dates [FILE] [--delay TASK --by MINUTES]
//
// Reads a project as JSON, and prints its schedule, or the one that would follow a delay.

must only panic explicitly

import cli
import io
import json
import system
import ./project { Project }
import ./report
import ./schedule { Schedule }
import ./what_if { Slip, WhatIf }

const exit_conflict: u8 = 1
const exit_bad_input: u8 = 2
const exit_lost_output: u8 = 3

// Schedules a project's tasks, each on its own working calendar.
data Options {
  file: cli.FileOrDash?,  // the project, as JSON (standard input if it's left out)
  delay: Text?,           // show what would follow if this task were delayed
  by: Slip?,              // how many of its own working minutes it's delayed by
}
  where delay is none or by is not none, "--delay needs --by, to say by how many minutes",
    by is none or delay is not none, "--by needs --delay, to say which task"

Options is cli.Cli {
  file as "FILE", delay as "--delay TASK", by as "--by MINUTES"
}

fn read_project(file: cli.FileOrDash?) -> Project {
  json.decode_strict<Project>(io.reader_or_stdin(file?.path()).read_all())
}

fn complain(exit_code: u8, message: Str) -> u8 {
  io.report(exit_code, "dates: {system.unquoted_line(message)}")
}

// Returns the exit code.
fn print_report(text: Str, schedule: Schedule) -> u8 {
  io.write_stdout(text) catch e {
    return complain(exit_lost_output, "the output is incomplete: {e}")
  }

  if schedule.conflicts.is_empty() { 0 } else { exit_conflict }
}

fn main() -> u8 {
  options = cli.read<Options>("dates", reject_repeats: true) catch e { return cli.report(e) }
  project = read_project(options.file) catch e { return complain(exit_bad_input, "{e}") }
  schedule = Schedule.of(project) catch e { return complain(exit_bad_input, "{e}") }
  if options.delay is some(task) and options.by is some(slip) {
    what_if = WhatIf.of(schedule, task, slip) catch e { return complain(exit_bad_input, "{e}") }
    return print_report(report.what_if_text(what_if), what_if.schedule)
  }

  print_report(report.text(schedule), schedule)
}
