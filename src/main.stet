// dates [FILE]
//
// Reads a project as JSON, and prints its schedule.

must only panic explicitly

import cli
import io
import json
import system
import ./project { Project }
import ./report
import ./schedule { Schedule }

const exit_conflict: u8 = 1
const exit_bad_input: u8 = 2
const exit_lost_output: u8 = 3

// Schedules a project's tasks, each on its own working calendar.
data Options {
  file: cli.FileOrDash?,  // the project, as JSON (standard input if it's left out)
}

Options is cli.Cli { file as "FILE" }

fn read_project(file: cli.FileOrDash?) -> Project {
  json.decode_strict<Project>(io.reader_or_stdin(file?.path()).read_all())
}

fn complain(exit_code: u8, message: Str) -> u8 {
  io.report(exit_code, "dates: {system.unquoted_line(message)}")
}

fn main() -> u8 {
  options = cli.read<Options>("dates") catch e { return cli.report(e) }
  project = read_project(options.file) catch e { return complain(exit_bad_input, "{e}") }
  schedule = Schedule.of(project) catch e { return complain(exit_bad_input, "{e}") }
  io.write_stdout(report.text(schedule)) catch e {
    return complain(exit_lost_output, "the output is incomplete: {e}")
  }

  if schedule.conflicts.is_empty() { 0 } else { exit_conflict }
}
