// Cuts a printed report into its sections, cells and amounts, for the tests that read one. It calls
// none of the report's helpers.
import ../project { Project }
import ../report
import ../schedule { Schedule }

// Each section includes its heading, and has no line break at its end.
pub data Sections {
  finish: Text,
  table: Text,
  chain: Text,
  also_controlling: Text?,
  crews: Text?,
  conflicts: List<Text>,
}

pub fn printed(project: Project) -> Sections { Sections.of(report.text(Schedule.of(project))) }

// The test fails if a section is out of order, or if the report has anything else.
pub fn Sections.of(text: Str) -> Sections {
  expect text.ends_with("\n")
  var rest = text.trim_suffix("\n").split_text("\n\n").map(part => copy part)
  Sections {
    finish: next(edit rest, "Finish: ") else panic("it has a finish"),
    table: next(edit rest, "Task ") else panic("it has a table"),
    chain: next(edit rest, "The chain that controls the finish:\n") else panic("it has a chain"),
    also_controlling: next(edit rest, "Also controlling the finish:\n"),
    crews: next(edit rest, "Crews:\n"),
    conflicts: rest.map(part => {
      expect part.starts_with("Conflict: ")
      part
    }),
  }
}

// Takes the first of the parts, if it begins with this heading.
fn next(edit parts: List<Text>, heading: Str) -> Text? {
  if (try parts.first()).starts_with(heading) { parts.remove(0) } else { none }
}

pub fn Sections.after_chain(self) -> List<Text> {
  [@also_controlling, @crews].filter_map(section => section) + @conflicts
}

pub fn Sections.last_step(self) -> Text {
  @chain.cut_last('\n').1?.trim() else panic("it has a step")
}

pub fn cells(line: Str) -> List<Text> {
  line.split_text("  ").map(cell => copy cell.trim()).filter(cell => not cell.is_empty())
}

// Reads an amount such as 2h, 5m or 2h05m.
pub fn minutes_in(text: Str) -> Int? {
  (hours, rest) = text.cut('h')
  minutes = rest else return (try text.strip_suffix("m")).to_int()
  extra = if minutes.is_empty() { 0 } else { try (try minutes.strip_suffix("m")).to_int() }
  (try hours.to_int()) * 60 + extra
}

// Whether the text is the pattern, with this many minutes in place of its #.
pub fn says(text: Str, pattern: Str, minutes: Int) -> Bool {
  (before, after) = pattern.cut('#')
  rest = text.strip_prefix(before) else return false
  middle = rest.strip_suffix(after else return rest.is_empty()) else return false
  minutes_in(middle) == minutes
}
