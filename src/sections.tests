// Cuts a printed report into its sections, for the tests that read one.

// Each section includes its heading, and has no line break at its end.
pub data Sections {
  finish: Text,
  table: Text,
  chain: Text,
  also_controlling: Text?,
  crews: Text?,
  conflicts: List<Text>,
}

// The test fails if a section is out of order, or if the report has anything else.
pub fn Sections.of(report: Str) -> Sections {
  expect report.ends_with("\n")
  var rest = report.trim_suffix("\n").split_text("\n\n").map(part => copy part)
  Sections {
    finish: next(edit rest, "Finish: ") else panic("it has a finish"),
    table: next(edit rest, "Task ") else panic("it has a table"),
    chain: next(edit rest, "The chain that controls the finish:\n") else panic("it has a chain"),
    also_controlling: next(edit rest, "Also controlling the finish:\n"),
    crews: next(edit rest, "Crews:\n"),
    conflicts: rest.map(part => {
      expect part.starts_with("Conflict: ")
      part
    }),
  }
}

// Takes the first of the parts, if it begins with this heading.
fn next(edit parts: List<Text>, heading: Str) -> Text? {
  if (try parts.first()).starts_with(heading) { parts.remove(0) } else { none }
}

pub fn Sections.after_chain(self) -> List<Text> {
  [@also_controlling, @crews].filter_map(section => section) + @conflicts
}

pub fn Sections.last_step(self) -> Text {
  @chain.cut_last('\n').1?.trim() else panic("it has a step")
}
