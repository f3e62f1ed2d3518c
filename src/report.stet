// Writes a schedule for a person to read.
pub module

import unicode
import ./project { Project }
import ./schedule { Schedule }

// `schedule` has to be the one that was made from `project`.
pub fn text(project: Project, schedule: Schedule) -> Text {
  "Finish: {schedule.finish}\n\n{task_table(project, schedule)}"
}

fn task_table(project: Project, schedule: Schedule) -> Text {
  var rows: List<List<Text>> = [
    ["Task", "Earliest start", "Earliest finish", "Latest start", "Latest finish", "Slack"],
  ]

  for index, dates in schedule.tasks {
    rows.push([
      project.tasks[index].name,
      "{dates.earliest.start}",
      "{dates.earliest.finish}",
      "{dates.latest.start}",
      "{dates.latest.finish}",
      amount(dates.slack),
    ])
  }

  unicode.format_table(rows, [:left, :left, :left, :left, :left, :right])
}

// Working time is never shown in days, whose length differs from one calendar to the next.
fn amount(minutes: Size) -> Text {
  (hours, rest) = (minutes / 60, minutes % 60)
  if rest == 0 {
    "{hours}h"
  } else if hours == 0 {
    "{rest}m"
  } else {
    "{hours}h{rest.zero_pad(2)}m"
  }
}

expect [0, 5, 60, 1505].map(minutes => amount(minutes)) == ["0h", "5m", "1h", "25h05m"]
