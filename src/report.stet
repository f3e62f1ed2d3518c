// Writes a schedule for a person to read.
pub module

import unicode
import ./network { Cause, Edge }
import ./project { Project }
import ./schedule { Schedule, Step }

// `schedule` has to be the one that was made from `project`.
pub fn text(project: Project, schedule: Schedule) -> Text {
  var report = "Finish: {schedule.finish}\n\n{task_table(project, schedule)}"
  chain = schedule.controlling_chain()
  if not chain.is_empty() {
    report.add("\nThe chain that controls the finish:\n{chain_table(project, schedule, chain)}")
  }

  report
}

fn task_table(project: Project, schedule: Schedule) -> Text {
  var rows: List<List<Text>> = [
    ["Task", "Earliest start", "Earliest finish", "Latest start", "Latest finish", "Slack"],
  ]

  for index, dates in schedule.tasks {
    rows.push([
      project.tasks[index].name,
      "{dates.earliest.start}",
      "{dates.earliest.finish}",
      "{dates.latest.start}",
      "{dates.latest.finish}",
      amount(dates.slack),
    ])
  }

  unicode.format_table(rows, [:left, :left, :left, :left, :left, :right])
}

fn chain_table(project: Project, schedule: Schedule, chain: [Step]) -> Text {
  rows = chain.map(step => step_row(project, schedule, step))
  unicode.format_table(rows, [])
}

fn step_row(project: Project, schedule: Schedule, step: Step) -> List<Text> {
  span = schedule.tasks[step.point.task].earliest
  name = project.tasks[step.point.task].name
  ["  {name}", "{span.start} to {span.finish}", reason(project, step.cause)]
}

fn reason(project: Project, cause: Cause) -> Text {
  match cause {
    :project_start => "can't start before the project does"
    :link(edge) => "can't {edge.to.end} until {link_event(project, edge)}"
  }
}

// Returns what a link waits for, such as "2h (painters) after prime finishes".
fn link_event(project: Project, edge: Edge) -> Text {
  verb = if edge.from.end is :start { "starts" } else { "finishes" }
  event = "{project.tasks[edge.from.task].name} {verb}"
  if edge.lag == 0 { return event }
  side = if edge.lag > 0 { "after" } else { "before" }
  "{amount(edge.lag.abs())} ({project.calendars[edge.calendar].name}) {side} {event}"
}

// Working time is never shown in days, whose length differs from one calendar to the next.
fn amount(minutes: Size) -> Text {
  (hours, rest) = (minutes / 60, minutes % 60)
  if rest == 0 {
    "{hours}h"
  } else if hours == 0 {
    "{rest}m"
  } else {
    "{hours}h{rest.zero_pad(2)}m"
  }
}

expect [0, 5, 60, 1505].map(minutes => amount(minutes)) == ["0h", "5m", "1h", "25h05m"]
