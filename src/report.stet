// Writes a schedule for a person to read.

import unicode
import ./clock { last_minute, minutes_per_day }
import ./conflicts { Conflict }
import ./control { ControllingTask }
import ./network { Edge, Node, Point }
import ./placing { End }
import ./schedule { Job, Schedule, Step, TaskDates }
import ./what_if { WhatIf }

pub fn text(schedule: Schedule) -> Text {
  var report = "Finish: {schedule.finish}\n"
  if schedule.finish_without_crews < schedule.finish {
    report.add("With no limit on crews: {schedule.finish_without_crews}\n")
  }

  report.add("\n{task_table(schedule)}")
  chain = schedule.controlling_chain()
  if not chain.is_empty() {
    report.add("\nThe chain that controls the finish:\n{chain_table(schedule, chain)}")
  }

  rows = schedule.also_controlling().map(other => controlling_row(schedule, other))
  if not rows.is_empty() {
    report.add("\nAlso controlling the finish:\n{unicode.format_table(rows, [])}")
  }

  jobs = schedule.jobs().map(job => job_row(schedule, job))
  if not jobs.is_empty() { report.add("\nCrews:\n{unicode.format_table(jobs, [])}") }

  var explained = Set.of(chain.map(step => step.point))
  for conflict in schedule.conflicts {
    report.add("\nConflict: {safe_line(headline(schedule, conflict))}")
    report.add(explanation(schedule, conflict.point(), edit explained))
  }

  report
}

pub fn what_if_text(what_if: WhatIf) -> Text {
  name = what_if.schedule.network.nodes[what_if.task].name
  question = "What if {name} slips {amount(what_if.minutes)}?"
  safe_line("{question} Without that, the finish is {what_if.finish_without_delay}.")
    + text(what_if.schedule)
}

// As a table of one cell, the line makes names safe to print in the same way as all the rest.
fn safe_line(take line: Text) -> Text { unicode.format_table([[line]], []) }

fn headline(schedule: Schedule, conflict: Conflict) -> Text {
  proved require schedule.conflicts.has(conflict)

  (point, rule) = match conflict {
    :missed_date(pin) => (pin.point(), "must {pin.rule.name.replace("_", " ")} {pin.at}")
    :broken_link(edge) => (edge.to, "can't {edge.to.end} until {link_event(schedule, edge)}")
  }

  name = schedule.network.nodes[point.task].name
  "{name} {rule}, but its {point.end} is {schedule.time_of(point)}."
}

// Shows the chain to a point, back to the first step that's been explained already. Otherwise a
// long chain with a missed date on each task would be printed once for each of them.
fn explanation(schedule: Schedule, point: Point, edit explained: Set<Point>) -> Text {
  proved require point.task < schedule.tasks.size

  var chain: List<Step> = [schedule.step_at(point)], note = ""
  explained.add(point)
  while schedule.step_before(chain[chain.size - 1]) is some(step) {
    decreases schedule.depth(chain[chain.size - 1])

    chain.push(step)
    if explained.has(step.point) {
      if schedule.step_before(step) is not none { note = "  (the chain begins as above)\n" }
      break
    }

    explained.add(step.point)
  }

  note + chain_table(schedule, chain.reversed())
}

fn task_table(schedule: Schedule) -> Text {
  var rows: List<List<Text>> = [
    ["Task", "Earliest start", "Earliest finish", "Latest start", "Latest finish", "Slack"],
  ]

  for index, dates in schedule.tasks {
    task = schedule.network.nodes[index]
    rows.push([
      task.name,
      "{dates.earliest.start}",
      "{dates.earliest.finish}",
      "{dates.latest.start}",
      "{dates.latest.finish}",
      amount(dates.slack),
      remarks(task, dates),
    ])
  }

  unicode.format_table(rows, [:left, :left, :left, :left, :left, :right])
}

fn remarks(task: Node, dates: TaskDates) -> Text {
  proved require 0 <= dates.safe_slack <= last_minute

  var parts = List<Text>()
  if dates.safe_slack < dates.slack { parts.push("({amount(dates.safe_slack)} before a conflict)") }
  match task.progress {
    :not_started => {}
    :started(started) => {
      parts.push("the last {amount(task.minutes)} of a task that started {started.start}")
    }
    :finished(_) => parts.push("finished")
  }

  parts.join(" ")
}

fn chain_table(schedule: Schedule, chain: [Step]) -> Text {
  proved require every step in chain { schedule.is_true(step) }

  rows = chain.map(step => step_row(schedule, step))
  unicode.format_table(rows, [])
}

fn step_row(schedule: Schedule, step: Step) -> List<Text> {
  proved require schedule.is_true(step)

  dated_row(schedule, step.point.task, reason(schedule, step))
}

fn controlling_row(schedule: Schedule, other: ControllingTask) -> List<Text> {
  proved require other.task < schedule.tasks.size
  proved require if other.holds_up is some(held) { held < schedule.tasks.size }

  why = if other.holds_up is some(held) {
    "holds up {schedule.network.nodes[held].name}"
  } else {
    "also finishes last"
  }

  dated_row(schedule, other.task, why)
}

fn job_row(schedule: Schedule, job: Job) -> List<Text> {
  proved require job.task < schedule.tasks.size and job.crew < schedule.network.crews.size

  crew = schedule.network.crews[job.crew]
  team = if crew.teams == 1 { "  {crew.name}" } else { "  {crew.name} {job.team}" }
  span = schedule.tasks[job.task].earliest
  var row: List<Text> = [
    team,
    "{span.start} to {span.finish}",
    schedule.network.nodes[job.task].name,
  ]
  if job.wait > 0 { row.push("waits {amount(job.wait)}") }
  row
}

fn dated_row(schedule: Schedule, task: Size, take why: Text) -> List<Text> {
  proved require task < schedule.tasks.size

  span = schedule.tasks[task].earliest
  ["  {schedule.network.nodes[task].name}", "{span.start} to {span.finish}", why]
}

fn reason(schedule: Schedule, step: Step) -> Text {
  proved require schedule.is_true(step)

  task = schedule.network.nodes[step.point.task]
  limit = match step.cause {
    :project_start => "{cannot(task, :start)} before the project starts"
    :status_date => "{cannot(task, :start)} before the status date"
    :recorded => return "its {step.point.end} was recorded as {schedule.time_of(step.point)}"
    :fixed_date(pin) => "{cannot(task, pin.rule.end)} before {pin.soonest}"
    :delay(delay) => "is delayed by {amount(delay.minutes)}"
    :link(edge) => "{cannot(task, edge.to.end)} until {link_event(schedule, edge)}"
  }

  // A night's wait goes without saying, except after a time that the manager asked for.
  notable_wait = if step.cause is :fixed_date(_) { 1 } else { minutes_per_day }
  if schedule.calendar_wait(step) < notable_wait { return limit }
  calendar = schedule.network.calendar_names[task.calendar]
  "{limit}, and then has to wait for its calendar ({calendar})"
}

fn cannot(task: Node, end: End) -> Text {
  if end is :start and task.progress is :started(_) { "can't resume" } else { "can't {end}" }
}

// Returns what a link or a hand-over waits for, such as "2h (painters) after prime finishes".
fn link_event(schedule: Schedule, edge: Edge) -> Text {
  proved require schedule.network.edges.has(edge)

  network = schedule.network
  if edge.is_hand_over() {
    crew = network.nodes[edge.to.task].crew else never
    return "its crew ({network.crews[crew].name}) finishes {network.nodes[edge.from.task].name}"
  }

  verb = if edge.from.end is :start { "starts" } else { "finishes" }
  event = "{network.nodes[edge.from.task].name} {verb}"
  if edge.lag == 0 { return event }
  side = if edge.lag > 0 { "after" } else { "before" }
  "{amount(edge.lag.abs())} ({network.calendar_names[schedule.lag_calendar(edge)]}) {side} {event}"
}

// Working time is never shown in days, whose length differs from one calendar to the next.
fn amount(minutes: Size) -> Text {
  (hours, rest) = (minutes / 60, minutes % 60)
  if rest == 0 {
    "{hours}h"
  } else if hours == 0 {
    "{rest}m"
  } else {
    "{hours}h{rest.zero_pad(2)}m"
  }
}

expect [0, 5, 60, 1505].map(minutes => amount(minutes)) == ["0h", "5m", "1h", "25h05m"]
