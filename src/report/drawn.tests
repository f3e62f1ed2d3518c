// Reads the reports of drawn projects as a manager would, and compares what they say with the
// schedule and the project.
import ../clock { Time }
import ../conflicts { Conflict }
import ../model/sketch { Sketch, drawn }
import ../model/world { World }
import ../network { Edge }
import ../project { Project }
import ../report
import ../samples { at }
import ../schedule { Schedule, Step }
import ./sections { Sections, cells, minutes_in, says }

fn scheduled(sketch: Sketch) -> (Project, Schedule) {
  world = drawn(sketch)
  (world.project(), world.schedule())
}

test "the table has each task's dates, slack and progress" (sketch: Sketch) {
  (project, schedule) = scheduled(sketch)
  shown = Sections.of(report.text(schedule))
  var finish = "Finish: {schedule.finish}"
  if schedule.finish_without_crews != schedule.finish {
    finish.add("\nWith no limit on crews: {schedule.finish_without_crews}")
  }

  expect shown.finish == finish
  lines = shown.table.lines()
  expect cells(lines[0])
    == ["Task", "Earliest start", "Earliest finish", "Latest start", "Latest finish", "Slack"]
  expect lines.size == 1 + project.tasks.size
  for index, given in project.tasks {
    dates = schedule.tasks[index]
    row = cells(lines[1 + index])
    expect row[0] == given.name and minutes_in(row[5]) == dates.slack
    expect row[1..5].map(cell => at(cell))
      == [dates.earliest.start, dates.earliest.finish, dates.latest.start, dates.latest.finish]

    var remark = row[6..].join("  ")
    if dates.safe_slack != dates.slack {
      (warning, rest) = remark.cut(')')
      expect says(warning, "(# before a conflict", dates.safe_slack)
      remark = (rest else "unclosed").trim()
    }

    match given.progress {
      :not_started => expect remark == ""
      :started(begun) => expect says(
        remark,
        "the last # of a task that started {begun.start}",
        given.minutes - begun.minutes_done,
      )
      :finished(_) => expect remark == "finished"
    }
  }
}

// Words a link as the project gives it, with a # for the size of its lag.
fn wait_in(world: World, schedule: Schedule, edge: Edge) -> Text {
  index = edge.link else panic("it's a link")
  given = world.project().links[index]
  event = given.from + if given.kind.name.starts_with("start") { " starts" } else { " finishes" }
  if given.lag == 0 { return event }
  calendar = world.calendar_to_blame(schedule, index)
  "# ({calendar}) {if given.lag < 0 { "before" } else { "after" }} {event}"
}

fn expect_row(line: Str, world: World, schedule: Schedule, step: Step) {
  project = world.project()
  given = project.tasks[step.point.task]
  dates = schedule.tasks[step.point.task].earliest
  start = if given.progress is :started(_) { "resume" } else { "start" }
  row = cells(line)
  expect row[..row.size - 1] == [given.name, "{dates.start} to {dates.finish}"]
  wait = if world.is_left_waiting(schedule, step) {
    ", and then has to wait for its calendar ({given.calendar})"
  } else {
    ""
  }

  why = row[2].trim_suffix(wait)
  expect row[2] == why + wait
  match step.cause {
    :project_start => expect why == "can't {start} before the project starts"
    :status_date => expect why == "can't {start} before the status date"
    :recorded => {
      when = given.progress.recorded(step.point.end) else panic("it has happened")
      expect why == "its {step.point.end} was recorded as {when}"
    }
    :fixed_date(pin) => {
      verb = if pin.rule.name.starts_with("start") { start } else { "finish" }
      expect why == "can't {verb} before {world.held_until(pin)}"
    }
    :delay(delay) => expect says(why, "is delayed by #", delay.minutes)
    :link(edge) if edge.is_hand_over() => {
      crew = given.crew else panic("it has a crew")
      expect why
        == "can't {start} until its crew ({crew}) finishes {project.tasks[edge.from.task].name}"
    }
    :link(edge) => {
      given_link = project.links[edge.link else panic("it's a link")]
      verb = if given_link.kind.name.ends_with("start") { start } else { "finish" }
      expect given_link.to == given.name
      expect says(why, "can't {verb} until {wait_in(world, schedule, edge)}", given_link.lag.abs())
    }
  }
}

test "the chain is printed step by step, with its reasons" (sketch: Sketch) {
  world = drawn(sketch)
  schedule = world.schedule()
  shown = Sections.of(report.text(schedule))
  lines = shown.chain.lines()
  chain = schedule.controlling_chain()
  expect lines[0] == "The chain that controls the finish:" and lines.size == 1 + chain.size
  for index, step in chain { expect_row(lines[1 + index], world, schedule, step) }
}

test "each other task that controls the finish has a row after the chain" (sketch: Sketch) {
  (project, schedule) = scheduled(sketch)
  others = schedule.also_controlling()
  if others.is_empty() {
    expect not report.text(schedule).contains("Also controlling")
    return
  }

  section = try Sections.of(report.text(schedule)).also_controlling
  lines = section.lines()
  expect lines[0] == "Also controlling the finish:" and lines.size == 1 + others.size
  for index, other in others {
    dates = schedule.tasks[other.task].earliest
    why = other.holds_up.map(held => "holds up {project.tasks[held].name}")
      else "also finishes last"
    expect cells(lines[1 + index])
      == [project.tasks[other.task].name, "{dates.start} to {dates.finish}", why]
  }
}

test "each job has a row in the crews' table" (sketch: Sketch) {
  (project, schedule) = scheduled(sketch)
  jobs = schedule.jobs()
  if jobs.is_empty() {
    expect not report.text(schedule).contains("Crews:")
    return
  }

  section = try Sections.of(report.text(schedule)).crews
  lines = section.lines()
  expect lines[0] == "Crews:" and lines.size == 1 + jobs.size
  for index, job in jobs {
    (crew, dates) = (project.crews[job.crew], schedule.tasks[job.task].earliest)
    team = crew.name + if crew.teams > 1 { " {job.team}" } else { "" }
    row = cells(lines[1 + index])
    expect row[..3] == [team, "{dates.start} to {dates.finish}", project.tasks[job.task].name]
    expect if job.wait == 0 {
      row.size == 3
    } else {
      says(row[3..].join("  "), "waits #", job.wait)
    }
  }
}

fn actual_time(project: Project, schedule: Schedule, name: Str, end: Str) -> Time {
  index = project.tasks.find_where(each => each.name == name) else panic("it's a task")
  if end == "finish" { return schedule.tasks[index].earliest.finish }
  if project.tasks[index].progress is :started(begun) { return begun.start }
  schedule.tasks[index].earliest.start
}

fn expect_headline(line: Str, world: World, schedule: Schedule, conflict: Conflict) {
  project = world.project()
  match conflict {
    :missed_date(pin) => {
      name = project.tasks[pin.task].name
      words = pin.rule.name.split('_').list()
      expect conflict.point().task == pin.task and conflict.point().end.name == words[0]
      actual = actual_time(project, schedule, name, words[0])
      expect line
        == "Conflict: {name} must {words.join(" ")} {pin.at}, but its {words[0]} is {actual}."
    }
    :broken_link(edge) => {
      given_link = project.links[edge.link else panic("it's a link")]
      end = given_link.kind.name.split('_').list()[2]
      expect project.tasks[conflict.point().task].name == given_link.from
      expect given_link.kind.name.starts_with(conflict.point().end.name)
      actual = actual_time(project, schedule, given_link.to, end)
      rule = "{given_link.to} can't {end} until {wait_in(world, schedule, edge)}"
      expect says(line, "Conflict: {rule}, but its {end} is {actual}.", given_link.lag.abs())
    }
  }
}

test "each conflict is printed, and can be traced to its first cause" (sketch: Sketch) {
  world = drawn(sketch)
  schedule = world.schedule()
  parts = Sections.of(report.text(schedule)).conflicts
  expect parts.size == schedule.conflicts.size

  var shown = schedule.controlling_chain()
  for index, conflict in schedule.conflicts {
    lines = parts[index].lines()
    expect_headline(lines[0], world, schedule, conflict)

    // A chain is only cut short at a step that's above, and then the report says so.
    is_cut = lines[1] == "  (the chain begins as above)"
    rows = lines[1 + Int(is_cut)..]
    whole = schedule.chain_to(conflict.point())
    steps = whole.last_items(rows.size)
    expect steps.size == rows.size and is_cut == (rows.size < whole.size)
    expect not is_cut or shown.has(steps[0])
    for position, step in steps {
      expect_row(rows[position], world, schedule, step)
      expect position == 0 or position == steps.size - 1 or not shown.has(step)
    }

    shown.extend(steps)
  }
}
