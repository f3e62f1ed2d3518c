import json

const bathroom: [u8] = embed "examples/bathroom.json"

test "a project goes from JSON to a report through the public names" {
  plan = json.decode_strict<Project>(bathroom)
  dates = Schedule.of(plan)
  expect dates.finish == Time.read("2027-03-11 17:00")
  expect dates.tasks.map(task => task.slack) == [0, 0, 16 * 60, 15 * 60, 0, 0, 0]
  expect dates.controlling_chain().map(step => plan.tasks[step.point.task].name)
    == ["pipes", "concrete", "walls", "fittings", "handover"]
  expect dates.also_controlling() == List<ControllingTask>()
  expect report_text(dates).count("Conflict: walls must finish by") == 1
}

test "editing a project doesn't change the report of a schedule that was made from it" {
  var plan = json.decode_strict<Project>(bathroom)
  dates = Schedule.of(plan)
  before = report_text(dates)
  plan.tasks.sort_by(task => task.name[..])
  expect report_text(dates) == before
}

test "a crew's jobs and hand-overs are given through the public names" {
  var plan = json.decode_strict<Project>(bathroom)
  plan.crews.push(Crew { name: "plumbers" })
  plan.tasks.push(Task { name: "boiler", calendar: "plumbers", minutes: 600, crew: "plumbers" })
  plan.tasks[1].crew = "plumbers"
  dates = Schedule.of(plan)
  expect dates.jobs() == [
    Job { task: 1, crew: 0, team: 1, wait: 0 },
    Job { task: 7, crew: 0, team: 1, wait: 20 * 60 },
  ]

  expect dates.tasks[7].cause.is_hand_over() and not dates.tasks[3].cause.is_hand_over()
  expect dates.finish_without_crews == dates.finish
}

test "a delay's dates and text are given through the public names" {
  dates = Schedule.of(json.decode_strict<Project>(bathroom))
  delayed = WhatIf.of(dates, "concrete", 901)
  expect delayed.schedule.finish == dates.finish_if_delayed(3, 901)
  expect delayed.schedule.tasks[3].cause is :delay(Delay { minutes: 901, .. })
  expect what_if_text(delayed)
    == "What if concrete slips 15h01m? Without that, the finish is 2027-03-11 17:00.\n"
      + report_text(delayed.schedule)
  expect WhatIf.of(dates, "strip", 60) fails DelayProblem.finished_task("strip")
}
