import ./calendar { Exception }
import ./samples { at, date, example_bathroom, three_jobs }

test "a task is delayed by its name, and the schedule that was asked is left as it is" {
  before = Schedule.of(example_bathroom())
  what_if = WhatIf.of(before, "concrete", 901)
  expect what_if.task == 3 and what_if.minutes == 901
  expect what_if.finish_without_delay == at("2027-03-11 17:00")
  expect what_if.schedule.finish == at("2027-03-15 17:00")
  expect before.tasks == Schedule.of(example_bathroom()).tasks
}

test "a task that's unknown or has finished can't be delayed" {
  before = Schedule.of(example_bathroom())
  expect WhatIf.of(before, "wals", 60) fails :unknown_task("wals")
  expect WhatIf.of(before, "strip", 60) fails :finished_task("strip")
}

test "a delay of thousands of years is refused" {
  slip = each(2_000_000_000, clock.last_minute, clock.last_minute + 1, Int.max_value())
  expect WhatIf.of(Schedule.of(example_bathroom()), "walls", slip) fails :out_of_time("walls")
}

// The plumbers have one day to spare before they leave for good.
test "a delay that leaves another task no time is refused, and names that task" {
  var project = three_jobs()
  project.calendars[1].exceptions = [
    Exception { from: date("2027-03-11"), through: date("9999-12-31") },
  ]
  before = Schedule.of(project)
  expect WhatIf.of(before, "bath", 600).schedule.finish == at("2027-03-10 17:00")
  expect WhatIf.of(before, "bath", 601) fails :out_of_time("boiler")
}
