// Projects start on Monday, 2027-03-01, so the 5th is a Friday and the 8th is the next Monday.
import ../calendar { Exception }
import ../project { Link, WorkingTime }
import ../samples {
  at, chain_names, date, fixed, link, pipes_cure_paint, site, span, started, task, weekend_tie,
}

test "the chain runs through a task that has slack, and past one that doesn't matter" {
  var project = pipes_cure_paint()
  project.tasks.push(task("sand", "painters", 8))
  project.links.insert(0, link("sand", "paint"))
  expect chain_names(Schedule.of(project)) == ["pipes", "cure", "paint"]
}

test "over a weekend, the chain follows the task that ends last, however the links are listed" {
  links = [link("friday", "paint"), link("monday", "paint")]
  project = site(
    [task("friday", "always", 106), task("monday", "always", 168), task("paint", "painters", 8)],
    each(links, links.reversed()),
    start: "2027-03-01 08:00",
  )

  schedule = Schedule.of(project)
  expect schedule.tasks.map(dates => dates.slack) == [62 * 60, 0, 0]
  expect chain_names(schedule) == ["monday", "paint"]
}

// With either link, a minute's delay to the concrete moves the finish.
test "a status date on Friday evening doesn't hide the concrete that cures until Monday" {
  curing = each(link("cure", "paint"), Link {
    from: "cure",
    to: "paint",
    kind: :finish_to_finish,
    lag: 8 * 60,
  })

  project = Project {
    ..site([task("cure", "always", 63), task("paint", "painters", 8)], [curing]),
    status_date: at("2027-03-05 17:00"),
  }

  expect chain_names(Schedule.of(project)) == ["cure", "paint"]
}

test "a link that the project's start overrides isn't in the chain" {
  lead = Link { from: "a", to: "b", lag: -600 }
  project =
    site([task("a", "painters", 1), task("b", "painters", 8)], [lead], start: "2027-03-01 08:00")
  expect Schedule.of(project).controlling_chain()
    == [Step { point: Point { task: 1, end: :finish }, cause: :project_start }]
}

test "a fixed date holds a task back, and begins the chain" {
  project = Project {
    ..pipes_cure_paint(),
    fixed_dates: [fixed("cure", :finish_on, "2027-03-08 10:00")],
  }

  schedule = Schedule.of(project)
  expect schedule.tasks[1].earliest == span("2027-03-05 10:00", "2027-03-08 10:00")
  expect schedule.conflicts.is_empty()
  expect chain_names(schedule) == ["cure", "paint"]
}

test "a task that ties with the chain is given once, however many links it has" {
  var project = weekend_tie()
  if each(false, true) { project.links.push(link("paint", "walls")) }
  expect Schedule.of(project).also_controlling() == [ControllingTask { task: 0, holds_up: 2 }]
}

test "a task that finishes last can hold up another that does" {
  tasks = [task("a", "always", 1), task("sign", "always", 0), task("b", "always", 1)]
  expect Schedule.of(site(tasks, [link("a", "sign")])).also_controlling()
    == [ControllingTask { task: 0, holds_up: 1 }, ControllingTask { task: 1, holds_up: none }]
}

test "a link from a start only counts until that has happened" {
  var project = Project { ..weekend_tie(), status_date: at("2027-03-05 08:00") }
  project.links[0] = Link { from: "paint", to: "walls", kind: :start_to_start, lag: 8 * 60 }
  expect Schedule.of(project).also_controlling() == [ControllingTask { task: 0, holds_up: 2 }]

  project.tasks[0].progress = started("2027-03-05 08:00", 0)
  expect Schedule.of(project).also_controlling().is_empty()

  project.links.push(link("paint", "walls"))
  expect Schedule.of(project).also_controlling() == [ControllingTask { task: 0, holds_up: 2 }]
}

test "a task whose recorded start is in the chain isn't given again, but what holds it is" {
  tasks = [task("a", "always", 1), task("b", "always", 2), task("c", "always", 2)]
  links = [link("a", "b"), Link { from: "b", to: "c", kind: :start_to_start, lag: 60 }]
  var project = site(tasks, links, start: "2027-03-01 08:00")
  project.status_date = project.start
  project.tasks[1].progress = started("2027-03-01 08:00", 0)
  schedule = Schedule.of(project)
  expect chain_names(schedule) == ["b", "c"]
  expect schedule.also_controlling() == [ControllingTask { task: 0, holds_up: 1 }]
}

// The crane only comes on the 8th, so no link would let the lift be any earlier.
test "every link holds a task that has the first working minute of its calendar" {
  var project = site(
    [task("a", "always", 1), task("b", "always", 2), task("lift", "crane", 1)],
    [link("a", "lift"), link("b", "lift")],
  )

  hire = Exception { from: date("2027-03-08"), shifts: [samples.five_days()] }
  project.calendars.push(WorkingTime { name: "crane", shifts: [], exceptions: [hire] })
  expect Schedule.of(project).also_controlling() == [ControllingTask { task: 0, holds_up: 2 }]
}

test "nothing controls the finish of a project that's empty or done" {
  expect Schedule.of(site([])).also_controlling().is_empty()

  var project = Project { ..weekend_tie(), status_date: at("2027-03-05 17:00") }
  for edit given in project.tasks {
    given.progress = :finished(span("2027-03-05 08:00", "2027-03-05 17:00"))
  }

  expect Schedule.of(project).also_controlling().is_empty()
}
