// Projects start on Monday, 2027-03-01, at 07:00. The plumbers work until 17:00, Monday to
// Thursday.
import ./calendar { Exception }
import ./control { ControllingTask }
import ./project { Crew, Link, Project, Task }
import ./samples {
  at, chain_names, checked_bath, crewed_site, curing_kitchen, date, fixed, half_done_jobs, link,
  plumbing, span, stalled_boiler, started, task, three_jobs, tiled_kitchen,
}
import ./schedule { Job, Schedule }

// The plumbers' work from one day in March through another.
fn days(first: Int, last: Int) -> Span {
  span("2027-03-{first.zero_pad(2)} 07:00", "2027-03-{last.zero_pad(2)} 17:00")
}

fn earliest(project: Project) -> List<Span> {
  Schedule.of(project).tasks.map(dates => dates.earliest)
}

test "one team does one job at a time, and a delay is handed on" {
  schedule = Schedule.of(three_jobs())
  expect earliest(three_jobs()) == [days(1, 2), days(3, 4), days(8, 9)]
  expect schedule.tasks.all(dates => dates.slack == 0 and dates.latest == dates.earliest)
  expect schedule.finish == at("2027-03-09 17:00")
  expect schedule.finish_without_crews == at("2027-03-02 17:00")
  expect chain_names(schedule) == ["bath", "kitchen", "boiler"]
  expect schedule.tasks.map(dates => dates.cause.is_hand_over()) == [false, true, true]
  expect schedule.finish_if_delayed(0, 600) == at("2027-03-10 17:00")
}

test "two teams share the jobs, and each keeps its own" {
  schedule = Schedule.of(three_jobs(2))
  expect earliest(three_jobs(2)) == [days(1, 2), days(1, 2), days(3, 4)]
  expect schedule.tasks.map(dates => dates.slack) == [0, 20 * 60, 0]
  expect schedule.finish_if_delayed(0, 600) == at("2027-03-08 17:00")
}

test "with teams to spare, the dates are those without crews" {
  var project = three_jobs(each(3, 1_000_000_000, Int.max_value()))
  schedule = Schedule.of(project)
  expect schedule.jobs().map(job => job.team) == [1, 2, 3]
  for edit given in project.tasks { given.crew = none }
  expect schedule.tasks == Schedule.of(project).tasks
}

test "the task with the earlier latest finish goes first" {
  schedule = Schedule.of(tiled_kitchen())
  expect earliest(tiled_kitchen())[..2] == [days(2, 2), days(1, 1)]
  expect schedule.finish == at("2027-03-03 17:00")
    and schedule.finish_without_crews == schedule.finish
  expect schedule.tasks.map(dates => dates.slack) == [10 * 60, 60, 0]
}

test "a deadline only changes the order if it changes a latest finish without crews" {
  var project = three_jobs()
  project.fixed_dates.push(fixed("boiler", :finish_by, "2027-03-04 17:00"))
  expect earliest(project) == [days(1, 2), days(3, 4), days(8, 9)]

  project.tasks.push(task("cure", "always", 999))
  expect earliest(project)[..3] == [days(3, 4), days(8, 9), days(1, 2)]
}

test "a higher priority goes before an earlier latest finish" {
  var project = tiled_kitchen()
  project.tasks[0].priority = each(1, Int.max_value())
  expect earliest(project)[..2] == [days(1, 1), days(2, 2)]
}

test "started tasks go before a higher priority, and their hand-over isn't a conflict" {
  expect earliest(half_done_jobs()) == [days(4, 8), days(2, 2), days(3, 3)]
  expect Schedule.of(half_done_jobs()).conflicts.is_empty()
}

test "a team doesn't wait for a priority, and a hand-over that ties isn't in the chain" {
  schedule = Schedule.of(curing_kitchen())
  expect earliest(curing_kitchen())[..2] == [days(1, 1), days(2, 2)]
  expect chain_names(schedule) == ["cure", "kitchen"]
  expect schedule.also_controlling() == [ControllingTask { task: 0, holds_up: 1 }]
}

test "a link or a fixed date that lets go just as a hand-over does is the cause" {
  var project = three_jobs()
  if each(false, true) {
    project.links.push(link("kitchen", "boiler"))
  } else {
    project.fixed_dates.push(fixed("boiler", :start_not_before, "2027-03-04 17:00"))
  }

  project.tasks[0].priority = 1
  expect earliest(project) == [days(1, 2), days(3, 4), days(8, 9)]
  expect not Schedule.of(project).tasks[2].cause.is_hand_over()
}

test "a task isn't ready until its links are placed, so no hand-over makes a loop" {
  check = span("2027-03-01 08:00", "2027-03-01 08:00")
  expect earliest(checked_bath()) == [days(2, 3), days(1, 1), check]
}

test "a team doesn't stand idle for a link from a start or a finish that has happened" {
  var project = stalled_boiler("2027-04-05 17:00")
  project.fixed_dates.push(fixed("bath", :finish_by, "2027-03-10 17:00"))
  if each(false, true) {
    done = span("2027-03-01 08:00", "2027-03-01 09:00")
    project.tasks.push(Task { ..plumbing("check", 1), progress: :finished(done) })
    project.links[0].to = "check"
    project.links.push(link("check", "bath"))
  }

  schedule = Schedule.of(project)
  expect earliest(project)[..2] == [span("2027-04-05 07:00", "2027-04-05 17:00"), days(2, 2)]
  expect schedule.tasks[1].slack == 180 * 60 and schedule.tasks[1].safe_slack == 50 * 60
  expect schedule.finish == at("2027-04-05 17:00") and schedule.conflicts.is_empty()
}

test "a loop is refused even if one of its links is from a start that has happened" {
  var project = stalled_boiler("2027-04-05 17:00")
  project.links.push(Link { from: "bath", to: "boiler", kind: :finish_to_finish })
  expect Schedule.of(project) fails :link_loop(["bath", "boiler"])
}

test "a broken link is listed before those that follow it, with or without crews" {
  begun = ["tiles", "bath"].map(name => Task {
    ..plumbing(name, 20),
    progress: started("2027-03-01 07:00", 10),
  })

  var project = crewed_site(
    begun + [task("strip", "always", 1), task("grout", "always", 1)],
    [
      link("grout", "tiles"),
      Link { from: "bath", to: "tiles", kind: :start_to_start },
      link("strip", "bath"),
    ],
    teams: 2,
  )

  project.status_date = at("2027-03-02 07:00")
  if each(false, true) {
    for edit given in project.tasks { given.crew = none }
  }

  expect Schedule.of(project).conflicts.map(conflict => conflict.point().task) == [2, 3]
}

// The lead lets the bath start on Monday, when the team is idle, but the kitchen was placed first.
test "a task goes after its team's other work, even if there's a gap before that" {
  lead = Link { from: "kitchen", to: "bath", lag: -6000 }
  var project = crewed_site([plumbing("bath", 10), plumbing("kitchen", 10)], [lead])
  project.fixed_dates.push(fixed("kitchen", :start_not_before, "2027-03-03 07:00"))
  expect earliest(project) == [days(4, 4), days(3, 3)]
}

// If the plumbers' work were given out first, the kitchen wouldn't be ready in time for Monday.
test "the next task is the soonest of any crew" {
  wiring = Task { ..plumbing("wiring", 10), crew: "electricians" }
  var project = crewed_site(
    [plumbing("bath", 10), plumbing("kitchen", 10), wiring],
    [Link { from: "wiring", to: "kitchen", kind: :start_to_start }],
  )
  project.crews.push(Crew { name: "electricians" })
  project.fixed_dates.push(fixed("bath", :start_not_before, "2027-03-01 08:00"))
  expect earliest(project) == [days(2, 2), days(1, 1), days(1, 1)]
}

test "recording work that went to plan can change a team's order, unless its tasks are linked" {
  var project = crewed_site(
    [
      plumbing("bath", 40),
      plumbing("boiler", 30),
      plumbing("drain", 40),
      task("cure", "always", 48),
    ],
    [link("bath", "boiler"), link("drain", "cure")],
  )

  plan = earliest(project)
  project.status_date = at("2027-03-08 07:00")
  project.tasks[0].progress = :finished(plan[0])
  expect plan[..3] == [days(1, 4), days(15, 17), days(8, 11)]
  expect earliest(project)[..3] == [days(1, 4), days(8, 10), days(11, 17)]

  project.links.extend([link("bath", "drain"), link("drain", "boiler")])
  expect earliest(project) == plan
}

test "an order that a calendar has no time for is refused, and names the task that doesn't fit" {
  var project = three_jobs()
  project.tasks.push(task("paint", "painters", 1))
  project.links.push(link("boiler", "paint"))
  project.tasks[0].priority = 2
  project.tasks[1].priority = 1
  (calendar, name) = each((0, "paint"), (1, "boiler"))
  project.calendars[calendar].exceptions = [
    Exception { from: date(each("2027-03-05", "2027-03-09")), through: date("9999-12-31") },
  ]
  expect Schedule.of(project) fails :out_of_time(named) and named == name

  project.crews[0].teams = 3
  expect Schedule.of(project).finish == at("2027-03-03 09:00")
}

// Returns the task and the hours of waiting of each job.
fn waits(project: Project) -> List<(Int, Int)> {
  Schedule.of(project).jobs().map(job => (Int(job.task), job.wait / 60))
}

test "the jobs are given by team, and then in order" {
  expect Schedule.of(three_jobs(2)).jobs() == [
    Job { task: 0, crew: 0, team: 1, wait: 0 },
    Job { task: 2, crew: 0, team: 1, wait: 20 * 60 },
    Job { task: 1, crew: 0, team: 2, wait: 0 },
  ]
}

test "a wait is the working time that a task's own hand-over costs it" {
  expect waits(three_jobs()) == [(0, 0), (1, 20), (2, 40)]
  expect waits(half_done_jobs()) == [(1, 0), (2, 10), (0, 20)]
  expect waits(curing_kitchen()) == [(0, 0), (1, 0)]
  expect waits(checked_bath()) == [(1, 0), (0, 10)]
}

test "a task isn't said to wait for a team because the one that it's linked to does" {
  var project = Project { ..three_jobs(), links: [link("kitchen", "boiler")] }
  project.tasks[0].priority = 1
  expect waits(project) == [(0, 0), (1, 20), (2, 0)]
}
