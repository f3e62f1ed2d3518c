// Projects start on Monday, 2027-03-01, so the 5th is a Friday and the 8th is the next Monday.
import json
import ./calendar { Exception }
import ./network { Delay }
import ./project { Link, LinkKind, Progress, WorkingTime }
import ./samples {
  at, chain_names, crane_on, crewed_site, date, early_walls, example_bathroom, fixed, link,
  plumbing, shift, site, span, started, task, three_jobs, weekend_tie,
}
import ./week { Shift }

// The plumbers finish on Thursday, and the concrete cures until Sunday.
fn pipes_cure_paint() -> Project {
  site(
    [task("pipes", "plumbers", 39), task("cure", "always", 72), task("paint", "painters", 12)],
    [link("pipes", "cure"), link("cure", "paint")],
    start: "2027-03-01 08:00",
  )
}

test "each task follows its own calendar" {
  schedule = Schedule.of(pipes_cure_paint())
  expect schedule.tasks.map(dates => dates.earliest) == [
    span("2027-03-01 08:00", "2027-03-04 17:00"),
    span("2027-03-04 17:00", "2027-03-07 17:00"),
    span("2027-03-08 08:00", "2027-03-09 12:00"),
  ]

  expect schedule.finish == at("2027-03-09 12:00")
}

test "an exception's shift with no days works weekends too, and cancels a day off listed before it" {
  mornings = Exception {
    from: date("2027-03-01"),
    through: date("2027-03-14"),
    shifts: [json.decode_strict<Shift>(`{"hours": ["08:00-12:00"]}`)],
  }

  var project = site([task("paint", "painters", 28)])
  project.calendars[0].exceptions = [mornings]
  expect Schedule.of(project).finish == at("2027-03-07 12:00")

  project.tasks[0].minutes = 12 * 60
  project.calendars[0].exceptions = [Exception { from: date("2027-03-03") }, mornings]
  expect Schedule.of(project).finish == at("2027-03-03 12:00")
}

test "a day off only removes the part of a night shift that's on its date" {
  var project = site([task("pour", "nights", 8)])
  project.calendars.push(WorkingTime {
    name: "nights",
    shifts: [shift([:mon], "22:00-24:00"), shift([:tue], "00:00-06:00")],
    exceptions: [Exception { from: date("2027-03-01") }],
  })

  expect Schedule.of(project).tasks[0].earliest == span("2027-03-02 00:00", "2027-03-09 00:00")
}

fn second_task(kind: LinkKind, lag_hours: Int) -> Span {
  tasks = [task("a", "painters", 16), task("b", "painters", 4)]
  links = [Link { from: "a", to: "b", kind, lag: lag_hours * 60 }]
  Schedule.of(site(tasks, links, start: "2027-03-01 08:00")).tasks[1].earliest
}

test "each kind of link, with a lag or a lead" {
  expect second_task(:finish_to_start, 8) == span("2027-03-04 08:00", "2027-03-04 12:00")
  expect second_task(:finish_to_start, -2) == span("2027-03-02 15:00", "2027-03-03 10:00")
  expect second_task(:start_to_start, 4) == span("2027-03-01 13:00", "2027-03-01 17:00")
  expect second_task(:finish_to_finish, 0) == span("2027-03-02 13:00", "2027-03-02 17:00")
  expect second_task(:start_to_finish, 8) == span("2027-03-01 13:00", "2027-03-01 17:00")
}

test "a lead can't put a task before the project's start" {
  expect second_task(:start_to_start, -100).start == at("2027-03-01 08:00")
}

test "an hour's lead doesn't let walls be painted with two days of curing left" {
  schedule = Schedule.of(early_walls())
  expect schedule.tasks[1].earliest == span("2027-03-08 08:00", "2027-03-08 09:00")
  expect schedule.tasks[0].slack == 16 * 60
}

test "a lead that names a calendar only counts in that one" {
  var project = early_walls()
  project.links[0].calendar = "painters"
  expect Schedule.of(project).tasks[1].earliest == span("2027-03-05 16:00", "2027-03-05 17:00")
}

test "an hour's lead doesn't let a lift be weeks before its frame is ready" {
  var project = site(
    [task("frame", "painters", 160), task("lift", "crane", 1)],
    [Link { from: "frame", to: "lift", lag: -60 }],
  )

  project.calendars.push(crane_on("2027-03-02"))
  expect Schedule.of(project) fails :out_of_time("lift")
}

test "a project with no tasks finishes as it starts" {
  expect Schedule.of(site([], start: "2027-03-01 08:00")).finish == at("2027-03-01 08:00")
}

test "work or a lag that its calendar has no time for is refused" {
  expect Schedule.of(site([task("a", "never", 1)])) fails :out_of_time("a")
  expect Schedule.of(site([task("a", "always", 80_000_000)])) fails :out_of_time("a")

  wait = Link { from: "a", to: "b", lag: 1, calendar: "never" }
  expect Schedule.of(
    site([task("a", "always", 1), task("b", "always", 1)], [wait])
  ) fails :out_of_time("b")
}

// The concrete can slip until Monday at 08:00. The plumbers can't use any of that, since their next
// working minute is on Monday itself.
test "slack is in a task's own minutes, and a weekend gives it only to those who work then" {
  schedule = Schedule.of(pipes_cure_paint())
  expect schedule.tasks.map(dates => dates.slack) == [0, 15 * 60, 0]
  expect schedule.tasks[1].latest == span("2027-03-05 08:00", "2027-03-08 08:00")
}

test "a task that only has a link from its start can't run past the finish" {
  tasks = [task("long", "painters", 16), task("short", "painters", 1)]
  schedule = Schedule.of(site(tasks, [Link { from: "long", to: "short", kind: :start_to_start }]))
  expect schedule.tasks.map(dates => dates.slack) == [0, 15 * 60]
}

test "a milestone's slack is the working time until its latest date" {
  tasks = [task("cure", "always", 24), task("sign", "painters", 0)]
  schedule = Schedule.of(site(tasks, start: "2027-03-01 08:00"))
  expect schedule.tasks[1].latest == span("2027-03-02 08:00", "2027-03-02 08:00")
  expect schedule.tasks[1].slack == 8 * 60
}

test "the chain runs through a task that has slack, and past one that doesn't matter" {
  var project = pipes_cure_paint()
  project.tasks.push(task("sand", "painters", 8))
  project.links.insert(0, link("sand", "paint"))
  expect chain_names(Schedule.of(project)) == ["pipes", "cure", "paint"]
}

test "over a weekend, the chain follows the task that ends last, however the links are listed" {
  links = [link("friday", "paint"), link("monday", "paint")]
  project = site(
    [task("friday", "always", 106), task("monday", "always", 168), task("paint", "painters", 8)],
    each(links, links.reversed()),
    start: "2027-03-01 08:00",
  )

  schedule = Schedule.of(project)
  expect schedule.tasks.map(dates => dates.slack) == [62 * 60, 0, 0]
  expect chain_names(schedule) == ["monday", "paint"]
}

// With either link, a minute's delay to the concrete moves the finish.
test "a status date on Friday evening doesn't hide the concrete that cures until Monday" {
  tie = each(link("cure", "paint"), Link {
    from: "cure",
    to: "paint",
    kind: :finish_to_finish,
    lag: 8 * 60,
  })

  project = Project {
    ..site([task("cure", "always", 63), task("paint", "painters", 8)], [tie]),
    status_date: at("2027-03-05 17:00"),
  }

  expect chain_names(Schedule.of(project)) == ["cure", "paint"]
}

test "a link that the project's start overrides isn't in the chain" {
  lead = Link { from: "a", to: "b", lag: -600 }
  project =
    site([task("a", "painters", 1), task("b", "painters", 8)], [lead], start: "2027-03-01 08:00")
  expect Schedule.of(project).controlling_chain()
    == [Step { point: Point { task: 1, end: :finish }, cause: :project_start }]
}

test "a fixed date holds a task back, and begins the chain" {
  project = Project {
    ..pipes_cure_paint(),
    fixed_dates: [fixed("cure", :finish_on, "2027-03-08 10:00")],
  }

  schedule = Schedule.of(project)
  expect schedule.tasks[1].earliest == span("2027-03-05 10:00", "2027-03-08 10:00")
  expect schedule.conflicts.is_empty()
  expect chain_names(schedule) == ["cure", "paint"]
}

test "a date can be met to the minute, and one that's missed moves nothing" {
  dates = [
    fixed("paint", :finish_by, "2027-03-09 12:00"),
    fixed("paint", :finish_by, "2027-03-09 11:59"),
  ]

  project = Project { ..pipes_cure_paint(), fixed_dates: dates }
  schedule = Schedule.of(project)
  expect schedule.finish == at("2027-03-09 12:00")
  expect schedule.conflicts is [:missed_date(pin)] and pin.at == dates[1].at
  expect chain_names(schedule, to: schedule.conflicts[0].point()) == ["pipes", "cure", "paint"]
}

// The same three tasks on Wednesday morning.
fn midweek(pipes: Progress, paint: Progress = :not_started) -> Project {
  var project = Project { ..pipes_cure_paint(), status_date: at("2027-03-03 09:00") }
  project.tasks[0].progress = pipes
  project.tasks[2].progress = paint
  project
}

test "only the work that's left is planned, from the status date" {
  schedule = Schedule.of(midweek(started("2027-03-01 08:00", 19)))
  expect schedule.tasks[0].earliest == span("2027-03-03 09:00", "2027-03-08 09:00")
  expect schedule.time_of(Point { task: 0, end: :start }) == at("2027-03-01 08:00")
  expect schedule.controlling_chain()[0].cause is :status_date
}

test "a finished task keeps its dates, even outside its calendar" {
  overnight = span("2027-03-01 20:00", "2027-03-02 03:00")
  schedule = Schedule.of(midweek(:finished(overnight)))
  expect schedule.tasks[0] is TaskDates { slack: 0, .. }
  expect schedule.tasks[0].earliest == overnight and schedule.tasks[0].latest == overnight
  expect schedule.tasks[1].earliest.start == at("2027-03-03 09:00")
}

test "a link from a start that has happened counts from then, and takes no slack" {
  var project = midweek(started("2027-03-01 08:00", 38))
  project.links[0] = Link { from: "pipes", to: "cure", kind: :start_to_start, lag: 72 * 60 }
  schedule = Schedule.of(project)
  expect schedule.tasks[1].earliest.start == at("2027-03-04 08:00")
  expect schedule.controlling_chain()[0]
    == Step { point: Point { task: 0, end: :start }, cause: :recorded }
  expect schedule.tasks[0].slack == 32 * 60
}

test "a task that jumped its link is reported, and the rest of it waits" {
  schedule = Schedule.of(midweek(started("2027-03-01 08:00", 38), started("2027-03-02 08:00", 4)))
  expect schedule.conflicts is [:broken_link(edge)] and edge.link == 1
  expect schedule.tasks[2].earliest == span("2027-03-08 08:00", "2027-03-08 17:00")
}

test "progress that can't be true is refused" {
  expect Schedule.of(Project {
    ..midweek(started("2027-03-01 08:00", 1)),
    status_date: none,
  }) fails :bad_progress("pipes", :no_status_date)

  expect Schedule.of(midweek(started("2027-03-03 09:01", 1))) fails :bad_progress(_, :in_the_future)
  expect Schedule.of(
    midweek(:finished(span("2027-03-01 08:00", "2027-03-03 09:01")))
  ) fails :bad_progress(_, :in_the_future)
  expect Schedule.of(
    midweek(:finished(span("2027-03-02 08:00", "2027-03-01 08:00")))
  ) fails :bad_progress(_, :backward)
  expect Schedule.of(midweek(started("2027-03-01 08:00", 39))) fails :bad_progress(_, :no_work_left)
}

test "the latest dates keep a fixed date, and slack still measures to the finish" {
  project = Project {
    ..pipes_cure_paint(),
    fixed_dates: [fixed("cure", :finish_by, "2027-03-07 20:00")],
  }

  cure = Schedule.of(project).tasks[1]
  expect cure.latest == span("2027-03-04 20:00", "2027-03-07 20:00")
  expect cure.slack == 15 * 60 and cure.safe_slack == 3 * 60
}

test "the latest dates miss a date by no more than they have to" {
  project = Project {
    ..pipes_cure_paint(),
    fixed_dates: [fixed("cure", :finish_by, "2027-03-02 08:00")],
  }

  cure = Schedule.of(project).tasks[1]
  expect cure.latest == cure.earliest and cure.safe_slack == 0
}

test "the latest dates keep a lead to a task that has already happened" {
  var project = midweek(
    started("2027-03-01 08:00", 38),
    :finished(span("2027-03-03 08:00", "2027-03-03 09:00")),
  )
  project.links = [Link { from: "pipes", to: "paint", lag: -3 * 60 }]
  schedule = Schedule.of(project)
  expect schedule.conflicts.is_empty()
  expect schedule.tasks[0].latest == span("2027-03-03 10:00", "2027-03-03 11:00")
}

test "a delay moves the finish only once the slack is used up" {
  schedule = Schedule.of(pipes_cure_paint())
  expect schedule.finish_if_delayed(1, 15 * 60) == at("2027-03-09 12:00")
  expect schedule.finish_if_delayed(1, 15 * 60 + 1) == at("2027-03-09 13:01")

  // One minute takes the plumbers past their weekend, and the concrete into the painters' week.
  expect schedule.finish_if_delayed(0, 1) == at("2027-03-12 12:00")
}

test "a delay that a calendar has no time for is refused, and names the task that can't fit" {
  var project = pipes_cure_paint()
  project.calendars[0].exceptions = [
    Exception { from: date("2027-03-10"), through: date("9999-12-31") },
  ]
  schedule = Schedule.of(project)
  expect schedule.finish_if_delayed(1, 19 * 60) == at("2027-03-09 17:00")
  expect schedule.finish_if_delayed(1, 20 * 60 + 1) fails :out_of_time("paint")
  expect schedule.finish_if_delayed(0, clock.last_minute) fails :out_of_time("pipes")
}

test "a task that ties with the chain is given once, however many links it has" {
  var project = weekend_tie()
  if each(false, true) { project.links.push(link("paint", "walls")) }
  expect Schedule.of(project).also_controlling() == [ControllingTask { task: 0, holds_up: 2 }]
}

test "a task that finishes last can hold up another that does" {
  tasks = [task("a", "always", 1), task("sign", "always", 0), task("b", "always", 1)]
  expect Schedule.of(site(tasks, [link("a", "sign")])).also_controlling()
    == [ControllingTask { task: 0, holds_up: 1 }, ControllingTask { task: 1, holds_up: none }]
}

test "a link from a start only counts until that has happened" {
  var project = Project { ..weekend_tie(), status_date: at("2027-03-05 08:00") }
  project.links[0] = Link { from: "paint", to: "walls", kind: :start_to_start, lag: 8 * 60 }
  expect Schedule.of(project).also_controlling() == [ControllingTask { task: 0, holds_up: 2 }]

  project.tasks[0].progress = started("2027-03-05 08:00", 0)
  expect Schedule.of(project).also_controlling().is_empty()

  project.links.push(link("paint", "walls"))
  expect Schedule.of(project).also_controlling() == [ControllingTask { task: 0, holds_up: 2 }]
}

test "a task whose recorded start is in the chain isn't given again, but what holds it is" {
  tasks = [task("a", "always", 1), task("b", "always", 2), task("c", "always", 2)]
  links = [link("a", "b"), Link { from: "b", to: "c", kind: :start_to_start, lag: 60 }]
  var project = site(tasks, links, start: "2027-03-01 08:00")
  project.status_date = project.start
  project.tasks[1].progress = started("2027-03-01 08:00", 0)
  schedule = Schedule.of(project)
  expect chain_names(schedule) == ["b", "c"]
  expect schedule.also_controlling() == [ControllingTask { task: 0, holds_up: 1 }]
}

// The crane only comes on the 8th, so no link would let the lift be any earlier.
test "every link holds a task that has the first working minute of its calendar" {
  var project = site(
    [task("a", "always", 1), task("b", "always", 2), task("lift", "crane", 1)],
    [link("a", "lift"), link("b", "lift")],
  )

  hire = Exception { from: date("2027-03-08"), shifts: [samples.five_days()] }
  project.calendars.push(WorkingTime { name: "crane", shifts: [], exceptions: [hire] })
  expect Schedule.of(project).also_controlling() == [ControllingTask { task: 0, holds_up: 2 }]
}

test "nothing controls the finish of a project that's empty or done" {
  expect Schedule.of(site([])).also_controlling().is_empty()

  var project = Project { ..weekend_tie(), status_date: at("2027-03-05 17:00") }
  for edit given in project.tasks {
    given.progress = :finished(span("2027-03-05 08:00", "2027-03-05 17:00"))
  }

  expect Schedule.of(project).also_controlling().is_empty()
}

// Delays a task of README.md's example, whose one conflict stays as it is.
fn delayed_example(name: Str, minutes: Minutes) -> Schedule {
  project = example_bathroom()
  index = project.tasks.find_where(given => given.name == name) else panic("it's a task")
  before = Schedule.of(project)
  after = before.with_delay(index, minutes)
  expect after.conflicts.size == 1 and after.conflicts == before.conflicts
  after
}

test "a delay uses up its task's slack, and moves no task that doesn't wait for it" {
  schedule = delayed_example("ceiling", 480)
  var spans = Schedule.of(example_bathroom()).tasks.map(dates => dates.earliest)
  spans[2] = span("2027-03-04 08:00", "2027-03-04 17:00")
  expect schedule.tasks.map(dates => dates.earliest) == spans
  expect schedule.tasks[2].slack == 8 * 60 and schedule.finish == at("2027-03-11 17:00")
}

test "a delay of all of a task's slack keeps the finish, and begins the chain" {
  schedule = delayed_example("concrete", 900)
  expect schedule.tasks[3].earliest == span("2027-03-05 08:00", "2027-03-08 08:00")
  expect schedule.tasks[3].slack == 0 and schedule.finish == at("2027-03-11 17:00")
  expect chain_names(schedule) == ["concrete", "walls", "fittings", "handover"]
  expect schedule.tasks[3].cause
    == :delay(Delay { task: 3, minutes: 900, until: at("2027-03-05 08:00") })
}

test "a minute more moves the finish, and gives slack to the tasks before the delay" {
  schedule = delayed_example("concrete", 901)
  expect schedule.tasks[4].earliest == span("2027-03-08 08:01", "2027-03-11 08:01")
  expect schedule.finish == at("2027-03-15 17:00") and schedule.tasks[1].slack == 60
}

test "a delay holds back the rest of a task that has started, and isn't a conflict" {
  schedule = delayed_example("pipes", 600)
  expect schedule.tasks[1].earliest == span("2027-03-04 07:00", "2027-03-08 17:00")
  expect schedule.time_of(Point { task: 1, end: :start }) == at("2027-03-02 07:00")
  expect schedule.finish == at("2027-03-16 17:00") and chain_names(schedule)[0] == "pipes"
}

test "a milestone can be delayed" {
  schedule = delayed_example("handover", 90)
  expect schedule.tasks[6].earliest == span("2027-03-11 18:30", "2027-03-11 18:30")
  expect schedule.finish == at("2027-03-11 18:30") and chain_names(schedule) == ["handover"]

  signing = site([task("sign", "painters", 0)], start: "2027-03-01 08:00")
  expect Schedule.of(signing).with_delay(0, 480).finish == at("2027-03-01 17:00")
}

test "a delay counts in its task's wait, and in the finish without crews" {
  schedule = Schedule.of(three_jobs()).with_delay(2, 600)
  expect schedule.tasks[2].earliest == span("2027-03-09 07:00", "2027-03-10 17:00")
  expect schedule.finish_without_crews == at("2027-03-10 17:00")
  expect schedule.tasks.map(dates => dates.slack) == [10 * 60, 10 * 60, 0]
  expect schedule.jobs().map(job => job.wait) == [0, 20 * 60, 0]
}

// If the work were given out again, the kitchen would go first and keep the tiles waiting.
test "each team keeps its order after a delay, so one within the slack doesn't move the finish" {
  tasks = [
    plumbing("bath", 5),
    plumbing("kitchen", 20),
    task("tiles", "always", 72),
    task("cure", "always", 78),
  ]
  var project = crewed_site(tasks, [link("bath", "tiles")])
  before = Schedule.of(project)
  after = before.with_delay(0, 60)
  expect before.tasks[0].slack == 60 and after.finish == before.finish
  expect after.jobs().map(job => job.task) == [0, 1]

  project.fixed_dates.push(fixed("bath", :start_not_before, "2027-03-01 08:00"))
  expect Schedule.of(project).finish > before.finish
}

test "a second delay adds to the first" {
  schedule = Schedule.of(three_jobs(3)).with_delay(0, 600).with_delay(1, 60).with_delay(0, 600)
  expect schedule.tasks.map(dates => dates.earliest.start)
    == [at("2027-03-03 07:00"), at("2027-03-01 08:00"), at("2027-03-01 07:00")]
}
