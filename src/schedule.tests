// Projects start on Monday, 2027-03-01, so the 5th is a Friday and the 8th is the next Monday.
import json
import ./calendar { Exception }
import ./project { Link, LinkKind, Progress, WorkingTime }
import ./samples {
  at, chain_names, crane_on, date, early_walls, fixed, pipes_cure_paint, shift, site, span, started,
  task,
}
import ./week { Shift }

test "each task follows its own calendar" {
  schedule = Schedule.of(pipes_cure_paint())
  expect schedule.tasks.map(dates => dates.earliest) == [
    span("2027-03-01 08:00", "2027-03-04 17:00"),
    span("2027-03-04 17:00", "2027-03-07 17:00"),
    span("2027-03-08 08:00", "2027-03-09 12:00"),
  ]

  expect schedule.finish == at("2027-03-09 12:00")
}

test "an exception's shift with no days works weekends too, and cancels a day off listed before it" {
  mornings = Exception {
    from: date("2027-03-01"),
    through: date("2027-03-14"),
    shifts: [json.decode_strict<Shift>(`{"hours": ["08:00-12:00"]}`)],
  }

  var project = site([task("paint", "painters", 28)])
  project.calendars[0].exceptions = [mornings]
  expect Schedule.of(project).finish == at("2027-03-07 12:00")

  project.tasks[0].minutes = 12 * 60
  project.calendars[0].exceptions = [Exception { from: date("2027-03-03") }, mornings]
  expect Schedule.of(project).finish == at("2027-03-03 12:00")
}

test "a day off only removes the part of a night shift that's on its date" {
  var project = site([task("pour", "nights", 8)])
  project.calendars.push(WorkingTime {
    name: "nights",
    shifts: [shift([:mon], "22:00-24:00"), shift([:tue], "00:00-06:00")],
    exceptions: [Exception { from: date("2027-03-01") }],
  })

  expect Schedule.of(project).tasks[0].earliest == span("2027-03-02 00:00", "2027-03-09 00:00")
}

fn second_task(kind: LinkKind, lag_hours: Int) -> Span {
  tasks = [task("a", "painters", 16), task("b", "painters", 4)]
  links = [Link { from: "a", to: "b", kind, lag: lag_hours * 60 }]
  Schedule.of(site(tasks, links, start: "2027-03-01 08:00")).tasks[1].earliest
}

test "each kind of link, with a lag or a lead" {
  expect second_task(:finish_to_start, 8) == span("2027-03-04 08:00", "2027-03-04 12:00")
  expect second_task(:finish_to_start, -2) == span("2027-03-02 15:00", "2027-03-03 10:00")
  expect second_task(:start_to_start, 4) == span("2027-03-01 13:00", "2027-03-01 17:00")
  expect second_task(:finish_to_finish, 0) == span("2027-03-02 13:00", "2027-03-02 17:00")
  expect second_task(:start_to_finish, 8) == span("2027-03-01 13:00", "2027-03-01 17:00")
}

test "a lead can't put a task before the project's start" {
  expect second_task(:start_to_start, -100).start == at("2027-03-01 08:00")
}

test "an hour's lead doesn't let walls be painted with two days of curing left" {
  schedule = Schedule.of(early_walls())
  expect schedule.tasks[1].earliest == span("2027-03-08 08:00", "2027-03-08 09:00")
  expect schedule.tasks[0].slack == 16 * 60
}

test "a lead that names a calendar only counts in that one" {
  var project = early_walls()
  project.links[0].calendar = "painters"
  expect Schedule.of(project).tasks[1].earliest == span("2027-03-05 16:00", "2027-03-05 17:00")
}

test "an hour's lead doesn't let a lift be weeks before its frame is ready" {
  var project = site(
    [task("frame", "painters", 160), task("lift", "crane", 1)],
    [Link { from: "frame", to: "lift", lag: -60 }],
  )

  project.calendars.push(crane_on("2027-03-02"))
  expect Schedule.of(project) fails :out_of_time("lift")
}

test "a project with no tasks finishes as it starts" {
  expect Schedule.of(site([], start: "2027-03-01 08:00")).finish == at("2027-03-01 08:00")
}

test "work or a lag that its calendar has no time for is refused" {
  expect Schedule.of(site([task("a", "never", 1)])) fails :out_of_time("a")
  expect Schedule.of(site([task("a", "always", 80_000_000)])) fails :out_of_time("a")

  wait = Link { from: "a", to: "b", lag: 1, calendar: "never" }
  expect Schedule.of(
    site([task("a", "always", 1), task("b", "always", 1)], [wait])
  ) fails :out_of_time("b")
}

// The concrete can slip until Monday at 08:00. The plumbers can't use any of that, since their next
// working minute is on Monday itself.
test "slack is in a task's own minutes, and a weekend gives it only to those who work then" {
  schedule = Schedule.of(pipes_cure_paint())
  expect schedule.tasks.map(dates => dates.slack) == [0, 15 * 60, 0]
  expect schedule.tasks[1].latest == span("2027-03-05 08:00", "2027-03-08 08:00")
}

test "a task that only has a link from its start can't run past the finish" {
  tasks = [task("long", "painters", 16), task("short", "painters", 1)]
  schedule = Schedule.of(site(tasks, [Link { from: "long", to: "short", kind: :start_to_start }]))
  expect schedule.tasks.map(dates => dates.slack) == [0, 15 * 60]
}

test "a milestone's slack is the working time until its latest date" {
  tasks = [task("cure", "always", 24), task("sign", "painters", 0)]
  schedule = Schedule.of(site(tasks, start: "2027-03-01 08:00"))
  expect schedule.tasks[1].latest == span("2027-03-02 08:00", "2027-03-02 08:00")
  expect schedule.tasks[1].slack == 8 * 60
}

test "a date can be met to the minute, and one that's missed moves nothing" {
  dates = [
    fixed("paint", :finish_by, "2027-03-09 12:00"),
    fixed("paint", :finish_by, "2027-03-09 11:59"),
  ]

  project = Project { ..pipes_cure_paint(), fixed_dates: dates }
  schedule = Schedule.of(project)
  expect schedule.finish == at("2027-03-09 12:00")
  expect schedule.conflicts is [:missed_date(pin)] and pin.at == dates[1].at
  expect chain_names(schedule, to: schedule.conflicts[0].point()) == ["pipes", "cure", "paint"]
}

// The same three tasks on Wednesday morning.
fn midweek(pipes: Progress, paint: Progress = :not_started) -> Project {
  var project = Project { ..pipes_cure_paint(), status_date: at("2027-03-03 09:00") }
  project.tasks[0].progress = pipes
  project.tasks[2].progress = paint
  project
}

test "only the work that's left is planned, from the status date" {
  schedule = Schedule.of(midweek(started("2027-03-01 08:00", 19)))
  expect schedule.tasks[0].earliest == span("2027-03-03 09:00", "2027-03-08 09:00")
  expect schedule.time_of(Point { task: 0, end: :start }) == at("2027-03-01 08:00")
  expect schedule.controlling_chain()[0].cause is :status_date
}

test "a finished task keeps its dates, even outside its calendar" {
  overnight = span("2027-03-01 20:00", "2027-03-02 03:00")
  schedule = Schedule.of(midweek(:finished(overnight)))
  expect schedule.tasks[0] is TaskDates { slack: 0, .. }
  expect schedule.tasks[0].earliest == overnight and schedule.tasks[0].latest == overnight
  expect schedule.tasks[1].earliest.start == at("2027-03-03 09:00")
}

test "a link from a start that has happened counts from then, and takes no slack" {
  var project = midweek(started("2027-03-01 08:00", 38))
  project.links[0] = Link { from: "pipes", to: "cure", kind: :start_to_start, lag: 72 * 60 }
  schedule = Schedule.of(project)
  expect schedule.tasks[1].earliest.start == at("2027-03-04 08:00")
  expect schedule.controlling_chain()[0]
    == Step { point: Point { task: 0, end: :start }, cause: :recorded }
  expect schedule.tasks[0].slack == 32 * 60
}

test "a task that jumped its link is reported, and the rest of it waits" {
  schedule = Schedule.of(midweek(started("2027-03-01 08:00", 38), started("2027-03-02 08:00", 4)))
  expect schedule.conflicts is [:broken_link(edge)] and edge.link == 1
  expect schedule.tasks[2].earliest == span("2027-03-08 08:00", "2027-03-08 17:00")
}

test "progress that can't be true is refused" {
  expect Schedule.of(Project {
    ..midweek(started("2027-03-01 08:00", 1)),
    status_date: none,
  }) fails :bad_progress("pipes", :no_status_date)

  expect Schedule.of(midweek(started("2027-03-03 09:01", 1))) fails :bad_progress(_, :in_the_future)
  expect Schedule.of(
    midweek(:finished(span("2027-03-01 08:00", "2027-03-03 09:01")))
  ) fails :bad_progress(_, :in_the_future)
  expect Schedule.of(
    midweek(:finished(span("2027-03-02 08:00", "2027-03-01 08:00")))
  ) fails :bad_progress(_, :backward)
  expect Schedule.of(midweek(started("2027-03-01 08:00", 39))) fails :bad_progress(_, :no_work_left)
}

test "the latest dates keep a fixed date, and slack still measures to the finish" {
  project = Project {
    ..pipes_cure_paint(),
    fixed_dates: [fixed("cure", :finish_by, "2027-03-07 20:00")],
  }

  cure = Schedule.of(project).tasks[1]
  expect cure.latest == span("2027-03-04 20:00", "2027-03-07 20:00")
  expect cure.slack == 15 * 60 and cure.safe_slack == 3 * 60
}

test "the latest dates miss a date by no more than they have to" {
  project = Project {
    ..pipes_cure_paint(),
    fixed_dates: [fixed("cure", :finish_by, "2027-03-02 08:00")],
  }

  cure = Schedule.of(project).tasks[1]
  expect cure.latest == cure.earliest and cure.safe_slack == 0
}

test "the latest dates keep a lead to a task that has already happened" {
  var project = midweek(
    started("2027-03-01 08:00", 38),
    :finished(span("2027-03-03 08:00", "2027-03-03 09:00")),
  )
  project.links = [Link { from: "pipes", to: "paint", lag: -3 * 60 }]
  schedule = Schedule.of(project)
  expect schedule.conflicts.is_empty()
  expect schedule.tasks[0].latest == span("2027-03-03 10:00", "2027-03-03 11:00")
}
