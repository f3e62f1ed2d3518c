import json
import ./calendar { Exception }
import ./clock { Minutes, Time }
import ./model/sketch { Sketch, drawn }
import ./model/world { World }
import ./project { FixedDate, Link, Project, Task }
import ./samples {
  at, checked_bath, crane_on, crewed_site, curing_kitchen, date, early_walls, example_bathroom,
  fixed, half_done_jobs, link, plumbing, site, span, stalled_boiler, started, task, three_jobs,
  tiled_kitchen, weekend_tie,
}
import ./sections { Sections }

fn printed(project: Project) -> Sections { Sections.of(text(Schedule.of(project))) }

// A long task sets the finish, so a, b and c aren't on the controlling chain.
fn side_job(fixed_dates: [FixedDate]) -> Project {
  tasks = ["a", "b", "c"].map(name => task(name, "painters", 4)) + [task("long", "always", 999)]
  lead = Link { from: "b", to: "c", lag: -60 }
  Project { ..site(tasks, [link("a", "b"), lead], start: "2027-03-01 08:00"), fixed_dates }
}

test "a missed date is traced to its cause, and no chain is repeated in full" {
  dates = [fixed("c", :finish_by, "2027-03-01 17:00"), fixed("c", :finish_on, "2027-03-02 09:00")]
  expect printed(side_job(dates)).conflicts == [
    """
      Conflict: c must finish by 2027-03-01 17:00, but its finish is 2027-03-02 11:00.
        a  2027-03-01 08:00 to 2027-03-01 12:00  can't start before the project starts
        b  2027-03-01 13:00 to 2027-03-01 17:00  can't start until a finishes
        c  2027-03-01 16:00 to 2027-03-02 11:00  can't start until 1h (painters) before b finishes
      """,
    """
      Conflict: c must finish on 2027-03-02 09:00, but its finish is 2027-03-02 11:00.
        (the chain begins as above)
        b  2027-03-01 13:00 to 2027-03-01 17:00  can't start until a finishes
        c  2027-03-01 16:00 to 2027-03-02 11:00  can't start until 1h (painters) before b finishes
      """,
  ]
}

test "a date on a day off is blamed on the calendar" {
  expect printed(side_job([fixed("c", :start_on, "2027-03-06 09:00")])).conflicts == [
    """
      Conflict: c must start on 2027-03-06 09:00, but its start is 2027-03-08 08:00.
        c  2027-03-08 08:00 to 2027-03-08 12:00  can't start before 2027-03-06 09:00, and then has to wait for its calendar (painters)
      """,
  ]
}

test "a date on a day off isn't blamed on the status date before it" {
  project = Project {
    ..site([task("a", "painters", 4)]),
    status_date: at("2027-03-05 17:00"),
    fixed_dates: [fixed("a", :start_on, "2027-03-06 09:00")],
  }

  expect printed(project).conflicts == [
    """
      Conflict: a must start on 2027-03-06 09:00, but its start is 2027-03-08 08:00.
        a  2027-03-08 08:00 to 2027-03-08 12:00  can't start before 2027-03-06 09:00, and then has to wait for its calendar (painters)
      """,
  ]
}

test "a date that another date rules out is blamed on that one" {
  dates = [
    fixed("a", :start_by, "2027-03-02 08:00"),
    fixed("a", :start_not_before, "2027-03-03 08:00"),
  ]
  expect printed(side_job(dates)).conflicts == [
    """
      Conflict: a must start by 2027-03-02 08:00, but its start is 2027-03-03 08:00.
        a  2027-03-03 08:00 to 2027-03-03 12:00  can't start before 2027-03-03 08:00
      """,
  ]
}

// The painters stop from 12:00 to 13:00, and at 17:00. The 5th is a Friday.
fn paint_due(when: Str) -> Project {
  Project {
    ..site([task("paint", "painters", 8)]),
    fixed_dates: [fixed("paint", :finish_on, when)],
  }
}

test "a finish on a date is met when the work stops on that date, and is only held until then" {
  (when, start, stop) = each(
    ("2027-03-05 24:00", "2027-03-05 08:00", "2027-03-05 17:00"),
    ("2027-03-05 17:01", "2027-03-05 08:00", "2027-03-05 17:00"),
    ("2027-03-05 12:30", "2027-03-04 13:00", "2027-03-05 12:00"),
    ("2027-03-05 13:00", "2027-03-04 13:00", "2027-03-05 12:00"),
    ("2027-03-05 13:01", "2027-03-04 13:01", "2027-03-05 13:01"),
  )

  expect printed(paint_due(when)).last_step()
    == "paint  {start} to {stop}  can't finish before {stop}"
  expect printed(paint_due(when)).conflicts.is_empty()
}

test "a finish on a date with no work earlier on it is missed" {
  when = each("2027-03-06 00:01", "2027-03-06 12:00", "2027-03-08 08:00")
  expect printed(paint_due(when)).conflicts == [
    """
      Conflict: paint must finish on {when}, but its finish is 2027-03-08 08:01.
        paint  2027-03-05 08:01 to 2027-03-08 08:01  can't finish before {when}, and then has to wait for its calendar (painters)
      """,
  ]
}

test "a recorded finish meets its date from when the work stopped up to the time that was asked" {
  var project = Project { ..paint_due("2027-03-05 24:00"), status_date: at("2027-03-08 07:00") }
  met = each("2027-03-05 17:00", "2027-03-05 18:00", "2027-03-05 24:00")
  project.tasks[0].progress = :finished(span("2027-03-05 08:00", met))
  expect printed(project).conflicts.is_empty()

  missed = each("2027-03-05 16:59", "2027-03-06 00:01")
  project.tasks[0].progress = :finished(span("2027-03-05 08:00", missed))
  expect printed(project).conflicts[0]
    .starts_with("Conflict: paint must finish on 2027-03-06 00:00, but its finish is {missed}.\n")
}

test "a milestone and the other fixed dates keep to the time that was asked" {
  var milestone = paint_due("2027-03-05 18:00"), not_before = paint_due("2027-03-05 18:00")
  not_before.fixed_dates[0].rule = :finish_not_before
  expect Schedule.of(not_before).finish == at("2027-03-08 08:01")

  milestone.tasks[0].minutes = 0
  expect Schedule.of(milestone).finish == at("2027-03-05 18:00")
  milestone.status_date = at("2027-03-08 07:00")
  milestone.tasks[0].progress = :finished(span("2027-03-05 17:00", "2027-03-05 17:00"))
  expect Schedule.of(milestone).conflicts.size == 1
}

test "a name can't control the terminal" {
  name = "a\u{1b}[2J"
  project = Project {
    ..site([task(name, "always", 1)], start: "2027-03-01 08:00"),
    fixed_dates: [fixed(name, :finish_by, "2027-03-01 08:00")],
  }

  expect not text(Schedule.of(project)).has(0x1b)
}

// Hebrew and Arabic text often has an invisible mark beside a number.
test "a name is spelled the same in a conflict as in the table" {
  name = each("צבע\u{200f} 2", "צבע\u{200e} 2", "צבע\u{61c} 2")
  project = Project {
    ..site([task(name, "always", 1)], start: "2027-03-01 08:00"),
    fixed_dates: [fixed(name, :finish_by, "2027-03-01 08:00")],
  }

  report = text(Schedule.of(project))
  expect report.contains("\nצבע 2  2027-03-01")
  expect report.contains("\nConflict: צבע 2 must finish by")
}

test "a link that progress has broken is explained" {
  var project = Project { ..side_job([]), status_date: at("2027-03-02 08:00") }
  project.tasks[1].progress = started("2027-03-01 09:00", 1)
  expect text(Schedule.of(project))
    .contains("the last 3h of a task that started 2027-03-01 09:00\n")
  expect printed(project).conflicts == [
    """
      Conflict: b can't start until a finishes, but its start is 2027-03-01 09:00.
        a  2027-03-02 08:00 to 2027-03-02 12:00  can't start before the status date
      """,
  ]
}

test "a lead's reason names the calendar that lets go later" {
  expect printed(early_walls()).last_step()
    == "walls     2027-03-08 08:00 to 2027-03-08 09:00  can't start until 1h (always) before concrete finishes"

  drying = site(
    [task("paint", "painters", 41), task("dry", "always", 10)],
    [Link { from: "paint", to: "dry", lag: -120 }],
  )

  expect printed(drying).last_step()
    == "dry    2027-03-08 07:00 to 2027-03-08 17:00  can't start until 2h (always) before paint finishes"
}

test "a lead's reason names the waiting task's calendar if both let go at once" {
  var project = early_walls()
  project.tasks[0].minutes = 4 * 60
  project.tasks[1].minutes = 2 * 60
  expect printed(project)
    .last_step()
    .ends_with("can't start until 1h (painters) before concrete finishes")
}

// On Friday the walls break their lead in the concrete's calendar, and on Thursday in both.
test "a lead that progress has broken is one conflict" {
  start = each("2027-03-05 16:00", "2027-03-04 16:00")
  var project = Project { ..early_walls(), status_date: at("2027-03-05 17:00") }
  project.tasks[0].progress = started("2027-03-01 07:00", 106)
  project.tasks[1] = Task { ..task("walls", "painters", 2), progress: started(start, 1) }
  expect printed(project).conflicts == [
    """
      Conflict: walls can't start until 1h (always) before concrete finishes, but its start is {start}.
        concrete  2027-03-05 17:00 to 2027-03-07 17:00  can't resume before the status date
      """,
  ]
}

test "slack that a fixed date cuts short says so" {
  project = side_job([fixed("c", :finish_by, "2027-03-02 11:45")])
  expect text(Schedule.of(project)).count("(45m before a conflict)") == 3
}

test "a lift that waits months for its crane says so, and what else holds it is as it was" {
  var project = site(
    [task("a", "always", 1), task("b", "always", 2), task("lift", "crane", 1)],
    [link("a", "lift"), link("b", "lift")],
  )

  project.calendars.push(crane_on("2027-06-08"))
  expect printed(project)
    .last_step()
    .ends_with("  can't start until b finishes, and then has to wait for its calendar (crane)")
  expect printed(project).after_chain() is [others] and others.ends_with("  holds up lift")
}

test "a date that's missed for a day off is blamed on the calendar, in both chains" {
  var project = Project {
    ..site([task("paint", "painters", 8)]),
    fixed_dates: [fixed("paint", :start_by, "2027-03-09 17:00")],
  }

  project.calendars[0].exceptions = [Exception { from: date("2027-03-09") }]
  opening = each("the project starts", "the status date")
  if opening == "the status date" {
    project.status_date = at("2027-03-08 17:00")
  } else {
    project.start = at("2027-03-08 17:00")
  }

  why = "  can't start before {opening}, and then has to wait for its calendar (painters)\n"
  expect text(Schedule.of(project)).count(why) == 2
}

test "the calendar is blamed for a wait of 24 hours, and not for a minute less" {
  var project =
    site([task("cure", "always", 145), task("walls", "painters", 1)], [link("cure", "walls")])

  expect printed(project)
    .last_step()
    .ends_with("until cure finishes, and then has to wait for its calendar (painters)")
  project.tasks[0].minutes += 1
  expect printed(project).last_step().ends_with("until cure finishes")
}

// The walls run from Friday into Monday, and their link lets go on Sunday at 08:01.
test "a link to a finish blames the calendar for the wait until that finish" {
  var project = site(
    [task("cure", "always", 145), task("walls", "painters", 1)],
    [Link { from: "cure", to: "walls", kind: :finish_to_finish, lag: 1, calendar: "always" }],
  )

  expect printed(project)
    .last_step()
    .ends_with(
      "can't finish until 1m (always) after cure finishes, and then has to wait for its calendar (painters)"
    )
  project.links[0].lag = 2
  expect printed(project)
    .last_step()
    .ends_with("can't finish until 2m (always) after cure finishes")
}

test "a task that ties with the chain is shown after it" {
  expect text(Schedule.of(weekend_tie())).ends_with("""
    The chain that controls the finish:
      concrete  2027-03-05 08:00 to 2027-03-06 08:00  can't start before the project starts
      walls     2027-03-08 08:00 to 2027-03-08 17:00  can't start until concrete finishes, and then has to wait for its calendar (painters)

    Also controlling the finish:
      paint  2027-03-05 08:00 to 2027-03-05 17:00  holds up walls

    """)
}

test "a task that ends a minute before the weekend doesn't tie, so there's no heading" {
  var project = weekend_tie()
  project.tasks[0].minutes = 479
  expect text(Schedule.of(project)).ends_with(
    "can't start until concrete finishes, and then has to wait for its calendar (painters)\n"
  )
}

test "a tie is followed back, and listed in the order of the tasks" {
  var project = Project { ..weekend_tie(), start: at("2027-03-04 08:00") }
  project.tasks[1].minutes = 2880
  project.tasks.push(task("prime", "painters", 8))
  project.links.push(link("prime", "paint"))
  expect printed(project).after_chain() == [
    """
      Also controlling the finish:
        paint  2027-03-05 08:00 to 2027-03-05 17:00  holds up walls
        prime  2027-03-04 08:00 to 2027-03-04 17:00  holds up paint
      """,
  ]
}

test "a row names the first task that it holds up, or else says that it finishes last" {
  var project = weekend_tie()
  project.tasks.push(task("doors", "painters", 8))
  project.links = [link("paint", "doors"), link("concrete", "doors")] + project.links
  expect printed(project).chain == """
    The chain that controls the finish:
      concrete  2027-03-05 08:00 to 2027-03-06 08:00  can't start before the project starts
      doors     2027-03-08 08:00 to 2027-03-08 17:00  can't start until concrete finishes, and then has to wait for its calendar (painters)
    """
  expect printed(project).after_chain() == [
    """
      Also controlling the finish:
        paint  2027-03-05 08:00 to 2027-03-05 17:00  holds up walls
        walls  2027-03-08 08:00 to 2027-03-08 17:00  also finishes last
      """,
  ]
}

test "a task that has finished doesn't control the finish" {
  var project = Project { ..weekend_tie(), status_date: at("2027-03-05 17:00") }
  project.tasks[0].progress = :finished(span("2027-03-05 08:00", "2027-03-05 17:00"))
  expect printed(project).after_chain().is_empty()
}

test "a task with slack can control the finish, and conflicts come afterward" {
  var project = weekend_tie()
  project.tasks.push(task("screed", "always", 12))
  project.links.push(link("screed", "walls"))
  project.fixed_dates.push(fixed("walls", :finish_by, "2027-03-05 17:00"))
  expect Schedule.of(project).tasks[3].slack == 60 * 60
  expect printed(project).after_chain() == [
    """
      Also controlling the finish:
        paint   2027-03-05 08:00 to 2027-03-05 17:00  holds up walls
        screed  2027-03-05 08:00 to 2027-03-05 20:00  holds up walls
      """,
    """
      Conflict: walls must finish by 2027-03-05 17:00, but its finish is 2027-03-08 17:00.
        concrete  2027-03-05 08:00 to 2027-03-06 08:00  can't start before the project starts
        walls     2027-03-08 08:00 to 2027-03-08 17:00  can't start until concrete finishes, and then has to wait for its calendar (painters)
      """,
  ]
}

test "a task with no slack needn't control the finish" {
  tasks = [
    task("pipes", "plumbers", 10),
    task("paint", "painters", 12),
    task("walls", "painters", 4),
  ]
  links = [link("pipes", "walls"), link("paint", "walls")]
  project = site(tasks, links, start: "2027-03-04 07:00")
  expect Schedule.of(project).tasks[0].slack == 0
  expect printed(project).after_chain().is_empty()
}

test "the second line says when the project would finish without crews, if that's sooner" {
  expect text(Schedule.of(three_jobs()))
    .starts_with("Finish: 2027-03-09 17:00\nWith no limit on crews: 2027-03-02 17:00\n\nTask ")
  expect text(Schedule.of(three_jobs(1_000_000_000)))
    .starts_with("Finish: 2027-03-02 17:00\n\nTask ")
  expect text(Schedule.of(tiled_kitchen())).starts_with("Finish: 2027-03-03 17:00\n\nTask ")
}

test "a hand-over in a chain names the crew" {
  expect text(Schedule.of(half_done_jobs())).contains("""
    The chain that controls the finish:
      kitchen  2027-03-02 07:00 to 2027-03-02 17:00  can't resume before the status date
      boiler   2027-03-03 07:00 to 2027-03-03 17:00  can't resume until its crew (plumbers) finishes kitchen
      bath     2027-03-04 07:00 to 2027-03-08 17:00  can't start until its crew (plumbers) finishes boiler

    """)
}

test "a started task can be in a chain twice, for its recorded start and for its work" {
  project = stalled_boiler("2027-03-03 09:00", lag: 660)
  expect Schedule.of(project).tasks.map(dates => dates.slack) == [0, 0]
  expect text(Schedule.of(project)).ends_with("""
    The chain that controls the finish:
      boiler  2027-03-03 08:00 to 2027-03-04 08:00  its start was recorded as 2027-03-01 07:00
      bath    2027-03-02 08:00 to 2027-03-03 08:00  can't start until 11h (plumbers) after boiler starts
      boiler  2027-03-03 08:00 to 2027-03-04 08:00  can't resume until its crew (plumbers) finishes bath

    Crews:
      plumbers  2027-03-02 08:00 to 2027-03-03 08:00  bath
      plumbers  2027-03-03 08:00 to 2027-03-04 08:00  boiler  waits 9h

    """)
}

test "a missed date is explained by the hand-overs" {
  project = Project {
    ..three_jobs(),
    fixed_dates: [fixed("boiler", :finish_by, "2027-03-04 17:00")],
  }

  expect printed(project).conflicts == [
    """
      Conflict: boiler must finish by 2027-03-04 17:00, but its finish is 2027-03-09 17:00.
        (the chain begins as above)
        kitchen  2027-03-03 07:00 to 2027-03-04 17:00  can't start until its crew (plumbers) finishes bath
        boiler   2027-03-08 07:00 to 2027-03-09 17:00  can't start until its crew (plumbers) finishes kitchen, and then has to wait for its calendar (plumbers)
      """,
  ]
}

test "a hand-over that ties with the chain is shown after it" {
  report = printed(curing_kitchen())
  expect report.chain == """
    The chain that controls the finish:
      cure     2027-03-01 07:00 to 2027-03-02 07:00  can't start before the project starts
      kitchen  2027-03-02 07:00 to 2027-03-02 17:00  can't start until cure finishes
    """
  expect report.also_controlling == """
    Also controlling the finish:
      bath  2027-03-01 07:00 to 2027-03-01 17:00  holds up kitchen
    """
}

test "the crews' table has each team's tasks, and their waits" {
  expect printed(three_jobs(2)).after_chain() == [
    """
      Crews:
        plumbers 1  2027-03-01 07:00 to 2027-03-02 17:00  bath
        plumbers 1  2027-03-03 07:00 to 2027-03-04 17:00  boiler   waits 20h
        plumbers 2  2027-03-01 07:00 to 2027-03-02 17:00  kitchen
      """,
  ]
}

test "a crew of one team gets no number, and a milestone gets no row" {
  expect printed(checked_bath()).after_chain() == [
    """
      Crews:
        plumbers  2027-03-01 07:00 to 2027-03-01 17:00  bath
        plumbers  2027-03-02 07:00 to 2027-03-03 17:00  kitchen  waits 10h
      """,
  ]
}

test "there's no crews' table if no task takes a team" {
  expect printed(crewed_site([plumbing("check", 0)])).after_chain().is_empty()
}

fn delayed_text(project: Project, name: Str, minutes: Int) -> Text {
  what_if_text(WhatIf.of(Schedule.of(project), name, minutes))
}

test "a delay's report has one new line, with the finish as it was" {
  expect delayed_text(example_bathroom(), "ceiling", 480).starts_with("""
    What if ceiling slips 8h? Without that, the finish is 2027-03-11 17:00.
    Finish: 2027-03-11 17:00

    Task
    """)
  expect delayed_text(three_jobs(), "bath", 600).starts_with("""
    What if bath slips 10h? Without that, the finish is 2027-03-09 17:00.
    Finish: 2027-03-10 17:00
    With no limit on crews: 2027-03-03 17:00

    Task
    """)
}

test "a chain begins with the delay that holds it" {
  (name, minutes, row) = each(
    ("concrete", 900, "concrete  2027-03-05 08:00 to 2027-03-08 08:00  is delayed by 15h"),
    ("pipes", 600, "pipes     2027-03-04 07:00 to 2027-03-08 17:00  is delayed by 10h"),
    ("handover", 90, "handover  2027-03-11 18:30 to 2027-03-11 18:30  is delayed by 1h30m"),
  )

  expect delayed_text(example_bathroom(), name, minutes)
    .contains("The chain that controls the finish:\n  {row}\n")
}

test "a delay that runs into a weekend blames the calendar too" {
  report = delayed_text(example_bathroom(), "walls", 5)
  expect report.contains("\nFinish: 2027-03-15 17:00\n")
    and report.contains(
      "  can't start until 12h (always) after walls finishes, and then has to wait for its calendar (plumbers)\n"
    )

  expect delayed_text(example_bathroom(), "fittings", 600)
    .contains("  is delayed by 10h, and then has to wait for its calendar (plumbers)\n")
}

test "README.md's example has no wait to blame on a calendar" {
  expect not text(Schedule.of(example_bathroom())).contains("wait for its calendar")
}

test "a delayed task's row still says when it started" {
  expect delayed_text(example_bathroom(), "pipes", 600)
    .contains("the last 20h of a task that started 2027-03-02 07:00\n")
}

test "a delayed task isn't said to wait for its team, or for the limit on crews" {
  report = delayed_text(three_jobs(), "boiler", 600)
  expect not report.contains("With no limit") and report.ends_with("""
    Crews:
      plumbers  2027-03-01 07:00 to 2027-03-02 17:00  bath
      plumbers  2027-03-03 07:00 to 2027-03-04 17:00  kitchen  waits 20h
      plumbers  2027-03-09 07:00 to 2027-03-10 17:00  boiler

    """)
}

test "a delayed task's name can't control the terminal, or add a line" {
  name = "a\u{1b}[2J\nb"
  expect delayed_text(site([task(name, "always", 1)]), name, 5)
    .starts_with("What if a\u{fffd}[2J\u{fffd}b slips 5m? Without")
}

// The rest reads the reports of generated projects as a manager would, and compares what they say
// with the schedule and the project. It calls none of the report's helpers.

fn cells(line: Str) -> List<Text> {
  line.split_text("  ").map(cell => copy cell.trim()).filter(cell => not cell.is_empty())
}

// Reads an amount such as 2h, 5m or 2h05m.
fn minutes_in(text: Str) -> Int? {
  (hours, rest) = text.cut('h')
  minutes = rest else return (try text.strip_suffix("m")).to_int()
  extra = if minutes.is_empty() { 0 } else { try (try minutes.strip_suffix("m")).to_int() }
  (try hours.to_int()) * 60 + extra
}

// Whether the text is the pattern, with this many minutes in place of its #.
fn says(text: Str, pattern: Str, minutes: Int) -> Bool {
  (before, after) = pattern.cut('#')
  rest = text.strip_prefix(before) else return false
  middle = rest.strip_suffix(after else return rest.is_empty()) else return false
  minutes_in(middle) == minutes
}

test "an amount reads back as its minutes" (minutes: Minutes) {
  expect minutes_in(amount(minutes)) == minutes
}

fn scheduled(sketch: Sketch) -> (Project, Schedule) {
  world = drawn(sketch)
  (world.project(), world.schedule())
}

test "the table has each task's dates, slack and progress" (sketch: Sketch) {
  (project, schedule) = scheduled(sketch)
  report = Sections.of(text(schedule))
  var finish = "Finish: {schedule.finish}"
  if schedule.finish_without_crews != schedule.finish {
    finish.add("\nWith no limit on crews: {schedule.finish_without_crews}")
  }

  expect report.finish == finish
  lines = report.table.lines()
  expect cells(lines[0])
    == ["Task", "Earliest start", "Earliest finish", "Latest start", "Latest finish", "Slack"]
  expect lines.size == 1 + project.tasks.size
  for index, given in project.tasks {
    dates = schedule.tasks[index]
    row = cells(lines[1 + index])
    expect row[0] == given.name and minutes_in(row[5]) == dates.slack
    expect row[1..5].map(cell => at(cell))
      == [dates.earliest.start, dates.earliest.finish, dates.latest.start, dates.latest.finish]

    var remark = row[6..].join("  ")
    if dates.safe_slack != dates.slack {
      (warning, rest) = remark.cut(')')
      expect says(warning, "(# before a conflict", dates.safe_slack)
      remark = (rest else "unclosed").trim()
    }

    match given.progress {
      :not_started => expect remark == ""
      :started(begun) => expect says(
        remark,
        "the last # of a task that started {begun.start}",
        given.minutes - begun.minutes_done,
      )
      :finished(_) => expect remark == "finished"
    }
  }
}

// Words a link as the project gives it, with a # for the size of its lag.
fn wait_in(world: World, schedule: Schedule, edge: Edge) -> Text {
  index = edge.link else panic("it's a link")
  given = world.project().links[index]
  event = given.from + if given.kind.name.starts_with("start") { " starts" } else { " finishes" }
  if given.lag == 0 { return event }
  calendar = world.calendar_to_blame(schedule, index)
  "# ({calendar}) {if given.lag < 0 { "before" } else { "after" }} {event}"
}

fn expect_row(line: Str, world: World, schedule: Schedule, step: Step) {
  project = world.project()
  given = project.tasks[step.point.task]
  dates = schedule.tasks[step.point.task].earliest
  start = if given.progress is :started(_) { "resume" } else { "start" }
  row = cells(line)
  expect row[..row.size - 1] == [given.name, "{dates.start} to {dates.finish}"]
  wait = if world.is_left_waiting(schedule, step) {
    ", and then has to wait for its calendar ({given.calendar})"
  } else {
    ""
  }

  why = row[2].trim_suffix(wait)
  expect row[2] == why + wait
  match step.cause {
    :project_start => expect why == "can't {start} before the project starts"
    :status_date => expect why == "can't {start} before the status date"
    :recorded => {
      when = given.progress.recorded(step.point.end) else panic("it has happened")
      expect why == "its {step.point.end} was recorded as {when}"
    }
    :fixed_date(pin) => {
      verb = if pin.rule.name.starts_with("start") { start } else { "finish" }
      expect why == "can't {verb} before {world.held_until(pin)}"
    }
    :delay(delay) => expect says(why, "is delayed by #", delay.minutes)
    :link(edge) if edge.is_hand_over() => {
      crew = given.crew else panic("it has a crew")
      expect why
        == "can't {start} until its crew ({crew}) finishes {project.tasks[edge.from.task].name}"
    }
    :link(edge) => {
      given_link = project.links[edge.link else panic("it's a link")]
      verb = if given_link.kind.name.ends_with("start") { start } else { "finish" }
      expect given_link.to == given.name
      expect says(why, "can't {verb} until {wait_in(world, schedule, edge)}", given_link.lag.abs())
    }
  }
}

test "the chain is printed step by step, with its reasons" (sketch: Sketch) {
  world = drawn(sketch)
  schedule = world.schedule()
  report = Sections.of(text(schedule))
  lines = report.chain.lines()
  chain = schedule.controlling_chain()
  expect lines[0] == "The chain that controls the finish:" and lines.size == 1 + chain.size
  for index, step in chain { expect_row(lines[1 + index], world, schedule, step) }
}

test "each other task that controls the finish has a row after the chain" (sketch: Sketch) {
  (project, schedule) = scheduled(sketch)
  others = schedule.also_controlling()
  if others.is_empty() {
    expect not text(schedule).contains("Also controlling")
    return
  }

  section = try Sections.of(text(schedule)).also_controlling
  lines = section.lines()
  expect lines[0] == "Also controlling the finish:" and lines.size == 1 + others.size
  for index, other in others {
    dates = schedule.tasks[other.task].earliest
    why = other.holds_up.map(held => "holds up {project.tasks[held].name}")
      else "also finishes last"
    expect cells(lines[1 + index])
      == [project.tasks[other.task].name, "{dates.start} to {dates.finish}", why]
  }
}

test "each job has a row in the crews' table" (sketch: Sketch) {
  (project, schedule) = scheduled(sketch)
  jobs = schedule.jobs()
  if jobs.is_empty() {
    expect not text(schedule).contains("Crews:")
    return
  }

  section = try Sections.of(text(schedule)).crews
  lines = section.lines()
  expect lines[0] == "Crews:" and lines.size == 1 + jobs.size
  for index, job in jobs {
    (crew, dates) = (project.crews[job.crew], schedule.tasks[job.task].earliest)
    team = crew.name + if crew.teams > 1 { " {job.team}" } else { "" }
    row = cells(lines[1 + index])
    expect row[..3] == [team, "{dates.start} to {dates.finish}", project.tasks[job.task].name]
    expect if job.wait == 0 {
      row.size == 3
    } else {
      says(row[3..].join("  "), "waits #", job.wait)
    }
  }
}

fn actual_time(project: Project, schedule: Schedule, name: Str, end: Str) -> Time {
  index = project.tasks.find_where(each => each.name == name) else panic("it's a task")
  if end == "finish" { return schedule.tasks[index].earliest.finish }
  if project.tasks[index].progress is :started(begun) { return begun.start }
  schedule.tasks[index].earliest.start
}

fn expect_headline(line: Str, world: World, schedule: Schedule, conflict: Conflict) {
  project = world.project()
  match conflict {
    :missed_date(pin) => {
      name = project.tasks[pin.task].name
      words = pin.rule.name.split('_').list()
      expect conflict.point().task == pin.task and conflict.point().end.name == words[0]
      actual = actual_time(project, schedule, name, words[0])
      expect line
        == "Conflict: {name} must {words.join(" ")} {pin.at}, but its {words[0]} is {actual}."
    }
    :broken_link(edge) => {
      given_link = project.links[edge.link else panic("it's a link")]
      end = given_link.kind.name.split('_').list()[2]
      expect project.tasks[conflict.point().task].name == given_link.from
      expect given_link.kind.name.starts_with(conflict.point().end.name)
      actual = actual_time(project, schedule, given_link.to, end)
      rule = "{given_link.to} can't {end} until {wait_in(world, schedule, edge)}"
      expect says(line, "Conflict: {rule}, but its {end} is {actual}.", given_link.lag.abs())
    }
  }
}

test "each conflict is printed, and can be traced to its first cause" (sketch: Sketch) {
  world = drawn(sketch)
  schedule = world.schedule()
  parts = Sections.of(text(schedule)).conflicts
  expect parts.size == schedule.conflicts.size

  var shown = schedule.controlling_chain()
  for index, conflict in schedule.conflicts {
    lines = parts[index].lines()
    expect_headline(lines[0], world, schedule, conflict)

    // A chain is only cut short at a step that's above, and then the report says so.
    is_cut = lines[1] == "  (the chain begins as above)"
    rows = lines[1 + Int(is_cut)..]
    whole = schedule.chain_to(conflict.point())
    steps = whole.last_items(rows.size)
    expect steps.size == rows.size and is_cut == (rows.size < whole.size)
    expect not is_cut or shown.has(steps[0])
    for position, step in steps {
      expect_row(rows[position], world, schedule, step)
      expect position == 0 or position == steps.size - 1 or not shown.has(step)
    }

    shown.extend(steps)
  }
}

test "a project that's written as JSON reads back the same" (sketch: Sketch) {
  project = sketch.world(:around_midnight, has_crews: each(false, true)).project()
  expect json.decode_strict<Project>(json.encode(project)) == project
}
