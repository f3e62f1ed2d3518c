// The reason that a step of a chain gives, and which calendar it names.
import ../calendar { Exception }
import ../project { Link, Project, Task }
import ../report
import ../samples {
  at, crane_on, date, early_walls, example_bathroom, fixed, link, site, started, task,
}
import ../schedule { Schedule }
import ./sections { printed }

test "a lead's reason names the calendar that lets go later" {
  expect printed(early_walls()).last_step()
    == "walls     2027-03-08 08:00 to 2027-03-08 09:00  can't start until 1h (always) before concrete finishes"

  drying = site(
    [task("paint", "painters", 41), task("dry", "always", 10)],
    [Link { from: "paint", to: "dry", lag: -120 }],
  )

  expect printed(drying).last_step()
    == "dry    2027-03-08 07:00 to 2027-03-08 17:00  can't start until 2h (always) before paint finishes"
}

test "a lead's reason names the waiting task's calendar if both let go at once" {
  var project = early_walls()
  project.tasks[0].minutes = 4 * 60
  project.tasks[1].minutes = 2 * 60
  expect printed(project)
    .last_step()
    .ends_with("can't start until 1h (painters) before concrete finishes")
}

test "a lift that waits months for its crane says so, and what else holds it is as it was" {
  var project = site(
    [task("a", "always", 1), task("b", "always", 2), task("lift", "crane", 1)],
    [link("a", "lift"), link("b", "lift")],
  )

  project.calendars.push(crane_on("2027-06-08"))
  expect printed(project)
    .last_step()
    .ends_with("  can't start until b finishes, and then has to wait for its calendar (crane)")
  expect printed(project).after_chain() is [others] and others.ends_with("  holds up lift")
}

test "a date that's missed for a day off is blamed on the calendar, in both chains" {
  var project = Project {
    ..site([task("paint", "painters", 8)]),
    fixed_dates: [fixed("paint", :start_by, "2027-03-09 17:00")],
  }

  project.calendars[0].exceptions = [Exception { from: date("2027-03-09") }]
  opening = each("the project starts", "the status date")
  if opening == "the status date" {
    project.status_date = at("2027-03-08 17:00")
  } else {
    project.start = at("2027-03-08 17:00")
  }

  why = "  can't start before {opening}, and then has to wait for its calendar (painters)\n"
  expect report.text(Schedule.of(project)).count(why) == 2
}

test "the calendar is blamed for a wait of 24 hours, and not for a minute less" {
  var project =
    site([task("cure", "always", 145), task("walls", "painters", 1)], [link("cure", "walls")])

  expect printed(project)
    .last_step()
    .ends_with("until cure finishes, and then has to wait for its calendar (painters)")
  project.tasks[0].minutes += 1
  expect printed(project).last_step().ends_with("until cure finishes")
}

// The walls run from Friday into Monday, and their link lets go on Sunday at 08:01.
test "a link to a finish blames the calendar for the wait until that finish" {
  var project = site(
    [task("cure", "always", 145), task("walls", "painters", 1)],
    [Link { from: "cure", to: "walls", kind: :finish_to_finish, lag: 1, calendar: "always" }],
  )

  expect printed(project)
    .last_step()
    .ends_with(
      "can't finish until 1m (always) after cure finishes, and then has to wait for its calendar (painters)"
    )
  project.links[0].lag = 2
  expect printed(project)
    .last_step()
    .ends_with("can't finish until 2m (always) after cure finishes")
}

test "the example bathroom has no wait to blame on a calendar" {
  expect not report.text(Schedule.of(example_bathroom())).contains("wait for its calendar")
}

test "the status date is only the reason if it's after the project's start" {
  var project = site([Task { ..task("a", "always", 2), progress: started("2027-03-01 06:00", 1) }])
  project.status_date = at("2027-03-01 07:00")
  expect printed(project).last_step()
    == "a  2027-03-01 07:00 to 2027-03-01 08:00  can't resume before the project starts"

  project.status_date = at("2027-03-01 07:01")
  expect printed(project).last_step()
    == "a  2027-03-01 07:01 to 2027-03-01 08:01  can't resume before the status date"
}
