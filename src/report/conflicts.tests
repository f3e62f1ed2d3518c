// How the report explains a missed date or a broken link.
import ../project { FixedDate, Link, Project, Task }
import ../report
import ../samples { at, early_walls, fixed, link, site, started, task }
import ../schedule { Schedule }
import ./sections { printed }

// A long task sets the finish, so a, b and c aren't on the controlling chain.
fn side_job(fixed_dates: [FixedDate]) -> Project {
  tasks = ["a", "b", "c"].map(name => task(name, "painters", 4)) + [task("long", "always", 999)]
  lead = Link { from: "b", to: "c", lag: -60 }
  Project { ..site(tasks, [link("a", "b"), lead], start: "2027-03-01 08:00"), fixed_dates }
}

test "a missed date is traced to its cause, and no chain is repeated in full" {
  dates = [fixed("c", :finish_by, "2027-03-01 17:00"), fixed("c", :finish_on, "2027-03-02 09:00")]
  expect printed(side_job(dates)).conflicts == [
    """
      Conflict: c must finish by 2027-03-01 17:00, but its finish is 2027-03-02 11:00.
        a  2027-03-01 08:00 to 2027-03-01 12:00  can't start before the project starts
        b  2027-03-01 13:00 to 2027-03-01 17:00  can't start until a finishes
        c  2027-03-01 16:00 to 2027-03-02 11:00  can't start until 1h (painters) before b finishes
      """,
    """
      Conflict: c must finish on 2027-03-02 09:00, but its finish is 2027-03-02 11:00.
        (the chain begins as above)
        b  2027-03-01 13:00 to 2027-03-01 17:00  can't start until a finishes
        c  2027-03-01 16:00 to 2027-03-02 11:00  can't start until 1h (painters) before b finishes
      """,
  ]
}

test "a date on a day off is blamed on the calendar" {
  expect printed(side_job([fixed("c", :start_on, "2027-03-06 09:00")])).conflicts == [
    """
      Conflict: c must start on 2027-03-06 09:00, but its start is 2027-03-08 08:00.
        c  2027-03-08 08:00 to 2027-03-08 12:00  can't start before 2027-03-06 09:00, and then has to wait for its calendar (painters)
      """,
  ]
}

test "a date on a day off isn't blamed on the status date before it" {
  project = Project {
    ..site([task("a", "painters", 4)]),
    status_date: at("2027-03-05 17:00"),
    fixed_dates: [fixed("a", :start_on, "2027-03-06 09:00")],
  }

  expect printed(project).conflicts == [
    """
      Conflict: a must start on 2027-03-06 09:00, but its start is 2027-03-08 08:00.
        a  2027-03-08 08:00 to 2027-03-08 12:00  can't start before 2027-03-06 09:00, and then has to wait for its calendar (painters)
      """,
  ]
}

test "a date that another date rules out is blamed on that one" {
  dates = [
    fixed("a", :start_by, "2027-03-02 08:00"),
    fixed("a", :start_not_before, "2027-03-03 08:00"),
  ]
  expect printed(side_job(dates)).conflicts == [
    """
      Conflict: a must start by 2027-03-02 08:00, but its start is 2027-03-03 08:00.
        a  2027-03-03 08:00 to 2027-03-03 12:00  can't start before 2027-03-03 08:00
      """,
  ]
}

test "a link that progress has broken is explained" {
  var project = Project { ..side_job([]), status_date: at("2027-03-02 08:00") }
  project.tasks[1].progress = started("2027-03-01 09:00", 1)
  expect report.text(Schedule.of(project))
    .contains("the last 3h of a task that started 2027-03-01 09:00\n")
  expect printed(project).conflicts == [
    """
      Conflict: b can't start until a finishes, but its start is 2027-03-01 09:00.
        a  2027-03-02 08:00 to 2027-03-02 12:00  can't start before the status date
      """,
  ]
}

// On Friday the walls break their lead in the concrete's calendar, and on Thursday in both.
test "a lead that progress has broken is one conflict" {
  start = each("2027-03-05 16:00", "2027-03-04 16:00")
  var project = Project { ..early_walls(), status_date: at("2027-03-05 17:00") }
  project.tasks[0].progress = started("2027-03-01 07:00", 106)
  project.tasks[1] = Task { ..task("walls", "painters", 2), progress: started(start, 1) }
  expect printed(project).conflicts == [
    """
      Conflict: walls can't start until 1h (always) before concrete finishes, but its start is {start}.
        concrete  2027-03-05 17:00 to 2027-03-07 17:00  can't resume before the status date
      """,
  ]
}

test "slack that a fixed date cuts short says so" {
  project = side_job([fixed("c", :finish_by, "2027-03-02 11:45")])
  expect report.text(Schedule.of(project)).count("(45m before a conflict)") == 3
}
