// What the report says about crews and their hand-overs.
import ../project { Link, Project, Task }
import ../report
import ../samples {
  checked_bath, crewed_site, curing_kitchen, fixed, half_done_jobs, link, plumbing, stalled_boiler,
  started, task, three_jobs, tiled_kitchen,
}
import ../schedule { Schedule }
import ./sections { printed }

test "the second line says when the project would finish without crews, if that's sooner" {
  expect report.text(Schedule.of(three_jobs()))
    .starts_with("Finish: 2027-03-09 17:00\nWith no limit on crews: 2027-03-02 17:00\n\nTask ")
  expect report.text(Schedule.of(three_jobs(1_000_000_000)))
    .starts_with("Finish: 2027-03-02 17:00\n\nTask ")
  expect report.text(Schedule.of(tiled_kitchen())).starts_with("Finish: 2027-03-03 17:00\n\nTask ")
}

test "a hand-over in a chain names the crew" {
  expect report.text(Schedule.of(half_done_jobs())).contains("""
    The chain that controls the finish:
      kitchen  2027-03-02 07:00 to 2027-03-02 17:00  can't resume before the status date
      boiler   2027-03-03 07:00 to 2027-03-03 17:00  can't resume until its crew (plumbers) finishes kitchen
      bath     2027-03-04 07:00 to 2027-03-08 17:00  can't start until its crew (plumbers) finishes boiler

    """)
}

test "a started task can be in a chain twice, for its recorded start and for its work" {
  project = stalled_boiler("2027-03-03 09:00", lag: 660)
  expect Schedule.of(project).tasks.map(dates => dates.slack) == [0, 0]
  expect report.text(Schedule.of(project)).ends_with("""
    The chain that controls the finish:
      boiler  2027-03-03 08:00 to 2027-03-04 08:00  its start was recorded as 2027-03-01 07:00
      bath    2027-03-02 08:00 to 2027-03-03 08:00  can't start until 11h (plumbers) after boiler starts
      boiler  2027-03-03 08:00 to 2027-03-04 08:00  can't resume until its crew (plumbers) finishes bath

    Crews:
      plumbers  2027-03-02 08:00 to 2027-03-03 08:00  bath
      plumbers  2027-03-03 08:00 to 2027-03-04 08:00  boiler  waits 9h

    """)
}

test "a missed date is explained by the hand-overs" {
  project = Project {
    ..three_jobs(),
    fixed_dates: [fixed("boiler", :finish_by, "2027-03-04 17:00")],
  }

  expect printed(project).conflicts == [
    """
      Conflict: boiler must finish by 2027-03-04 17:00, but its finish is 2027-03-09 17:00.
        (the chain begins as above)
        kitchen  2027-03-03 07:00 to 2027-03-04 17:00  can't start until its crew (plumbers) finishes bath
        boiler   2027-03-08 07:00 to 2027-03-09 17:00  can't start until its crew (plumbers) finishes kitchen, and then has to wait for its calendar (plumbers)
      """,
  ]
}

test "a hand-over that ties with the chain is shown after it" {
  shown = printed(curing_kitchen())
  expect shown.chain == """
    The chain that controls the finish:
      cure     2027-03-01 07:00 to 2027-03-02 07:00  can't start before the project starts
      kitchen  2027-03-02 07:00 to 2027-03-02 17:00  can't start until cure finishes
    """
  expect shown.also_controlling == """
    Also controlling the finish:
      bath  2027-03-01 07:00 to 2027-03-01 17:00  holds up kitchen
    """
}

test "the crews' table has each team's tasks, and their waits" {
  expect printed(three_jobs(2)).after_chain() == [
    """
      Crews:
        plumbers 1  2027-03-01 07:00 to 2027-03-02 17:00  bath
        plumbers 1  2027-03-03 07:00 to 2027-03-04 17:00  boiler   waits 20h
        plumbers 2  2027-03-01 07:00 to 2027-03-02 17:00  kitchen
      """,
  ]
}

test "a crew of one team gets no number, and a milestone gets no row" {
  expect printed(checked_bath()).after_chain() == [
    """
      Crews:
        plumbers  2027-03-01 07:00 to 2027-03-01 17:00  bath
        plumbers  2027-03-02 07:00 to 2027-03-03 17:00  kitchen  waits 10h
      """,
  ]
}

test "there's no crews' table if no task takes a team" {
  expect printed(crewed_site([plumbing("check", 0)])).after_chain().is_empty()
}

test "a hand-over that leads back along a link changes the order of the conflicts" {
  var project = stalled_boiler("2027-03-03 09:00", lag: 660)
  for name in ["tiles", "doors"] {
    project.tasks.push(Task { ..task(name, "always", 2), progress: started("2027-03-01 07:00", 1) })
  }

  project.tasks.extend([task("strip", "always", 1), task("grout", "always", 1)])
  project.links.extend([
    link("grout", "tiles"),
    Link { from: "doors", to: "tiles", kind: :start_to_start },
    link("strip", "doors"),
  ])

  tiles = "Conflict: tiles can't start until grout finishes,"
  doors = "Conflict: doors can't start until strip finishes,"
  expect Schedule.of(project).jobs().map(job => job.task) == [1, 0]
  expect printed(project).conflicts is [a, b] and a.starts_with(tiles) and b.starts_with(doors)

  project.fixed_dates.clear()
  expect Schedule.of(project).jobs().map(job => job.task) == [0, 1]
  expect printed(project).conflicts is [a, b] and a.starts_with(doors) and b.starts_with(tiles)
}
