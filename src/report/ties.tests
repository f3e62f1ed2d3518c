// The rows under "Also controlling the finish".
import ../project { Project }
import ../report
import ../samples { at, fixed, link, site, span, task, weekend_tie }
import ../schedule { Schedule }
import ./sections { printed }

test "a task that ties with the chain is shown after it" {
  expect report.text(Schedule.of(weekend_tie())).ends_with("""
    The chain that controls the finish:
      concrete  2027-03-05 08:00 to 2027-03-06 08:00  can't start before the project starts
      walls     2027-03-08 08:00 to 2027-03-08 17:00  can't start until concrete finishes, and then has to wait for its calendar (painters)

    Also controlling the finish:
      paint  2027-03-05 08:00 to 2027-03-05 17:00  holds up walls

    """)
}

test "a task that ends a minute before the weekend doesn't tie, so there's no heading" {
  var project = weekend_tie()
  project.tasks[0].minutes = 479
  expect report.text(Schedule.of(project)).ends_with(
    "can't start until concrete finishes, and then has to wait for its calendar (painters)\n"
  )
}

test "a tie is followed back, and listed in the order of the tasks" {
  var project = Project { ..weekend_tie(), start: at("2027-03-04 08:00") }
  project.tasks[1].minutes = 2880
  project.tasks.push(task("prime", "painters", 8))
  project.links.push(link("prime", "paint"))
  expect printed(project).after_chain() == [
    """
      Also controlling the finish:
        paint  2027-03-05 08:00 to 2027-03-05 17:00  holds up walls
        prime  2027-03-04 08:00 to 2027-03-04 17:00  holds up paint
      """,
  ]
}

test "a row names the first task that it holds up, or else says that it finishes last" {
  var project = weekend_tie()
  project.tasks.push(task("doors", "painters", 8))
  project.links = [link("paint", "doors"), link("concrete", "doors")] + project.links
  expect printed(project).chain == """
    The chain that controls the finish:
      concrete  2027-03-05 08:00 to 2027-03-06 08:00  can't start before the project starts
      doors     2027-03-08 08:00 to 2027-03-08 17:00  can't start until concrete finishes, and then has to wait for its calendar (painters)
    """
  expect printed(project).after_chain() == [
    """
      Also controlling the finish:
        paint  2027-03-05 08:00 to 2027-03-05 17:00  holds up walls
        walls  2027-03-08 08:00 to 2027-03-08 17:00  also finishes last
      """,
  ]
}

test "a task that has finished doesn't control the finish" {
  var project = Project { ..weekend_tie(), status_date: at("2027-03-05 17:00") }
  project.tasks[0].progress = :finished(span("2027-03-05 08:00", "2027-03-05 17:00"))
  expect printed(project).after_chain().is_empty()
}

test "a task with slack can control the finish, and conflicts come afterward" {
  var project = weekend_tie()
  project.tasks.push(task("screed", "always", 12))
  project.links.push(link("screed", "walls"))
  project.fixed_dates.push(fixed("walls", :finish_by, "2027-03-05 17:00"))
  expect Schedule.of(project).tasks[3].slack == 60 * 60
  expect printed(project).after_chain() == [
    """
      Also controlling the finish:
        paint   2027-03-05 08:00 to 2027-03-05 17:00  holds up walls
        screed  2027-03-05 08:00 to 2027-03-05 20:00  holds up walls
      """,
    """
      Conflict: walls must finish by 2027-03-05 17:00, but its finish is 2027-03-08 17:00.
        concrete  2027-03-05 08:00 to 2027-03-06 08:00  can't start before the project starts
        walls     2027-03-08 08:00 to 2027-03-08 17:00  can't start until concrete finishes, and then has to wait for its calendar (painters)
      """,
  ]
}

test "a task with no slack needn't control the finish" {
  tasks = [
    task("pipes", "plumbers", 10),
    task("paint", "painters", 12),
    task("walls", "painters", 4),
  ]
  links = [link("pipes", "walls"), link("paint", "walls")]
  project = site(tasks, links, start: "2027-03-04 07:00")
  expect Schedule.of(project).tasks[0].slack == 0
  expect printed(project).after_chain().is_empty()
}

test "a fixed date that lets go just as a link does begins the chain" {
  var project = site([task("a", "always", 1), task("b", "always", 1)], [link("a", "b")])
  project.fixed_dates.push(fixed("b", :start_not_before, "2027-03-01 08:00"))
  expect report.text(Schedule.of(project)).ends_with("""
    The chain that controls the finish:
      b  2027-03-01 08:00 to 2027-03-01 09:00  can't start before 2027-03-01 08:00

    Also controlling the finish:
      a  2027-03-01 07:00 to 2027-03-01 08:00  holds up b

    """)
}

test "of two links that let go at once, the chain shows the one that's listed first" {
  tasks = ["a", "b", "c"].map(name => task(name, "always", 1))
  expect report.text(Schedule.of(site(tasks, [link("b", "c"), link("a", "c")]))).ends_with("""
    The chain that controls the finish:
      b  2027-03-01 07:00 to 2027-03-01 08:00  can't start before the project starts
      c  2027-03-01 08:00 to 2027-03-01 09:00  can't start until b finishes

    Also controlling the finish:
      a  2027-03-01 07:00 to 2027-03-01 08:00  holds up c

    """)
}
