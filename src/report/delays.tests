// The report of what a delay would do.
import ../project { Project }
import ../report { what_if_text }
import ../samples { at, example_bathroom, site, stalled_boiler, task, three_jobs }
import ../schedule { Schedule }
import ../what_if { WhatIf }
import ./sections { Sections }

fn delayed_text(project: Project, name: Str, minutes: Int) -> Text {
  what_if_text(WhatIf.of(Schedule.of(project), name, minutes))
}

test "a delay's report has one new line, with the finish as it was" {
  expect delayed_text(example_bathroom(), "ceiling", 480).starts_with("""
    What if ceiling slips 8h? Without that, the finish is 2027-03-11 17:00.
    Finish: 2027-03-11 17:00

    Task
    """)
  expect delayed_text(three_jobs(), "bath", 600).starts_with("""
    What if bath slips 10h? Without that, the finish is 2027-03-09 17:00.
    Finish: 2027-03-10 17:00
    With no limit on crews: 2027-03-03 17:00

    Task
    """)
}

test "a chain begins with the delay that holds it" {
  (name, minutes, row) = each(
    ("concrete", 900, "concrete  2027-03-05 08:00 to 2027-03-08 08:00  is delayed by 15h"),
    ("pipes", 600, "pipes     2027-03-04 07:00 to 2027-03-08 17:00  is delayed by 10h"),
    ("handover", 90, "handover  2027-03-11 18:30 to 2027-03-11 18:30  is delayed by 1h30m"),
  )

  expect delayed_text(example_bathroom(), name, minutes)
    .contains("The chain that controls the finish:\n  {row}\n")
}

test "a delay that runs into a weekend blames the calendar too" {
  shown = delayed_text(example_bathroom(), "walls", 5)
  expect shown.contains("\nFinish: 2027-03-15 17:00\n")
    and shown.contains(
      "  can't start until 12h (always) after walls finishes, and then has to wait for its calendar (plumbers)\n"
    )

  expect delayed_text(example_bathroom(), "fittings", 600)
    .contains("  is delayed by 10h, and then has to wait for its calendar (plumbers)\n")
}

test "a delayed task's row still says when it started" {
  expect delayed_text(example_bathroom(), "pipes", 600)
    .contains("the last 20h of a task that started 2027-03-02 07:00\n")
}

test "a delayed task isn't said to wait for its team, or for the limit on crews" {
  shown = delayed_text(three_jobs(), "boiler", 600)
  expect not shown.contains("With no limit") and shown.ends_with("""
    Crews:
      plumbers  2027-03-01 07:00 to 2027-03-02 17:00  bath
      plumbers  2027-03-03 07:00 to 2027-03-04 17:00  kitchen  waits 20h
      plumbers  2027-03-09 07:00 to 2027-03-10 17:00  boiler

    """)
}

test "a delayed task's name can't control the terminal, or add a line" {
  name = "a\u{1b}[2J\nb"
  expect delayed_text(site([task(name, "always", 1)]), name, 5)
    .starts_with("What if a\u{fffd}[2J\u{fffd}b slips 5m? Without")
}

// The bath goes first, so the hand-over leads back along its link from the boiler's start.
test "a delay to either task of a hand-over that leads back keeps their order" {
  project = stalled_boiler("2027-03-03 09:00", lag: 660)
  schedule = Schedule.of(project)
  finish = "Finish: 2027-03-04 09:00"
  expect schedule.finish_if_delayed(each(0, 1), 60) == at("2027-03-04 09:00")

  late_bath = Sections.of(report.text(WhatIf.of(schedule, "bath", 60).schedule))
  expect late_bath.finish == "{finish}\nWith no limit on crews: 2027-03-03 09:00"
  expect late_bath.crews == """
    Crews:
      plumbers  2027-03-02 09:00 to 2027-03-03 09:00  bath
      plumbers  2027-03-03 09:00 to 2027-03-04 09:00  boiler  waits 10h
    """

  delayed = WhatIf.of(schedule, "boiler", 60).schedule
  late_boiler = Sections.of(report.text(delayed))
  expect late_boiler.finish == finish and delayed.tasks[1].slack == 60
  expect late_boiler.crews == """
    Crews:
      plumbers  2027-03-02 08:00 to 2027-03-03 08:00  bath
      plumbers  2027-03-03 09:00 to 2027-03-04 09:00  boiler
    """
}
