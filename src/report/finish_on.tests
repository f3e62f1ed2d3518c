// When a `finish_on` is met, and how the report explains one that isn't.
import ../project { Project }
import ../samples { at, fixed, site, span, task }
import ../schedule { Schedule }
import ./sections { printed }

// The painters stop from 12:00 to 13:00, and at 17:00. The 5th is a Friday.
fn paint_due(when: Str) -> Project {
  Project {
    ..site([task("paint", "painters", 8)]),
    fixed_dates: [fixed("paint", :finish_on, when)],
  }
}

test "a finish on a date is met when the work stops on that date, and is only held until then" {
  (when, start, stop) = each(
    ("2027-03-05 24:00", "2027-03-05 08:00", "2027-03-05 17:00"),
    ("2027-03-05 17:01", "2027-03-05 08:00", "2027-03-05 17:00"),
    ("2027-03-05 12:30", "2027-03-04 13:00", "2027-03-05 12:00"),
    ("2027-03-05 13:00", "2027-03-04 13:00", "2027-03-05 12:00"),
    ("2027-03-05 13:01", "2027-03-04 13:01", "2027-03-05 13:01"),
  )

  expect printed(paint_due(when)).last_step()
    == "paint  {start} to {stop}  can't finish before {stop}"
  expect printed(paint_due(when)).conflicts.is_empty()
}

test "a finish on a date with no work earlier on it is missed" {
  when = each("2027-03-06 00:01", "2027-03-06 12:00", "2027-03-08 08:00")
  expect printed(paint_due(when)).conflicts == [
    """
      Conflict: paint must finish on {when}, but its finish is 2027-03-08 08:01.
        paint  2027-03-05 08:01 to 2027-03-08 08:01  can't finish before {when}, and then has to wait for its calendar (painters)
      """,
  ]
}

test "a recorded finish meets its date from when the work stopped up to the time that was asked" {
  var project = Project { ..paint_due("2027-03-05 24:00"), status_date: at("2027-03-08 07:00") }
  met = each("2027-03-05 17:00", "2027-03-05 18:00", "2027-03-05 24:00")
  project.tasks[0].progress = :finished(span("2027-03-05 08:00", met))
  expect printed(project).conflicts.is_empty()

  missed = each("2027-03-05 16:59", "2027-03-06 00:01")
  project.tasks[0].progress = :finished(span("2027-03-05 08:00", missed))
  expect printed(project).conflicts[0]
    .starts_with("Conflict: paint must finish on 2027-03-06 00:00, but its finish is {missed}.\n")
}

test "a milestone and the other fixed dates keep to the time that was asked" {
  var milestone = paint_due("2027-03-05 18:00"), not_before = paint_due("2027-03-05 18:00")
  not_before.fixed_dates[0].rule = :finish_not_before
  expect Schedule.of(not_before).finish == at("2027-03-08 08:01")

  milestone.tasks[0].minutes = 0
  expect Schedule.of(milestone).finish == at("2027-03-05 18:00")
  milestone.status_date = at("2027-03-08 07:00")
  milestone.tasks[0].progress = :finished(span("2027-03-05 17:00", "2027-03-05 17:00"))
  expect Schedule.of(milestone).conflicts.size == 1
}
