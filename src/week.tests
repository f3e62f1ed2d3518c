fn hours(text: Str) -> Hours { Hours.read(text) else panic("those are hours") }

test "hours read back from their text" (original: Hours) {
  expect Hours.read("{original}") == original
}

test "hours that are empty, or that pass midnight, are refused" {
  expect Hours.read(each("08:00-08:00", "22:00-06:00", "08:00", "8-12", "08:00-24:01")) is none
}

test "a minute that two shifts cover counts once" {
  week = Week.of([
    Shift { days: [:tue, :mon], hours: [hours("10:00-14:00")] },
    Shift { days: [:mon, :mon], hours: [hours("11:00-12:00"), hours("08:00-11:00")] },
  ])

  expect week.worked_before(minutes_per_week) == (6 + 4) * 60
}

test "counting agrees with a walk through two weeks" (shifts: [Shift; 2]) {
  week = Week.of(shifts)
  var count = 0
  for minute in 0..2 * minutes_per_week {
    expect week.worked_before(minute) == count
    day = Weekday.all[minute / 1440 % 7]
    is_worked = shifts.any(shift => {
      shift.days.has(day) and shift.hours.any(part => part.from <= minute % 1440 < part.to)
    })

    if is_worked {
      expect week.working_minute(count) == minute
      count += 1
    }
  }
}
