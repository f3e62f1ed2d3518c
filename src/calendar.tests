import ./samples { at, date, every_minute, five_days, painters, shift }
import ./week { Weekday }

test "lunch, nights and weekends don't count" {
  expect painters().minutes_between(at("2027-03-05 11:00"), at("2027-03-08 08:30")) == 330
  expect painters().minutes_between(at("2027-03-08 08:30"), at("2027-03-05 11:00")) == -330
}

test "a later exception overrides an earlier one" {
  shutdown = Exception { from: date("2027-03-01"), through: date("2027-03-05") }
  call_out = Exception { from: date("2027-03-03"), shifts: [shift(Weekday.all, "09:00-10:00")] }
  (from, to) = (at("2027-03-01 00:00"), at("2027-03-08 00:00"))
  expect Calendar.new([five_days()], [shutdown, call_out]).minutes_between(from, to) == 60
  expect Calendar.new([five_days()], [call_out, shutdown]).minutes_between(from, to) == 0
}

test "a calendar with no regular week runs out of minutes" {
  visit = Exception { from: date("2027-03-03"), shifts: [five_days()] }
  inspector = Calendar.new([], [visit])
  expect inspector.working_minute(-1) is none
  expect inspector.working_minute(0) == at("2027-03-03 08:00")
  expect inspector.working_minute(479) == at("2027-03-03 16:59")
  expect inspector.working_minute(480) is none
}

test "an exception can cover all of time" {
  always = Exception {
    from: date("0001-01-01"),
    through: date("9999-12-31"),
    shifts: [every_minute()],
  }

  calendar = Calendar.new([], [always])
  expect calendar.working_minute(0) == at("0001-01-01 00:00")
  expect calendar.working_minute(last_minute - 1) == at("9999-12-31 23:58")
  expect calendar.working_minute(last_minute) is none
}

type Day = Int where 1 <= it <= 9

fn march(day: Day) -> time.Date { date("2027-03-0{day}") }

test "counting agrees with a walk through the days" (
  regular: Shift,
  drawn: [(Day, Day, Shift?); 3],
) {
  exceptions = drawn.map(((a, b, other)) => Exception {
    from: march(min(a, b)),
    through: march(max(a, b)),
    shifts: if other is some(one) { [one] } else { [] },
  })

  calendar = Calendar.new([regular], exceptions)
  var now = at("2027-02-28 00:00"), count = calendar.worked_before(now)
  for day in date("2027-02-28").through(date("2027-03-10")) {
    exception = exceptions.last_where(each => each.from <= day <= (each.through else each.from))
    shifts = (exception?.shifts else [regular]).filter(
      each => each.days.has(Weekday.all[day.weekday() - 1])
    )
    for minute in 0..1440 {
      expect calendar.worked_before(now) == count
      if shifts.any(each => each.hours.any(part => part.from <= minute < part.to)) {
        expect calendar.working_minute(count) == now
        count += 1
      }

      now = Time { minute: now.minute + 1 }
    }
  }
}
