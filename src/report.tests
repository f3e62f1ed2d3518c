// Names and amounts. The tests in report/ have the rest, a subject to each file.
import ./clock { Minutes }
import ./project { Project }
import ./report/sections { minutes_in }
import ./samples { fixed, site, task }

test "a name can't control the terminal" {
  name = "a\u{1b}[2J"
  project = Project {
    ..site([task(name, "always", 1)], start: "2027-03-01 08:00"),
    fixed_dates: [fixed(name, :finish_by, "2027-03-01 08:00")],
  }

  expect not text(Schedule.of(project)).has(0x1b)
}

// Hebrew and Arabic text often has an invisible mark beside a number.
test "a name is spelled the same in a conflict as in the table" {
  name = each("צבע\u{200f} 2", "צבע\u{200e} 2", "צבע\u{61c} 2")
  project = Project {
    ..site([task(name, "always", 1)], start: "2027-03-01 08:00"),
    fixed_dates: [fixed(name, :finish_by, "2027-03-01 08:00")],
  }

  report = text(Schedule.of(project))
  expect report.contains("\nצבע 2  2027-03-01")
  expect report.contains("\nConflict: צבע 2 must finish by")
}

test "an amount reads back as its minutes" (minutes: Minutes) {
  expect minutes_in(amount(minutes)) == minutes
}
