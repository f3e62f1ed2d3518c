// Uses the library directly: how far can the concrete slip, and what would one more minute cost?
import /dates { Hours, Link, Project, Schedule, Shift, Task, Time, WorkingTime }

fn main() {
  all_day = Shift { hours: [Hours { from: 0, to: 24 * 60 }] }
  weekdays = Shift {
    days: [:mon, :tue, :wed, :thu, :fri],
    hours: [Hours { from: 8 * 60, to: 16 * 60 }],
  }

  project = Project {
    start: Time.read("2027-03-05 12:00") else panic("that's a time"),
    calendars: [
      WorkingTime { name: "always", shifts: [all_day] },
      WorkingTime { name: "painters", shifts: [weekdays] },
    ],
    tasks: [
      Task { name: "concrete", calendar: "always", minutes: 48 * 60 },
      Task { name: "walls", calendar: "painters", minutes: 8 * 60 },
    ],
    links: [Link { from: "concrete", to: "walls" }],
  }

  schedule = Schedule.of(project)
  slack = schedule.tasks[0].slack
  Console.print("The finish is {schedule.finish}, and the concrete can slip {slack} minutes.")
  Console.print("A minute more makes it {schedule.finish_if_delayed(0, slack + 1)}.")
}
