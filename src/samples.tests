// Values that the tests of several modules use.
import json
import time
import ./calendar { Calendar, Exception }
import ./clock { Time }
import ./network { Point }
import ./placing { Span }
import ./project { Crew, FixedDate, Link, Progress, Project, Rule, Started, Task, WorkingTime }
import ./schedule { Schedule }
import ./week { Hours, Shift, Weekday }

pub fn at(text: Str) -> Time { Time.read(text) else panic("that's a time") }
pub fn span(start: Str, finish: Str) -> Span { Span { start: at(start), finish: at(finish) } }
pub fn date(text: Str) -> time.Date { time.Date.parse(text) else panic("that's a date") }

pub fn shift(days: [Weekday], hours: Str) -> Shift {
  Shift { days, hours: hours.words().map(word => Hours.read(word) else panic("those are hours")) }
}

pub fn five_days() -> Shift {
  shift([:mon, :tue, :wed, :thu, :fri], "08:00-12:00 13:00-17:00")
}

pub fn every_minute() -> Shift { shift(Weekday.all, "00:00-24:00") }
pub fn painters() -> Calendar { Calendar.new([five_days()]) }

pub fn task(name: Str, calendar: Str, hours: Int) -> Task {
  Task { name, calendar, minutes: hours * 60 }
}

pub fn link(from: Str, to: Str) -> Link { Link { from, to } }

pub fn fixed(name: Str, rule: Rule, when: Str) -> FixedDate {
  FixedDate { task: name, rule, at: at(when) }
}

pub fn started(start: Str, hours_done: Int) -> Progress {
  :started(Started { start: at(start), minutes_done: hours_done * 60 })
}

// The project that the tests build on. Painters work 8 hours a day from 08:00, and plumbers 10 from
// 07:00 until Thursday. 2027-03-01 is a Monday, so the 5th is a Friday and the 8th is a Monday.
pub fn site(tasks: [Task], links: [Link] = [], start: Str = "2027-03-01 07:00") -> Project {
  calendars: List<WorkingTime> = [
    WorkingTime { name: "painters", shifts: [five_days()] },
    WorkingTime { name: "plumbers", shifts: [shift([:mon, :tue, :wed, :thu], "07:00-17:00")] },
    WorkingTime { name: "always", shifts: [every_minute()] },
    WorkingTime { name: "never", shifts: [] },
  ]

  Project { start: at(start), calendars, tasks, links }
}

// The same site, with a crew of plumbers.
pub fn crewed_site(tasks: [Task], links: [Link] = [], teams: Int = 1) -> Project {
  Project { ..site(tasks, links), crews: [Crew { name: "plumbers", teams }] }
}

const bathroom_json: [u8] = embed "../examples/bathroom.json"

// examples/bathroom.json. It finishes on the 11th at 17:00, and the walls miss their date.
pub fn example_bathroom() -> Project { json.decode_strict<Project>(bathroom_json) }

pub fn crane_on(day: Str) -> WorkingTime {
  hire = Exception { from: date(day), shifts: [shift(Weekday.all, "08:00-16:00")] }
  WorkingTime { name: "crane", shifts: [], exceptions: [hire] }
}

// The concrete cures until Sunday the 7th at 17:00, and the walls may begin an hour before that.
pub fn early_walls() -> Project {
  site(
    [task("concrete", "always", 154), task("walls", "painters", 1)],
    [Link { from: "concrete", to: "walls", lag: -60 }],
  )
}

// The paint ends on Friday and the concrete on Saturday. The walls wait for both, until Monday.
pub fn weekend_tie() -> Project {
  tasks = [
    task("paint", "painters", 8),
    task("concrete", "always", 24),
    task("walls", "painters", 8),
  ]
  links = [link("paint", "walls"), link("concrete", "walls")]
  site(tasks, links, start: "2027-03-05 08:00")
}

pub fn plumbing(name: Str, hours: Int) -> Task {
  Task { ..task(name, "plumbers", hours), crew: "plumbers" }
}

// The kitchen can't finish before the bath does, and the check is an hour into the bath.
pub fn checked_bath() -> Project {
  crewed_site(
    [plumbing("kitchen", 20), plumbing("bath", 10), plumbing("check", 0)],
    [
      Link { from: "bath", to: "kitchen", kind: :finish_to_finish },
      Link { from: "bath", to: "check", kind: :start_to_start, lag: 60 },
    ],
  )
}

pub fn three_jobs(teams: Int = 1) -> Project {
  crewed_site(["bath", "kitchen", "boiler"].map(name => plumbing(name, 20)), [], teams)
}

// On Tuesday morning the kitchen and the boiler are half done, though the bath has priority.
pub fn half_done_jobs() -> Project {
  var project = Project { ..three_jobs(), status_date: at("2027-03-02 07:00") }
  project.tasks[0].priority = 1
  for index in [1, 2] {
    project.tasks[index].progress = started("2027-03-01 07:00", 10)
  }

  project
}

// The kitchen has priority, but has to wait a day for the concrete.
pub fn curing_kitchen() -> Project {
  kitchen = Task { ..plumbing("kitchen", 10), priority: 1 }
  crewed_site(
    [plumbing("bath", 10), kitchen, task("cure", "always", 24)],
    [link("cure", "kitchen")],
  )
}

pub fn tiled_kitchen() -> Project {
  tasks = [plumbing("bath", 10), plumbing("kitchen", 10), task("tiles", "painters", 16)]
  crewed_site(tasks, [link("kitchen", "tiles")])
}

// On Tuesday morning the boiler is half done, and can't finish before the time that's given. The
// bath only waits for it to have started.
pub fn stalled_boiler(until: Str, lag: Int = 0) -> Project {
  boiler = Task { ..plumbing("boiler", 20), progress: started("2027-03-01 07:00", 10) }
  after_start = Link { from: "boiler", to: "bath", kind: :start_to_start, lag }
  Project {
    ..crewed_site([boiler, plumbing("bath", 10)], [after_start]),
    status_date: at("2027-03-02 07:00"),
    fixed_dates: [fixed("boiler", :finish_not_before, until)],
  }
}

// The plumbers finish on Thursday, and the concrete cures until Sunday.
pub fn pipes_cure_paint() -> Project {
  site(
    [task("pipes", "plumbers", 39), task("cure", "always", 72), task("paint", "painters", 12)],
    [link("pipes", "cure"), link("cure", "paint")],
    start: "2027-03-01 08:00",
  )
}

// Returns the names of the tasks in a chain. With no point, it's the one that controls the finish.
pub fn chain_names(schedule: Schedule, to: Point? = none) -> List<Text> {
  chain = if to is some(point) { schedule.chain_to(point) } else { schedule.controlling_chain() }
  chain.map(step => schedule.network.nodes[step.point.task].name)
}
