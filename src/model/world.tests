// A slow model of the spec. A `World` is a miniature project, which can give the library's answer
// and work out its own.
//
// The model lists working minutes one by one, moves a task a step at a time until nothing objects,
// and shares no code with the library.
import time as std_time
import ../clock { Time }
import ../network { Pin, Point }
import ../placing { End, Span }
import ../project {
  Crew, FixedDate, Link, LinkKind, Progress, Project, Rule, Started, Task, WorkingTime,
}
import ../samples
import ../schedule { Schedule, Step }
import ../what_if { WhatIf }

pub const task_count = 5
pub const day = 1440

pub type Trade = Int where 0 <= it < 3
pub type Index = Int where 0 <= it < task_count
pub type Small = Int where 0 <= it <= 5
type Teams = Int where 1 <= it <= 2
type Assignment = first | also_first | second | no_crew
type State = waiting | also_waiting | still_waiting | started | finished

pub data ModelTask { trade: Trade, minutes: Small, state: State, age: Small, done: Small }
pub data ModelLink { a: Index, b: Index, kind: LinkKind, lag: Small, is_lead: Bool, trade: Trade? }
pub data ModelDate { task: Index, rule: Rule, minute: Int }
pub data ModelDelay { task: Int, minutes: Int, until: Int }

// A crew's tasks all take its trade. The first crew is given twice as many, so that they queue.
pub data ModelCrew { trade: Trade, teams: Teams }
pub data Duty { crew: Assignment, is_urgent: Bool }
pub data Booking { crew: Int, team: Int, task: Int }

pub data World {
  start: Int,
  status: Int?,
  calendars: List<WorkingTime>,
  worked: List<List<Int>>,  // Each trade's working minutes, in order.
  tasks: [ModelTask; task_count],
  links: List<ModelLink>,
  fixed: List<ModelDate>,
  is_reversed: Bool,
  crews: List<ModelCrew> = [],
  duties: List<Duty> = [],
  bookings: List<Booking> = [],  // In the order that they were made.
  delay: ModelDelay? = none,
}

// The model's times are minutes after a Monday's midnight, eight days before a leap day.
pub fn time(minute: Int) -> Time {
  Time { minute: samples.at("2028-02-21 00:00").minute + minute }
}

pub fn date_of(days: Int) -> std_time.Date {
  samples.date("2028-02-21").plus_days(days) else panic("that's a date")
}

// Returns the library's answer.
pub fn World.schedule(self) -> Schedule {
  schedule = Schedule.of(@project())
  delay = @delay else return schedule
  WhatIf.of(schedule, "task{delay.task}", delay.minutes).schedule
}

pub fn Duty.crew_index(self) -> Int? {
  match @crew {
    :first | :also_first => 0
    :second => 1
    :no_crew => none
  }
}

pub fn World.crew_of(self, task: Int) -> Int? { (try @duties.get(task)).crew_index() }
fn World.priority(self, task: Int) -> Int { Int(@duties.get(task)?.is_urgent else false) }

pub fn World.project(self) -> Project {
  tasks = List.filled_by(task_count, index => {
    given = @tasks[index]
    Task {
      name: "task{index}",
      calendar: "trade{given.trade}",
      minutes: given.minutes,
      progress: @progress(given),
      crew: @crew_of(index).map(crew => "crew{crew}"),
      priority: @priority(index),
    }
  })

  links = @links.map(link => Link {
    from: "task{@from(link).task}",
    to: "task{@to(link).task}",
    kind: link.kind,
    lag: link.signed_lag(),
    calendar: link.trade.map(trade => "trade{trade}"),
  })

  fixed_dates = @fixed.map(date => FixedDate {
    task: "task{date.task}",
    rule: date.rule,
    at: time(date.minute),
  })

  status_date = @status.map(minute => time(minute))
  crews =
    List.filled_by(@crews.size, crew => Crew { name: "crew{crew}", teams: @crews[crew].teams })
  Project {
    start: time(@start),
    status_date,
    calendars: @calendars,
    crews,
    tasks,
    links,
    fixed_dates,
  }
}

pub fn World.progress(self, given: ModelTask) -> Progress {
  now = @status else return :not_started
  start = time(now - given.age - given.done)
  if given.state is :finished {
    return :finished(Span { start, finish: time(now - given.age) })
  }

  is_under_way = given.state is :started and given.done < given.minutes
  if is_under_way { :started(Started { start, minutes_done: given.done }) } else { :not_started }
}

fn ModelLink.signed_lag(self) -> Int {
  if @is_lead { -@lag } else { @lag }
}

fn end_named(is_start: Bool) -> End {
  if is_start { :start } else { :finish }
}

fn ModelDate.point(self) -> Point {
  Point { task: @task, end: end_named(@rule.name.starts_with("start")) }
}

pub fn World.from(self, link: ModelLink) -> Point {
  task = if @is_reversed { max(link.a, link.b) } else { min(link.a, link.b) }
  Point { task, end: end_named(link.kind.name.starts_with("start")) }
}

pub fn World.to(self, link: ModelLink) -> Point {
  Point {
    task: link.a + link.b - @from(link).task,
    end: end_named(link.kind.name.ends_with("start")),
  }
}

// The rest works out the answers.

pub data Slot { start: Int, finish: Int }

pub fn minute_of(instant: Time) -> Int { instant.minute - time(0).minute }

pub fn slot_of(span: Span) -> Slot {
  Slot { start: minute_of(span.start), finish: minute_of(span.finish) }
}

pub fn Slot.at(self, end: End) -> Int {
  if end is :start { @start } else { @finish }
}

pub fn finish_of(slots: [Slot]) -> Int {
  slots.map(slot => slot.finish).max() else panic("there are tasks")
}

// Counts a trade's working minutes before a time.
pub fn World.count(self, trade: Int, minute: Int) -> Int {
  @worked[trade].partition_point(each => each < minute)
}

pub fn World.is_finished(self, task: Int) -> Bool { @progress(@tasks[task]) is :finished(_) }

pub fn World.has_happened(self, point: Point) -> Bool {
  @is_finished(point.task) or (point.end is :start and @progress(@tasks[point.task]) is :started(_))
}

pub fn World.between(self, trade: Int, from: Int, to: Int) -> Int {
  @count(trade, to) - @count(trade, from)
}

// Returns the first time at which some working minutes have passed, which may be fewer than none.
pub fn World.after(self, trade: Int, from: Int, minutes: Int) -> Int {
  if minutes == 0 { from } else { @worked[trade][@count(trade, from) + minutes - 1] + 1 }
}

// Returns the slot for the rest of a task if it begins as soon as it can after `from`.
pub fn World.slot(self, task: Int, from: Int) -> Slot {
  given = @tasks[task]
  progress = @progress(given)
  if progress is :finished(span) { return slot_of(span) }
  left = if progress is :started(_) { given.minutes - given.done } else { given.minutes }
  start = if left == 0 { from } else { @after(given.trade, from, 1) - 1 }
  Slot { start, finish: @after(given.trade, start, left) }
}

pub fn World.actual(self, slots: [Slot], point: Point) -> Int {
  if point.end is :start and @progress(@tasks[point.task]) is :started(started) {
    return minute_of(started.start)
  }

  slots[point.task].at(point.end)
}

pub fn World.allows(self, slots: [Slot], link: ModelLink, to: Int) -> Bool {
  from = @actual(slots, @from(link))
  if link.lag == 0 { return from <= to }
  @trades_of(link).all(trade => @between(trade, from, to) >= link.signed_lag())
}

// Returns the trades that count a link's lag, beginning with the waiting task's.
fn World.trades_of(self, link: ModelLink) -> List<Trade> {
  if link.trade is some(trade) { return [trade] }
  waiting = @tasks[@to(link).task].trade
  if link.is_lead { [waiting, @tasks[@from(link).task].trade] } else { [waiting] }
}

// Returns the calendar that a reason names for a link with a lag.
pub fn World.calendar_to_blame(self, schedule: Schedule, index: Int) -> Text {
  link = @links[index]
  from = minute_of(schedule.time_of(@from(link)))
  trade = @trades_of(link).min_by(trade => -@after(trade, from, link.signed_lag()))
  "trade{trade else panic("some trade counts it")}"
}

// Returns the task that this one's team does just before it.
pub fn World.handed_from(self, task: Int) -> Int? {
  at = try @bookings.find_where(booking => booking.task == task)
  @last_task(@bookings[at].crew, @bookings[at].team, at)
}

// Returns a team's last task, among the first few bookings.
fn World.last_task(self, crew: Int, team: Int, count: Int) -> Int? {
  @bookings[..count].last_where(booking => booking.crew == crew and booking.team == team)?.task
}

// Returns the times at which a task could finish on the same date as a fixed date, and not after
// it.
pub fn World.stops_before(self, date: ModelDate) -> List<Int> {
  (trade, midnight) = (@tasks[date.task].trade, (date.minute - 1) / day * day)
  @worked[trade][@count(trade, midnight)..@count(trade, date.minute)].map(minute => minute + 1)
}

// Returns the first time that isn't too early for a fixed date.
fn World.soonest(self, date: ModelDate) -> Int {
  if date.rule is not :finish_on or @tasks[date.task].minutes == 0 { return date.minute }
  @stops_before(date).max() else date.minute
}

pub fn World.held_until(self, pin: Pin) -> Time {
  time(@soonest(ModelDate { task: pin.task, rule: pin.rule, minute: minute_of(pin.at) }))
}

fn World.is_too_early(self, slots: [Slot], task: Int) -> Bool {
  slot = slots[task]
  slot.start < max(@status else @start, @start)
    or (@delay is some(delay) and delay.task == task and slot.start < delay.until)
    or (@handed_from(task) is some(before) and slot.start < slots[before].finish)
    or @links.any(
      link => @to(link).task == task and not @allows(slots, link, slot.at(@to(link).end))
    )
    or @fixed.any(date => {
      date.task == task
        and not date.rule.name.ends_with("by")
        and slot.at(date.point().end) < @soonest(date)
    })
}

pub fn World.settled(self, take slots: List<Slot>) -> List<Slot> {
  before = copy slots
  for step in 0..task_count {
    task = if @is_reversed { task_count - 1 - step } else { step }
    while not @is_finished(task) and @is_too_early(slots, task) {
      slots[task] = @slot(task, slots[task].start + 1)
    }
  }

  // A hand-over may lead the other way from the links.
  if slots == before or @bookings.is_empty() { slots } else { @settled(slots) }
}

pub fn World.takes_team(self, task: Int) -> Bool {
  @crew_of(task) is not none and @tasks[task].minutes > 0 and not @is_finished(task)
}

// Books a task on its crew's first team to be free.
fn World.book(edit self, slots: [Slot], task: Int) {
  crew = @crew_of(task) else panic("it has a crew")
  team = List.filled_by(@crews[crew].teams, index => index + 1).min_by(team => {
    last = @last_task(crew, team, @bookings.size) else return (0, 0, team)
    (1, slots[last].finish, team)
  })

  @bookings.push(Booking { crew, team: team else panic("it has a team"), task })
}

fn World.start_if_booked(self, slots: [Slot], task: Int) -> Int {
  var trial = copy self
  trial.book(slots, task)
  trial.settled(slots)[task].start
}

// Places the tasks one by one, and tries every ready task each time.
pub fn World.give_out(edit self, latest_finishes: [Int]) {
  var slots = @earliest(), left = List.filled_by(task_count, task => Int(task))
  while not left.is_empty() {
    awaited = @links.filter(link => left.has(@from(link).task) and not @has_happened(@from(link)))
    ready = left.filter(task => not awaited.any(link => @to(link).task == task))
    next = ready.first_where(task => not @takes_team(task))
      else ready.min_by(
        task => (
          @start_if_booked(slots, task),
          @progress(@tasks[task]) is not :started(_),
          -@priority(task),
          latest_finishes[task],
          task,
        )
      )
      else panic("links form no loop")

    if @takes_team(next) { @book(slots, next) }
    slots = @settled(slots)
    left.retain(task => task != next)
  }
}

pub fn World.earliest(self) -> List<Slot> {
  @settled(List.filled_by(task_count, task => @slot(task, @start - 10)))
}

pub fn World.restarted(self, slots: [Slot], task: Int, from: Int) -> List<Slot> {
  var moved = copy slots
  moved[task] = @slot(task, from)
  @settled(moved)
}

// Returns the indexes of the links that aren't met.
pub fn World.broken(self, slots: [Slot]) -> List<Int> {
  var broken = List<Int>()
  for index, link in @links {
    if not @allows(slots, link, @actual(slots, @to(link))) { broken.push(index) }
  }

  broken
}

pub fn World.miss(self, slots: [Slot], date: ModelDate) -> Int {
  actual = @actual(slots, date.point())
  (early, late) = (max(@soonest(date) - actual, 0), max(actual - date.minute, 0))
  if date.rule.name.ends_with("by") { return late }
  if date.rule.name.ends_with("before") { early } else { early + late }
}

pub fn World.is_worse(self, slots: [Slot], early: [Slot]) -> Bool {
  finish_of(slots) > finish_of(early)
    or @broken(slots).any(index => not @broken(early).has(index))
    or @fixed.any(date => @miss(slots, date) > @miss(early, date))
}

// Returns the slot just before an unfinished task's own.
pub fn World.sooner(self, slots: [Slot], task: Int) -> Slot {
  var from = slots[task].start
  while @slot(task, from) == slots[task] { from -= 1 }
  @slot(task, from)
}

// Whether a step has waited long enough for its reason to blame its calendar. That's if its cause
// would have allowed it a day sooner on the clock, or for a fixed date a minute sooner.
pub fn World.is_left_waiting(self, schedule: Schedule, step: Step) -> Bool {
  slots = schedule.tasks.map(dates => slot_of(dates.earliest))
  slot = slots[step.point.task]
  match step.cause {
    :project_start => slot.start - day >= @start
    :status_date => slot.start - day >= (@status else panic("there's a status date"))
    :recorded => false
    :fixed_date(pin) => time(slot.at(pin.rule.end) - 1) >= @held_until(pin)
    :delay(_) => slot.start - day >= (@delay else panic("there's a delay")).until
    :link(edge) => {
      index = edge.link else return slot.start - day >= slots[edge.from.task].finish
      @allows(slots, @links[index], slot.at(@to(@links[index]).end) - day)
    }
  }
}

pub fn World.controls(self, slots: [Slot], task: Int) -> Bool {
  (not @is_finished(task) and slots[task].finish == finish_of(slots))
    or not @held_up_by(slots, task).is_empty()
}

// Returns the controlling tasks that a task holds, by its hand-over or by links from what hasn't
// happened yet.
pub fn World.held_up_by(self, slots: [Slot], task: Int) -> List<Int> {
  var held = List<Int>()
  for link in @links {
    (from, to) = (@from(link), @to(link))
    if from.task != task or @has_happened(from) or not @controls(slots, to.task) { continue }
    if not @allows(slots, link, @sooner(slots, to.task).at(to.end)) { held.push(to.task) }
  }

  for next in 0..task_count {
    if @handed_from(next) != task or not @controls(slots, next) { continue }
    if @sooner(slots, next).start < slots[task].finish { held.push(next) }
  }

  held
}
