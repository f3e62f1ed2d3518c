// Compares the library with a slow model of the spec, on miniature projects.
//
// A calendar here repeats every six minutes, so breaks come often. Each project is tried twice: on
// one Monday, and with trades who only work around midnight, so that it runs through days, weekends
// and exceptions. Each is also tried with and without crews, and a delay. The model lists working
// minutes one by one, moves a task a step at a time until nothing objects, and shares no code with
// the library.
import time as std_time
import ./calendar { Exception }
import ./clock { Time }
import ./network { Pin, Point }
import ./placing { End, Span }
import ./project {
  Crew, FixedDate, Link, LinkKind, Progress, Project, Rule, Started, Task, WorkingTime,
}
import ./samples
import ./schedule { Schedule, Step }
import ./what_if { WhatIf }
import ./week { Hours, Shift, Weekday }

const task_count = 5
const day = 1440
const horizon = 140  // In days. The slowest trade is done with the longest project by then.

type Pattern = Int where 1 <= it < 64  // A bit for each of the six minutes.
type Trade = Int where 0 <= it < 3
type Index = Int where 0 <= it < task_count
type Small = Int where 0 <= it <= 5
type Offset = Int where -10 <= it <= 40
type Days = Int where 0 <= it <= 2
type Teams = Int where 1 <= it <= 2
type Lateness = Int where 1 <= it <= 12
type Assignment = first | also_first | second | no_crew
type State = waiting | also_waiting | still_waiting | started | finished

data ModelTask { trade: Trade, minutes: Small, state: State, age: Small, done: Small }
data ModelLink { a: Index, b: Index, kind: LinkKind, lag: Small, is_lead: Bool, trade: Trade? }
data DrawnDate { task: Index, rule: Rule, days: Days, offset: Offset }

// An exception, which begins `after` days after the first evening. With no pattern, it's time off.
data Change { trade: Trade, after: Days, more_days: Days, pattern: Pattern? }

// A crew's tasks all take its trade. The first crew is given twice as many, so that they queue.
data ModelCrew { trade: Trade, teams: Teams }
data Duty { crew: Assignment, is_urgent: Bool }

pub data Sketch {
  patterns: [Pattern; 3],
  tasks: [ModelTask; task_count],
  links: [ModelLink?; 9],
  dates: [DrawnDate?; 3],
  status: Offset?,
  is_reversed: Bool,  // Whether links lead toward the start of the list of tasks.
  crews: [ModelCrew; 2],
  duties: [Duty; task_count],
  late_task: Index,
  lateness: Lateness,

  // The rest only applies around midnight.
  first_evening: Weekday,
  head_start: Small,
  days_off: [[Weekday?; 3]; 3],
  changes: [Change?; 4],
}

pub type Setting = one_monday | around_midnight

// The model's times are minutes after a Monday's midnight, eight days before a leap day.
fn time(minute: Int) -> Time {
  Time { minute: samples.at("2028-02-21 00:00").minute + minute }
}

fn date_of(days: Int) -> std_time.Date {
  samples.date("2028-02-21").plus_days(days) else panic("that's a date")
}

fn Sketch.first_day(self) -> Int { 7 + Int(@first_evening) }

// Returns the minutes of a day that a pattern has a trade work.
fn minutes_of(pattern: Pattern, setting: Setting) -> List<Int> {
  open = match setting {
    :one_monday => List.filled_by(720, minute => minute)
    :around_midnight => List.filled_by(24, i => if i < 12 { i } else { day - 24 + i })
  }

  open.filter(minute => ((pattern >> (minute % 6)) & 1) == 1)
}

fn Sketch.pattern_on(self, trade: Int, days: Int) -> Pattern? {
  var pattern: Pattern? = @patterns[trade]
  if @days_off[trade].has(Weekday.all[days % 7]) { pattern = none }
  for change in @changes_of(trade) {
    if 0 <= days - (@first_day() + change.after) <= change.more_days { pattern = change.pattern }
  }

  pattern
}

fn Sketch.changes_of(self, trade: Int) -> List<Change> {
  @changes.filter_map(change => change).filter(change => change.trade == trade)
}

fn Sketch.worked(self, trade: Int, setting: Setting) -> List<Int> {
  if setting is :one_monday { return minutes_of(@patterns[trade], setting) }
  var worked = List<Int>()
  for days in 0..horizon {
    pattern = @pattern_on(trade, days) else continue
    for minute in minutes_of(pattern, setting) { worked.push(days * day + minute) }
  }

  worked
}

fn shift_of(days: [Weekday], pattern: Pattern, setting: Setting) -> Shift {
  hours = minutes_of(pattern, setting).map(minute => Hours { from: minute, to: minute + 1 })
  Shift { days, hours }
}

fn Sketch.calendar(self, trade: Int, setting: Setting) -> WorkingTime {
  name = "trade{trade}"
  if setting is :one_monday {
    return WorkingTime { name, shifts: [shift_of([:mon], @patterns[trade], setting)] }
  }

  exceptions = @changes_of(trade).map(change => {
    from = @first_day() + change.after
    Exception {
      from: date_of(from),
      through: if change.more_days > 0 { date_of(from + change.more_days) } else { none },
      shifts: if change.pattern is some(bits) {
        [shift_of(Weekday.all, bits, setting)]
      } else {
        []
      },
    }
  })

  days = Weekday.all.filter(weekday => not @days_off[trade].has(weekday))
  WorkingTime { name, shifts: [shift_of(days, @patterns[trade], setting)], exceptions }
}

data ModelDate { task: Index, rule: Rule, minute: Int }

data Booking { crew: Int, team: Int, task: Int }

data ModelDelay { task: Int, minutes: Int, until: Int }

pub type World {
  start: Int,
  status: Int?,
  calendars: List<WorkingTime>,
  worked: List<List<Int>>,  // Each trade's working minutes, in order.
  tasks: [ModelTask; task_count],
  links: List<ModelLink>,
  fixed: List<ModelDate>,
  is_reversed: Bool,
  crews: List<ModelCrew> = [],
  duties: List<Duty> = [],
  bookings: List<Booking> = [],  // In the order that they were made.
  delay: ModelDelay? = none,
}

pub fn Sketch.world(self, setting: Setting, has_crews: Bool, has_delay: Bool = false) -> World {
  var world = if has_crews { @crewed(setting) } else { @uncrewed(setting) }
  if has_delay and not world.is_finished(@late_task) {
    start = world.earliest()[@late_task].start
    until = world.after(world.tasks[@late_task].trade, start, @lateness)
    world.delay = ModelDelay { task: @late_task, minutes: @lateness, until }
  }

  world
}

// Runs the test for each setting, with and without crews and a delay.
pub fn drawn(sketch: Sketch) -> World {
  sketch.world(each(Setting.all), has_crews: each(false, true), has_delay: each(false, true))
}

// Returns the library's answer.
pub fn World.schedule(self) -> Schedule {
  schedule = Schedule.of(@project())
  delay = @delay else return schedule
  WhatIf.of(schedule, "task{delay.task}", delay.minutes).schedule
}

fn Sketch.crewed(self, setting: Setting) -> World {
  var world = @uncrewed(setting)
  for task, duty in @duties {
    if duty.crew_index() is some(crew) { world.tasks[task].trade = @crews[crew].trade }
  }

  // These settle ties. They come from the library, but a test below checks them against the model.
  latest_finishes = Schedule.of(world.project()).tasks.map(dates => dates.latest.finish.minute)
  world.crews = copy @crews[..]
  world.duties = copy @duties[..]
  world.give_out(latest_finishes)
  world
}

fn Duty.crew_index(self) -> Int? {
  match @crew {
    :first | :also_first => 0
    :second => 1
    :no_crew => none
  }
}

fn World.crew_of(self, task: Int) -> Int? { (try @duties.get(task)).crew_index() }
fn World.priority(self, task: Int) -> Int { Int(@duties.get(task)?.is_urgent else false) }

fn Sketch.uncrewed(self, setting: Setting) -> World {
  (start, step) = match setting {
    :one_monday => (60, 0)
    :around_midnight => ((@first_day() + 1) * day - 3 * @head_start, day)
  }

  World {
    start,
    status: @status.map(offset => start + offset),
    calendars: List.filled_by(3, trade => @calendar(trade, setting)),
    worked: List.filled_by(3, trade => @worked(trade, setting)),
    tasks: @tasks,
    links: @links.filter_map(link => link).filter(link => link.a != link.b),
    fixed: @dates.filter_map(date => date).map(date => ModelDate {
      task: date.task,
      rule: date.rule,
      minute: start + date.days * step + date.offset,
    }),
    is_reversed: @is_reversed,
  }
}

pub fn World.project(self) -> Project {
  tasks = List.filled_by(task_count, index => {
    given = @tasks[index]
    Task {
      name: "task{index}",
      calendar: "trade{given.trade}",
      minutes: given.minutes,
      progress: @progress(given),
      crew: @crew_of(index).map(crew => "crew{crew}"),
      priority: @priority(index),
    }
  })

  links = @links.map(link => Link {
    from: "task{@from(link).task}",
    to: "task{@to(link).task}",
    kind: link.kind,
    lag: link.signed_lag(),
    calendar: link.trade.map(trade => "trade{trade}"),
  })

  fixed_dates = @fixed.map(date => FixedDate {
    task: "task{date.task}",
    rule: date.rule,
    at: time(date.minute),
  })

  status_date = @status.map(minute => time(minute))
  crews =
    List.filled_by(@crews.size, crew => Crew { name: "crew{crew}", teams: @crews[crew].teams })
  Project {
    start: time(@start),
    status_date,
    calendars: @calendars,
    crews,
    tasks,
    links,
    fixed_dates,
  }
}

fn World.progress(self, given: ModelTask) -> Progress {
  now = @status else return :not_started
  start = time(now - given.age - given.done)
  if given.state is :finished {
    return :finished(Span { start, finish: time(now - given.age) })
  }

  is_under_way = given.state is :started and given.done < given.minutes
  if is_under_way { :started(Started { start, minutes_done: given.done }) } else { :not_started }
}

fn ModelLink.signed_lag(self) -> Int {
  if @is_lead { -@lag } else { @lag }
}

fn end_named(is_start: Bool) -> End {
  if is_start { :start } else { :finish }
}

fn ModelDate.point(self) -> Point {
  Point { task: @task, end: end_named(@rule.name.starts_with("start")) }
}

fn World.from(self, link: ModelLink) -> Point {
  task = if @is_reversed { max(link.a, link.b) } else { min(link.a, link.b) }
  Point { task, end: end_named(link.kind.name.starts_with("start")) }
}

fn World.to(self, link: ModelLink) -> Point {
  Point {
    task: link.a + link.b - @from(link).task,
    end: end_named(link.kind.name.ends_with("start")),
  }
}

// The model.

data Slot { start: Int, finish: Int }

fn minute_of(instant: Time) -> Int { instant.minute - time(0).minute }

fn slot_of(span: Span) -> Slot {
  Slot { start: minute_of(span.start), finish: minute_of(span.finish) }
}

fn Slot.at(self, end: End) -> Int {
  if end is :start { @start } else { @finish }
}

fn finish_of(slots: [Slot]) -> Int {
  slots.map(slot => slot.finish).max() else panic("there are tasks")
}

// Counts a trade's working minutes before a time.
fn World.count(self, trade: Int, minute: Int) -> Int {
  @worked[trade].partition_point(each => each < minute)
}

fn World.is_finished(self, task: Int) -> Bool { @progress(@tasks[task]) is :finished(_) }

fn World.has_happened(self, point: Point) -> Bool {
  @is_finished(point.task) or (point.end is :start and @progress(@tasks[point.task]) is :started(_))
}

fn World.between(self, trade: Int, from: Int, to: Int) -> Int {
  @count(trade, to) - @count(trade, from)
}

// Returns the first time at which some working minutes have passed, which may be fewer than none.
fn World.after(self, trade: Int, from: Int, minutes: Int) -> Int {
  if minutes == 0 { from } else { @worked[trade][@count(trade, from) + minutes - 1] + 1 }
}

// Returns the slot for the rest of a task if it begins as soon as it can after `from`.
fn World.slot(self, task: Int, from: Int) -> Slot {
  given = @tasks[task]
  progress = @progress(given)
  if progress is :finished(span) { return slot_of(span) }
  left = if progress is :started(_) { given.minutes - given.done } else { given.minutes }
  start = if left == 0 { from } else { @after(given.trade, from, 1) - 1 }
  Slot { start, finish: @after(given.trade, start, left) }
}

fn World.actual(self, slots: [Slot], point: Point) -> Int {
  if point.end is :start and @progress(@tasks[point.task]) is :started(started) {
    return minute_of(started.start)
  }

  slots[point.task].at(point.end)
}

fn World.allows(self, slots: [Slot], link: ModelLink, to: Int) -> Bool {
  from = @actual(slots, @from(link))
  if link.lag == 0 { return from <= to }
  @trades_of(link).all(trade => @between(trade, from, to) >= link.signed_lag())
}

// Returns the trades that count a link's lag, beginning with the waiting task's.
fn World.trades_of(self, link: ModelLink) -> List<Trade> {
  if link.trade is some(trade) { return [trade] }
  waiting = @tasks[@to(link).task].trade
  if link.is_lead { [waiting, @tasks[@from(link).task].trade] } else { [waiting] }
}

// Returns the calendar that a reason names for a link with a lag.
pub fn World.calendar_to_blame(self, schedule: Schedule, index: Int) -> Text {
  link = @links[index]
  from = minute_of(schedule.time_of(@from(link)))
  trade = @trades_of(link).min_by(trade => -@after(trade, from, link.signed_lag()))
  "trade{trade else panic("some trade counts it")}"
}

// Returns the task that this one's team does just before it.
fn World.handed_from(self, task: Int) -> Int? {
  at = try @bookings.find_where(booking => booking.task == task)
  @last_task(@bookings[at].crew, @bookings[at].team, at)
}

// Returns a team's last task, among the first few bookings.
fn World.last_task(self, crew: Int, team: Int, count: Int) -> Int? {
  @bookings[..count].last_where(booking => booking.crew == crew and booking.team == team)?.task
}

// Returns the times at which a task could finish on the same date as a fixed date, and not after
// it.
fn World.stops_before(self, date: ModelDate) -> List<Int> {
  (trade, midnight) = (@tasks[date.task].trade, (date.minute - 1) / day * day)
  @worked[trade][@count(trade, midnight)..@count(trade, date.minute)].map(minute => minute + 1)
}

// Returns the first time that isn't too early for a fixed date.
fn World.soonest(self, date: ModelDate) -> Int {
  if date.rule is not :finish_on or @tasks[date.task].minutes == 0 { return date.minute }
  @stops_before(date).max() else date.minute
}

pub fn World.held_until(self, pin: Pin) -> Time {
  time(@soonest(ModelDate { task: pin.task, rule: pin.rule, minute: minute_of(pin.at) }))
}

fn World.is_too_early(self, slots: [Slot], task: Int) -> Bool {
  slot = slots[task]
  slot.start < max(@status else @start, @start)
    or (@delay is some(delay) and delay.task == task and slot.start < delay.until)
    or (@handed_from(task) is some(before) and slot.start < slots[before].finish)
    or @links.any(
      link => @to(link).task == task and not @allows(slots, link, slot.at(@to(link).end))
    )
    or @fixed.any(date => {
      date.task == task
        and not date.rule.name.ends_with("by")
        and slot.at(date.point().end) < @soonest(date)
    })
}

fn World.settled(self, take slots: List<Slot>) -> List<Slot> {
  before = copy slots
  for step in 0..task_count {
    task = if @is_reversed { task_count - 1 - step } else { step }
    while not @is_finished(task) and @is_too_early(slots, task) {
      slots[task] = @slot(task, slots[task].start + 1)
    }
  }

  // A hand-over may lead the other way from the links.
  if slots == before or @bookings.is_empty() { slots } else { @settled(slots) }
}

fn World.takes_team(self, task: Int) -> Bool {
  @crew_of(task) is not none and @tasks[task].minutes > 0 and not @is_finished(task)
}

// Books a task on its crew's first team to be free.
fn World.book(edit self, slots: [Slot], task: Int) {
  crew = @crew_of(task) else panic("it has a crew")
  team = List.filled_by(@crews[crew].teams, index => index + 1).min_by(team => {
    last = @last_task(crew, team, @bookings.size) else return (0, 0, team)
    (1, slots[last].finish, team)
  })

  @bookings.push(Booking { crew, team: team else panic("it has a team"), task })
}

fn World.start_if_booked(self, slots: [Slot], task: Int) -> Int {
  var trial = copy self
  trial.book(slots, task)
  trial.settled(slots)[task].start
}

// Places the tasks one by one, and tries every ready task each time.
fn World.give_out(edit self, latest_finishes: [Int]) {
  var slots = @earliest(), left = List.filled_by(task_count, task => Int(task))
  while not left.is_empty() {
    awaited = @links.filter(link => left.has(@from(link).task) and not @has_happened(@from(link)))
    ready = left.filter(task => not awaited.any(link => @to(link).task == task))
    next = ready.first_where(task => not @takes_team(task))
      else ready.min_by(
        task => (
          @start_if_booked(slots, task),
          @progress(@tasks[task]) is not :started(_),
          -@priority(task),
          latest_finishes[task],
          task,
        )
      )
      else panic("links form no loop")

    if @takes_team(next) { @book(slots, next) }
    slots = @settled(slots)
    left.retain(task => task != next)
  }
}

fn World.earliest(self) -> List<Slot> {
  @settled(List.filled_by(task_count, task => @slot(task, @start - 10)))
}

fn World.restarted(self, slots: [Slot], task: Int, from: Int) -> List<Slot> {
  var moved = copy slots
  moved[task] = @slot(task, from)
  @settled(moved)
}

// Returns the indexes of the links that aren't met.
fn World.broken(self, slots: [Slot]) -> List<Int> {
  var broken = List<Int>()
  for index, link in @links {
    if not @allows(slots, link, @actual(slots, @to(link))) { broken.push(index) }
  }

  broken
}

fn World.miss(self, slots: [Slot], date: ModelDate) -> Int {
  actual = @actual(slots, date.point())
  (early, late) = (max(@soonest(date) - actual, 0), max(actual - date.minute, 0))
  if date.rule.name.ends_with("by") { return late }
  if date.rule.name.ends_with("before") { early } else { early + late }
}

fn World.is_worse(self, slots: [Slot], early: [Slot]) -> Bool {
  finish_of(slots) > finish_of(early)
    or @broken(slots).any(index => not @broken(early).has(index))
    or @fixed.any(date => @miss(slots, date) > @miss(early, date))
}

// Returns the slot just before an unfinished task's own.
fn World.sooner(self, slots: [Slot], task: Int) -> Slot {
  var from = slots[task].start
  while @slot(task, from) == slots[task] { from -= 1 }
  @slot(task, from)
}

// Whether a step has waited long enough for its reason to blame its calendar. That's if its cause
// would have allowed it a day sooner on the clock, or for a fixed date a minute sooner.
pub fn World.is_left_waiting(self, schedule: Schedule, step: Step) -> Bool {
  slots = schedule.tasks.map(dates => slot_of(dates.earliest))
  slot = slots[step.point.task]
  match step.cause {
    :project_start => slot.start - day >= @start
    :status_date => slot.start - day >= (@status else panic("there's a status date"))
    :recorded => false
    :fixed_date(pin) => time(slot.at(pin.rule.end) - 1) >= @held_until(pin)
    :delay(_) => slot.start - day >= (@delay else panic("there's a delay")).until
    :link(edge) => {
      index = edge.link else return slot.start - day >= slots[edge.from.task].finish
      @allows(slots, @links[index], slot.at(@to(@links[index]).end) - day)
    }
  }
}

fn World.controls(self, slots: [Slot], task: Int) -> Bool {
  (not @is_finished(task) and slots[task].finish == finish_of(slots))
    or not @held_up_by(slots, task).is_empty()
}

// Returns the controlling tasks that a task holds, by its hand-over or by links from what hasn't
// happened yet.
fn World.held_up_by(self, slots: [Slot], task: Int) -> List<Int> {
  var held = List<Int>()
  for link in @links {
    (from, to) = (@from(link), @to(link))
    if from.task != task or @has_happened(from) or not @controls(slots, to.task) { continue }
    if not @allows(slots, link, @sooner(slots, to.task).at(to.end)) { held.push(to.task) }
  }

  for next in 0..task_count {
    if @handed_from(next) != task or not @controls(slots, next) { continue }
    if @sooner(slots, next).start < slots[task].finish { held.push(next) }
  }

  held
}

test "the earliest dates and the conflicts are the model's" (sketch: Sketch) {
  world = drawn(sketch)
  schedule = world.schedule()
  early = world.earliest()
  expect schedule.tasks.map(dates => slot_of(dates.earliest)) == early
  expect minute_of(schedule.finish) == finish_of(early)

  var missed = List<(Int, Rule, Time)>(), broken = List<Int>()
  for conflict in schedule.conflicts {
    match conflict {
      :missed_date(pin) => missed.push((pin.task, pin.rule, pin.at))
      :broken_link(edge) => broken.push(edge.link else panic("it's a link"))
    }
  }

  expect broken.sorted() == world.broken(early)
  expect missed == world.fixed
    .filter(date => world.miss(early, date) > 0)
    .map(date => (Int(date.task), date.rule, time(date.minute)))
}

test "a delay moves the finish exactly when it's more than the slack" (
  sketch: Sketch,
  task: Index,
  more: Small,
) {
  world = drawn(sketch)
  schedule = world.schedule()
  early = world.earliest()
  slack = schedule.tasks[task].slack
  for delay in [0, slack / 2, slack, slack + 1, slack + 2 + 3 * more] {
    from = world.after(world.tasks[task].trade, early[task].start, delay)
    finish = finish_of(world.restarted(early, task, from))
    expect minute_of(schedule.finish_if_delayed(task, delay)) == finish
    expect (finish == finish_of(early)) == (delay <= slack or world.is_finished(task))
  }
}

test "the latest dates do no harm, and a minute later would" (sketch: Sketch) {
  world = drawn(sketch)
  schedule = world.schedule()
  early = world.earliest()
  late = schedule.tasks.map(dates => slot_of(dates.latest))
  expect world.settled(late) == late and not world.is_worse(late, early)
  for task, slot in late {
    expect slot == world.slot(task, slot.start)
    expect schedule.tasks[task].safe_slack
      == world.between(world.tasks[task].trade, early[task].start, slot.start)
    expect world.is_finished(task)
      or world.is_worse(world.restarted(late, task, slot.start + 1), early)
  }
}

test "each step of the chain is held by its cause" (sketch: Sketch) {
  world = drawn(sketch)
  chain = world.schedule().controlling_chain()
  early = world.earliest()
  expect world.actual(early, chain[chain.size - 1].point) == finish_of(early)
  for index, step in chain {
    expect (index > 0) == (step.cause is :link(_))
    task = step.point.task
    if step.cause is :recorded {
      expect world.progress(world.tasks[task]).recorded(step.point.end) is not none
      continue
    }

    sooner = world.sooner(early, task)
    match step.cause {
      :project_start => expect sooner.start < world.start
      :status_date => expect sooner.start < (world.status else world.start)
      :recorded => {}
      :fixed_date(pin) =>
        expect pin.task == task and time(sooner.at(pin.rule.end)) < world.held_until(pin)
      :delay(delay) => {
        expect world.delay
          == ModelDelay { task, minutes: delay.minutes, until: minute_of(delay.until) }
        expect time(sooner.start) < delay.until
      }
      :link(edge) if edge.is_hand_over() => {
        before = world.handed_from(task) else panic("it has a hand-over")
        expect chain[index - 1].point == Point { task: before, end: :finish }
        expect sooner.start < early[before].finish
      }
      :link(edge) => {
        link = world.links[edge.link else panic("it's a link")]
        expect world.from(link) == chain[index - 1].point and world.to(link).task == task
        expect not world.allows(early, link, sooner.at(world.to(link).end))
      }
    }
  }
}

test "the other tasks that control the finish are the model's" (sketch: Sketch) {
  world = drawn(sketch)
  schedule = world.schedule()
  early = world.earliest()
  chain = schedule.controlling_chain()
  others = List
    .filled_by(task_count, task => Int(task))
    .filter(task => world.controls(early, task) and not chain.any(step => step.point.task == task))
  found = schedule.also_controlling()
  expect found.map(other => Int(other.task)) == others
  for other in found {
    expect other.holds_up == world.held_up_by(early, other.task).min()
  }
}

test "the teams' jobs, their waits and the finish without crews are the model's" (sketch: Sketch) {
  world = sketch.world(each(Setting.all), has_crews: true, has_delay: each(false, true))
  schedule = world.schedule()
  early = world.earliest()
  jobs = schedule.jobs()
  expect jobs.map(job => Booking { crew: job.crew, team: job.team, task: job.task })
    == world.bookings.sorted_by(booking => (booking.crew, booking.team))

  unbooked = World { ..world, bookings: [] }
  expect minute_of(schedule.finish_without_crews) == finish_of(unbooked.earliest())
  for job in jobs {
    could_start = unbooked.restarted(early, job.task, world.start - 10)[job.task].start
    expect job.wait
      == world.between(world.tasks[job.task].trade, could_start, early[job.task].start)
  }
}

// This doesn't look at which calendars a link counts in.
test "a lead with no calendar is a conflict, or allows no more than its minutes to either task" (
  sketch: Sketch,
) {
  world = drawn(sketch)
  schedule = world.schedule()
  early = schedule.tasks.map(dates => slot_of(dates.earliest))
  late = schedule.tasks.map(dates => slot_of(dates.latest))
  for index, link in world.links {
    is_reported = schedule.conflicts.any(each => each is :broken_link(edge) and edge.link == index)
    if not link.is_lead or link.trade is not none or is_reported { continue }

    (from, to) = (world.from(link), world.to(link))
    for slots in [early, late] {
      for given in [world.tasks[from.task], world.tasks[to.task]] {
        expect world.between(given.trade, world.actual(slots, to), world.actual(slots, from))
          <= link.lag
      }
    }
  }
}

// This doesn't look at how long a fixed date holds its task.
test "work that could finish on its date, by the time that was asked, does, and has no conflict" (
  sketch: Sketch,
  date: DrawnDate,
) {
  dates = [some(DrawnDate { ..date, rule: :finish_on }), none, none]
  world = Sketch { ..sketch, dates }.world(each(Setting.all), has_crews: false)
  if world.is_finished(date.task) or world.tasks[date.task].minutes == 0 { return }

  unfixed = World { ..world, fixed: [] }.earliest()[date.task].finish
  possible = world.stops_before(world.fixed[0]).filter(stop => stop >= unfixed)
  schedule = world.schedule()
  finish = minute_of(schedule.tasks[date.task].earliest.finish)
  expect possible.is_empty() or possible.has(finish)
  expect possible.is_empty() == schedule.conflicts.any(conflict => conflict is :missed_date(_))
}

// This doesn't look at the teams or their order.
test "no crew is ever on more tasks than it has teams" (sketch: Sketch) {
  world = sketch.world(each(Setting.all), has_crews: true, has_delay: each(false, true))
  tasks = world.schedule().tasks
  for spans in [tasks.map(dates => dates.earliest), tasks.map(dates => dates.latest)] {
    for crew, given in world.crews {
      work = List
        .filled_by(task_count, task => Int(task))
        .filter(task => world.crew_of(task) == crew and world.takes_team(task))
        .map(task => spans[task])
      for span in work {
        expect work.count(other => other.start <= span.start < other.finish) <= given.teams
      }
    }
  }
}

// This doesn't look at how the work is given out. What has happened is before all the work that's
// left, so a link from it with no lag asks for nothing.
test "a link that's already satisfied changes no task's earliest dates or team" (
  sketch: Sketch,
  status: Offset,
) {
  world = Sketch { ..sketch, status }.world(each(Setting.all), has_crews: true)
  before = world.schedule()
  var linked = copy world
  for a in 0..task_count {
    for b in 0..a {
      links =
        LinkKind.all.map(kind => ModelLink { a, b, kind, lag: 0, is_lead: false, trade: none })
      linked.links.extend(links.filter(link => world.has_happened(world.from(link))))
    }
  }

  after = linked.schedule()
  expect after.tasks.map(dates => dates.earliest) == before.tasks.map(dates => dates.earliest)
  expect after.jobs() == before.jobs()
}

// This doesn't look at the limit that a delay sets.
test "a delayed task is later by that much and keeps its minutes, and no team's work changes" (
  sketch: Sketch,
) {
  world = sketch.world(each(Setting.all), has_crews: each(false, true))
  (before, task) = (world.schedule(), sketch.late_task)
  if world.is_finished(task) {
    expect WhatIf.of(before, "task{task}", sketch.lateness) fails :finished_task(_)
    return
  }

  after = WhatIf.of(before, "task{task}", sketch.lateness).schedule
  (was, now) = (slot_of(before.tasks[task].earliest), slot_of(after.tasks[task].earliest))
  trade = world.tasks[task].trade
  expect world.between(trade, was.start, now.start) >= sketch.lateness
  expect world.between(trade, now.start, now.finish) == world.between(trade, was.start, was.finish)
  expect (after.finish == before.finish) == (sketch.lateness <= before.tasks[task].slack)
  expect after.jobs().map(job => (job.task, job.team))
    == before.jobs().map(job => (job.task, job.team))
}
