// Compares the library with a slow model of the spec, on miniature projects.
//
// A calendar here repeats every six minutes, so nights and weekends come often. The model counts
// minutes one by one, moves a task a step at a time until nothing objects, and shares no code with
// the library.
import ./clock { Time }
import ./network { Point }
import ./placing { End, Span }
import ./project { FixedDate, Link, LinkKind, Progress, Project, Rule, Started, Task, WorkingTime }
import ./samples { at }
import ./schedule { Schedule }
import ./week { Hours, Shift }

const task_count = 5
const project_start = 60  // The model's times are minutes after one midnight.

type Pattern = Int where 1 <= it < 64  // A bit for each of the six minutes.
type Crew = Int where 0 <= it < 3
type Index = Int where 0 <= it < task_count
type Small = Int where 0 <= it <= 5
type Offset = Int where -10 <= it <= 40
type State = waiting | also_waiting | still_waiting | started | finished

data Job { crew: Crew, minutes: Small, state: State, age: Small, done: Small }
data Tie { a: Index, b: Index, kind: LinkKind, lag: Small, is_lead: Bool, crew: Crew? }
data Date { job: Index, rule: Rule, offset: Offset }

data World {
  patterns: [Pattern; 3],
  jobs: [Job; task_count],
  ties: [Tie?; 9],
  dates: [Date?; 3],
  status: Offset?,
  is_reversed: Bool,  // Whether links lead toward the start of the list of tasks.
}

fn time(minute: Int) -> Time { Time { minute: at("2027-03-01 00:00").minute + minute } }

fn World.project(self) -> Project {
  calendars = List.filled_by(3, crew => {
    worked = List.filled_by(720, minute => minute).filter(minute => @works(crew, minute))
    hours = worked.map(minute => Hours { from: minute, to: minute + 1 })
    WorkingTime { name: "{crew}", shifts: [Shift { days: [:mon], hours }] }
  })

  tasks = List.filled_by(task_count, index => {
    job = @jobs[index]
    Task { name: "{index}", calendar: "{job.crew}", minutes: job.minutes, progress: @progress(job) }
  })

  links = @links().map(tie => Link {
    from: "{@from(tie).task}",
    to: "{@to(tie).task}",
    kind: tie.kind,
    lag: tie.signed_lag(),
    calendar: tie.crew.map(crew => "{crew}"),
  })

  fixed_dates =
    @fixed().map(date => FixedDate { task: "{date.job}", rule: date.rule, at: date.time() })
  status_date = @status.map(offset => time(project_start + offset))
  Project { start: time(project_start), status_date, calendars, tasks, links, fixed_dates }
}

fn World.progress(self, job: Job) -> Progress {
  now = project_start + (@status else return :not_started)
  start = time(now - job.age - job.done)
  if job.state is :finished {
    return :finished(Span { start, finish: time(now - job.age) })
  }

  is_under_way = job.state is :started and job.done < job.minutes
  if is_under_way { :started(Started { start, minutes_done: job.done }) } else { :not_started }
}

fn World.links(self) -> List<Tie> { @ties.filter_map(tie => tie).filter(tie => tie.a != tie.b) }
fn World.fixed(self) -> List<Date> { @dates.filter_map(date => date) }

fn Tie.signed_lag(self) -> Int {
  if @is_lead { -@lag } else { @lag }
}

fn Date.time(self) -> Time { time(project_start + @offset) }

fn end_named(is_start: Bool) -> End {
  if is_start { :start } else { :finish }
}

fn Date.point(self) -> Point {
  Point { task: @job, end: end_named(@rule.name.starts_with("start")) }
}

fn World.from(self, tie: Tie) -> Point {
  task = if @is_reversed { max(tie.a, tie.b) } else { min(tie.a, tie.b) }
  Point { task, end: end_named(tie.kind.name.starts_with("start")) }
}

fn World.to(self, tie: Tie) -> Point {
  Point { task: tie.a + tie.b - @from(tie).task, end: end_named(tie.kind.name.ends_with("start")) }
}

// The model.

data Slot { start: Int, finish: Int }

fn minute_of(instant: Time) -> Int { instant.minute - time(0).minute }

fn slot_of(span: Span) -> Slot {
  Slot { start: minute_of(span.start), finish: minute_of(span.finish) }
}

fn Slot.at(self, end: End) -> Int {
  if end is :start { @start } else { @finish }
}

fn finish_of(slots: [Slot]) -> Int {
  slots.map(slot => slot.finish).max() else panic("there are tasks")
}

fn World.works(self, crew: Int, minute: Int) -> Bool {
  ((@patterns[crew] >> (minute % 6)) & 1) == 1
}

fn World.is_finished(self, task: Int) -> Bool { @progress(@jobs[task]) is :finished(_) }

fn World.between(self, crew: Int, from: Int, to: Int) -> Int {
  var count = 0
  for minute in min(from, to)..max(from, to) {
    if @works(crew, minute) { count += 1 }
  }

  if to < from { -count } else { count }
}

// Returns the time at which some working minutes have passed.
fn World.after(self, crew: Int, from: Int, minutes: Int) -> Int {
  var now = from, left = minutes
  while left > 0 {
    if @works(crew, now) { left -= 1 }
    now += 1
  }

  now
}

// Returns the slot for the rest of a task if it begins as soon as it can after `from`.
fn World.slot(self, task: Int, from: Int) -> Slot {
  job = @jobs[task]
  progress = @progress(job)
  if progress is :finished(span) { return slot_of(span) }
  left = if progress is :started(_) { job.minutes - job.done } else { job.minutes }
  start = if left == 0 { from } else { @after(job.crew, from, 1) - 1 }
  Slot { start, finish: @after(job.crew, start, left) }
}

fn World.actual(self, slots: [Slot], point: Point) -> Int {
  if point.end is :start and @progress(@jobs[point.task]) is :started(started) {
    return minute_of(started.start)
  }

  slots[point.task].at(point.end)
}

fn World.allows(self, slots: [Slot], tie: Tie, to: Int) -> Bool {
  from = @actual(slots, @from(tie))
  if tie.lag == 0 { return from <= to }
  @between(tie.crew else @jobs[@to(tie).task].crew, from, to) >= tie.signed_lag()
}

fn World.is_too_early(self, slots: [Slot], task: Int) -> Bool {
  slot = slots[task]
  slot.start < project_start + max(@status else 0, 0)
    or @links().any(tie => @to(tie).task == task and not @allows(slots, tie, slot.at(@to(tie).end)))
    or @fixed().any(date => {
      date.job == task
        and not date.rule.name.ends_with("by")
        and slot.at(date.point().end) < project_start + date.offset
    })
}

fn World.settled(self, take slots: List<Slot>) -> List<Slot> {
  for step in 0..task_count {
    task = if @is_reversed { task_count - 1 - step } else { step }
    while not @is_finished(task) and @is_too_early(slots, task) {
      slots[task] = @slot(task, slots[task].start + 1)
    }
  }

  slots
}

fn World.earliest(self) -> List<Slot> {
  @settled(List.filled_by(task_count, task => @slot(task, 50)))
}

fn World.restarted(self, slots: [Slot], task: Int, from: Int) -> List<Slot> {
  var moved = copy slots
  moved[task] = @slot(task, from)
  @settled(moved)
}

// Returns the indexes of the links that don't hold.
fn World.broken(self, slots: [Slot]) -> List<Int> {
  var broken = List<Int>()
  for index, tie in @links() {
    if not @allows(slots, tie, @actual(slots, @to(tie))) { broken.push(index) }
  }

  broken
}

fn World.miss(self, slots: [Slot], date: Date) -> Int {
  late = @actual(slots, date.point()) - (project_start + date.offset)
  if date.rule.name.ends_with("by") { return max(late, 0) }
  if date.rule.name.ends_with("before") { max(-late, 0) } else { late.abs() }
}

fn World.is_worse(self, slots: [Slot], early: [Slot]) -> Bool {
  finish_of(slots) > finish_of(early)
    or @broken(slots).any(index => not @broken(early).has(index))
    or @fixed().any(date => @miss(slots, date) > @miss(early, date))
}

test "the earliest dates and the conflicts are the model's" (world: World) {
  schedule = Schedule.of(world.project())
  early = world.earliest()
  expect schedule.tasks.map(dates => slot_of(dates.earliest)) == early
  expect minute_of(schedule.finish) == finish_of(early)

  var missed = List<(Int, Rule, Time)>(), broken = List<Int>()
  for conflict in schedule.conflicts {
    match conflict {
      :missed_date(pin) => missed.push((pin.task, pin.rule, pin.at))
      :broken_link(edge) => broken.push(edge.link)
    }
  }

  expect broken.sorted() == world.broken(early)
  expect missed == world.fixed()
    .filter(date => world.miss(early, date) > 0)
    .map(date => (Int(date.job), date.rule, date.time()))
}

test "a delay moves the finish exactly when it's more than the slack" (world: World, task: Index) {
  schedule = Schedule.of(world.project())
  early = world.earliest()
  slack = schedule.tasks[task].slack
  for delay in [0, slack / 2, slack, slack + 1] {
    from = world.after(world.jobs[task].crew, early[task].start, delay)
    finish = finish_of(world.restarted(early, task, from))
    expect minute_of(schedule.finish_if_delayed(task, delay)) == finish
    expect (finish == finish_of(early)) == (delay <= slack or world.is_finished(task))
  }
}

test "the latest dates do no harm, and a minute later would" (world: World) {
  schedule = Schedule.of(world.project())
  early = world.earliest()
  late = schedule.tasks.map(dates => slot_of(dates.latest))
  expect world.settled(late) == late and not world.is_worse(late, early)
  for task, slot in late {
    expect slot == world.slot(task, slot.start)
    expect schedule.tasks[task].safe_slack
      == world.between(world.jobs[task].crew, early[task].start, slot.start)
    expect world.is_finished(task)
      or world.is_worse(world.restarted(late, task, slot.start + 1), early)
  }
}

test "each step of the chain is held by its cause" (world: World) {
  chain = Schedule.of(world.project()).controlling_chain()
  early = world.earliest()
  expect world.actual(early, chain[chain.size - 1].point) == finish_of(early)
  for index, step in chain {
    expect (index > 0) == (step.cause is :link(_))
    task = step.point.task
    if step.cause is :recorded {
      expect world.progress(world.jobs[task]).recorded(step.point.end) is not none
      continue
    }

    var from = early[task].start
    while world.slot(task, from) == early[task] { from -= 1 }
    sooner = world.slot(task, from)
    match step.cause {
      :project_start => expect sooner.start < project_start
      :status_date => expect sooner.start < project_start + (world.status else 0)
      :recorded => {}
      :fixed_date(pin) => expect pin.task == task and time(sooner.at(pin.rule.end)) < pin.at
      :link(edge) => {
        tie = world.links()[edge.link]
        expect world.from(tie) == chain[index - 1].point and world.to(tie).task == task
        expect not world.allows(early, tie, sooner.at(world.to(tie).end))
      }
    }
  }
}
