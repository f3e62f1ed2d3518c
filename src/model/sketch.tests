// Draws miniature projects, for the tests that take a `Sketch`.
//
// A calendar here repeats every six minutes, so breaks come often. Each project is tried twice: on
// one Monday, and with trades who only work around midnight, so that it runs through days, weekends
// and exceptions. Each is also tried with and without crews, and a delay.
import ../calendar { Exception }
import ../project { Rule, WorkingTime }
import ../schedule { Schedule }
import ../week { Hours, Shift, Weekday }
import ./world {
  Duty, Index, ModelCrew, ModelDate, ModelDelay, ModelLink, ModelTask, Small, Trade, World, date_of,
  day, task_count,
}

const horizon = 140  // In days. The slowest trade is done with the longest project by then.

type Pattern = Int where 1 <= it < 64  // A bit for each of the six minutes.
pub type Offset = Int where -10 <= it <= 40
type Days = Int where 0 <= it <= 2
type Lateness = Int where 1 <= it <= 12

pub data DrawnDate { task: Index, rule: Rule, days: Days, offset: Offset }

// An exception, which begins `after` days after the first evening. With no pattern, it's time off.
data Change { trade: Trade, after: Days, more_days: Days, pattern: Pattern? }

pub data Sketch {
  patterns: [Pattern; 3],
  tasks: [ModelTask; task_count],
  links: [ModelLink?; 9],
  dates: [DrawnDate?; 3],
  status: Offset?,
  is_reversed: Bool,  // Whether links lead toward the start of the list of tasks.
  crews: [ModelCrew; 2],
  duties: [Duty; task_count],
  late_task: Index,
  lateness: Lateness,

  // The rest only applies around midnight.
  first_evening: Weekday,
  head_start: Small,
  days_off: [[Weekday?; 3]; 3],
  changes: [Change?; 4],
}

pub type Setting = one_monday | around_midnight

// Runs the test for each setting, with and without crews and a delay.
pub fn drawn(sketch: Sketch) -> World {
  sketch.world(each(Setting.all), has_crews: each(false, true), has_delay: each(false, true))
}

pub fn Sketch.world(self, setting: Setting, has_crews: Bool, has_delay: Bool = false) -> World {
  var world = if has_crews { @crewed(setting) } else { @uncrewed(setting) }
  if has_delay and not world.is_finished(@late_task) {
    start = world.earliest()[@late_task].start
    until = world.after(world.tasks[@late_task].trade, start, @lateness)
    world.delay = ModelDelay { task: @late_task, minutes: @lateness, until }
  }

  world
}

fn Sketch.uncrewed(self, setting: Setting) -> World {
  (start, step) = match setting {
    :one_monday => (60, 0)
    :around_midnight => ((@first_day() + 1) * day - 3 * @head_start, day)
  }

  World {
    start,
    status: @status.map(offset => start + offset),
    calendars: List.filled_by(3, trade => @calendar(trade, setting)),
    worked: List.filled_by(3, trade => @worked(trade, setting)),
    tasks: @tasks,
    links: @links.filter_map(link => link).filter(link => link.a != link.b),
    fixed: @dates.filter_map(date => date).map(date => ModelDate {
      task: date.task,
      rule: date.rule,
      minute: start + date.days * step + date.offset,
    }),
    is_reversed: @is_reversed,
  }
}

fn Sketch.crewed(self, setting: Setting) -> World {
  var world = @uncrewed(setting)
  for task, duty in @duties {
    if duty.crew_index() is some(crew) { world.tasks[task].trade = @crews[crew].trade }
  }

  // These settle ties. They come from the library, but a test below checks them against the model.
  latest_finishes = Schedule.of(world.project()).tasks.map(dates => dates.latest.finish.minute)
  world.crews = copy @crews[..]
  world.duties = copy @duties[..]
  world.give_out(latest_finishes)
  world
}

fn Sketch.calendar(self, trade: Int, setting: Setting) -> WorkingTime {
  name = "trade{trade}"
  if setting is :one_monday {
    return WorkingTime { name, shifts: [shift_of([:mon], @patterns[trade], setting)] }
  }

  exceptions = @changes_of(trade).map(change => {
    from = @first_day() + change.after
    Exception {
      from: date_of(from),
      through: if change.more_days > 0 { date_of(from + change.more_days) } else { none },
      shifts: if change.pattern is some(bits) {
        [shift_of(Weekday.all, bits, setting)]
      } else {
        []
      },
    }
  })

  days = Weekday.all.filter(weekday => not @days_off[trade].has(weekday))
  WorkingTime { name, shifts: [shift_of(days, @patterns[trade], setting)], exceptions }
}

fn shift_of(days: [Weekday], pattern: Pattern, setting: Setting) -> Shift {
  hours = minutes_of(pattern, setting).map(minute => Hours { from: minute, to: minute + 1 })
  Shift { days, hours }
}

fn Sketch.worked(self, trade: Int, setting: Setting) -> List<Int> {
  if setting is :one_monday { return minutes_of(@patterns[trade], setting) }
  var worked = List<Int>()
  for days in 0..horizon {
    pattern = @pattern_on(trade, days) else continue
    for minute in minutes_of(pattern, setting) { worked.push(days * day + minute) }
  }

  worked
}

fn Sketch.pattern_on(self, trade: Int, days: Int) -> Pattern? {
  var pattern: Pattern? = @patterns[trade]
  if @days_off[trade].has(Weekday.all[days % 7]) { pattern = none }
  for change in @changes_of(trade) {
    if 0 <= days - (@first_day() + change.after) <= change.more_days { pattern = change.pattern }
  }

  pattern
}

fn Sketch.changes_of(self, trade: Int) -> List<Change> {
  @changes.filter_map(change => change).filter(change => change.trade == trade)
}

fn Sketch.first_day(self) -> Int { 7 + Int(@first_evening) }

// Returns the minutes of a day that a pattern has a trade work.
fn minutes_of(pattern: Pattern, setting: Setting) -> List<Int> {
  open = match setting {
    :one_monday => List.filled_by(720, minute => minute)
    :around_midnight => List.filled_by(24, i => if i < 12 { i } else { day - 24 + i })
  }

  open.filter(minute => ((pattern >> (minute % 6)) & 1) == 1)
}
