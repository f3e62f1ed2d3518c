// A project that's been checked, with indexes in place of names.

part network/from_project, network/hand_overs, network/lags

import ./calendar { Calendar }
import ./checks
import ./clock { Minutes, Time }
import ./names { Names }
import ./order
import ./placing { End, Lag, Span, first_after, has_waited, last_before, last_stop, waits }
import ./project { Crew, FixedDate, Link, Priority, Problem, Progress, Project, Rule, Task, Teams }
import ./refusals { has_mistake }
import ./rules { has_happened, has_lag, is_finish, link_is_met }
import ./staffing

// One end of a task, which is given by its index in the project.
pub data Point { task: Size, end: End }

pub data Node {
  name: Text,
  calendar: Size,
  minutes: Minutes,  // The work that's left.
  progress: Progress,
  crew: Size?,  // The crew that it takes a team from. With no work left, it takes none.
  priority: Priority,
}

// A link, or a team's hand-over from one task to its next. `link` is its index among the project's
// links, and is none for a hand-over.
pub data Edge {
  link: Size?,
  from: Point,
  to: Point,
  lag: Lag,
  calendar: Size,

  // Whether the lag has to be met in the calendar of `from` too, as a lead that names none does.
  is_in_both_calendars: Bool = false,
}

pub fn Edge.is_hand_over(self) -> Bool { @link is none }

// A task, and the team that does it. Each crew's teams are numbered from 1.
pub data Booking { task: Size, crew: Size, team: Teams }

pub fn Booking.shares_team(self, other: Booking) -> Bool {
  @crew == other.crew and @team == other.team
}

// A fixed date. If its rule forbids an earlier time, `soonest` is the first that will do. That's
// `at`, unless work that has to finish then stops earlier on that date.
pub data Pin { task: Size, rule: Rule, at: Time, soonest: Time }

pub fn Pin.point(self) -> Point { Point { task: @task, end: @rule.end } }

// A task that slips by some of its own working minutes, and so can't start until they've passed. If
// it has started, that holds back the work that it has left.
pub data Delay { task: Size, minutes: Minutes, until: Time }

// Why a task can't be any earlier.
pub type Cause =
  | project_start
  | status_date
  | recorded  // It has already happened.
  | fixed_date(Pin)
  | delay(Delay)
  | link(Edge)  // A link or a hand-over.

pub fn Cause.is_hand_over(self) -> Bool { self is :link(edge) and edge.is_hand_over() }

pub type Network {
  pub readonly start: Time,

  // No work is planned before this. It's the later of the start and the status date.
  pub readonly now: Time,
  pub readonly calendars: List<Calendar>,
  pub readonly calendar_names: List<Text>,
  pub readonly crews: List<Crew>,
  pub readonly nodes: List<Node>,
  pub readonly pins: List<Pin>,

  // All the edges into a task come before any edge out of it, so one pass settles every date. An
  // edge from what has already happened may be anywhere, since nothing can move that.
  pub readonly edges: List<Edge>,

  // By crew, then team, then the order of the team's work. It's empty until the work is given out.
  pub readonly bookings: List<Booking> = [],

  // A project has none of its own. They come from asking what a delay would do.
  pub readonly delays: List<Delay> = [],
}
  claim @now >= @start
  claim @calendar_names.size == @calendars.size
  claim every node in @nodes { node.calendar < @calendars.size }
  claim every node in @nodes {
    if node.crew is some(crew) {
      crew < @crews.size and node.minutes > 0 and node.progress is not :finished(_)
    }
  }
  claim every pin in @pins { pin.task < @nodes.size }
  claim every delay in @delays {
    delay.task < @nodes.size and @nodes[delay.task].progress is not :finished(_)
  }
  claim every edge in @edges {
    edge.from.task < @nodes.size and edge.to.task < @nodes.size and edge.calendar < @calendars.size
  }
  claim every edge in @edges { edge.link is not none or joins_crewed(@nodes, edge) }
  claim every booking in @bookings { booking.task < @nodes.size and booking.crew < @crews.size }
  claim every j in 0..@edges.size {
    every i in 0..=j {
      @edges[i].from.task != @edges[j].to.task or has_happened(@nodes, @edges[i].from)
    }
  }

// Whether the edge is from the finish of a task that takes a team to the start of another.
spec fn joins_crewed(nodes: [Node], edge: Edge) -> Bool {
  from = nodes.get(edge.from.task) else return false
  to = nodes.get(edge.to.task) else return false
  from.crew is not none
    and to.crew is not none
    and edge.from.end is :finish
    and edge.to.end is :start
    and edge.lag == 0
}

// Returns why no work can be planned before `now`.
pub fn Network.opening(self) -> Cause {
  if @now > @start { :status_date } else { :project_start }
}

pub fn Network.calendar_of(self, task: Size) -> read Calendar {
  require task < @nodes.size

  @calendars[@nodes[task].calendar]
}

pub fn Network.is_finished(self, task: Size) -> Bool {
  require task < @nodes.size

  @nodes[task].progress is :finished(_)
}

// Returns when a point happened, or none if it hasn't yet.
pub fn Network.recorded(self, point: Point) -> Time? {
  require point.task < @nodes.size

  @nodes[point.task].progress.recorded(point.end)
}

// Whether a start or a finish is on record, so that nothing can move it.
pub fn Network.has_happened(self, point: Point) -> Bool {
  require point.task < @nodes.size
  claim result == has_happened(@nodes, point)

  @recorded(point) is not none
}

// Returns the time of a point, given a span for the work that's left of each task.
pub fn Network.time_of(self, spans: [Span], point: Point) -> Time {
  require spans.size == @nodes.size and point.task < @nodes.size

  @recorded(point) else spans[point.task].at(point.end)
}

// Returns when the last task finishes. A project with no tasks finishes as it starts.
pub fn Network.finish_of(self, spans: [Span]) -> Time {
  claim is_finish(self, spans, result)

  spans.max_by(span => span.finish.minute)?.finish else @start
}

// Returns the delay that makes a task slip from this start by some of its own working minutes.
pub fn Network.delay_from(self, task: Size, start: Time, minutes: Minutes) -> Delay fails Problem {
  proved require task < @nodes.size

  until =
    first_after(@calendar_of(task), start, minutes) else fail Problem.out_of_time(@nodes[task].name)
  Delay { task, minutes, until }
}

pub fn Network.with_delay(take self, delay: Delay) -> Network {
  proved require rules.is_open(self, delay.task)
  claim rules.only_adds(result, old self, delay)

  @delays.push(delay)
  self
}
