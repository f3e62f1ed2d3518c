// What it means for dates to be right. The claims use these words, and none of them is ever run.
//
// A list of spans has one for each task: the work that it has left, or its record if it's finished.

import ./calendar { Calendar }
import ./clock { Time }
import ./network { Cause, Delay, Edge, Network, Node, Pin, Point }
import ./placing { Span, fits, is_last_stop, waits }
import ./project { FixedDate, Link, Project, Task }
import ./refusals

// Whether the network has all of the project's calendars, crews, tasks, fixed dates and links, as
// they were given, and no delay. Any other edges are hand-overs, which staffing.stet describes.
pub spec fn stands_for(network: Network, project: Project) -> Bool {
  network.start == project.start
    and network.now.minute
      == max(project.start.minute, (project.status_date else project.start).minute)
    and network.calendars.size == project.calendars.size
    and (every index, given in project.calendars {
      network.calendar_names[index] == given.name
        and network.calendars[index].follows(given.shifts, given.exceptions)
    })
    and network.crews == project.crews
    and network.nodes.size == project.tasks.size
    and (every index, node in network.nodes {
      node_stands_for(project, node, project.tasks[index])
    })
    and network.pins.size == project.fixed_dates.size
    and (every index, date in project.fixed_dates {
      pin = network.pins[index]
      pin_stands_for(project, network.calendars[network.nodes[pin.task].calendar], pin, date)
    })
    and network.delays.is_empty()
    and network.edges.count(edge => edge.link is not none) == project.links.size
    and every index, link in project.links {
      any edge in network.edges { edge.link == index and edge_stands_for(project, edge, link) }
    }
}

pub spec fn node_stands_for(project: Project, node: Node, task: Task) -> Bool {
  node.name == task.name
    and project.calendars.get(node.calendar)?.name == task.calendar
    and node.progress == task.progress
    and node.priority == task.priority
    and (if task.crew is some(name) and node.minutes > 0 {
      node.crew is some(crew) and project.crews.get(crew)?.name == name
    } else {
      node.crew is none
    })
    and match task.progress {
      :not_started => node.minutes == task.minutes
      :started(started) => node.minutes + started.minutes_done == task.minutes
      :finished(_) => node.minutes == 0
    }
}

// `calendar` is that of the pin's task.
pub spec fn pin_stands_for(
  project: Project,
  calendar: Calendar,
  pin: Pin,
  date: FixedDate,
) -> Bool {
  task = project.tasks.get(pin.task) else return false
  task.name == date.task
    and pin.rule == date.rule
    and pin.at == date.at
    and if date.rule is :finish_on and task.minutes > 0 {
      is_last_stop(calendar, date.at, pin.soonest)
    } else {
      pin.soonest == date.at
    }
}

pub spec fn edge_stands_for(project: Project, edge: Edge, link: Link) -> Bool {
  from = project.tasks.get(edge.from.task) else return false
  to = project.tasks.get(edge.to.task) else return false
  calendar = project.calendars.get(edge.calendar) else return false
  from.name == link.from
    and to.name == link.to
    and (edge.from.end is :start) == (link.kind is :start_to_start | :start_to_finish)
    and (edge.to.end is :start) == (link.kind is :start_to_start | :finish_to_start)
    and edge.lag == link.lag
    and calendar.name == (link.calendar else to.calendar)
    and edge.is_in_both_calendars == (link.lag < 0 and link.calendar is none)
}

// Whether these dates are a schedule for the project. They may still miss a deadline.
pub spec fn is_valid(network: Network, spans: [Span]) -> Bool {
  is_placed(network, spans) and keeps_floors(network, spans) and keeps_links(network, spans)
}

pub spec fn is_placed(network: Network, spans: [Span]) -> Bool {
  spans.size == network.nodes.size and every task, span in spans { suits(network, task, span) }
}

// A finished task has its recorded dates, and any other has exactly the minutes that it has left.
pub spec fn suits(network: Network, task: Int, span: Span) -> Bool {
  node = network.nodes.get(task) else return false
  if node.progress is :finished(recorded) { return span == recorded }
  fits(network.calendars[node.calendar], node.minutes, span)
}

pub spec fn is_open(network: Network, task: Int) -> Bool {
  network.nodes.get(task) is some(node) and node.progress is not :finished(_)
}

pub spec fn has_happened(nodes: [Node], point: Point) -> Bool {
  nodes.get(point.task) is some(node) and node.progress.recorded(point.end) is not none
}

// No work is planned in the past, or before a fixed date or a delay allows.
pub spec fn keeps_floors(network: Network, spans: [Span]) -> Bool {
  (every task, span in spans {
    if is_open(network, task) { span.start >= network.now }
  })
    and (every pin in network.pins { keeps_pin(network, spans, pin) })
    and every delay in network.delays {
      spans.get(delay.task) is some(span) and span.start >= delay.until
    }
}

pub spec fn keeps_pin(network: Network, spans: [Span], pin: Pin) -> Bool {
  span = spans.get(pin.task) else return false
  if pin.rule.forbids_earlier and is_open(network, pin.task) {
    span.at(pin.rule.end) >= pin.soonest
  } else {
    true
  }
}

pub spec fn keeps_links(network: Network, spans: [Span]) -> Bool {
  every edge in network.edges { keeps_link(network, spans, edge) }
}

pub spec fn keeps_link(network: Network, spans: [Span], edge: Edge) -> Bool {
  span = spans.get(edge.to.task) else return false
  not is_open(network, edge.to.task) or allows(network, spans, edge, span.at(edge.to.end))
}

// Whether a link would be met if its `to` were at this time.
pub spec fn allows(network: Network, spans: [Span], edge: Edge, to: Time) -> Bool {
  when(network, spans, edge.from) is some(from) and has_lag(network, edge, from, to)
}

// Whether two times are at least an edge's lag apart, in each calendar that counts it.
pub spec fn has_lag(network: Network, edge: Edge, from: Time, to: Time) -> Bool {
  calendar = network.calendars.get(edge.calendar) else return false
  node = network.nodes.get(edge.from.task) else return false
  waits(calendar, from, edge.lag, to)
    and if edge.is_in_both_calendars { waits(network.calendars[node.calendar], from, edge.lag, to) }
}

// When a point happened, or else when it's planned for.
pub spec fn when(network: Network, spans: [Span], point: Point) -> Time? {
  node = network.nodes.get(point.task) else return none
  span = spans.get(point.task) else return none
  node.progress.recorded(point.end) else span.at(point.end)
}

pub spec fn are_no_later(spans: [Span], others: [Span]) -> Bool {
  spans.size == others.size and every task, span in spans { span.is_no_later_than(others[task]) }
}

// Whether `early` is a schedule, and no other schedule has any task earlier.
pub spec fn is_earliest(network: Network, early: [Span]) -> Bool {
  is_valid(network, early) and every other: List<Span> {
    if is_valid(network, other) { are_no_later(early, other) }
  }
}

pub spec fn all_finish_by(spans: [Span], limit: Time) -> Bool {
  every span in spans { span.finish <= limit }
}

pub spec fn is_finish(network: Network, spans: [Span], finish: Time) -> Bool {
  all_finish_by(spans, finish)
    and if spans.size == 0 {
      finish == network.start
    } else {
      any span in spans { span.finish == finish }
    }
}

// Whether `late` is a schedule that finishes on time, and no other such schedule has any task
// later.
pub spec fn is_latest(network: Network, late: [Span], finish: Time) -> Bool {
  is_valid(network, late) and all_finish_by(late, finish) and every other: List<Span> {
    if is_valid(network, other) and all_finish_by(other, finish) { are_no_later(other, late) }
  }
}

// Whether `moved` is a schedule in which one task starts at least `minutes` of its own later than
// in `early`, and none is any earlier.
pub spec fn is_delayed(
  network: Network,
  early: [Span],
  task: Int,
  minutes: Int,
  moved: [Span],
) -> Bool {
  node = network.nodes.get(task) else return false
  is_valid(network, moved)
    and are_no_later(early, moved)
    and waits(network.calendars[node.calendar], early[task].start, minutes, moved[task].start)
}

// Whether the networks only differ in this delay, so that every team has the same work in the same
// order.
pub spec fn only_adds(network: Network, before: Network, delay: Delay) -> Bool {
  network.start == before.start
    and network.now == before.now
    and identical(network.calendars, before.calendars)
    and network.calendar_names == before.calendar_names
    and network.crews == before.crews
    and network.nodes == before.nodes
    and network.pins == before.pins
    and network.edges == before.edges
    and network.bookings == before.bookings
    and network.delays == before.delays + [delay]
}

// Whether the delay allows just the starts that are at least its minutes after this one.
pub spec fn counts_from(network: Network, delay: Delay, start: Time) -> Bool {
  node = network.nodes.get(delay.task) else return false
  every later: Time {
    (later >= delay.until) == waits(network.calendars[node.calendar], start, delay.minutes, later)
  }
}

pub proof fn delay_only_holds_its_task(network: Network, before: Network, delay: Delay) {
  require only_adds(network, before, delay), is_open(before, delay.task)
  claim every spans: List<Span> {
    is_valid(network, spans) == (is_valid(before, spans) and spans[delay.task].start >= delay.until)
  }
}

pub spec fn link_is_met(network: Network, spans: [Span], edge: Edge) -> Bool {
  when(network, spans, edge.to) is some(to) and allows(network, spans, edge, to)
}

// Whether each lead that names no calendar is only met, whatever the dates, if it's no less than
// the overlap in either task's working time.
pub spec fn limits_overlaps(network: Network, project: Project) -> Bool {
  opaque
  every index, link in project.links {
    if link.lag < 0 and link.calendar is none {
      any edge in network.edges {
        edge.link == index and edge_stands_for(project, edge, link) and every spans: List<Span> {
          if link_is_met(network, spans, edge) {
            overlaps_by_at_most(network, spans, edge, edge.from.task, -link.lag)
              and overlaps_by_at_most(network, spans, edge, edge.to.task, -link.lag)
          }
        }
      }
    }
  }
}

// Whether an edge's `to` is no more than this many of a task's working minutes before its `from`.
spec fn overlaps_by_at_most(
  network: Network,
  spans: [Span],
  edge: Edge,
  task: Int,
  minutes: Int,
) -> Bool {
  node = network.nodes.get(task) else return false
  from = when(network, spans, edge.from) else return false
  to = when(network, spans, edge.to) else return false
  calendar = network.calendars[node.calendar]
  calendar.count(from.minute) - calendar.count(to.minute) <= minutes
}

pub proof fn leads_limit_overlaps(network: Network, project: Project) {
  require stands_for(network, project)
  require every name: Text { not refusals.has_mistake(project, :duplicate_calendar(name)) }
  claim limits_overlaps(network, project)

  // An edge's calendar is only known by its name, which no other has.
  prove every j, later in project.calendars {
    every i in 0..j { project.calendars[i].name != later.name }
  } by {
    prove not refusals.has_mistake(project, :duplicate_calendar(later.name))
  }
}

pub spec fn date_is_met(network: Network, spans: [Span], pin: Pin) -> Bool {
  actual = when(network, spans, Point { task: pin.task, end: pin.rule.end }) else return false
  match pin.rule {
    :start_not_before | :finish_not_before => actual >= pin.soonest
    :start_on | :finish_on => pin.soonest <= actual <= pin.at
    :start_by | :finish_by => actual <= pin.at
  }
}

// Whether `late` has no conflict that `early` doesn't.
pub spec fn adds_no_conflict(network: Network, early: [Span], late: [Span]) -> Bool {
  (every edge in network.edges {
    if link_is_met(network, early, edge) { link_is_met(network, late, edge) }
  })
    and every pin in network.pins {
      if date_is_met(network, early, pin) { date_is_met(network, late, pin) }
    }
}

// Whether `late` keeps this date's upper limit, or else passes it by no more than `early` does.
pub spec fn is_no_more_overdue(network: Network, early: [Span], late: [Span], pin: Pin) -> Bool {
  point = Point { task: pin.task, end: pin.rule.end }
  before = when(network, early, point) else return false
  after = when(network, late, point) else return false
  not pin.rule.forbids_later or after <= pin.at or after <= before
}

// Whether working to `late` would neither add a conflict nor make a missed date worse.
pub spec fn does_no_harm(network: Network, early: [Span], late: [Span]) -> Bool {
  is_valid(network, late)
    and adds_no_conflict(network, early, late)
    and every pin in network.pins { is_no_more_overdue(network, early, late, pin) }
}

// Whether `late` does no harm and finishes on time, and no other such schedule has any task later.
pub spec fn is_latest_harmless(
  network: Network,
  early: [Span],
  late: [Span],
  finish: Time,
) -> Bool {
  does_no_harm(network, early, late) and all_finish_by(late, finish) and every other: List<Span> {
    if does_no_harm(network, early, other) and all_finish_by(other, finish) {
      are_no_later(other, late)
    }
  }
}

// Whether the cause is one of the project's own, and would by itself keep the task from being
// earlier.
pub spec fn is_held(network: Network, spans: [Span], task: Int, cause: Cause) -> Bool {
  span = spans.get(task) else return false
  applies(network, task, cause) and every other: Span {
    if suits(network, task, other) and permits(network, spans, cause, other) {
      span.is_no_later_than(other)
    }
  }
}

// Whether the cause holds the task, and nothing else that holds it lets go any later. Several
// things can hold a task that waits out a weekend, though they end days apart.
pub spec fn is_held_last(network: Network, spans: [Span], task: Int, cause: Cause) -> Bool {
  is_held(network, spans, task, cause) and every rival: Cause {
    if is_held(network, spans, task, rival) { beats(network, spans, task, cause, rival) }
  }
}

// Whether `cause` lets go no sooner than `rival`. A hand-over has to let go later than anything
// else.
pub spec fn beats(network: Network, spans: [Span], task: Int, cause: Cause, rival: Cause) -> Bool {
  outlasts(network, spans, task, cause, rival)
    and if cause.is_hand_over() and not rival.is_hand_over() {
      not outlasts(network, spans, task, rival, cause)
    } else {
      true
    }
}

// Whether the task, if it slid back along the clock with no regard to its calendar, would run into
// `cause` no later than into `rival`.
pub spec fn outlasts(
  network: Network,
  spans: [Span],
  task: Int,
  cause: Cause,
  rival: Cause,
) -> Bool {
  span = spans.get(task) else return false
  every slid: Span {
    if slid.finish.minute - slid.start.minute == span.finish.minute - span.start.minute
        and permits(network, spans, cause, slid) {
      permits(network, spans, rival, slid)
    }
  }
}

// Whether the task could slide back along the clock by just this many minutes before it ran into
// `cause`.
pub spec fn lets_go_before(
  network: Network,
  spans: [Span],
  task: Int,
  cause: Cause,
  gap: Int,
) -> Bool {
  span = spans.get(task) else return false
  every slid: Span {
    if slid.finish.minute - slid.start.minute == span.finish.minute - span.start.minute {
      permits(network, spans, cause, slid) == (span.start.minute - slid.start.minute <= gap)
    }
  }
}

pub spec fn applies(network: Network, task: Int, cause: Cause) -> Bool {
  if not is_open(network, task) { return cause is :recorded }
  match cause {
    :project_start => network.now == network.start
    :status_date => network.now > network.start
    :recorded => false
    :fixed_date(pin) => network.pins.has(pin) and pin.task == task and pin.rule.forbids_earlier
    :delay(delay) => network.delays.has(delay) and delay.task == task
    :link(edge) => network.edges.has(edge) and edge.to.task == task
  }
}

pub spec fn permits(network: Network, spans: [Span], cause: Cause, span: Span) -> Bool {
  match cause {
    :project_start | :status_date => span.start >= network.now
    :recorded => true
    :fixed_date(pin) => span.at(pin.rule.end) >= pin.soonest
    :delay(delay) => span.start >= delay.until
    :link(edge) => allows(network, spans, edge, span.at(edge.to.end))
  }
}

// Whether a task finishes last, or has a link that counts to a task that controls the finish.
pub spec fn controls(network: Network, spans: [Span], finish: Time, task: Int) -> Bool {
  // The links that count form no loop, so each one leads to a task whose own come later.
  decreases network.edges.size
    - (network.edges.find_last_where(edge => edge.to.task == task) else -1)

  finishes_last(network, spans, finish, task) or any edge in network.edges {
    edge.from.task == task
      and counts(network, spans, edge)
      and controls(network, spans, finish, edge.to.task)
  }
}

pub spec fn finishes_last(network: Network, spans: [Span], finish: Time, task: Int) -> Bool {
  is_open(network, task) and spans.get(task) is some(span) and span.finish == finish
}

// Whether a link holds its task, from a start or a finish that hasn't happened yet.
pub spec fn counts(network: Network, spans: [Span], edge: Edge) -> Bool {
  not has_happened(network.nodes, edge.from) and is_held(network, spans, edge.to.task, :link(edge))
}

// Whether `held` controls the finish, and `task` holds it by a link that counts.
pub spec fn holds_up(network: Network, spans: [Span], finish: Time, task: Int, held: Int) -> Bool {
  controls(network, spans, finish, held) and any edge in network.edges {
    edge.from.task == task and edge.to.task == held and counts(network, spans, edge)
  }
}

// Whether `first` is the first task that `task` holds up, or is none because there's no such task.
pub spec fn is_first_held_up(
  network: Network,
  spans: [Span],
  finish: Time,
  task: Int,
  first: Size?,
) -> Bool {
  (if first is some(held) { holds_up(network, spans, finish, task, held) } else { true })
    and every other in 0..network.nodes.size {
      if holds_up(network, spans, finish, task, other) { first is some(held) and held <= other }
    }
}

// Whether `held` can't be any earlier unless `task` is, however fast all the other work is done.
pub spec fn is_in_the_way(network: Network, early: [Span], task: Int, held: Int) -> Bool {
  blocking = early.get(task) else return false
  waiting = early.get(held) else return false
  every hurried: List<Span> {
    if hurried.size == early.size
        and keeps_links(network, hurried)
        and suits(network, held, hurried[held])
        and blocking.is_no_later_than(hurried[task]) {
      waiting.is_no_later_than(hurried[held])
    }
  }
}
