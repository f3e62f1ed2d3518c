// A project's dates, its slack, its conflicts and the reasons for them.
//
// `Schedule.of` is the main path. It checks the project, finds the earliest dates, gives out any
// crews' work, and then finds the causes, the latest dates and the conflicts. The parts answer
// further questions about a schedule.

part schedule/chains, schedule/delays, schedule/jobs

import ./backward { LateDates }
import ./causes
import ./clock { Minutes, Time }
import ./conflicts { Conflict }
import ./control { ControllingTask }
import ./dispatch
import ./forward
import ./network { Booking, Cause, Edge, Network, Point }
import ./placing { Span }
import ./project { Problem, Project, Teams }
import ./refusals { has_mistake }
import ./rules { is_delayed, is_earliest, is_finish, is_latest, is_latest_harmless, is_open }
import ./staffing { is_staffed, never_overlap }

// The spans are those of the work that's left. A finished task has its recorded ones, and no slack.
pub data TaskDates {
  earliest: Span,
  cause: Cause,  // Why it can't be any earlier.

  // As late as it can be without moving the finish, or adding to the conflicts.
  latest: Span,

  // How many of its own working minutes it can slip before the finish moves.
  slack: Int,

  // How many there are until its latest dates. It's less than `slack` if a fixed date comes first.
  safe_slack: Int,
}

pub type Schedule {
  pub readonly finish: Time,
  pub readonly finish_without_crews: Time,
  pub readonly tasks: List<TaskDates>,  // In the order of the project's tasks.
  pub readonly conflicts: List<Conflict>,
  internal readonly network: Network,

  // The latest dates if only the finish mattered, which slack is measured to.
  last_chance: ProofOnly<List<Span>>,
}
  // Every task has its minutes and keeps its links, and none could be earlier.
  claim is_earliest(@network, earliest_of(@tasks))
  claim every task, dates in @tasks {
    rules.is_held_last(@network, earliest_of(@tasks), task, dates.cause)
  }
  claim is_finish(@network, earliest_of(@tasks), @finish)
  // Each task that takes a team has one, and no team is on two tasks at once.
  claim is_staffed(@network)
  claim never_overlap(@network.bookings, earliest_of(@tasks))
  claim never_overlap(@network.bookings, latest_of(@tasks))
  // Whatever isn't met is reported.
  claim conflicts.are_exact(@network, earliest_of(@tasks), @conflicts)
  // Working to the latest dates does no harm, and no task could be later without doing some.
  claim is_latest_harmless(@network, earliest_of(@tasks), latest_of(@tasks), @finish)
  // Slack is all the room that there is. `finish_if_delayed` claims what that means for a delay.
  claim is_latest(@network, @last_chance, @finish)
  claim every task, dates in @tasks {
    dates.slack == slip(@network, task, dates.earliest, @last_chance[task])
  }
  claim every task, dates in @tasks {
    dates.safe_slack == slip(@network, task, dates.earliest, dates.latest)
      and 0 <= dates.safe_slack <= dates.slack
  }

spec fn earliest_of(tasks: [TaskDates]) -> [Span] { tasks.map(dates => dates.earliest) }
spec fn latest_of(tasks: [TaskDates]) -> [Span] { tasks.map(dates => dates.latest) }

spec fn slip(network: Network, task: Int, from: Span, to: Span) -> Int {
  node = network.nodes.get(task) else return 0
  calendar = network.calendars[node.calendar]
  calendar.count(to.start.minute) - calendar.count(from.start.minute)
}

spec fn has_no_schedule(network: Network) -> Bool {
  every spans: List<Span> { not rules.is_valid(network, spans) }
}

pub fn Schedule.of(project: Project) -> Schedule fails Problem {
  claim terminates
  claim if succeeds { rules.stands_for(result.network, project) }

  // A lead never lets work overlap for longer than it says, whichever of its tasks is counting.
  claim if succeeds { rules.limits_overlaps(result.network, project) }

  // A project with a mistake in it is refused.
  claim if succeeds {
    every problem: Problem { not has_mistake(project, problem) }
  }

  // A refusal names a real mistake, unless no schedule fits in the calendars. With crews, that's
  // no schedule in which the teams keep the order that they were given.
  claim if fails problem { has_mistake(project, problem) or problem is :out_of_time(_) }
  claim if fails :out_of_time(_) {
    Network.of(project) returns checked
      and (has_no_schedule(checked)
        or (not project.crews.is_empty()
          and forward.earliest(checked) returns without_crews
          and has_no_schedule(dispatch.give_out(checked, without_crews))))
  }

  claim if succeeds {
    Network.of(project) returns checked and any spans: List<Span> {
      is_earliest(checked, spans) and is_finish(checked, spans, result.finish_without_crews)
    }
  }

  // Crews never bring the finish forward, and change nothing for a project that has none.
  claim if succeeds { result.finish_without_crews <= result.finish }
  claim if succeeds and project.crews.is_empty() {
    staffing.is_unstaffed(result.network) and result.finish_without_crews == result.finish
  }

  var network = Network.of(project)
  var early = forward.earliest(network)
  finish_without_crews = network.finish_of(early)
  if network.nodes.any(node => node.crew is not none) {
    spec unstaffed = network
    network = dispatch.give_out(network, early)
    early = forward.earliest(network)
    proof staffing.is_valid_without_crews(network, unstaffed, early)
  }

  proof rules.leads_limit_overlaps(network, project)
  Schedule.from_earliest(network, early, finish_without_crews)
}

fn Schedule.from_earliest(
  take network: Network,
  early: List<Span>,
  finish_without_crews: Time,
) -> Schedule {
  proved require is_earliest(network, early) and is_staffed(network)
  claim identical(result.network, old network) and earliest_of(result.tasks) == early
  claim result.finish_without_crews == finish_without_crews

  why = causes.find(network, early)
  finish = network.finish_of(early)
  LateDates { last_chance, latest } = backward.late_dates(network, early, finish)
  tasks = List.filled_by(network.nodes.size, task => TaskDates {
    earliest: early[task],
    cause: why[task],
    latest: latest[task],
    slack: network.calendar_of(task).minutes_between(early[task].start, last_chance[task].start),
    safe_slack: network.calendar_of(task).minutes_between(early[task].start, latest[task].start),
  })

  prove earliest_of(tasks) == early and latest_of(tasks) == latest
  proof staffing.teams_never_overlap(network, early)
  proof staffing.teams_never_overlap(network, latest)
  Schedule {
    finish,
    finish_without_crews,
    tasks,
    conflicts: conflicts.find(network, early),
    network,
    last_chance: proof_only(last_chance),
  }
}

// Returns when a point happened, or else its earliest date.
pub fn Schedule.time_of(self, point: Point) -> Time {
  require point.task < @tasks.size

  @network.recorded(point) else @tasks[point.task].earliest.at(point.end)
}

// Returns the index of the calendar that counts a link's lag in the earliest dates. If two do, it's
// the one that lets go later, or the waiting task's if they tie.
pub fn Schedule.lag_calendar(self, edge: Edge) -> Size {
  require edge.calendar < @network.calendars.size and edge.from.task < @tasks.size

  @network.lag_calendar(edge, @time_of(edge.from))
}
