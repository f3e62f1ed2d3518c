// A project's dates, its slack, its conflicts and the reasons for them.

import ./backward { LateDates }
import ./causes
import ./clock { Minutes, Time }
import ./conflicts { Conflict }
import ./control { ControllingTask }
import ./dispatch
import ./forward
import ./network { Booking, Cause, Edge, Network, Point }
import ./placing { Span }
import ./project { Problem, Project, Teams }
import ./refusals { has_mistake }
import ./rules { is_delayed, is_earliest, is_finish, is_latest, is_latest_harmless, is_open }
import ./staffing { is_staffed, never_overlap }

// The spans are those of the work that's left. A finished task has its recorded ones, and no slack.
pub data TaskDates {
  earliest: Span,
  cause: Cause,  // Why it can't be any earlier.

  // As late as it can be without moving the finish, or adding to the conflicts.
  latest: Span,

  // How many of its own working minutes it can slip before the finish moves.
  slack: Int,

  // How many there are until its latest dates. It's less than `slack` if a fixed date comes first.
  safe_slack: Int,
}

pub type Schedule {
  pub readonly finish: Time,
  pub readonly finish_without_crews: Time,
  pub readonly tasks: List<TaskDates>,  // In the order of the project's tasks.
  pub readonly conflicts: List<Conflict>,
  internal readonly network: Network,

  // The latest dates if only the finish mattered, which slack is measured to.
  last_chance: ProofOnly<List<Span>>,
}
  // Every task has its minutes and keeps its links, and none could be earlier.
  claim is_earliest(@network, earliest_of(@tasks))
  claim every task, dates in @tasks {
    rules.is_held_last(@network, earliest_of(@tasks), task, dates.cause)
  }
  claim is_finish(@network, earliest_of(@tasks), @finish)
  // Each task that takes a team has one, and no team is on two tasks at once.
  claim is_staffed(@network)
  claim never_overlap(@network.bookings, earliest_of(@tasks))
  claim never_overlap(@network.bookings, latest_of(@tasks))
  // Whatever isn't met is reported.
  claim conflicts.are_exact(@network, earliest_of(@tasks), @conflicts)
  // Working to the latest dates does no harm, and no task could be later without doing some.
  claim is_latest_harmless(@network, earliest_of(@tasks), latest_of(@tasks), @finish)
  // Slack is all the room that there is. `finish_if_delayed` claims what that means for a delay.
  claim is_latest(@network, @last_chance, @finish)
  claim every task, dates in @tasks {
    dates.slack == slip(@network, task, dates.earliest, @last_chance[task])
  }
  claim every task, dates in @tasks {
    dates.safe_slack == slip(@network, task, dates.earliest, dates.latest)
      and 0 <= dates.safe_slack <= dates.slack
  }

spec fn earliest_of(tasks: [TaskDates]) -> [Span] { tasks.map(dates => dates.earliest) }
spec fn latest_of(tasks: [TaskDates]) -> [Span] { tasks.map(dates => dates.latest) }

spec fn slip(network: Network, task: Int, from: Span, to: Span) -> Int {
  node = network.nodes.get(task) else return 0
  calendar = network.calendars[node.calendar]
  calendar.count(to.start.minute) - calendar.count(from.start.minute)
}

spec fn has_no_schedule(network: Network) -> Bool {
  every spans: List<Span> { not rules.is_valid(network, spans) }
}

pub fn Schedule.of(project: Project) -> Schedule fails Problem {
  claim terminates
  claim if succeeds { rules.stands_for(result.network, project) }

  // A lead never lets work overlap for longer than it says, whichever of its tasks is counting.
  claim if succeeds { rules.limits_overlaps(result.network, project) }

  // A project with a mistake in it is refused.
  claim if succeeds {
    every problem: Problem { not has_mistake(project, problem) }
  }

  // A refusal names a real mistake, unless no schedule fits in the calendars. With crews, that's
  // no schedule in which the teams keep the order that they were given.
  claim if fails problem { has_mistake(project, problem) or problem is :out_of_time(_) }
  claim if fails :out_of_time(_) {
    Network.of(project) returns checked
      and (has_no_schedule(checked)
        or (not project.crews.is_empty()
          and forward.earliest(checked) returns without_crews
          and has_no_schedule(dispatch.give_out(checked, without_crews))))
  }

  claim if succeeds {
    Network.of(project) returns checked and any spans: List<Span> {
      is_earliest(checked, spans) and is_finish(checked, spans, result.finish_without_crews)
    }
  }

  // Crews never bring the finish forward, and change nothing for a project that has none.
  claim if succeeds { result.finish_without_crews <= result.finish }
  claim if succeeds and project.crews.is_empty() {
    staffing.is_unstaffed(result.network) and result.finish_without_crews == result.finish
  }

  var network = Network.of(project)
  var early = forward.earliest(network)
  finish_without_crews = network.finish_of(early)
  if network.nodes.any(node => node.crew is not none) {
    spec unstaffed = network
    network = dispatch.give_out(network, early)
    early = forward.earliest(network)
    proof staffing.is_valid_without_crews(network, unstaffed, early)
  }

  proof rules.leads_limit_overlaps(network, project)
  Schedule.from_earliest(network, early, finish_without_crews)
}

fn Schedule.from_earliest(
  take network: Network,
  early: List<Span>,
  finish_without_crews: Time,
) -> Schedule {
  proved require is_earliest(network, early) and is_staffed(network)
  claim identical(result.network, old network) and earliest_of(result.tasks) == early
  claim result.finish_without_crews == finish_without_crews

  why = causes.find(network, early)
  finish = network.finish_of(early)
  LateDates { last_chance, latest } = backward.late_dates(network, early, finish)
  tasks = List.filled_by(network.nodes.size, task => TaskDates {
    earliest: early[task],
    cause: why[task],
    latest: latest[task],
    slack: network.calendar_of(task).minutes_between(early[task].start, last_chance[task].start),
    safe_slack: network.calendar_of(task).minutes_between(early[task].start, latest[task].start),
  })

  prove earliest_of(tasks) == early and latest_of(tasks) == latest
  proof staffing.teams_never_overlap(network, early)
  proof staffing.teams_never_overlap(network, latest)
  Schedule {
    finish,
    finish_without_crews,
    tasks,
    conflicts: conflicts.find(network, early),
    network,
    last_chance: proof_only(last_chance),
  }
}

// Returns the finish if one task slips by this many of its own working minutes. A task that has
// finished can't slip.
pub fn Schedule.finish_if_delayed(self, task: Size, minutes: Minutes) -> Time fails Problem {
  require task < @tasks.size
  claim if minutes <= @tasks[task].slack { succeeds and result == @finish }
  claim if minutes > @tasks[task].slack and is_open(@network, task) and succeeds {
    result > @finish
  }

  claim if not is_open(@network, task) { succeeds and result == @finish }

  // Some schedule with that delay finishes just then.
  claim if is_open(@network, task) and succeeds {
    any moved: List<Span> {
      is_delayed(@network, earliest_of(@tasks), task, minutes, moved)
        and is_finish(@network, moved, result)
        and never_overlap(@network.bookings, moved)
    }
  }

  // None finishes sooner, and the call only fails if there's no such schedule at all.
  claim every moved: List<Span> {
    if is_delayed(@network, earliest_of(@tasks), task, minutes, moved) {
      succeeds and any span in moved { span.finish >= result }
    }
  }

  claim succeeds or fails :out_of_time(_)

  if @network.is_finished(task) { return @finish }

  // Only the finish is wanted, so this pushes the dates that are known. `with_delay` would copy the
  // network and work out a whole schedule, which is too slow to ask of every task.
  early = @tasks.map(dates => dates.earliest)
  moved = forward.delayed(@network, early, task, minutes)
  proof staffing.teams_never_overlap(@network, moved)
  @network.finish_of(moved)
}

// Whether this is the schedule that follows from `before` if one task slips by this many of its own
// working minutes. Given its network, the claims of every Schedule settle the rest.
pub spec fn Schedule.follows(self, before: Schedule, task: Int, minutes: Int) -> Bool {
  dates = before.tasks.get(task) else return false
  delay = @network.delays.last() else return false
  delay.task == task
    and delay.minutes == minutes
    and rules.counts_from(before.network, delay, dates.earliest.start)
    and rules.only_adds(@network, before.network, delay)
    and staffing.is_finish_without_crews(@network, @finish_without_crews)
}

// Whether any schedule has this task that much later, and none earlier.
pub spec fn Schedule.has_room(self, task: Int, minutes: Int) -> Bool {
  any moved: List<Span> {
    is_delayed(@network, earliest_of(@tasks), task, minutes, moved)
  }
}

// Returns the schedule that follows if one task slips by this many of its own working minutes. The
// work isn't given out again, since another order could move the finish within the task's slack.
internal fn Schedule.with_delay(take self, task: Size, minutes: Minutes) -> Schedule fails Problem {
  spec before = old self

  proved require is_open(@network, task) and minutes >= 1
  claim if succeeds { result.follows(before, task, minutes) }

  // The task is later by at least that much, and no task is earlier or has lost any minutes.
  claim if succeeds {
    is_delayed(before.network, earliest_of(before.tasks), task, minutes, earliest_of(result.tasks))
  }

  // No task is later than it has to be, and the call only fails if there's no such schedule at all.
  claim every moved: List<Span> {
    if is_delayed(before.network, earliest_of(before.tasks), task, minutes, moved) {
      succeeds and rules.are_no_later(earliest_of(result.tasks), moved)
    }
  }

  claim succeeds or fails :out_of_time(_)

  // The slack that the manager was told is true of this schedule too.
  claim if minutes <= before.tasks[task].slack { succeeds and result.finish == before.finish }
  claim if minutes > before.tasks[task].slack and succeeds { result.finish > before.finish }
  claim if succeeds { result.finish_without_crews <= result.finish }

  // The delay goes into the network, so that the causes, the waits and the latest dates all see it.
  delay = @network.delay_from(task, @tasks[task].earliest.start, minutes)
  network = (take @network).with_delay(delay)
  proof rules.delay_only_holds_its_task(network, before.network, delay)
  early = forward.earliest(network)
  Schedule.from_earliest(network, early, finish_but_for_crews(network, early))
}

// Returns the finish with no limit on crews. `early` is the earliest dates with that limit.
fn finish_but_for_crews(network: Network, early: List<Span>) -> Time {
  proved require is_earliest(network, early) and is_staffed(network)
  claim staffing.is_finish_without_crews(network, result)
  claim every finish: Time {
    if is_finish(network, early, finish) { result <= finish }
  }

  if network.bookings.is_empty() { return network.finish_of(early) }

  unstaffed = network.without_bookings()
  proof staffing.is_valid_without_crews(network, unstaffed, early)
  unstaffed.finish_of(forward.earliest(unstaffed) catch _ { never })
}

// A task that takes a team. The task and the crew are given by their indexes in the project.
pub data Job {
  task: Size,
  crew: Size,
  team: Teams,  // Each crew's teams are numbered from 1.

  // How many of its own working minutes sooner it could start, but for its hand-over.
  wait: Size,
}

// Returns each team's tasks in order, by crew as listed, then team.
pub fn Schedule.jobs(self) -> List<Job> {
  claim result.size == @network.bookings.size
  claim every at, job in result {
    @network.bookings[at] == Booking { task: job.task, crew: job.crew, team: job.team }
  }

  claim every job in result {
    any first: Span {
      staffing.is_first_but_for_hand_over(@network, earliest_of(@tasks), job.task, first)
        and job.wait == slip(@network, job.task, first, @tasks[job.task].earliest)
    }
  }

  if @network.bookings.is_empty() { return [] }
  early = @tasks.map(dates => dates.earliest)
  unqueued = forward.but_for_hand_overs(@network, early) catch _ { never }
  @network.bookings.map(booking => {
    task = booking.task
    wait = @network.calendar_of(task).minutes_between(unqueued[task].start, early[task].start)
    Job { task, crew: booking.crew, team: booking.team, wait }
  })
}

// One end of a task, and why it can't be any earlier.
pub data Step { point: Point, cause: Cause }

pub fn Schedule.step_at(self, point: Point) -> Step {
  require point.task < @tasks.size
  claim result.point == point and @is_true(result)

  Step {
    point,
    cause: if @network.has_happened(point) { :recorded } else { @tasks[point.task].cause },
  }
}

// Returns when a point happened, or else its earliest date.
pub fn Schedule.time_of(self, point: Point) -> Time {
  require point.task < @tasks.size

  @network.recorded(point) else @tasks[point.task].earliest.at(point.end)
}

// Returns the index of the calendar that counts a link's lag in the earliest dates. If two do, it's
// the one that lets go later, or the waiting task's if they tie.
pub fn Schedule.lag_calendar(self, edge: Edge) -> Size {
  require edge.calendar < @network.calendars.size and edge.from.task < @tasks.size

  @network.lag_calendar(edge, @time_of(edge.from))
}

// Returns the minutes on the clock from a step's cause letting go to the start or the finish that
// it limits.
internal fn Schedule.calendar_wait(self, step: Step) -> Int {
  proved require @is_true(step) and step.cause is not :recorded
  claim rules.lets_go_before(@network, earliest_of(@tasks), step.point.task, step.cause, result)

  limit = causes.limit_of(@network, step.cause, point => @time_of(point)) else never
  limit.minutes_until(@tasks[step.point.task].earliest)
}

// Returns the step that holds this one up, or none if this is where its chain begins.
pub fn Schedule.step_before(self, step: Step) -> Step? {
  require if step.cause is :link(edge) { edge.from.task < @tasks.size }
  claim if @is_true(step) and result is some(before) {
    @is_true(before) and @depth(before) < @depth(step)
  }

  if step.cause is :link(edge) { @step_at(edge.from) } else { none }
}

// How far into the edges the last one into a step's task is, or 0 where a chain begins. It shrinks
// along a chain, so that ends, even if a started task is in it twice.
pub spec fn Schedule.depth(self, step: Step) -> Int {
  claim result >= 0

  if step.cause is not :link(_) { return 0 }
  (@network.edges.find_last_where(edge => edge.to.task == step.point.task) else -1) + 1
}

// Whether each step has its true cause, which is a link from the step before it, except for the
// first.
spec fn Schedule.is_chain(self, chain: [Step]) -> Bool {
  chain.size > 0
    and chain[0].cause is not :link(_)
    and (every step in chain { @is_true(step) })
    and every i in 1..chain.size {
      chain[i].cause is :link(edge) and edge.from == chain[i - 1].point
    }
}

pub spec fn Schedule.is_true(self, step: Step) -> Bool {
  if rules.has_happened(@network.nodes, step.point) { return step.cause is :recorded }
  rules.is_held_last(@network, earliest_of(@tasks), step.point.task, step.cause)
}

// Explains the earliest date of a point, from the first cause to the point itself.
pub fn Schedule.chain_to(self, point: Point) -> List<Step> {
  require point.task < @tasks.size
  claim terminates
  claim @is_chain(result) and result[result.size - 1].point == point

  var chain: List<Step> = [@step_at(point)]
  while @step_before(chain[chain.size - 1]) is some(step) {
    invariant chain.size > 0 and chain[0].point == point and every each in chain { @is_true(each) }
    invariant every i in 1..chain.size {
      chain[i - 1].cause is :link(edge) and edge.from == chain[i].point
    }

    decreases @depth(chain[chain.size - 1])

    chain.push(step)
  }

  chain.reversed()
}

// Returns the chain that controls the finish. It follows causes and not slack, since a task on it
// has slack if it can work while the next one's crew is away.
pub fn Schedule.controlling_chain(self) -> List<Step> {
  claim result.is_empty() == @tasks.is_empty()
  claim if result.last() is some(last) {
    @is_chain(result)
      and last.point.end is :finish
      and @tasks[last.point.task].earliest.finish == @finish
  }

  task = @tasks.find_last_where(dates => dates.earliest.finish == @finish) else return []
  @chain_to(Point { task, end: :finish })
}

// Returns the tasks that control the finish and aren't in its chain, in the project's order.
pub fn Schedule.also_controlling(self) -> List<ControllingTask> {
  spec chain = @controlling_chain()

  // Every task that controls the finish is in the chain or is here.
  claim every task in 0..@tasks.size {
    if rules.controls(@network, earliest_of(@tasks), @finish, task) {
      (any step in chain { step.point.task == task }) or any each in result { each.task == task }
    }
  }

  // Each task here does control it, and holds up the task that it names or else finishes last.
  claim every each in result {
    control.is_true(@network, earliest_of(@tasks), @finish, each)
  }

  // None is in the chain too, and none is here twice.
  claim every each in result {
    every step in chain { step.point.task != each.task }
  }

  claim every j in 0..result.size {
    every i in 0..j { result[i].task < result[j].task }
  }

  // Nobody is sent to hurry work that's done, or work that isn't in the way of the task it names.
  claim every each in result { is_open(@network, each.task) }
  claim every each in result {
    if each.holds_up is some(held) {
      held != each.task and rules.is_in_the_way(@network, earliest_of(@tasks), each.task, held)
    }
  }

  in_chain = Set.of(@controlling_chain().map(step => step.point.task))
  early = @tasks.map(dates => dates.earliest)
  prove every edge in @network.edges {
    if rules.counts(@network, earliest_of(@tasks), edge) {
      rules.is_in_the_way(@network, earliest_of(@tasks), edge.from.task, edge.to.task)
    }
  } by {
    control.stays_held(@network, earliest_of(@tasks), edge)
  }

  control.find(@network, early, @finish).filter(each => not in_chain.has(each.task))
}
