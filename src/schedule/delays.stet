// What follows if one task slips: just the finish, or the whole schedule.
part of schedule

// Returns the finish if one task slips by this many of its own working minutes. A task that has
// finished can't slip.
pub fn Schedule.finish_if_delayed(self, task: Size, minutes: Minutes) -> Time fails Problem {
  require task < @tasks.size
  claim if minutes <= @tasks[task].slack { succeeds and result == @finish }
  claim if minutes > @tasks[task].slack and is_open(@network, task) and succeeds {
    result > @finish
  }

  claim if not is_open(@network, task) { succeeds and result == @finish }

  // Some schedule with that delay finishes just then.
  claim if is_open(@network, task) and succeeds {
    any moved: List<Span> {
      is_delayed(@network, earliest_of(@tasks), task, minutes, moved)
        and is_finish(@network, moved, result)
        and never_overlap(@network.bookings, moved)
    }
  }

  // None finishes sooner, and the call only fails if there's no such schedule at all.
  claim every moved: List<Span> {
    if is_delayed(@network, earliest_of(@tasks), task, minutes, moved) {
      succeeds and any span in moved { span.finish >= result }
    }
  }

  claim succeeds or fails :out_of_time(_)

  if @network.is_finished(task) { return @finish }

  // Only the finish is wanted, so this pushes the dates that are known. `with_delay` would copy the
  // network and work out a whole schedule, with its causes, latest dates and conflicts.
  early = @tasks.map(dates => dates.earliest)
  moved = forward.delayed(@network, early, task, minutes)
  proof staffing.teams_never_overlap(@network, moved)
  @network.finish_of(moved)
}

// Returns the schedule that follows if one task slips by this many of its own working minutes. The
// work isn't given out again, since another order could move the finish within the task's slack.
internal fn Schedule.with_delay(take self, task: Size, minutes: Minutes) -> Schedule fails Problem {
  spec before = old self

  proved require is_open(@network, task) and minutes >= 1
  claim if succeeds { result.follows(before, task, minutes) }

  // The task is later by at least that much, and no task is earlier or has lost any minutes.
  claim if succeeds {
    is_delayed(before.network, earliest_of(before.tasks), task, minutes, earliest_of(result.tasks))
  }

  // No task is later than it has to be, and the call only fails if there's no such schedule at all.
  claim every moved: List<Span> {
    if is_delayed(before.network, earliest_of(before.tasks), task, minutes, moved) {
      succeeds and rules.are_no_later(earliest_of(result.tasks), moved)
    }
  }

  claim succeeds or fails :out_of_time(_)

  // The slack that the manager was told is true of this schedule too.
  claim if minutes <= before.tasks[task].slack { succeeds and result.finish == before.finish }
  claim if minutes > before.tasks[task].slack and succeeds { result.finish > before.finish }
  claim if succeeds { result.finish_without_crews <= result.finish }

  // The delay goes into the network, so that the causes, the waits and the latest dates all see it.
  delay = @network.delay_from(task, @tasks[task].earliest.start, minutes)
  network = (take @network).with_delay(delay)
  proof rules.delay_only_holds_its_task(network, before.network, delay)
  early = forward.earliest(network)
  Schedule.from_earliest(network, early, finish_but_for_crews(network, early))
}

// Returns the finish with no limit on crews. `early` is the earliest dates with that limit.
fn finish_but_for_crews(network: Network, early: List<Span>) -> Time {
  proved require is_earliest(network, early) and is_staffed(network)
  claim staffing.is_finish_without_crews(network, result)
  claim every finish: Time {
    if is_finish(network, early, finish) { result <= finish }
  }

  if network.bookings.is_empty() { return network.finish_of(early) }

  unstaffed = network.without_bookings()
  proof staffing.is_valid_without_crews(network, unstaffed, early)
  unstaffed.finish_of(forward.earliest(unstaffed) catch _ { never })
}

// Whether this is the schedule that follows from `before` if one task slips by this many of its own
// working minutes. Given its network, the claims of every Schedule settle the rest.
pub spec fn Schedule.follows(self, before: Schedule, task: Int, minutes: Int) -> Bool {
  dates = before.tasks.get(task) else return false
  delay = @network.delays.last() else return false
  delay.task == task
    and delay.minutes == minutes
    and rules.counts_from(before.network, delay, dates.earliest.start)
    and rules.only_adds(@network, before.network, delay)
    and staffing.is_finish_without_crews(@network, @finish_without_crews)
}

// Whether any schedule has this task that much later, and none earlier.
pub spec fn Schedule.has_room(self, task: Int, minutes: Int) -> Bool {
  any moved: List<Span> {
    is_delayed(@network, earliest_of(@tasks), task, minutes, moved)
  }
}
