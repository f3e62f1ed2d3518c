// Lists each team's work, and how long each task waits for its team.
part of schedule

// A task that takes a team. The task and the crew are given by their indexes in the project.
pub data Job {
  task: Size,
  crew: Size,
  team: Teams,  // Each crew's teams are numbered from 1.

  // How many of its own working minutes sooner it could start, but for its hand-over.
  wait: Size,
}

// Returns each team's tasks in order, by crew as listed, then team.
pub fn Schedule.jobs(self) -> List<Job> {
  claim result.size == @network.bookings.size
  claim every at, job in result {
    @network.bookings[at] == Booking { task: job.task, crew: job.crew, team: job.team }
  }

  claim every job in result {
    any first: Span {
      staffing.is_first_but_for_hand_over(@network, earliest_of(@tasks), job.task, first)
        and job.wait == slip(@network, job.task, first, @tasks[job.task].earliest)
    }
  }

  if @network.bookings.is_empty() { return [] }
  early = @tasks.map(dates => dates.earliest)
  unqueued = forward.but_for_hand_overs(@network, early) catch _ { never }
  @network.bookings.map(booking => {
    task = booking.task
    wait = @network.calendar_of(task).minutes_between(unqueued[task].start, early[task].start)
    Job { task, crew: booking.crew, team: booking.team, wait }
  })
}
