// The library's entry point: `Schedule.of(project)` works out a project's dates.
pub module

import ./backward
import ./clock { Time }
import ./forward
import ./network { Network }
import ./placing { Span }
import ./project { Problem, Project }

pub data TaskDates {
  earliest: Span,
  latest: Span,
  slack: Int,  // How many of its own working minutes it can slip before the finish moves.
}

pub type Schedule {
  pub readonly finish: Time,
  pub readonly tasks: List<TaskDates>,  // In the order of the project's tasks.
}

pub fn Schedule.of(project: Project) -> Schedule fails Problem {
  network = Network.of(project)
  early = forward.earliest(network)
  late = backward.latest(network, early.spans)
  tasks = List.filled_by(network.nodes.size, task => TaskDates {
    earliest: early.spans[task],
    latest: late[task],
    slack: network.calendar_of(task).minutes_between(early.spans[task].start, late[task].start),
  })

  Schedule { finish: network.finish_of(early.spans), tasks }
}
