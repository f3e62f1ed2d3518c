// The library's entry point: `Schedule.of(project)` works out a project's dates.
pub module

import ./clock { Time }
import ./forward
import ./network { Network }
import ./placing { Span }
import ./project { Problem, Project }

pub data TaskDates { earliest: Span }

pub type Schedule {
  pub readonly finish: Time,
  pub readonly tasks: List<TaskDates>,  // In the order of the project's tasks.
}

pub fn Schedule.of(project: Project) -> Schedule fails Problem {
  network = Network.of(project)
  early = forward.earliest(network)
  tasks = early.spans.map(earliest => TaskDates { earliest })
  Schedule { finish: network.finish_of(early.spans), tasks }
}
