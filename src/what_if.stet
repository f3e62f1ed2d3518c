// What a delay to one task would do.

import ./clock { Minutes, Time }
import ./project { Problem }
import ./schedule { Schedule }

// Some of a task's own working minutes.
pub type Slip = Int where it >= 1

pub type WhatIf {
  pub readonly task: Size,  // Its index in the project.
  pub readonly minutes: Minutes,
  pub readonly finish_without_delay: Time,
  pub readonly schedule: Schedule,  // The one that follows the delay.
}
  claim @task < @schedule.tasks.size

// Why a delay is refused. Each case has a task's name.
pub type DelayProblem =
  | unknown_task(Text)
  | finished_task(Text)
  | out_of_time(Text)  // This task can't fit. It may be one that waits for the delayed task.

pub DelayProblem is Shown {
  fn text(self) -> Text {
    match self {
      :unknown_task(name) => "{Problem.unknown_task(name)}"
      :finished_task(name) => "\"{name}\" has finished, so it can't be delayed"
      :out_of_time(name) => "the delay doesn't fit: {Problem.out_of_time(name)}"
    }
  }
}

// Keeps a task from starting until `slip` has passed since its earliest start in `before`.
pub fn WhatIf.of(take before: Schedule, name: Str, slip: Slip) -> WhatIf fails DelayProblem {
  spec asked = old before

  claim if succeeds {
    asked.network.nodes.get(result.task)?.name == name
      and result.minutes == slip
      and result.finish_without_delay == asked.finish
      and result.schedule.follows(asked, result.task, slip)
  }

  // A refusal is only for the reason that it gives.
  claim if fails :unknown_task(named) {
    named == name and every node in asked.network.nodes { node.name != name }
  }

  claim if fails :finished_task(named) {
    named == name
      and any node in asked.network.nodes { node.name == name and node.progress is :finished(_) }
  }

  claim if fails :out_of_time(_) {
    any task, node in asked.network.nodes {
      node.name == name and node.progress is not :finished(_) and not asked.has_room(task, slip)
    }
  }

  task = before.network.nodes.find_where(node => node.name == name)
    else fail DelayProblem.unknown_task(name)
  if before.network.is_finished(task) { fail DelayProblem.finished_task(name) }

  // No calendar has more minutes than there are in all of time.
  minutes = Minutes.of(slip) else fail DelayProblem.out_of_time(name)
  finish_without_delay = before.finish
  schedule = before.with_delay(task, minutes) catch problem {
    :out_of_time(unfit) = problem else never
    fail DelayProblem.out_of_time(unfit)
  }

  WhatIf { task, minutes, finish_without_delay, schedule }
}
