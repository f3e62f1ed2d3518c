// Finds every task that controls the finish, where a chain follows just one cause of each task.

import ./causes
import ./clock { Time }
import ./network { Network }
import ./placing { Span }

// A task that controls the finish. Both tasks are given by their indexes in the project.
pub data ControllingTask {
  task: Size,

  // The first controlling task that it holds. If there's none, this one finishes last.
  holds_up: Size?,
}

// Returns the tasks that control the finish, in the project's order.
pub fn find(network: Network, spans: [Span], finish: Time) -> List<ControllingTask> {
  var found = List<ControllingTask>()
  for task, holds_up in first_held_up(network, spans, finish) {
    if holds_up is not none or ends_at(network, spans, task, finish) {
      found.push(ControllingTask { task, holds_up })
    }
  }

  found
}

// Returns, for each task, the first controlling task that it holds.
fn first_held_up(network: Network, spans: [Span], finish: Time) -> List<Size?> {
  var firsts = List<Size?>.filled(spans.size, none)

  // Going backward, all the edges out of a task come before any edge into it.
  for edge in reverse network.edges {
    (from, to) = (edge.from.task, edge.to.task)
    if (firsts[to] is not none or ends_at(network, spans, to, finish))
        and network.recorded(edge.from) is none
        and causes.is_holding(network, spans, edge) {
      firsts[from] = min(firsts[from] else to, to)
    }
  }

  firsts
}

// Whether a task has yet to finish, and will at this time.
fn ends_at(network: Network, spans: [Span], task: Size, finish: Time) -> Bool {
  not network.is_finished(task) and spans[task].finish == finish
}
