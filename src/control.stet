// Finds every task that controls the finish, where a chain follows just one cause of each task.

import ./causes
import ./clock { Time }
import ./network { Edge, Network }
import ./placing { Span }
import ./rules { controls, counts, finishes_last, is_first_held_up, is_valid }

// A task that controls the finish. Both tasks are given by their indexes in the project.
pub data ControllingTask {
  task: Size,

  // The first controlling task that it holds. If there's none, this one finishes last.
  holds_up: Size?,
}

// Whether the task controls the finish, and holds up the one that it names or else finishes last.
pub spec fn is_true(network: Network, spans: [Span], finish: Time, found: ControllingTask) -> Bool {
  found.task < network.nodes.size
    and controls(network, spans, finish, found.task)
    and is_first_held_up(network, spans, finish, found.task, found.holds_up)
    and (found.holds_up is not none or finishes_last(network, spans, finish, found.task))
}

// Returns the tasks that control the finish, in the project's order.
pub fn find(network: Network, spans: [Span], finish: Time) -> List<ControllingTask> {
  proved require is_valid(network, spans)
  claim every task in 0..spans.size {
    if controls(network, spans, finish, task) {
      any each in result { each.task == task }
    }
  }

  claim every each in result { is_true(network, spans, finish, each) }
  claim every j in 0..result.size {
    every i in 0..j { result[i].task < result[j].task }
  }

  var found = List<ControllingTask>()
  for task, holds_up in first_held_up(network, spans, finish) {
    invariant every done in 0..task {
      if controls(network, spans, finish, done) {
        any each in found { each.task == done }
      }
    }

    invariant every each in found { each.task < task and is_true(network, spans, finish, each) }

    if holds_up is not none or ends_at(network, spans, task, finish) {
      found.push(ControllingTask { task, holds_up })
    }
  }

  found
}

// Returns, for each task, the first controlling task that it holds.
fn first_held_up(network: Network, spans: [Span], finish: Time) -> List<Size?> {
  proved require is_valid(network, spans)
  claim result.size == spans.size
  claim every task, first in result { is_first_held_up(network, spans, finish, task, first) }

  var firsts = List<Size?>.filled(spans.size, none)

  // Going backward, all the edges that count out of a task come before any edge into it.
  for at, edge in reverse network.edges {
    // What a task names is true, and no edge that's been seen gives it an earlier one to name.
    invariant every task, first in firsts {
      if first is some(held) { rules.holds_up(network, spans, finish, task, held) }
    }

    invariant every i in at..network.edges.size {
      done = network.edges[i]
      if counts(network, spans, done) and controls(network, spans, finish, done.to.task) {
        firsts[done.from.task] is some(held) and held <= done.to.task
      }
    }

    (from, to) = (edge.from.task, edge.to.task)

    // Every such edge out of `to` has been seen, so whether it controls the finish is settled.
    prove controls(network, spans, finish, to)
      == (firsts[to] is not none or finishes_last(network, spans, finish, to))
    if (firsts[to] is not none or ends_at(network, spans, to, finish))
        and not network.has_happened(edge.from)
        and causes.is_holding(network, spans, edge) {
      firsts[from] = min(firsts[from] else to, to)
    }
  }

  firsts
}

// Whether a task has yet to finish, and will at this time.
fn ends_at(network: Network, spans: [Span], task: Size, finish: Time) -> Bool {
  proved require task < spans.size and spans.size == network.nodes.size

  not network.is_finished(task) and spans[task].finish == finish
}

// If a link's `from` is no earlier, the link allows no time that it didn't allow before.
pub proof fn stays_held(network: Network, spans: [Span], edge: Edge) {
  require is_valid(network, spans), counts(network, spans, edge)
  claim rules.is_in_the_way(network, spans, edge.from.task, edge.to.task)
}
