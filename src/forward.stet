// Finds the earliest dates. Each task begins as early as the project does, and then each fixed
// date, delay and link pushes it just as far as it has to.
//
// A task that has started is placed by the work that it has left, so a link to its start holds back
// the rest of its work. A task that has finished never moves.
import ./clock { Minutes, Time }
import ./network { Edge, Network, Point }
import ./placing { Span, first_span }
import ./project { Problem }
import ./rules {
  are_no_later, is_delayed, is_open, is_placed, is_valid, keeps_floors, keeps_link, keeps_links,
  keeps_pin, permits, suits,
}
import ./staffing { could_have, is_first_but_for_hand_over }

pub fn earliest(network: Network) -> List<Span> {
  claim succeeds or fails :out_of_time(_)
  claim if succeeds { is_valid(network, result) }
  claim every other: List<Span> {
    if is_valid(network, other) { succeeds and are_no_later(result, other) }
  }

  var spans = before_links(network)
  follow_links(network, edit spans)
  spans
}

// Returns where each task could be but for its own hand-over, with every other where `early` has
// it.
pub fn but_for_hand_overs(network: Network, early: [Span]) -> List<Span> {
  proved require is_valid(network, early)
  claim succeeds and are_no_later(result, early)
  claim if succeeds {
    every task, span in result {
      if is_open(network, task) { is_first_but_for_hand_over(network, early, task, span) }
    }
  }

  var spans = before_links(network)
  prove every task, span in spans {
    every other: Span {
      if is_open(network, task) and could_have(network, early, task, other) {
        span.is_no_later_than(other)
      }
    }
  } by {
    staffing.keeps_floors_there(network, early, task, other)
  }

  for at, edge in network.edges {
    invariant is_placed(network, spans)
      and keeps_floors(network, spans)
      and are_no_later(spans, early)
    invariant every done in network.edges[..at] {
      done.is_hand_over()
        or not is_open(network, done.to.task)
        or permits(network, early, :link(done), spans[done.to.task])
    }

    invariant every task, span in spans {
      every other: Span {
        if is_open(network, task) and could_have(network, early, task, other) {
          span.is_no_later_than(other)
        }
      }
    }

    if not edge.is_hand_over() {
      prove every other: Span {
        if is_open(network, edge.to.task) and could_have(network, early, edge.to.task, other) {
          permits(network, early, :link(edge), other)
        }
      }

      follow(network, edit spans, edge, network.time_of(early, edge.from))
    }
  }

  spans
}

// Returns the spans that the project's start, its status date, its fixed dates and any delays
// allow.
fn before_links(network: Network) -> List<Span> {
  claim succeeds or fails :out_of_time(_)
  claim if succeeds { is_placed(network, result) and keeps_floors(network, result) }
  claim every other: List<Span> {
    if is_placed(network, other) and keeps_floors(network, other) {
      succeeds and are_no_later(result, other)
    }
  }

  var spans = List<Span>()
  for task, node in network.nodes {
    if node.progress is :finished(span) {
      spans.push(span)
    } else {
      spans.push(first_fit(network, Point { task, end: :start }, network.now))
    }
  }

  for at, pin in network.pins {
    invariant is_placed(network, spans)
    invariant every i, span in spans { not is_open(network, i) or span.start >= network.now }
    invariant every i in 0..at { keeps_pin(network, spans, network.pins[i]) }

    // A push is never further than it has to be, so no schedule is ever passed.
    invariant every other: List<Span> {
      if is_placed(network, other) and keeps_floors(network, other) { are_no_later(spans, other) }
    }

    if pin.rule.forbids_earlier and not network.is_finished(pin.task) {
      push(network, edit spans, pin.point(), pin.soonest)
    }
  }

  for at, delay in network.delays {
    invariant is_placed(network, spans)
    invariant every i, span in spans { not is_open(network, i) or span.start >= network.now }
    invariant every pin in network.pins { keeps_pin(network, spans, pin) }
    invariant every done in network.delays[..at] { spans[done.task].start >= done.until }
    invariant every other: List<Span> {
      if is_placed(network, other) and keeps_floors(network, other) { are_no_later(spans, other) }
    }

    push(network, edit spans, Point { task: delay.task, end: :start }, delay.until)
  }

  spans
}

// Returns the spans once a task has slipped by some of its own working minutes, and has pushed
// whatever waits for it.
pub fn delayed(
  network: Network,
  take spans: List<Span>,
  task: Size,
  minutes: Minutes,
) -> List<Span> {
  spec early = old spans

  proved require is_valid(network, early) and is_open(network, task)
  claim succeeds or fails :out_of_time(_)
  claim if succeeds { is_delayed(network, early, task, minutes, result) }
  claim every other: List<Span> {
    if is_delayed(network, early, task, minutes, other) { succeeds and are_no_later(result, other) }
  }

  delay = network.delay_from(task, spans[task].start, minutes)
  spans[task] = first_fit(network, Point { task, end: :start }, delay.until)
  follow_links(network, edit spans)
  spans
}

fn follow_links(network: Network, edit spans: List<Span>) {
  proved require is_placed(network, spans)
  claim succeeds or fails :out_of_time(_)
  claim if succeeds {
    is_placed(network, spans) and keeps_links(network, spans) and are_no_later(old spans, spans)
  }

  claim every other: List<Span> {
    if is_placed(network, other)
        and keeps_links(network, other)
        and are_no_later(old spans, other) {
      succeeds and are_no_later(spans, other)
    }
  }

  for at, edge in network.edges {
    // The order of the edges means that no push breaks a link that's been followed.
    invariant every i in 0..at { keeps_link(network, spans, network.edges[i]) }
    invariant every other: List<Span> {
      if is_placed(network, other)
          and keeps_links(network, other)
          and are_no_later(old spans, other) {
        are_no_later(spans, other)
      }
    }

    follow(network, edit spans, edge, network.time_of(spans, edge.from))
  }
}

// Pushes the edge's `to` as far as it has to go, if its `from` is at this time.
pub inline fn follow(network: Network, edit spans: List<Span>, edge: Edge, from: Time) {
  proved require spans.size == network.nodes.size and network.edges.has(edge)

  if network.is_finished(edge.to.task) { return }
  limit = network.first_allowed(edge, from)
    else fail Problem.out_of_time(network.nodes[edge.to.task].name)
  push(network, edit spans, edge.to, limit)
}

// Moves a task, if that's needed for `point` to be at `limit` or later.
pub fn push(network: Network, edit spans: List<Span>, point: Point, limit: Time) {
  proved require spans.size == network.nodes.size and is_open(network, point.task)
  claim spans.size == old spans.size
  claim if is_placed(network, old spans) {
    is_placed(network, spans) and are_no_later(old spans, spans)
  }

  claim every task, span in spans { task == point.task or span == (old spans)[task] }
  claim if succeeds { spans[point.task].at(point.end) >= limit }
  claim every other: List<Span> {
    if is_placed(network, other)
        and are_no_later(old spans, other)
        and other[point.task].at(point.end) >= limit {
      succeeds and are_no_later(spans, other)
    }
  }

  if spans[point.task].at(point.end) >= limit { return }
  spans[point.task] = first_fit(network, point, limit)
}

fn first_fit(network: Network, point: Point, limit: Time) -> Span {
  proved require is_open(network, point.task)
  claim if succeeds {
    suits(network, point.task, result) and result.at(point.end) >= limit
  }

  claim every other: Span {
    if suits(network, point.task, other) and other.at(point.end) >= limit {
      succeeds and result.is_no_later_than(other)
    }
  }

  node = network.nodes[point.task]
  first_span(network.calendar_of(point.task), node.minutes, point.end, limit)
    else fail Problem.out_of_time(node.name)
}
