// Finds why each task can't be any earlier, from the earliest dates alone.
//
// Whatever ends during a weekend gives a task the same start on Monday, so several things can hold
// it at once. Its cause is the one that lets go last, or the first of those if they tie. A
// hand-over loses every tie.
import ./clock { Time }
import ./network { Cause, Edge, Network }
import ./placing { End, Span, first_span, last_span }
import ./rules {
  applies, beats, is_earliest, is_held, is_held_last, is_open, is_valid, keeps_link, keeps_pin,
  lets_go_before, permits, suits,
}

pub fn find(network: Network, spans: [Span]) -> List<Cause> {
  proved require is_earliest(network, spans)
  claim result.size == spans.size
  claim every task, cause in result { is_held_last(network, spans, task, cause) }

  opening = network.opening()
  var causes =
    network.nodes.map(node => if node.progress is :finished(_) { Cause.recorded } else { opening })
  for at, pin in network.pins {
    // Each task's cause is as good as any that it's been offered so far.
    invariant every task, cause in causes { is_as_good(network, spans, task, cause, opening) }
    invariant every done in network.pins[..at] {
      is_as_good(network, spans, done.task, causes[done.task], :fixed_date(done))
    }

    if pin.rule.forbids_earlier {
      offer(network, spans, edit causes, pin.task, :fixed_date(pin))
    }
  }

  for at, delay in network.delays {
    invariant every done in network.delays[..at] {
      is_as_good(network, spans, done.task, causes[done.task], :delay(done))
    }

    offer(network, spans, edit causes, delay.task, :delay(delay))
  }

  for at, edge in network.edges {
    invariant every task, cause in causes { is_as_good(network, spans, task, cause, opening) }
    invariant every done in network.pins {
      is_as_good(network, spans, done.task, causes[done.task], :fixed_date(done))
    }

    invariant every done in network.delays {
      is_as_good(network, spans, done.task, causes[done.task], :delay(done))
    }

    invariant every done in network.edges[..at] {
      is_as_good(network, spans, done.to.task, causes[done.to.task], :link(done))
    }

    offer(network, spans, edit causes, edge.to.task, :link(edge))
  }

  prove every task, cause in causes { is_held_last(network, spans, task, cause) } by {
    if is_open(network, task) {
      something_holds(network, spans, task)
      prove every rival: Cause { is_as_good(network, spans, task, cause, rival) }
    }
  }

  causes
}

// Whether this link alone would keep the task that it leads to from being any earlier.
pub fn is_holding(network: Network, spans: [Span], edge: Edge) -> Bool {
  proved require is_valid(network, spans)
    and network.edges.has(edge)
    and is_open(network, edge.to.task)
  claim result == is_held(network, spans, edge.to.task, :link(edge))

  calendar_wait(network, spans, edge.to.task, :link(edge)) is not none
}

spec fn all_apply(network: Network, causes: [Cause]) -> Bool {
  causes.size == network.nodes.size
    and every task, cause in causes { applies(network, task, cause) }
}

// Whether `cause` is at least as good an answer as `rival`.
spec fn is_as_good(network: Network, spans: [Span], task: Int, cause: Cause, rival: Cause) -> Bool {
  if not is_held(network, spans, task, rival) { return true }
  is_held(network, spans, task, cause) and beats(network, spans, task, cause, rival)
}

// Makes `rival` the task's cause, if it holds the task for longer than the one so far.
fn offer(network: Network, spans: [Span], edit causes: List<Cause>, task: Size, rival: Cause) {
  proved require is_valid(network, spans) and all_apply(network, causes) and task < causes.size
  proved require if is_open(network, task) { applies(network, task, rival) }
  claim all_apply(network, causes)
  claim every i, cause in causes { i == task or cause == (old causes)[i] }
  claim is_as_good(network, spans, task, causes[task], (old causes)[task])
  claim if is_open(network, task) { is_as_good(network, spans, task, causes[task], rival) }

  if network.is_finished(task) { return }
  wait = calendar_wait(network, spans, task, rival) else return
  proof {
    if rival.is_hand_over() { slides_past(network, spans, task, rival) }
    if causes[task].is_hand_over() { slides_past(network, spans, task, causes[task]) }
  }

  if calendar_wait(network, spans, task, causes[task]) is some(least)
      and (least < wait or (least == wait and not causes[task].is_hand_over())) {
    return
  }

  causes[task] = rival
}

// Returns the minutes on the clock for which a task waits for its calendar once a cause has let go,
// or none if the cause would let the task be earlier.
fn calendar_wait(network: Network, spans: [Span], task: Size, cause: Cause) -> Int? {
  proved require is_valid(network, spans)
    and is_open(network, task)
    and applies(network, task, cause)
  claim (result is not none) == is_held(network, spans, task, cause)
  claim if result is some(wait) { lets_go_before(network, spans, task, cause, wait) }

  // There's a time before a hand-over lets go, since the task that it's from has work to do.
  claim if result is some(wait) and cause.is_hand_over() { 0 <= wait < spans[task].start.minute }

  from: Time? = if cause is :link(edge) { network.time_of(spans, edge.from) } else { none }
  limit = limit_of(network, cause, from) else never
  first = first_span(network.calendar_of(task), network.nodes[task].minutes, limit.end, limit.at)
  if first == spans[task] { limit.minutes_until(spans[task]) } else { none }
}

// The end of a task that a cause limits, and the time at which it lets go.
pub data Limit { end: End, at: Time }

// Returns the minutes on the clock from the limit to the same end of a span.
pub fn Limit.minutes_until(self, span: Span) -> Int { span.at(@end).minute - @at.minute }

// Returns the limit that a cause sets. For a link, `from` is the time that it leads from. The limit
// is none for what has already happened, and for a lag that its calendar has no time for.
pub inline fn limit_of(network: Network, cause: Cause, from: Time?) -> Limit? {
  proved require if cause is :link(edge) { network.edges.has(edge) }

  match cause {
    :project_start | :status_date => Limit { end: :start, at: network.now }
    :recorded => none
    :fixed_date(pin) => Limit { end: pin.rule.end, at: pin.soonest }
    :delay(delay) => Limit { end: :start, at: delay.until }
    :link(edge) => Limit { end: edge.to.end, at: try network.first_allowed(edge, try from) }
  }
}

// A hand-over doesn't tie with a cause that lets go sooner, since a span can slide to between them.
proof fn slides_past(network: Network, spans: [Span], task: Size, hand_over: Cause) {
  require is_valid(network, spans), is_open(network, task), applies(network, task, hand_over)
  require hand_over.is_hand_over()
  claim if calendar_wait(network, spans, task, hand_over) is some(wait) {
    any slid: Span {
      slid.start.minute == spans[task].start.minute - wait - 1
        and slid.finish.minute == spans[task].finish.minute - wait - 1
    }
  }

  if calendar_wait(network, spans, task, hand_over) is some(wait) {
    prove spans[task].start <= spans[task].finish
    slid = Span {
      start: Time { minute: spans[task].start.minute - wait - 1 },
      finish: Time { minute: spans[task].finish.minute - wait - 1 },
    }

    prove not permits(network, spans, hand_over, slid)
  }
}

// If nothing held a task, it could take the span just before its own, and there'd be an earlier
// schedule than the earliest.
proof fn something_holds(network: Network, spans: [Span], task: Size) {
  require is_earliest(network, spans), is_open(network, task)
  claim any cause: Cause { is_held(network, spans, task, cause) }

  opening = network.opening()
  calendar = network.calendar_of(task)
  minute_before = Time { minute: max(spans[task].start.minute - 1, 0) }
  prove every other: Span {
    if suits(network, task, other) and other.start >= spans[task].start {
      spans[task].is_no_later_than(other)
    }
  }

  if spans[task].start.minute > 0
      and last_span(calendar, network.nodes[task].minutes, :start, minute_before) is some(sooner) {
    prove every cause: Cause {
      if applies(network, task, cause) and not permits(network, spans, cause, sooner) {
        is_held(network, spans, task, cause)
      }
    }

    moved = spans.with_item_at(task, sooner)
    prove not is_valid(network, moved)
    prove sooner.is_no_later_than(spans[task])
    prove every pin in network.pins {
      keeps_pin(network, moved, pin) or is_held(network, spans, task, :fixed_date(pin))
    }

    prove every delay in network.delays {
      moved[delay.task].start >= delay.until or is_held(network, spans, task, :delay(delay))
    }

    prove every edge in network.edges {
      keeps_link(network, moved, edge) or is_held(network, spans, task, :link(edge))
    }

    prove sooner.start >= network.now or is_held(network, spans, task, opening)
  } else {
    prove is_held(network, spans, task, opening)
  }
}
