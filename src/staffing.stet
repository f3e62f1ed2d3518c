// What it means for the crews' work to be given out. Like rules.stet, this is only for claims.

import ./clock { Time }
import ./network { Booking, Cause, Edge, Network, Point }
import ./placing { Span }
import ./rules { applies, has_happened, is_valid, permits, suits }

// Whether each task that takes a team has exactly one of its crew's, and no other task has any.
pub spec fn are_complete(network: Network, bookings: [Booking]) -> Bool {
  (every booking in bookings { is_possible(network, booking) })
    and (every task, node in network.nodes {
      node.crew is none or any booking in bookings { booking.task == task }
    })
    and every j in 0..bookings.size {
      every i in 0..j { bookings[i].task != bookings[j].task }
    }
}

pub spec fn is_possible(network: Network, booking: Booking) -> Bool {
  node = network.nodes.get(booking.task) else return false
  node.crew == booking.crew and booking.team <= network.crews[booking.crew].teams
}

// Whether every edge leads to a task with a later turn, unless it's from what has already happened.
pub spec fn follow_turns(network: Network, edges: [Edge], turns: [Size]) -> Bool {
  every edge in edges {
    has_happened(network.nodes, edge.from)
      or (turns.get(edge.from.task) is some(from)
        and turns.get(edge.to.task) is some(to)
        and from < to)
  }
}

// Whether the edges follow the turns, and the bookings are in turn.
pub spec fn are_in_turn(network: Network, bookings: [Booking], turns: [Size]) -> Bool {
  turns.size == network.nodes.size
    and follow_turns(network, network.edges, turns)
    and (every booking in bookings { booking.task < turns.size })
    and every j in 0..bookings.size {
      every i in 0..j { turns[bookings[i].task] < turns[bookings[j].task] }
    }
}

pub spec fn are_by_team(bookings: [Booking]) -> Bool {
  every j in 0..bookings.size {
    every i in 0..j {
      bookings[i].crew < bookings[j].crew
        or (bookings[i].crew == bookings[j].crew and bookings[i].team <= bookings[j].team)
    }
  }
}

// Whether the edge is a finish-to-start link with no lag, from a team's task to its next.
pub spec fn hands_over(edge: Edge, bookings: [Booking], next: Int) -> Bool {
  1 <= next < bookings.size
    and bookings[next - 1].shares_team(bookings[next])
    and edge.link is none
    and edge.from == Point { task: bookings[next - 1].task, end: :finish }
    and edge.to == Point { task: bookings[next].task, end: :start }
    and edge.lag == 0
}

// Whether there's a hand-over from each task of a team to its next, and no other.
pub spec fn are_handed_over(edges: [Edge], bookings: [Booking]) -> Bool {
  (every next in 1..bookings.size {
    if bookings[next - 1].shares_team(bookings[next]) {
      any edge in edges { hands_over(edge, bookings, next) }
    }
  })
    and every edge in edges {
      edge.link is not none or any next in 1..bookings.size { hands_over(edge, bookings, next) }
    }
}

pub spec fn is_staffed(network: Network) -> Bool {
  opaque
  are_complete(network, network.bookings)
    and are_by_team(network.bookings)
    and are_handed_over(network.edges, network.bookings)
}

// Whether no work has been given out yet.
pub spec fn is_unstaffed(network: Network) -> Bool {
  network.bookings.is_empty() and every edge in network.edges { edge.link is not none }
}

// Whether the two networks only differ in their bookings and hand-overs.
pub spec fn has_same_project(network: Network, other: Network) -> Bool {
  network.start == other.start
    and network.now == other.now
    and identical(network.calendars, other.calendars)
    and network.calendar_names == other.calendar_names
    and network.crews == other.crews
    and network.nodes == other.nodes
    and network.pins == other.pins
    and network.delays == other.delays
    and network.edges.count(edge => edge.link is not none)
      == other.edges.count(edge => edge.link is not none)
    and every edge in other.edges { network.edges.has(edge) }
}

// Whether `unstaffed` has all of the network but its bookings and hand-overs.
pub spec fn is_without_crews(unstaffed: Network, network: Network) -> Bool {
  is_unstaffed(unstaffed)
    and has_same_project(network, unstaffed)
    and every edge in network.edges { edge.link is none or unstaffed.edges.has(edge) }
}

// Whether this is the soonest that the network could finish but for its hand-overs.
pub spec fn is_finish_without_crews(network: Network, finish: Time) -> Bool {
  opaque
  any unstaffed: Network {
    is_without_crews(unstaffed, network) and any spans: List<Span> {
      rules.is_earliest(unstaffed, spans) and rules.is_finish(unstaffed, spans, finish)
    }
  }
}

// Whether each team finishes each of its tasks before it starts any later one.
pub spec fn never_overlap(bookings: [Booking], spans: [Span]) -> Bool {
  opaque
  every j in 0..bookings.size {
    every i in 0..j {
      if bookings[i].shares_team(bookings[j]) {
        is_before(spans, bookings[i].task, bookings[j].task)
      }
    }
  }
}

spec fn is_before(spans: [Span], first: Int, second: Int) -> Bool {
  spans.get(first) is some(one) and spans.get(second) is some(other) and one.finish <= other.start
}

pub proof fn teams_never_overlap(network: Network, spans: [Span]) {
  require is_staffed(network), is_valid(network, spans)
  claim never_overlap(network.bookings, spans)

  bookings = network.bookings
  prove every j in 0..bookings.size {
    every i in 0..j {
      if bookings[i].shares_team(bookings[j]) {
        is_before(spans, bookings[i].task, bookings[j].task)
      }
    }
  } by {
    comes_after_the_rest(network, spans, j)
  }
}

proof fn comes_after_the_rest(network: Network, spans: [Span], last: Int) {
  require is_staffed(network), is_valid(network, spans), 0 <= last < network.bookings.size
  decreases last
  claim every i in 0..last {
    if network.bookings[i].shares_team(network.bookings[last]) {
      is_before(spans, network.bookings[i].task, network.bookings[last].task)
    }
  }

  bookings = network.bookings
  if last > 0 and bookings[last - 1].shares_team(bookings[last]) {
    comes_after_the_rest(network, spans, last - 1)
    prove spans[bookings[last - 1].task].start <= spans[bookings[last - 1].task].finish
    prove is_before(spans, bookings[last - 1].task, bookings[last].task)
  }
}

// Whether all but its own hand-over would let a task have this span, with the others where they
// are.
pub spec fn could_have(network: Network, spans: [Span], task: Int, span: Span) -> Bool {
  suits(network, task, span) and every cause: Cause {
    if applies(network, task, cause) and not cause.is_hand_over() {
      permits(network, spans, cause, span)
    }
  }
}

pub spec fn is_first_but_for_hand_over(
  network: Network,
  spans: [Span],
  task: Int,
  first: Span,
) -> Bool {
  could_have(network, spans, task, first) and every other: Span {
    if could_have(network, spans, task, other) { first.is_no_later_than(other) }
  }
}

pub proof fn keeps_floors_there(network: Network, spans: [Span], task: Int, span: Span) {
  require is_valid(network, spans),
    rules.is_open(network, task),
    could_have(network, spans, task, span)
  claim rules.is_placed(network, spans.with_item_at(task, span))
  claim rules.keeps_floors(network, spans.with_item_at(task, span))

  opening = network.opening()
  prove permits(network, spans, opening, span)
  prove every pin in network.pins {
    if applies(network, task, :fixed_date(pin)) { permits(network, spans, :fixed_date(pin), span) }
  }

  prove every delay in network.delays {
    if applies(network, task, :delay(delay)) { permits(network, spans, :delay(delay), span) }
  }
}

// Hand-overs only add to what a schedule has to keep.
pub proof fn is_valid_without_crews(staffed: Network, unstaffed: Network, spans: [Span]) {
  require has_same_project(staffed, unstaffed), is_valid(staffed, spans)
  claim is_valid(unstaffed, spans)
}
