// Adds the crews' bookings to a network, with a hand-over from each of a team's tasks to its next.
part of network

// Returns the network in which each team keeps to these tasks, in this order.
pub fn Network.with_bookings(
  take self,
  take bookings: List<Booking>,
  turns: ProofOnly<List<Size>>,
) -> Network {
  proved require staffing.is_unstaffed(self) and staffing.are_complete(self, bookings)
  proved require staffing.are_in_turn(self, bookings, turns)
  claim staffing.is_staffed(result) and staffing.has_same_project(result, old self)

  bookings.sort_by(booking => (booking.crew, booking.team))
  prove staffing.are_complete(self, bookings) and staffing.are_by_team(bookings)

  // The sort is stable, so each hand-over leads to a later turn, and can't close a loop.
  prove every at in 1..bookings.size {
    if bookings[at - 1].shares_team(bookings[at]) {
      turns[bookings[at - 1].task] < turns[bookings[at].task]
    }
  }

  var edges = copy @edges
  for at in 1..bookings.size {
    invariant order.are_among(edges, @nodes.size) and staffing.follow_turns(self, edges, turns)
    invariant edges.count(edge => edge.link is not none)
      == @edges.count(edge => edge.link is not none)

    invariant every next in 1..at {
      if bookings[next - 1].shares_team(bookings[next]) {
        any edge in edges { staffing.hands_over(edge, bookings, next) }
      }
    }

    invariant every edge in edges {
      edge.link is not none
        or any next in 1..bookings.size { staffing.hands_over(edge, bookings, next) }
    }

    if bookings[at - 1].shares_team(bookings[at]) {
      edges.push(@hand_over(bookings[at - 1].task, bookings[at].task))
    }
  }

  // Broken links are reported in the order of the edges, so which of these applies can change the
  // order of the conflicts.
  ranks = @ranks_by_all(edges) else @ranks_by_awaited(edges, turns)
  edges.sort_by(edge => ranks[edge.to.task])
  Network { ..self, edges, bookings }
}

pub fn Network.without_bookings(self) -> Network {
  claim staffing.is_without_crews(result, self)

  Network { ..self, edges: @edges.filter(edge => not edge.is_hand_over()), bookings: [] }
}

fn Network.hand_over(self, from: Size, to: Size) -> Edge {
  proved require to < @nodes.size

  Edge {
    link: none,
    from: Point { task: from, end: :finish },
    to: Point { task: to, end: :start },
    lag: 0,
    calendar: @nodes[to].calendar,
  }
}

// Ranks the tasks so that every edge leads to a higher rank. That's impossible if a hand-over leads
// back to a task that has started, from one that's linked to that start.
fn Network.ranks_by_all(self, edges: [Edge]) -> List<Size>? {
  proved require order.are_among(edges, @nodes.size)

  order.rank(@nodes.size, edges) catch _ { return none }
}

// Ranks the tasks by just the edges from what hasn't happened yet. Those follow the turns in which
// the work was given out, so they form no loop.
fn Network.ranks_by_awaited(self, edges: [Edge], turns: ProofOnly<List<Size>>) -> List<Size> {
  proved require order.are_among(edges, @nodes.size) and turns.size == @nodes.size
  proved require staffing.follow_turns(self, edges, turns)
  claim result.size == @nodes.size
  claim every edge in edges {
    has_happened(@nodes, edge.from) or result[edge.from.task] < result[edge.to.task]
  }

  awaited = edges.filter(edge => not @has_happened(edge.from))
  order.rank(@nodes.size, awaited) catch found {
    proof order.ranked_edges_form_no_loop(awaited, turns, found.tasks)
    never
  }
}
