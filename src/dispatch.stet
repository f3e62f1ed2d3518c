// Gives out the crews' work, by placing the tasks one by one, each as early as it can be.
//
// Only the order that this finds is kept. The dates are worked out again from its hand-overs, in
// the same way as from links.

import ./backward
import ./clock { Time, last_minute }
import ./forward
import ./frontier { Frontier, Stage }
import ./network { Booking, Network, Point }
import ./placing { Span, first_span }
import ./project { Teams }
import ./queue { Bid, Queue, Standing, is_less }
import ./rules { is_open, is_valid }
import ./staffing { are_complete, are_in_turn, has_same_project, is_staffed, is_unstaffed }

const end_of_time = Time { minute: last_minute }

// Returns the network with a team for each task that takes one. `early` is its earliest dates.
pub fn give_out(take network: Network, early: List<Span>) -> Network {
  proved require is_unstaffed(network) and is_valid(network, early)
  claim is_staffed(result) and has_same_project(result, old network)

  latest = backward.late_dates(network, early, network.finish_of(early)).latest
  (bookings, turns) = book_all(network, early, latest)
  network.with_bookings(bookings, turns)
}

// Returns the bookings in the order that they were made, and the turn at which each task was
// placed.
fn book_all(
  network: Network,
  take spans: List<Span>,
  latest: [Span],
) -> (List<Booking>, ProofOnly<List<Size>>) {
  proved require spans.size == network.nodes.size and latest.size == network.nodes.size
  claim are_complete(network, result.0) and are_in_turn(network, result.0, result.1)

  var frontier = Frontier.new(network), bookings = List<Booking>()
  var board = Board { queues: network.crews.map(crew => Queue.new(crew.teams)) }
  loop {
    // A task that's been taken stays in its crew's queue until it's placed and booked.
    invariant frontier.is_sound(network)
    invariant board.has_the_taken(network, frontier.stages)
    invariant are_booked(network, frontier.stages, frontier.turns, bookings)
    decreases (
      frontier.stages.count(stage => stage is :untaken),
      frontier.stages.count(stage => stage is :taken),
    )

    if frontier.take_ready(network) is some(task) {
      if network.nodes[task].crew is some(crew) {
        board.add(crew, Bid { start: spans[task].start, standing: standing(network, latest, task) })
      } else {
        place(network, edit frontier, edit spans, task)
      }

      continue
    }

    (bid, crew) = board.best() else {
      // No crew has a bid, so every task has been placed.
      prove every task, stage in frontier.stages { stage is not :taken } by {
        if network.nodes[task].crew is some(crew) { prove board.queues[crew].count(task) == 0 }
      }

      return (bookings, frontier.turns)
    }

    task = bid.standing.task
    start = Point { task, end: :start }
    forward.push(network, edit spans, start, bid.start) catch _ { park(network, edit spans, start) }
    next_minute = first_span(network.calendar_of(task), 1, :start, spans[task].finish)
    team = board.book(crew, next_minute?.start else end_of_time)
    bookings.push(Booking { task, crew, team })
    place(network, edit frontier, edit spans, task)
  }
}

// Whether just the placed tasks that take a team are booked, in turn.
spec fn are_booked(network: Network, stages: [Stage], turns: [Size], bookings: [Booking]) -> Bool {
  stages.size == network.nodes.size
    and turns.size == network.nodes.size
    and (every booking in bookings {
      staffing.is_possible(network, booking) and stages[booking.task] is :placed
    })
    and (every task, node in network.nodes {
      if node.crew is not none and stages[task] is :placed {
        any booking in bookings { booking.task == task }
      }
    })
    and every j in 0..bookings.size {
      every i in 0..j { turns[bookings[i].task] < turns[bookings[j].task] }
    }
}

fn standing(network: Network, latest: [Span], task: Size) -> Standing {
  proved require task < network.nodes.size and task < latest.size

  node = network.nodes[task]
  Standing {
    is_unstarted: node.progress is :not_started,
    minus_priority: -node.priority,
    latest_finish: latest[task].finish,
    task,
  }
}

// Leaves a task where it is, and pushes those that wait for it.
fn place(network: Network, edit frontier: Frontier, edit spans: List<Span>, task: Size) {
  proved require frontier.is_sound(network) and frontier.stages.get(task) == :taken
  proved require spans.size == network.nodes.size
  claim spans.size == old spans.size and frontier.has_placed(network, old frontier, task)

  for at in frontier.outgoing[task] {
    edge = network.edges[at]
    from = network.time_of(spans, edge.from)
    forward.follow(network, edit spans, edge, from) catch _ { park(network, edit spans, edge.to) }
  }

  frontier.place(network, task)
}

// Puts work that its calendar has no time for at the end of time, so that it still gets a place in
// the order. Working out the dates for that order then refuses the project.
fn park(network: Network, edit spans: List<Span>, point: Point) {
  proved require spans.size == network.nodes.size and is_open(network, point.task)
  claim spans.size == old spans.size

  forward.push(network, edit spans, point, end_of_time) catch _ {
    spans[point.task] = Span { start: end_of_time, finish: end_of_time }
  }
}

// Every crew's queue, and a way to find the best of their bids without asking each crew.
type Board {
  queues: List<Queue>,

  // Each crew's best bid, with its index. One that's out of date stays until it comes up.
  bids: Heap<(Bid, Size)> = Heap(),
}
  claim every entry in @bids.items() { entry.1 < @queues.size }
  claim every crew, queue in @queues {
    if queue.best() is some(bid) { @bids.items().has((bid, crew)) }
  }

// Whether each task that's been taken but not placed is in its crew's queue, and nothing else is.
spec fn Board.has_the_taken(self, network: Network, stages: [Stage]) -> Bool {
  @queues.size == network.crews.size
    and stages.size == network.nodes.size
    and (every task, stage in stages {
      stage is not :taken or network.nodes[task].crew is not none
    })
    and every crew, queue in @queues {
      queue.team_count == network.crews[crew].teams and every task: Int {
        queue.count(task) == Int(stages.get(task) == :taken and network.nodes[task].crew == crew)
      }
    }
}

// Whether the boards only differ in how many times one task is in one queue.
spec fn Board.differs_by(self, before: Board, crew: Int, task: Int, change: Int) -> Bool {
  @queues.size == before.queues.size and every index, queue in @queues {
    queue.team_count == before.queues[index].team_count and every each: Int {
      queue.count(each)
        == before.queues[index].count(each)
          + if index == crew and each == task { change } else { 0 }
    }
  }
}

fn Board.add(edit self, crew: Size, bid: Bid) {
  proved require crew < @queues.size
  claim @differs_by(old self, crew, bid.standing.task, 1)

  @queues[crew].add(bid)
  if @queues[crew].best() is some(best) { @bids.push((best, crew), is_less) }
}

// Returns the best bid of any crew, and that crew.
fn Board.best(edit self) -> (Bid, Size)? {
  claim identical(@queues, old @queues)
  claim if result is some((bid, crew)) { crew < @queues.size and @queues[crew].best() == bid }
  claim if result is none {
    every queue in @queues { queue.best() is none }
  }

  while @bids.peek() is some((bid, crew)) {
    decreases @bids.size

    if @queues[crew].best() == bid { return (bid, crew) }
    @bids.pop(is_less)
  }

  none
}

fn Board.book(edit self, crew: Size, free_again: Time) -> Teams {
  proved require crew < @queues.size
  claim result <= (old @queues)[crew].team_count
  claim if (old @queues)[crew].best() is some(bid) {
    @differs_by(old self, crew, bid.standing.task, -1)
  }

  team = @queues[crew].book(free_again)
  if @queues[crew].best() is some(best) { @bids.push((best, crew), is_less) }
  team
}
