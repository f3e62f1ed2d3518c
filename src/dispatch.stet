// Gives out the crews' work, by placing the tasks one by one, each as early as it can be.
//
// Only the order that this finds is kept. The dates are worked out again from its hand-overs, in
// the same way as from links.

import ./backward
import ./clock { Time, last_minute }
import ./frontier { Frontier }
import ./network { Booking, Network, Point }
import ./placing { Span, first_after, first_span }
import ./queue { Bid, Queue, Standing, is_less }

// Work that its calendar has no time for is put here, so that it still gets a place in the order.
// Working out the dates for that order then refuses the project.
const end_of_time = Time { minute: last_minute }

// Returns the network with a team for each task that takes one. `early` is its earliest dates.
pub fn give_out(take network: Network, early: List<Span>) -> Network {
  unlimited = backward.latest(network, early, network.finish_of(early))
  late = backward.without_new_conflicts(network, early, unlimited)
  bookings = book_all(network, early, late)
  network.with_bookings(bookings)
}

// Returns the bookings in the order that they were made.
fn book_all(network: Network, take spans: List<Span>, late: [Span]) -> List<Booking> {
  var frontier = Frontier.new(network), bookings = List<Booking>()
  var board = Board { queues: network.crews.map(crew => Queue.new(crew.teams)) }
  loop {
    if frontier.take_ready() is some(task) {
      if network.nodes[task].crew is some(crew) {
        board.add(crew, Bid { start: spans[task].start, standing: standing(network, late, task) })
      } else {
        place(network, edit frontier, edit spans, task)
      }

      continue
    }

    (bid, crew) = board.take_best() else return bookings
    task = bid.standing.task
    push(network, edit spans, Point { task, end: :start }, bid.start)
    next_minute = first_span(network.calendar_of(task), 1, :start, spans[task].finish)
    team = board.book(crew, next_minute?.start else end_of_time)
    bookings.push(Booking { task, crew, team })
    place(network, edit frontier, edit spans, task)
  }
}

fn standing(network: Network, late: [Span], task: Size) -> Standing {
  node = network.nodes[task]
  Standing {
    is_unstarted: node.progress is :not_started,
    minus_priority: -node.priority,
    latest_finish: late[task].finish,
    task,
  }
}

// Leaves a task where it is, and pushes those that wait for it.
fn place(network: Network, edit frontier: Frontier, edit spans: List<Span>, task: Size) {
  for at in frontier.outgoing[task] {
    edge = network.edges[at]
    if network.is_finished(edge.to.task) { continue }
    from = network.time_of(spans, edge.from)
    limit = first_after(network.calendars[edge.calendar], from, edge.lag) else end_of_time
    push(network, edit spans, edge.to, limit)
  }

  frontier.place(network, task)
}

fn push(network: Network, edit spans: List<Span>, point: Point, limit: Time) {
  task = point.task
  if spans[task].at(point.end) >= limit { return }
  spans[task] = first_span(network.calendar_of(task), network.nodes[task].minutes, point.end, limit)
    else Span { start: end_of_time, finish: end_of_time }
}

// Every crew's queue, and a way to find the best of their bids without asking each crew.
type Board {
  queues: List<Queue>,

  // Each crew's best bid, with its index. One that's out of date stays until it comes up.
  bids: Heap<(Bid, Size)> = Heap(),
}

fn Board.add(edit self, crew: Size, bid: Bid) {
  @queues[crew].add(bid)
  @post(crew)
}

// Returns the best bid of any crew, which then has to be booked.
fn Board.take_best(edit self) -> (Bid, Size)? {
  while @bids.pop(is_less) is some((bid, crew)) {
    if @queues[crew].best() == bid { return (bid, crew) }
  }

  none
}

fn Board.book(edit self, crew: Size, free_again: Time) -> Int {
  team = @queues[crew].book(free_again)
  @post(crew)
  team
}

fn Board.post(edit self, crew: Size) {
  if @queues[crew].best() is some(bid) { @bids.push((bid, crew), is_less) }
}
