// Finds the latest dates. Each task begins as late as the project's finish allows, and then each
// link pulls it back just as far as it has to.
//
// Nothing here can run out of time, since the earliest dates already meet every limit.
import ./clock { Time }
import ./network { Edge, Network, Point }
import ./placing { Span, last_before, last_span }

// Returns the latest spans that keep every link, and don't move the finish of `early`.
pub fn latest(network: Network, early: [Span]) -> List<Span> {
  finish = network.finish_of(early)
  var spans = List<Span>()
  for task, span in early {
    spans.push(
      if network.is_finished(task) {
        span
      } else {
        last_fit(network, Point { task, end: :finish }, finish)
      }
    )
  }

  follow_links_back(network, edit spans)
  spans
}

// Pulls the latest spans back further, so that they have no conflict that `early` doesn't, and miss
// no date by more than it does.
pub fn without_new_conflicts(
  network: Network,
  early: [Span],
  take spans: List<Span>,
) -> List<Span> {
  for pin in network.pins {
    point = pin.point()
    if pin.rule.forbids_later and network.recorded(point) is none {
      pull(network, edit spans, point, max(pin.at, network.time_of(early, point)))
    }
  }

  // With a lead, a task can have started before the one that it's linked to is done.
  for edge in network.edges {
    to = network.recorded(edge.to) else continue
    if network.recorded(edge.from) is none and network.holds(early, edge) {
      pull(network, edit spans, edge.from, limit_from(network, edge, to))
    }
  }

  follow_links_back(network, edit spans)
  spans
}

fn follow_links_back(network: Network, edit spans: List<Span>) {
  for edge in reverse network.edges {
    if network.is_finished(edge.to.task) or network.recorded(edge.from) is not none { continue }
    to = spans[edge.to.task].at(edge.to.end)
    pull(network, edit spans, edge.from, limit_from(network, edge, to))
  }
}

// Returns how late the edge's `from` can be, if its `to` is at this time.
fn limit_from(network: Network, edge: Edge, to: Time) -> Time {
  last_before(network.calendars[edge.calendar], to, edge.lag)
    else panic("the earliest dates keep this link")
}

// Moves a task, if that's needed for `point` to be at `limit` or earlier.
fn pull(network: Network, edit spans: List<Span>, point: Point, limit: Time) {
  if spans[point.task].at(point.end) <= limit { return }
  spans[point.task] = last_fit(network, point, limit)
}

fn last_fit(network: Network, point: Point, limit: Time) -> Span {
  last_span(network.calendar_of(point.task), network.nodes[point.task].minutes, point.end, limit)
    else panic("the earliest dates meet this limit")
}
