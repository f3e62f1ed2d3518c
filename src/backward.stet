// Finds the latest dates. Each task begins as late as the project's finish allows, and then each
// link pulls it back just as far as it has to.
//
// Nothing here can run out of time, since the earliest dates already meet every limit.
import ./clock { Time }
import ./network { Network, Point }
import ./placing { Span, last_before, last_span }

// Returns the latest spans that keep every link, and don't move the finish of `early`.
pub fn latest(network: Network, early: [Span]) -> List<Span> {
  finish = network.finish_of(early)
  var spans = List<Span>()
  for task, span in early {
    spans.push(
      if network.is_finished(task) {
        span
      } else {
        last_fit(network, Point { task, end: :finish }, finish)
      }
    )
  }

  follow_links_back(network, edit spans)
  spans
}

fn follow_links_back(network: Network, edit spans: List<Span>) {
  for edge in reverse network.edges {
    if network.is_finished(edge.to.task) or network.recorded(edge.from) is not none { continue }
    to = spans[edge.to.task].at(edge.to.end)
    limit = last_before(network.calendars[edge.calendar], to, edge.lag)
      else panic("the earliest dates keep this link")
    pull(network, edit spans, edge.from, limit)
  }
}

// Moves a task, if that's needed for `point` to be at `limit` or earlier.
fn pull(network: Network, edit spans: List<Span>, point: Point, limit: Time) {
  if spans[point.task].at(point.end) <= limit { return }
  spans[point.task] = last_fit(network, point, limit)
}

fn last_fit(network: Network, point: Point, limit: Time) -> Span {
  last_span(network.calendar_of(point.task), network.nodes[point.task].minutes, point.end, limit)
    else panic("the earliest dates meet this limit")
}
