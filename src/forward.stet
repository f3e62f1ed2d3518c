// Finds the earliest dates. Each task begins as early as the project does, and then each fixed date
// and link pushes it just as far as it has to.
//
// A task that has started is placed by the work that it has left, so a link to its start holds back
// the rest of its work. A task that has finished never moves.
import ./clock { Minutes, Time }
import ./network { Cause, Network, Point }
import ./placing { Span, first_after, first_span }
import ./project { Problem }

// A task's cause is whatever pushed it last.
pub data Earliest { spans: List<Span>, causes: List<Cause> }

pub fn earliest(network: Network) -> Earliest {
  var dates = Earliest { spans: [], causes: [] }
  opening: Cause = if network.now > network.start { :status_date } else { :project_start }
  for task, node in network.nodes {
    if node.progress is :finished(span) {
      dates.spans.push(span)
      dates.causes.push(:recorded)
    } else {
      dates.spans.push(first_fit(network, Point { task, end: :start }, network.now))
      dates.causes.push(opening)
    }
  }

  for pin in network.pins {
    if pin.rule.forbids_earlier and not network.is_finished(pin.task) {
      dates.push(network, pin.point(), pin.at, :fixed_date(pin))
    }
  }

  dates.follow_links(network)
  dates
}

// Returns the spans once a task has slipped by some of its own working minutes, and has pushed
// whatever waits for it.
pub fn delayed(network: Network, take dates: Earliest, task: Size, minutes: Minutes) -> List<Span> {
  limit = first_after(network.calendar_of(task), dates.spans[task].start, minutes)
    else fail Problem.out_of_time(network.nodes[task].name)
  dates.spans[task] = first_fit(network, Point { task, end: :start }, limit)
  dates.follow_links(network)
  dates.spans
}

fn Earliest.follow_links(edit self, network: Network) {
  for edge in network.edges {
    if network.is_finished(edge.to.task) { continue }
    from = network.time_of(@spans, edge.from)
    limit = first_after(network.calendars[edge.calendar], from, edge.lag)
      else fail Problem.out_of_time(network.nodes[edge.to.task].name)
    @push(network, edge.to, limit, :link(edge))
  }
}

// Moves a task, if that's needed for `point` to be at `limit` or later.
fn Earliest.push(edit self, network: Network, point: Point, limit: Time, cause: Cause) {
  if @spans[point.task].at(point.end) >= limit { return }
  @spans[point.task] = first_fit(network, point, limit)
  @causes[point.task] = cause
}

fn first_fit(network: Network, point: Point, limit: Time) -> Span {
  node = network.nodes[point.task]
  first_span(network.calendar_of(point.task), node.minutes, point.end, limit)
    else fail Problem.out_of_time(node.name)
}
