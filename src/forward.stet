// Finds the earliest dates. Each task begins as early as the project does, and then each fixed date
// and link pushes it just as far as it has to.
//
// A task that has started is placed by the work that it has left, so a link to its start holds back
// the rest of its work. A task that has finished never moves.
import ./clock { Minutes, Time }
import ./network { Cause, Network, Point }
import ./placing { Span, first_after, first_span }
import ./project { Problem }
import ./rules {
  are_held, are_no_later, is_delayed, is_open, is_placed, is_valid, keeps_link, keeps_links,
  keeps_pin, suits,
}

// A task's cause is whatever pushed it last.
pub data Earliest { spans: List<Span>, causes: List<Cause> }

// Whether every task is held by its cause, and no link has pushed one yet.
spec fn Earliest.causes_are_dates(self, network: Network) -> Bool {
  are_held(network, @spans, @causes) and every cause in @causes { cause is not :link(_) }
}

pub fn earliest(network: Network) -> Earliest {
  claim succeeds or fails :out_of_time(_)
  claim if succeeds {
    is_valid(network, result.spans) and are_held(network, result.spans, result.causes)
  }

  claim every other: List<Span> {
    if is_valid(network, other) { succeeds and are_no_later(result.spans, other) }
  }

  var dates = Earliest { spans: [], causes: [] }
  opening: Cause = if network.now > network.start { :status_date } else { :project_start }
  for task, node in network.nodes {
    invariant dates.spans.size == task and dates.causes_are_dates(network)

    if node.progress is :finished(span) {
      dates.spans.push(span)
      dates.causes.push(:recorded)
    } else {
      dates.spans.push(first_fit(network, Point { task, end: :start }, network.now))
      dates.causes.push(opening)
    }
  }

  for at, pin in network.pins {
    invariant is_placed(network, dates.spans) and dates.causes_are_dates(network)
    invariant every i, span in dates.spans { not is_open(network, i) or span.start >= network.now }
    invariant every i in 0..at { keeps_pin(network, dates.spans, network.pins[i]) }

    // A push is never further than it has to be, so no schedule is ever passed.
    invariant every other: List<Span> {
      if is_valid(network, other) { are_no_later(dates.spans, other) }
    }

    if pin.rule.forbids_earlier and not network.is_finished(pin.task) {
      dates.push(network, pin.point(), pin.at, :fixed_date(pin))
    }
  }

  dates.follow_links(network)
  dates
}

// Returns the spans once a task has slipped by some of its own working minutes, and has pushed
// whatever waits for it.
pub fn delayed(network: Network, take dates: Earliest, task: Size, minutes: Minutes) -> List<Span> {
  spec early = (old dates).spans

  proved require is_valid(network, early) and is_open(network, task)
  proved require dates.causes.size == early.size
  claim succeeds or fails :out_of_time(_)
  claim if succeeds { is_delayed(network, early, task, minutes, result) }
  claim every other: List<Span> {
    if is_delayed(network, early, task, minutes, other) { succeeds and are_no_later(result, other) }
  }

  limit = first_after(network.calendar_of(task), dates.spans[task].start, minutes)
    else fail Problem.out_of_time(network.nodes[task].name)
  dates.spans[task] = first_fit(network, Point { task, end: :start }, limit)
  dates.follow_links(network)
  dates.spans
}

fn Earliest.follow_links(edit self, network: Network) {
  proved require is_placed(network, @spans) and @causes.size == @spans.size
  claim succeeds or fails :out_of_time(_)
  claim if succeeds and (old self).causes_are_dates(network) { are_held(network, @spans, @causes) }
  claim if succeeds {
    is_placed(network, @spans) and keeps_links(network, @spans) and are_no_later(old @spans, @spans)
  }

  claim every other: List<Span> {
    if is_placed(network, other)
        and keeps_links(network, other)
        and are_no_later(old @spans, other) {
      succeeds and are_no_later(@spans, other)
    }
  }

  for at, edge in network.edges {
    invariant is_placed(network, @spans) and are_no_later(old @spans, @spans)
    invariant if (old self).causes_are_dates(network) {
      are_held(network, @spans, @causes) and every cause in @causes {
        if cause is :link(done) {
          every later in network.edges[at..] { later.to.task != done.from.task }
        }
      }
    }

    invariant every i in 0..at { keeps_link(network, @spans, network.edges[i]) }
    invariant every other: List<Span> {
      if is_placed(network, other)
          and keeps_links(network, other)
          and are_no_later(old @spans, other) {
        are_no_later(@spans, other)
      }
    }

    if network.is_finished(edge.to.task) { continue }
    from = network.time_of(@spans, edge.from)
    limit = first_after(network.calendars[edge.calendar], from, edge.lag)
      else fail Problem.out_of_time(network.nodes[edge.to.task].name)
    @push(network, edge.to, limit, :link(edge))
  }
}

// Moves a task, if that's needed for `point` to be at `limit` or later.
fn Earliest.push(edit self, network: Network, point: Point, limit: Time, cause: Cause) {
  proved require is_placed(network, @spans) and is_open(network, point.task)
  proved require @causes.size == @spans.size
  claim @causes.size == @spans.size
  claim is_placed(network, @spans) and are_no_later(old @spans, @spans)
  claim every task, span in @spans { task == point.task or span == (old @spans)[task] }
  claim if succeeds {
    identical(self, old self)
      or (@causes == (old @causes).with_item_at(point.task, cause) and every other: Span {
        if suits(network, point.task, other) and other.at(point.end) >= limit {
          @spans[point.task].is_no_later_than(other)
        }
      })
  }

  claim if succeeds { @spans[point.task].at(point.end) >= limit }
  claim every other: List<Span> {
    if is_placed(network, other)
        and are_no_later(old @spans, other)
        and other[point.task].at(point.end) >= limit {
      succeeds and are_no_later(@spans, other)
    }
  }

  if @spans[point.task].at(point.end) >= limit { return }
  @spans[point.task] = first_fit(network, point, limit)
  @causes[point.task] = cause
}

fn first_fit(network: Network, point: Point, limit: Time) -> Span {
  proved require is_open(network, point.task)
  claim if succeeds {
    suits(network, point.task, result) and result.at(point.end) >= limit
  }

  claim every other: Span {
    if suits(network, point.task, other) and other.at(point.end) >= limit {
      succeeds and result.is_no_later_than(other)
    }
  }

  node = network.nodes[point.task]
  first_span(network.calendar_of(point.task), node.minutes, point.end, limit)
    else fail Problem.out_of_time(node.name)
}
