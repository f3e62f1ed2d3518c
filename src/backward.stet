// Finds the latest dates. Each task begins as late as the project's finish allows, and then each
// link pulls it back just as far as it has to.
//
// Nothing here can run out of time, since the earliest dates already meet every limit.
import ./clock { Time }
import ./network { Edge, Network, Point }
import ./placing { Span, last_span }
import ./rules {
  all_finish_by, allows, are_no_later, does_no_harm, has_happened, is_latest, is_latest_harmless,
  is_no_more_overdue, is_open, is_placed, is_valid, keeps_link, link_is_met, suits,
}

pub data LateDates {
  // As late as each task can be if only the finish matters. Slack is measured to these.
  last_chance: List<Span>,

  // As late as it can be without adding to the conflicts either. These are the latest dates.
  latest: List<Span>,
}

pub fn late_dates(network: Network, early: List<Span>, finish: Time) -> LateDates {
  proved require is_valid(network, early) and all_finish_by(early, finish)
  claim is_latest(network, result.last_chance, finish)
  claim is_latest_harmless(network, early, result.latest, finish)
  claim are_no_later(early, result.latest) and are_no_later(result.latest, result.last_chance)

  last_chance = keeping_finish(network, early, finish)
  LateDates { last_chance, latest: without_new_conflicts(network, early, last_chance) }
}

// Returns the latest spans that keep every link, and are done by `finish`.
fn keeping_finish(network: Network, early: List<Span>, finish: Time) -> List<Span> {
  proved require is_valid(network, early) and all_finish_by(early, finish)
  claim is_latest(network, result, finish) and are_no_later(early, result)

  var spans = List<Span>()
  for task, span in early {
    invariant every other: List<Span> {
      if is_valid(network, other) and all_finish_by(other, finish) {
        every i, each in spans { other[i].is_no_later_than(each) }
      }
    }

    spans.push(
      if network.is_finished(task) {
        span
      } else {
        last_fit(network, Point { task, end: :finish }, finish)
      }
    )
  }

  follow_links_back(network, edit spans, proof_only(early))
  spans
}

// Pulls the latest spans back further, so that they have no conflict that `early` doesn't, and miss
// no date by more than it does.
fn without_new_conflicts(
  network: Network,
  early: List<Span>,
  take spans: List<Span>,
) -> List<Span> {
  proved require is_valid(network, early)
    and is_placed(network, spans)
    and are_no_later(early, spans)
  claim does_no_harm(network, early, result)
  claim are_no_later(early, result) and are_no_later(result, old spans)
  claim every other: List<Span> {
    if does_no_harm(network, early, other) and are_no_later(other, old spans) {
      are_no_later(other, result)
    }
  }

  for at, pin in network.pins {
    invariant every i in 0..at { is_no_more_overdue(network, early, spans, network.pins[i]) }

    // A pull is never further than it has to be, so no harmless schedule is ever passed.
    invariant every other: List<Span> {
      if does_no_harm(network, early, other) and are_no_later(other, old spans) {
        are_no_later(other, spans)
      }
    }

    point = pin.point()
    if pin.rule.forbids_later and not network.has_happened(point) {
      pull(network, edit spans, point, max(pin.at, network.time_of(early, point)))
    }
  }

  // With a lead, a task can have started before the one that it's linked to is done.
  for at, edge in network.edges {
    invariant is_placed(network, spans)
      and are_no_later(early, spans)
      and are_no_later(spans, old spans)
    invariant every pin in network.pins { is_no_more_overdue(network, early, spans, pin) }
    invariant every other: List<Span> {
      if does_no_harm(network, early, other) and are_no_later(other, old spans) {
        are_no_later(other, spans)
      }
    }

    invariant every i in 0..at {
      if has_happened(network.nodes, network.edges[i].to)
          and link_is_met(network, early, network.edges[i]) {
        link_is_met(network, spans, network.edges[i])
      }
    }

    to = network.recorded(edge.to) else continue
    if not network.has_happened(edge.from) and network.is_met(early, edge) {
      pull(network, edit spans, edge.from, network.last_allowed(edge, to) else never)
    }
  }

  follow_links_back(network, edit spans, proof_only(early))
  spans
}

fn follow_links_back(network: Network, edit spans: List<Span>, early: ProofOnly<List<Span>>) {
  proved require is_valid(network, early)
    and is_placed(network, spans)
    and are_no_later(early, spans)
  claim is_placed(network, spans) and are_no_later(spans, old spans)
  claim every other: List<Span> {
    if is_valid(network, other) and are_no_later(other, old spans) {
      are_no_later(other, spans) and is_valid(network, spans)
    }
  }

  for at, edge in reverse network.edges {
    invariant every i in at..network.edges.size {
      has_happened(network.nodes, network.edges[i].from)
        or keeps_link(network, spans, network.edges[i])
    }

    invariant every other: List<Span> {
      if is_valid(network, other) and are_no_later(other, old spans) { are_no_later(other, spans) }
    }

    if network.is_finished(edge.to.task) or network.has_happened(edge.from) { continue }
    to = spans[edge.to.task].at(edge.to.end)
    pull(network, edit spans, edge.from, network.last_allowed(edge, to) else never)
  }
}

// Moves a task, if that's needed for `point` to be at `limit` or earlier.
fn pull(network: Network, edit spans: List<Span>, point: Point, limit: Time) {
  proved require is_placed(network, spans) and is_open(network, point.task)
  proved require can_meet(network, point, limit)
  claim is_placed(network, spans) and are_no_later(spans, old spans)
  claim every task, span in spans { task == point.task or span == (old spans)[task] }
  claim spans[point.task].at(point.end) <= limit
  claim every other: List<Span> {
    if is_placed(network, other)
        and are_no_later(other, old spans)
        and other[point.task].at(point.end) <= limit {
      are_no_later(other, spans)
    }
  }

  if spans[point.task].at(point.end) <= limit { return }
  spans[point.task] = last_fit(network, point, limit)
}

fn last_fit(network: Network, point: Point, limit: Time) -> Span {
  proved require is_open(network, point.task) and can_meet(network, point, limit)
  claim suits(network, point.task, result) and result.at(point.end) <= limit
  claim every other: Span {
    if suits(network, point.task, other) and other.at(point.end) <= limit {
      other.is_no_later_than(result)
    }
  }

  last_span(network.calendar_of(point.task), network.nodes[point.task].minutes, point.end, limit)
    else never
}

spec fn can_meet(network: Network, point: Point, limit: Time) -> Bool {
  any span: Span {
    suits(network, point.task, span) and span.at(point.end) <= limit
  }
}
