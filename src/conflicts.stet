// Finds what a set of dates fails to honor. It only looks at the dates, and not at how they were
// found.

import ./clock { Time }
import ./network { Edge, Network, Pin, Point }
import ./placing { Span }
import ./rules { date_is_met, link_is_met }

// A link is only ever broken by something that has already happened. A hand-over never is, since it
// only orders the work that's left.
pub type Conflict = missed_date(Pin) | broken_link(Edge)

// Returns the point whose date explains the conflict.
pub fn Conflict.point(self) -> Point {
  match self {
    :missed_date(pin) => pin.point()
    :broken_link(edge) => edge.from
  }
}

// Whether the list has every date that's missed and every link that's broken, and nothing else.
pub spec fn are_exact(network: Network, spans: [Span], conflicts: [Conflict]) -> Bool {
  (every pin in network.pins {
    date_is_met(network, spans, pin) or conflicts.has(:missed_date(pin))
  })
    and (every edge in network.edges {
      not is_broken(network, spans, edge) or conflicts.has(:broken_link(edge))
    })
    and every conflict in conflicts {
      match conflict {
        :missed_date(pin) => network.pins.has(pin) and not date_is_met(network, spans, pin)
        :broken_link(edge) => network.edges.has(edge) and is_broken(network, spans, edge)
      }
    }
}

spec fn is_broken(network: Network, spans: [Span], edge: Edge) -> Bool {
  edge.link is not none and not link_is_met(network, spans, edge)
}

pub fn find(network: Network, spans: [Span]) -> List<Conflict> {
  require spans.size == network.nodes.size
  claim are_exact(network, spans, result)

  missed = network.pins.filter(pin => not is_met(pin, network.time_of(spans, pin.point())))
  broken = network.edges.filter(edge => not edge.is_hand_over() and not network.is_met(spans, edge))
  prove every edge in network.edges { broken.has(edge) == is_broken(network, spans, edge) }
  missed.map(pin => Conflict.missed_date(pin)) + broken.map(edge => Conflict.broken_link(edge))
}

fn is_met(pin: Pin, actual: Time) -> Bool {
  (actual >= pin.soonest or not pin.rule.forbids_earlier)
    and (actual <= pin.at or not pin.rule.forbids_later)
}
