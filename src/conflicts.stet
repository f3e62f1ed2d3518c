// Finds what a set of dates fails to honor. It only looks at the dates, and not at how they were
// found.
pub module

import ./clock { Time }
import ./network { Edge, Network, Pin, Point }
import ./placing { Span }

// A link is only ever broken by something that has already happened.
pub type Conflict = missed_date(Pin) | broken_link(Edge)

// Returns the point whose date explains the conflict.
pub fn Conflict.point(self) -> Point {
  match self {
    :missed_date(pin) => pin.point()
    :broken_link(edge) => edge.from
  }
}

pub fn find(network: Network, spans: [Span]) -> List<Conflict> {
  missed = network.pins.filter(pin => not is_met(pin, network.time_of(spans, pin.point())))
  broken = network.edges.filter(edge => not network.holds(spans, edge))
  missed.map(pin => Conflict.missed_date(pin)) + broken.map(edge => Conflict.broken_link(edge))
}

fn is_met(pin: Pin, actual: Time) -> Bool {
  if actual < pin.at {
    not pin.rule.forbids_earlier
  } else {
    actual == pin.at or not pin.rule.forbids_later
  }
}
