// Finds what a set of dates fails to honor. It only looks at the dates, and not at how they were
// found.
pub module

import ./clock { Time }
import ./network { Network, Pin, Point }
import ./placing { Span }

pub type Conflict = missed_date(Pin)

// Returns the point whose date explains the conflict.
pub fn Conflict.point(self) -> Point {
  match self {
    :missed_date(pin) => pin.point()
  }
}

pub fn find(network: Network, spans: [Span]) -> List<Conflict> {
  missed = network.pins.filter(pin => not is_met(pin, network.time_of(spans, pin.point())))
  missed.map(pin => Conflict.missed_date(pin))
}

fn is_met(pin: Pin, actual: Time) -> Bool {
  if actual < pin.at {
    not pin.rule.forbids_earlier
  } else {
    actual == pin.at or not pin.rule.forbids_later
  }
}
