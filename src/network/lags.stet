// Works out which times an edge allows, by counting its lag in one calendar or in two.
part of network

pub fn Network.is_met(self, spans: [Span], edge: Edge) -> Bool {
  require spans.size == @nodes.size
  proved require @edges.has(edge)
  claim never panics
  claim result == link_is_met(self, spans, edge)

  from = @time_of(spans, edge.from)
  has_waited(@calendars[@lag_calendar(edge, from)], from, edge.lag, @time_of(spans, edge.to))
}

// Returns how early an edge's `to` can be, if its `from` is at this time.
pub fn Network.first_allowed(self, edge: Edge, from: Time) -> Time? {
  proved require @edges.has(edge)
  claim if result is some(first) { has_lag(self, edge, from, first) }
  claim every to: Time {
    has_lag(self, edge, from, to) == (result is some(first) and first <= to)
  }

  first_after(@calendars[@lag_calendar(edge, from)], from, edge.lag)
}

// Returns how late an edge's `from` can be, if its `to` is at this time.
pub fn Network.last_allowed(self, edge: Edge, to: Time) -> Time? {
  proved require @edges.has(edge)
  claim if result is some(last) { has_lag(self, edge, last, to) }
  claim every from: Time {
    has_lag(self, edge, from, to) == (result is some(last) and from <= last)
  }

  last = try last_before(@calendars[edge.calendar], to, edge.lag)
  if not edge.is_in_both_calendars { return last }
  min(last, try last_before(@calendar_of(edge.from.task), to, edge.lag))
}

// Returns the calendar that lets go of an edge last, if its `from` is at this time. If both do at
// once, it's the edge's own.
pub fn Network.lag_calendar(self, edge: Edge, from: Time) -> Size {
  proved require edge.calendar < @calendars.size and edge.from.task < @nodes.size
  claim result < @calendars.size
  claim every to: Time {
    has_lag(self, edge, from, to) == waits(@calendars[result], from, edge.lag, to)
  }

  if not edge.is_in_both_calendars { return edge.calendar }
  other = @nodes[edge.from.task].calendar
  first = first_after(@calendars[edge.calendar], from, edge.lag) else return edge.calendar
  if has_waited(@calendars[other], from, edge.lag, first) { edge.calendar } else { other }
}
