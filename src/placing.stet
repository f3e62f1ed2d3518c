// Places one piece of work, or one wait, on a calendar.
//
// Going back isn't the inverse of going forward, since a whole weekend counts the same as Friday at
// five. So each direction has its own function, which finds the first or the last time that will
// do.
pub module

import ./calendar { Calendar }
import ./clock { Minutes, Time, last_minute }

pub type End = start | finish

// Work begins with a working minute and ends with one. A milestone has no work, and may fall at any
// time, so that one which follows Friday's work is on Friday.
pub data Span { start: Time, finish: Time }

pub fn Span.at(self, end: End) -> Time {
  match end {
    :start => @start
    :finish => @finish
  }
}

// Returns the first span of this much work whose `end` is at `limit` or later.
pub fn first_span(calendar: Calendar, minutes: Minutes, end: End, limit: Time) -> Span? {
  if minutes == 0 { return Span { start: limit, finish: limit } }
  skipped = match end {
    :start => calendar.worked_before(limit)
    :finish => {
      // The last minute of the work begins no sooner than this.
      minute_before = Time { minute: max(limit.minute - 1, 0) }
      max(calendar.worked_before(minute_before) - (minutes - 1), 0)
    }
  }

  span_after(calendar, skipped, minutes)
}

// Returns the last span of this much work whose `end` is at `limit` or earlier.
pub fn last_span(calendar: Calendar, minutes: Minutes, end: End, limit: Time) -> Span? {
  if minutes == 0 { return Span { start: limit, finish: limit } }
  skipped = match end {
    :start => {
      // The first minute of the work ends no later than this.
      minute_after = Time { minute: min(limit.minute + 1, last_minute) }
      min(calendar.worked_before(minute_after) - 1, calendar.total - minutes)
    }
    :finish => calendar.worked_before(limit) - minutes
  }

  span_after(calendar, skipped, minutes)
}

// Returns the span that leaves `skipped` of the calendar's working minutes before it.
fn span_after(calendar: Calendar, skipped: Int, minutes: Minutes) -> Span? {
  start = try calendar.working_minute(skipped)
  last = try calendar.working_minute(skipped + minutes - 1)
  Span { start, finish: Time { minute: last.minute + 1 } }
}

// A wait in working minutes. A negative one is a lead, which allows an overlap.
pub type Lag = Int where -last_minute <= it <= last_minute

// Whether `to` is at least `lag` after `from`. With no lag the calendar plays no part, or Saturday
// would count as being after Sunday.
pub fn has_waited(calendar: Calendar, from: Time, lag: Lag, to: Time) -> Bool {
  if lag == 0 { from <= to } else { calendar.minutes_between(from, to) >= lag }
}

// Returns the first time that's at least `lag` after `from`.
pub fn first_after(calendar: Calendar, from: Time, lag: Lag) -> Time? {
  if lag == 0 { return from }
  count = calendar.worked_before(from) + lag
  if count <= 0 { return Time { minute: 0 } }
  last = try calendar.working_minute(count - 1)
  Time { minute: last.minute + 1 }
}

// Returns the last time that's at least `lag` before `to`.
pub fn last_before(calendar: Calendar, to: Time, lag: Lag) -> Time? {
  if lag == 0 { return to }
  count = calendar.worked_before(to) - lag
  if count >= calendar.total {
    Time { minute: last_minute }
  } else {
    calendar.working_minute(count)
  }
}
