// Places one piece of work, or one wait, on a calendar.
//
// Going back isn't the inverse of going forward, since a whole weekend counts the same as Friday at
// five. So each direction has its own function, which finds the first or the last time that will
// do.

import ./calendar { Calendar, count_ends }
import ./clock { Minutes, Time, last_minute, minutes_per_day }

pub type End = start | finish

// Work begins with a working minute and ends with one. A milestone has no work, and may fall at any
// time, so that one which follows Friday's work is on Friday.
pub data Span { start: Time, finish: Time }

pub fn Span.at(self, end: End) -> Time {
  claim result == if end is :start { @start } else { @finish }

  match end {
    :start => @start
    :finish => @finish
  }
}

// Whether a span is exactly this much work, with no idle time at either end.
pub spec fn fits(calendar: Calendar, minutes: Int, span: Span) -> Bool {
  if minutes == 0 { return span.start == span.finish }
  calendar.count(span.finish.minute) - calendar.count(span.start.minute) == minutes
    and calendar.works(span.start.minute)
    and calendar.works(span.finish.minute - 1)
}

pub spec fn Span.is_no_later_than(self, other: Span) -> Bool {
  @start <= other.start and @finish <= other.finish
}

// Returns the first span of this much work whose `end` is at `limit` or later.
pub fn first_span(calendar: Calendar, minutes: Minutes, end: End, limit: Time) -> Span? {
  claim if result is some(span) { fits(calendar, minutes, span) and span.at(end) >= limit }
  claim every other: Span {
    if fits(calendar, minutes, other) and other.at(end) >= limit {
      result is some(span) and span.is_no_later_than(other)
    }
  }

  proof count_ends(calendar)
  if minutes == 0 { return Span { start: limit, finish: limit } }
  skipped = match end {
    :start => calendar.worked_before(limit)
    :finish => {
      // The last minute of the work begins no sooner than this.
      minute_before = Time { minute: max(limit.minute - 1, 0) }
      max(calendar.worked_before(minute_before) - (minutes - 1), 0)
    }
  }

  span_after(calendar, skipped, minutes)
}

// Returns the last span of this much work whose `end` is at `limit` or earlier.
pub fn last_span(calendar: Calendar, minutes: Minutes, end: End, limit: Time) -> Span? {
  claim if result is some(span) { fits(calendar, minutes, span) and span.at(end) <= limit }
  claim every other: Span {
    if fits(calendar, minutes, other) and other.at(end) <= limit {
      result is some(span) and other.is_no_later_than(span)
    }
  }

  proof count_ends(calendar)
  if minutes == 0 { return Span { start: limit, finish: limit } }
  skipped = match end {
    :start => {
      // The first minute of the work ends no later than this.
      minute_after = Time { minute: min(limit.minute + 1, last_minute) }
      min(calendar.worked_before(minute_after) - 1, calendar.total - minutes)
    }
    :finish => calendar.worked_before(limit) - minutes
  }

  span_after(calendar, skipped, minutes)
}

// Returns the span that leaves `skipped` of the calendar's working minutes before it.
fn span_after(calendar: Calendar, skipped: Int, minutes: Minutes) -> Span? {
  proved require minutes > 0
  claim (result is not none) == (0 <= skipped <= calendar.total - minutes)
  claim if result is some(span) {
    fits(calendar, minutes, span) and calendar.count(span.start.minute) == skipped
  }

  start = try calendar.working_minute(skipped)
  last = try calendar.working_minute(skipped + minutes - 1)
  Span { start, finish: Time { minute: last.minute + 1 } }
}

// Whether `stop` is the end of the last minute that's worked before `at` on the same date, or is
// `at` if there's no such minute. Midnight belongs to the date that it ends.
pub spec fn is_last_stop(calendar: Calendar, at: Time, stop: Time) -> Bool {
  opaque
  midnight = (at.minute - 1) / minutes_per_day * minutes_per_day
  midnight <= stop.minute <= at.minute
    and (every minute in stop.minute..at.minute { not calendar.works(minute) })
    and ((midnight < stop.minute and calendar.works(stop.minute - 1))
      or (stop == at and every minute in midnight..at.minute { not calendar.works(minute) }))
}

// Returns when work stopped earlier on the date of `at`, if there's been none since, or else `at`.
pub fn last_stop(calendar: Calendar, at: Time) -> Time {
  claim is_last_stop(calendar, at, result)

  proof count_ends(calendar)
  last = calendar.working_minute(calendar.worked_before(at) - 1) else return at
  is_same_date = last.minute / minutes_per_day == (at.minute - 1) / minutes_per_day
  if is_same_date { Time { minute: last.minute + 1 } } else { at }
}

// A wait in working minutes. A negative one is a lead, which allows an overlap.
pub type Lag = Int where -last_minute <= it <= last_minute

// Whether `to` is at least `lag` after `from`. With no lag the calendar plays no part, or Saturday
// would count as being after Sunday.
pub spec fn waits(calendar: Calendar, from: Time, lag: Int, to: Time) -> Bool {
  if lag == 0 {
    from <= to
  } else {
    calendar.count(to.minute) - calendar.count(from.minute) >= lag
  }
}

pub fn has_waited(calendar: Calendar, from: Time, lag: Lag, to: Time) -> Bool {
  claim result == waits(calendar, from, lag, to)

  if lag == 0 { from <= to } else { calendar.minutes_between(from, to) >= lag }
}

// Returns the first time that's at least `lag` after `from`.
pub fn first_after(calendar: Calendar, from: Time, lag: Lag) -> Time? {
  claim if result is some(first) { waits(calendar, from, lag, first) }
  claim every to: Time {
    waits(calendar, from, lag, to) == (result is some(first) and first <= to)
  }

  proof count_ends(calendar)
  if lag == 0 { return from }
  count = calendar.worked_before(from) + lag
  if count <= 0 { return Time { minute: 0 } }
  last = try calendar.working_minute(count - 1)
  Time { minute: last.minute + 1 }
}

// Returns the last time that's at least `lag` before `to`.
pub fn last_before(calendar: Calendar, to: Time, lag: Lag) -> Time? {
  claim if result is some(last) { waits(calendar, last, lag, to) }
  claim every from: Time {
    waits(calendar, from, lag, to) == (result is some(last) and from <= last)
  }

  proof count_ends(calendar)
  if lag == 0 { return to }
  count = calendar.worked_before(to) - lag
  if count >= calendar.total {
    Time { minute: last_minute }
  } else {
    calendar.working_minute(count)
  }
}
