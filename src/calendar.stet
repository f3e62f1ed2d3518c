// A working calendar: a regular week, and dates on which other hours apply.
//
// All of its arithmetic comes down to counting the working minutes before a time, and finding the
// minute that has a given count. Neither walks through the days, so a task of ten years costs no
// more than one of ten minutes.
pub module

import json { Json }
import time
import ./clock { Minute, Time, last_minute, minutes_per_day }
import ./week { Shift, Week }

// Dates on which `shifts` replace the regular week. With no shifts, they're days off.
pub data Exception { from: time.Date, through: time.Date? = none, shifts: List<Shift> = [] }
  where from.year >= 1, "\"from\" must be in the year 1 or later",
    from <= (through else from), "\"through\" can't be before \"from\""

pub Exception is Json

fn Exception.start(self) -> Minute {
  (Time.start_of(@from) else panic("the year is at least 1")).minute
}

fn Exception.end(self) -> Minute {
  last_day = Time.start_of(@through else @from) else panic("the year is at least 1")

  // The midnight that ends the year 9999 is a minute past the last that has a name.
  min(last_day.minute + minutes_per_day, last_minute)
}

// A stretch of time that follows one week's hours.
data Period {
  from: Minute,
  to: Minute,
  week: Frozen<Week>,
  worked_before: Int,  // The calendar's count at `from`.
  offset: Int,         // What to add to the week's count to get the calendar's.
}

// The periods are in order, and cover all of time.
pub type Calendar { periods: List<Period>, pub readonly total: Int }

// Where exceptions overlap, the one that's listed later applies.
pub fn Calendar.new(regular: [Shift], exceptions: [Exception] = []) -> Calendar {
  var edges: List<Minute> = [0, last_minute]
  for exception in exceptions { edges.extend([exception.start(), exception.end()]) }
  edges.sort()
  edges.dedup()

  var weeks = List.filled(edges.size - 1, Frozen.of(Week.of(regular)))
  for exception in exceptions {
    week = Frozen.of(Week.of(exception.shifts))
    start = exception.start()
    end = exception.end()
    first = edges.partition_point(edge => edge < start)
    for at in first..edges.partition_point(edge => edge < end) { weeks[at] = week }
  }

  Calendar.of_periods(edges, weeks)
}

// Each week applies from the edge with the same index to the next edge.
fn Calendar.of_periods(edges: [Minute], weeks: [Frozen<Week>]) -> Calendar {
  var periods = List<Period>(), total = 0
  for at, week in weeks {
    offset = total - week.worked_before(edges[at])
    periods.push(Period { from: edges[at], to: edges[at + 1], week, worked_before: total, offset })
    total = offset + week.worked_before(edges[at + 1])
  }

  Calendar { periods, total }
}

// Counts the working minutes from the start of time up to `instant`.
pub fn Calendar.worked_before(self, instant: Time) -> Int {
  period = @periods[@periods.partition_point(each => each.from <= instant.minute) - 1]
  period.offset + period.week.worked_before(instant.minute)
}

// Returns the start of the working minute that has `count` others before it, if there is one.
pub fn Calendar.working_minute(self, count: Int) -> Time? {
  if not 0 <= count < @total { return none }
  period = @periods[@periods.partition_point(each => each.worked_before <= count) - 1]
  Time { minute: period.week.working_minute(count - period.offset) }
}

// Counts the working minutes between two times. It's negative if `to` comes first.
pub fn Calendar.minutes_between(self, from: Time, to: Time) -> Int {
  @worked_before(to) - @worked_before(from)
}
