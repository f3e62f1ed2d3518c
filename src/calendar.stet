// A working calendar: a regular week, and dates on which other hours apply.
//
// All of its arithmetic comes down to counting the working minutes before a time, and finding the
// minute that has a given count. Neither walks through the days, so a task of ten years costs no
// more than one of ten minutes.

import json { Json }
import time
import ./clock { Minute, Time, last_minute, minutes_per_day }
import ./week { Shift, Week }

// Dates on which `shifts` replace the regular week. With no shifts, they're days off.
pub data Exception { from: time.Date, through: time.Date? = none, shifts: List<Shift> = [] }
  where from.year >= 1, "\"from\" must be in the year 1 or later",
    from <= (through else from), "\"through\" can't be before \"from\""

pub Exception is Json

spec fn Exception.covers(self, minute: Int) -> Bool {
  time.epoch_day(@from) <= clock.day_number(minute) <= time.epoch_day(@through else @from)
}

// Whether a minute is worked, going only by what the manager wrote.
pub spec fn is_worked(regular: [Shift], exceptions: [Exception], minute: Int) -> Bool {
  last = exceptions.last() else return week.are_on(regular, minute)
  if last.covers(minute) { return week.are_on(last.shifts, minute) }
  is_worked(regular, exceptions[..exceptions.size - 1], minute)
}

// Whether the calendar has exactly those minutes. Work can't begin at the last minute of time,
// since it would have no finish.
pub spec fn Calendar.follows(self, regular: [Shift], exceptions: [Exception]) -> Bool {
  opaque
  every minute: Minute {
    @works(minute) == (minute < last_minute and is_worked(regular, exceptions, minute))
  }
}

fn Exception.start(self) -> Minute {
  claim every minute: Minute {
    (result <= minute) == (time.epoch_day(@from) <= clock.day_number(minute))
  }

  (Time.start_of(@from) else never).minute
}

fn Exception.end(self) -> Minute {
  claim every minute in 0..last_minute {
    (minute < result) == (clock.day_number(minute) <= time.epoch_day(@through else @from))
  }

  last_day = Time.start_of(@through else @from) else never

  // The midnight that ends the year 9999 is a minute past the last that has a name.
  min(last_day.minute + minutes_per_day, last_minute)
}

// A stretch of time that follows one week's hours.
data Period {
  from: Minute,
  to: Minute,
  week: Frozen<Week>,
  worked_before: Int,  // The calendar's count at `from`.
  offset: Int,         // What to add to the week's count to get the calendar's.
}

// `total` is how many working minutes it has in all of time.
pub type Calendar { periods: List<Period>, pub readonly total: Int }
  claim @periods.size > 0 and @periods[@periods.size - 1].to == last_minute
  claim are_chained(@periods, @total)

pub spec fn Calendar.works(self, minute: Int) -> Bool {
  opaque
  any period in @periods {
    period.from <= minute < period.to and period.week.works(minute)
  }
}

// The working minutes before `minute`, counted one by one.
pub spec fn Calendar.count(self, minute: Int) -> Int {
  opaque
  if minute <= 0 { 0 } else { @count(minute - 1) + Int(@works(minute - 1)) }
}

// Each period takes up the time and the count where the one before it left them, beginning at 0.
spec fn are_chained(periods: [Period], total: Int) -> Bool {
  (every j in 0..periods.size {
    every i in 0..j { periods[i].to <= periods[j].from }
  })
    and (every i, period in periods {
      period.from <= period.to
        and period.from == (if i == 0 { 0 } else { periods[i - 1].to })
        and period.worked_before
          == (if i == 0 { 0 } else { periods[i - 1].count(periods[i - 1].to) })
        and period.worked_before == period.count(period.from)
    })
    and total == if periods.last() is some(last) { last.count(last.to) } else { 0 }
}

spec fn Period.count(self, minute: Int) -> Int { @offset + @week.count(minute) }

// Where exceptions overlap, the one that's listed later applies.
pub fn Calendar.new(regular: [Shift], exceptions: [Exception] = []) -> Calendar {
  claim result.follows(regular, exceptions)

  boundaries = boundaries_of(exceptions)
  var weeks = List.filled(boundaries.size - 1, Frozen.of(Week.of(regular)))
  for index, exception in exceptions {
    invariant every at, each in weeks {
      every minute in boundaries[at]..boundaries[at + 1] {
        each.works(minute) == is_worked(regular, exceptions[..index], minute)
      }
    }

    week = Frozen.of(Week.of(exception.shifts))
    start = exception.start()
    end = exception.end()
    first = boundaries.partition_point(boundary => boundary < start)
    for at in first..boundaries.partition_point(boundary => boundary < end) { weeks[at] = week }
  }

  Calendar.of_periods(boundaries, weeks)
}

// Returns the times at which the hours may change, in order, from the start of time to its end.
fn boundaries_of(exceptions: [Exception]) -> List<Minute> {
  claim result.size >= 2 and result[0] == 0 and result[result.size - 1] == last_minute
  claim every j in 0..result.size {
    every i in 0..j { result[i] < result[j] }
  }

  claim every exception in exceptions {
    result.has(exception.start()) and result.has(exception.end())
  }

  var boundaries: List<Minute> = [0, last_minute]
  for exception in exceptions { boundaries.extend([exception.start(), exception.end()]) }
  boundaries.sort()
  boundaries.dedup()
  boundaries
}

// Each week applies from the boundary with the same index to the next boundary.
fn Calendar.of_periods(boundaries: [Minute], weeks: [Frozen<Week>]) -> Calendar {
  proved require weeks.size > 0 and boundaries.size == weeks.size + 1 and boundaries.is_sorted()
  proved require boundaries[0] == 0 and boundaries[weeks.size] == last_minute
  claim every minute: Minute {
    result.works(minute) == any at, week in weeks {
      boundaries[at] <= minute < boundaries[at + 1] and week.works(minute)
    }
  }

  var periods = List<Period>(), total = 0
  for at, each in weeks {
    invariant periods.size == at and are_chained(periods, total) and 0 <= total <= boundaries[at]
    invariant every i, period in periods {
      period.from == boundaries[i]
        and period.to == boundaries[i + 1]
        and identical(period.week, weeks[i])
    }

    proof week.count_rises(each, boundaries[at], boundaries[at + 1])
    offset = total - each.worked_before(boundaries[at])
    periods.push(Period {
      from: boundaries[at],
      to: boundaries[at + 1],
      week: each,
      worked_before: total,
      offset,
    })

    total = offset + each.worked_before(boundaries[at + 1])
  }

  Calendar { periods, total }
}

// Counts the working minutes from the start of time up to `instant`.
pub fn Calendar.worked_before(self, instant: Time) -> Int {
  claim result == @count(instant.minute)

  at = @periods.partition_point(each => each.from <= instant.minute) - 1
  period = @periods[at]
  proof period_counts(self, at, instant.minute)
  period.offset + period.week.worked_before(instant.minute)
}

// Returns the start of the working minute that has `count` others before it, if there is one.
pub fn Calendar.working_minute(self, count: Int) -> Time? {
  claim (result is not none) == (0 <= count < @total)
  claim if result is some(found) { @count(found.minute) == count and @works(found.minute) }

  if not 0 <= count < @total { return none }
  at = @periods.partition_point(each => each.worked_before <= count) - 1
  period = @periods[at]
  proof week.count_is_bounded(period.week, period.to)
  minute = period.week.working_minute(count - period.offset)
  proof {
    week.count_steps(period.week, minute)
    if minute < period.from { week.count_rises(period.week, minute + 1, period.from) }
    if minute >= period.to { week.count_rises(period.week, period.to, minute) }
    period_counts(self, at, minute)
  }

  Time { minute }
}

// Counts the working minutes between two times. It's negative if `to` comes first.
pub fn Calendar.minutes_between(self, from: Time, to: Time) -> Int {
  claim result == @count(to.minute) - @count(from.minute)

  @worked_before(to) - @worked_before(from)
}

proof fn period_counts(calendar: Calendar, at: Int, minute: Int) {
  require 0 <= at < calendar.periods.size
  require calendar.periods[at].from <= minute <= calendar.periods[at].to
  decreases minute + at
  claim calendar.count(minute) == calendar.periods[at].count(minute)

  if minute > calendar.periods[at].from {
    period_counts(calendar, at, minute - 1)
    week.count_steps(calendar.periods[at].week, minute - 1)
  } else {
    if at > 0 { period_counts(calendar, at - 1, minute) }
  }
}

pub proof fn count_steps(calendar: Calendar, minute: Int) {
  require minute >= 0

  about calendar.works(minute)
  claim calendar.count(minute + 1) == calendar.count(minute) + Int(calendar.works(minute))
}

pub proof fn count_rises(calendar: Calendar, from: Int, to: Int) {
  require 0 <= from <= to
  decreases to

  about calendar.count(from), calendar.count(to)
  claim 0 <= calendar.count(to) - calendar.count(from) <= to - from
  if from < to { count_rises(calendar, from, to - 1) }
}

pub proof fn count_ends(calendar: Calendar) {
  claim calendar.count(0) == 0 and calendar.count(last_minute) == calendar.total
  claim every minute: Int {
    if calendar.works(minute) { 0 <= minute < last_minute }
  }

  period_counts(calendar, calendar.periods.size - 1, last_minute)
}
