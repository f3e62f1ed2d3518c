// Working hours that repeat every week. Minutes are numbered as in clock.stet, from a Monday.

import json { Json }
import ./clock { TimeOfDay, minutes_per_day }

const minutes_per_week = 7 * minutes_per_day

pub type Weekday = mon | tue | wed | thu | fri | sat | sun

// Part of a day, written as 08:00-12:30.
pub data Hours { from: TimeOfDay, to: TimeOfDay } where from < to

pub Hours is Shown {
  fn text(self) -> Text {
    "{clock.time_of_day_text(@from)}-{clock.time_of_day_text(@to)}"
  }
}

pub Hours is FromText {
  misfit = "must be hours within one day, such as 08:00-12:30 or 22:00-24:00"

  fn read(text: Str) -> Hours? {
    (left, right) = text.cut('-')
    from = try clock.read_time_of_day(left)
    to = try clock.read_time_of_day(try right)
    if from < to { Hours { from, to } } else { none }
  }
}

// Hours that are worked on each of some days.
pub data Shift {
  days: List<Weekday> = [:mon, :tue, :wed, :thu, :fri, :sat, :sun],
  hours: List<Hours>,
}

pub Shift is Json

// Whether the shifts, as the manager wrote them, include a minute.
pub spec fn are_on(shifts: [Shift], minute: Int) -> Bool {
  any shift in shifts {
    (any day in shift.days { Int(day) == minute / minutes_per_day % 7 })
      and any hours in shift.hours { hours.from <= minute % minutes_per_day < hours.to }
  }
}

// Unbroken work, in minutes since the week began.
data Run { from: Int, to: Int } where 0 <= from < to <= minutes_per_week

pub type Week { runs: List<Run>, pub readonly total: Int }
  claim are_in_order(@runs)
  claim @total == covered(@runs, minutes_per_week) and 0 <= @total <= minutes_per_week

pub spec fn Week.works(self, minute: Int) -> Bool { include(@runs, minute % minutes_per_week) }

// The lemmas at the end show that this counts the working minutes before `minute`.
pub spec fn Week.count(self, minute: Int) -> Int {
  opaque
  minute / minutes_per_week * @total + covered(@runs, minute % minutes_per_week)
}

spec fn include(runs: [Run], minute: Int) -> Bool {
  any run in runs { run.from <= minute < run.to }
}

spec fn are_in_order(runs: [Run]) -> Bool {
  every j in 0..runs.size {
    every i in 0..j { runs[i].to <= runs[j].from }
  }
}

spec fn covered(runs: [Run], minute: Int) -> Int {
  runs.sum(run => min(max(minute, run.from), run.to) - run.from)
}

// Shifts may be in any order. A minute that several of them cover counts once.
pub fn Week.of(shifts: [Shift]) -> Week {
  claim every minute: clock.Minute { result.works(minute) == are_on(shifts, minute) }

  var runs = List<Run>()
  sorted = runs_of(shifts).sorted_by(run => run.from)
  for at, run in sorted {
    // Merging keeps the runs apart, and neither adds a minute nor loses one.
    invariant are_in_order(runs)
    invariant every later in sorted[at..] {
      every done in runs { done.from <= later.from }
    }

    invariant every minute: Int { include(runs, minute) == include(sorted[..at], minute) }

    if runs.last() is some(last) and run.from <= last.to {
      runs[runs.size - 1] = Run { from: last.from, to: max(last.to, run.to) }
    } else {
      runs.push(run)
    }
  }

  total = worked_in(runs, minutes_per_week)
  Week { runs, total }
}

fn runs_of(shifts: [Shift]) -> List<Run> {
  claim every minute: clock.Minute {
    include(result, minute % minutes_per_week) == are_on(shifts, minute)
  }

  var runs = List<Run>()
  for shift in shifts {
    for day in shift.days {
      midnight = Int(day) * minutes_per_day
      for hours in shift.hours {
        runs.push(Run { from: midnight + hours.from, to: midnight + hours.to })
      }
    }
  }

  runs
}

// Counts the working minutes before a minute of the week.
fn worked_in(runs: [Run], minute: Int) -> Int {
  proved require are_in_order(runs) and 0 <= minute <= minutes_per_week
  claim result == covered(runs, minute) and 0 <= result <= minute

  proof covered_is_bounded(runs, minute)
  runs.sum(run => minute.clamp(run.from, run.to) - run.from)
}

// Counts the working minutes from the start of time up to, but not including, `minute`.
pub fn Week.worked_before(self, minute: clock.Minute) -> Int {
  claim result == @count(minute) and 0 <= result <= minute

  minute / minutes_per_week * @total + worked_in(@runs, minute % minutes_per_week)
}

// Returns the working minute that has `count` others before it. The week must have some work.
pub fn Week.working_minute(self, count: clock.Minutes) -> Int {
  proved require @total > 0
  claim result >= 0 and @count(result) == count and @works(result)

  monday = count / @total * minutes_per_week
  var left = count % @total
  for at, run in @runs {
    invariant left >= 0 and left + covered(@runs[..at], minutes_per_week) == count % @total

    if left < run.to - run.from {
      proof covered_inside(@runs, at, run.from + left)
      return monday + run.from + left
    }

    left -= run.to - run.from
  }

  never  // The runs add up to the total.
}

proof fn covered_is_bounded(runs: [Run], minute: Int) {
  require are_in_order(runs), minute >= 0
  claim 0 <= covered(runs, minute) <= min(minute, runs.last()?.to else 0)

  if runs.size > 0 { covered_is_bounded(runs[..runs.size - 1], minute) }
}

proof fn covered_inside(runs: [Run], at: Int, minute: Int) {
  require are_in_order(runs), 0 <= at < runs.size, runs[at].from <= minute < runs[at].to
  claim covered(runs, minute) == covered(runs[..at], minutes_per_week) + minute - runs[at].from
}

proof fn covered_steps(runs: [Run], minute: Int) {
  require are_in_order(runs)
  claim covered(runs, minute + 1)
    == covered(runs, minute) + Int(runs.any(run => run.from <= minute < run.to))

  if runs.size > 0 { covered_steps(runs[..runs.size - 1], minute) }
}

pub proof fn count_steps(week: Week, minute: Int) {
  require minute >= 0
  claim week.count(minute + 1) == week.count(minute) + Int(week.works(minute))

  covered_steps(week.runs, minute % minutes_per_week)
}

pub proof fn count_is_bounded(week: Week, minute: Int) {
  require minute >= 0
  claim 0 <= week.count(minute) <= minute
  claim if week.total == 0 { week.count(minute) == 0 }

  covered_is_bounded(week.runs, minute % minutes_per_week)
}

pub proof fn count_rises(week: Week, from: Int, to: Int) {
  require 0 <= from <= to
  decreases to
  claim 0 <= week.count(to) - week.count(from) <= to - from

  if from < to {
    count_rises(week, from, to - 1)
    count_steps(week, to - 1)
  }
}
