// A project as its manager describes it. Tasks, calendars and crews refer to each other by name.

import json { Json }
import ./calendar { Exception }
import ./clock { Minutes, Time }
import ./placing { End, Lag, Span }
import ./week { Shift }

pub data Project {
  start: Time,
  status_date: Time? = none,  // When progress was taken. No work is planned before it.
  calendars: List<WorkingTime>,
  crews: List<Crew> = [],
  tasks: List<Task>,
  links: List<Link> = [],
  fixed_dates: List<FixedDate> = [],
}

pub Project is Json

pub data WorkingTime { name: Text, shifts: List<Shift>, exceptions: List<Exception> = [] }

// Each of a crew's teams works on one task at a time.
pub data Crew { name: Text, teams: Teams = 1 }

pub type Teams = Int where it >= 1
pub type Priority = Int where it >= 0

// A task of no minutes is a milestone.
pub data Task {
  name: Text,
  calendar: Text,
  minutes: Minutes,
  progress: Progress = :not_started,
  crew: Text? = none,
  // Of the tasks that could start at the same time, the highest goes first.
  priority: Priority = 0,
}

pub type Progress = not_started | started(Started) | finished(Span)

pub data Started { start: Time, minutes_done: Minutes }

pub Progress is Json { tag = :member("state") }

// Returns when this end of a task happened, or none if it hasn't yet.
pub fn Progress.recorded(self, end: End) -> Time? {
  claim (result is not none) == (self is :finished(_) or (self is :started(_) and end is :start))
  claim if self is :started(started) and end is :start { result == started.start }
  claim if self is :finished(span) { result == span.at(end) }

  match self {
    :not_started => none
    :started(started) => if end is :start { started.start } else { none }
    :finished(span) => span.at(end)
  }
}

// One end of `to` comes at least `lag` working minutes after one end of `from`.
pub data Link {
  from: Text,
  to: Text,
  kind: LinkKind = :finish_to_start,
  lag: Lag = 0,

  // The calendar that counts the lag. With none, that of `to` does, and a lead has to be met in
  // that of `from` too.
  calendar: Text? = none,
}

pub table LinkKind | from_end: End | to_end: End {
  finish_to_start  | :finish       | :start
  start_to_start   | :start        | :start
  finish_to_finish | :finish       | :finish
  start_to_finish  | :start        | :finish
}

pub data FixedDate { task: Text, rule: Rule, at: Time }

// A rule that forbids an earlier time moves its task. One that forbids a later time can be missed.
pub table Rule      | end: End | forbids_earlier: Bool | forbids_later: Bool {
  start_not_before  | :start   | true                  | false
  start_on          | :start   | true                  | true
  start_by          | :start   | false                 | true
  finish_not_before | :finish  | true                  | false
  finish_on         | :finish  | true                  | true
  finish_by         | :finish  | false                 | true
}

// The claims about a schedule read these columns too, so they wouldn't notice a wrong one.
claim every rule: Rule {
  (rule.end is :start) == (rule is :start_not_before | :start_on | :start_by)
    and rule.forbids_earlier == (rule is not (:start_by | :finish_by))
    and rule.forbids_later == (rule is not (:start_not_before | :finish_not_before))
}

// Why a project has no schedule at all.
pub type Problem =
  | duplicate_calendar(Text)
  | duplicate_crew(Text)
  | duplicate_task(Text)
  | unknown_calendar(Text)
  | unknown_crew(Text)
  | unknown_task(Text)
  | mixed_calendars(Text)  // This crew's tasks aren't all on the same calendar.
  | bad_progress(Text, ProgressFault)
  | link_loop(List<Text>)  // Each task is linked to the next, and the last to the first.
  | out_of_time(Text)  // This task, or a lag before it, needs working time that its calendar lacks.

pub table ProgressFault | message: Str {
  no_status_date        | "has progress, so the project needs a status_date"
  in_the_future         | "has progress that's after the status date"
  backward              | "finished before it started"
  no_work_left          | "has no minutes left, so it needs a finish or more minutes"
}

pub Problem is Shown {
  fn text(self) -> Text {
    match self {
      :duplicate_calendar(name) => "two calendars are named \"{name}\""
      :duplicate_crew(name) => "two crews are named \"{name}\""
      :duplicate_task(name) => "two tasks are named \"{name}\""
      :unknown_calendar(name) => "no calendar is named \"{name}\""
      :unknown_crew(name) => "no crew is named \"{name}\""
      :unknown_task(name) => "no task is named \"{name}\""
      :mixed_calendars(name) => "the tasks of the crew \"{name}\" aren't all on the same calendar"
      :bad_progress(name, fault) => "\"{name}\" {fault.message}"
      :link_loop(names) => "the links form a loop: {(names + names.first_items(1)).join(" -> ")}"
      :out_of_time(name) => "a calendar runs out of working time before \"{name}\" can finish"
    }
  }
}
