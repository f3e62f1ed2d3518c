// Schedules dependent tasks that each follow their own working calendar.
//
// Describe a `Project`, or decode one from JSON, and pass it to `Schedule.of`.
pub module

must not panic
must terminate

import ./src/calendar
import ./src/clock
import ./src/conflicts
import ./src/control
import ./src/network
import ./src/placing
import ./src/project
import ./src/report
import ./src/schedule
import ./src/week
import ./src/what_if

// What the manager supplies.
pub type Project = project.Project
pub type Crew = project.Crew
pub type Teams = project.Teams
pub type Task = project.Task
pub type Priority = project.Priority
pub type Progress = project.Progress
pub type Started = project.Started
pub type Link = project.Link
pub type LinkKind = project.LinkKind
pub type FixedDate = project.FixedDate
pub type Rule = project.Rule

// Calendars and times.
pub type WorkingTime = project.WorkingTime
pub type Shift = week.Shift
pub type Hours = week.Hours
pub type Weekday = week.Weekday
pub type Exception = calendar.Exception
pub type Time = clock.Time
pub type Minute = clock.Minute
pub type TimeOfDay = clock.TimeOfDay
pub type Minutes = clock.Minutes
pub type Lag = placing.Lag
pub type Span = placing.Span
pub type End = placing.End

// What comes back.
pub type Schedule = schedule.Schedule
pub type TaskDates = schedule.TaskDates
pub type Job = schedule.Job
pub type Step = schedule.Step
pub type ControllingTask = control.ControllingTask
pub type Cause = network.Cause
pub type Point = network.Point
pub type Edge = network.Edge
pub type Pin = network.Pin
pub type Conflict = conflicts.Conflict
pub type Problem = project.Problem
pub type ProgressFault = project.ProgressFault

// What a delay would do.
pub type WhatIf = what_if.WhatIf
pub type Slip = what_if.Slip
pub type Delay = network.Delay
pub type DelayProblem = what_if.DelayProblem

// Returns what the command prints.
pub fn report_text(dates: Schedule) -> Text { report.text(dates) }

// Returns what the command prints with `--delay` and `--by`.
pub fn what_if_text(delayed: WhatIf) -> Text { report.what_if_text(delayed) }
