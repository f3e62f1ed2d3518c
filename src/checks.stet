// Refuses progress that can't be true, and a crew whose tasks are on different calendars. Mistakes
// in names are found by names.stet, and loops by order.stet.

import ./clock { Time }
import ./project { Problem, ProgressFault, Project, Task }
import ./refusals { has_fault, has_mistake }

pub fn check_progress(task: Task, status_date: Time?) {
  if progress_fault(task, status_date) is some(fault) {
    fail Problem.bad_progress(task.name, fault)
  }
}

// Progress isn't compared with the calendar, since people do work overtime.
fn progress_fault(task: Task, status_date: Time?) -> ProgressFault? {
  claim if result is some(fault) { has_fault(task, status_date, fault) }
  claim if result is none {
    every fault: ProgressFault { not has_fault(task, status_date, fault) }
  }

  start = try task.progress.recorded(:start)
  latest = task.progress.recorded(:finish) else start
  limit = status_date else return :no_status_date
  if latest < start { return :backward }
  if latest > limit { return :in_the_future }
  if task.progress is :started(started) and started.minutes_done >= task.minutes {
    return :no_work_left
  }

  none
}

pub fn check_crew_calendars(project: Project) {
  claim if fails problem { has_mistake(project, problem) }
  claim if succeeds {
    every crew: Text { not refusals.mixes_calendars(project, crew) }
  }

  var calendars = Map<Str, Str>()
  for at, task in project.tasks {
    invariant every done in project.tasks[..at] {
      if done.crew is some(crew) {
        calendars.get(crew) is some(calendar) and calendar == done.calendar
      }
    }

    invariant every crew, calendar in calendars {
      any done in project.tasks { refusals.is_for(done, crew) and done.calendar == calendar }
    }

    crew = task.crew else continue
    if calendars.get_or_insert(crew, task.calendar) != task.calendar {
      fail Problem.mixed_calendars(crew)
    }
  }
}
