// What it means for a project to deserve a refusal. Like rules.stet, this is only for claims.

import ./clock { Time }
import ./project { Problem, ProgressFault, Project, Task }

// Whether the project really has this mistake in it. Running out of time isn't a mistake that can
// be read off the project, so `Schedule.of` claims separately when that happens.
pub spec fn has_mistake(project: Project, problem: Problem) -> Bool {
  match problem {
    :duplicate_calendar(name) => any j, later in project.calendars {
      later.name == name and any i in 0..j { project.calendars[i].name == name }
    }
    :duplicate_crew(name) => any j, later in project.crews {
      later.name == name and any i in 0..j { project.crews[i].name == name }
    }
    :duplicate_task(name) => any j, later in project.tasks {
      later.name == name and any i in 0..j { project.tasks[i].name == name }
    }
    :unknown_calendar(name) => uses_calendar(project, name) and not has_calendar(project, name)
    :unknown_crew(name) => uses_crew(project, name) and not has_crew(project, name)
    :unknown_task(name) => uses_task(project, name) and not has_task(project, name)
    :mixed_calendars(name) => mixes_calendars(project, name)
    :bad_progress(name, fault) => any task in project.tasks {
      task.name == name and has_fault(task, project.status_date, fault)
    }
    :link_loop(names) => is_loop(project, names)
    :out_of_time(_) => false
  }
}

pub spec fn has_calendar(project: Project, name: Str) -> Bool {
  any each in project.calendars { each.name == name }
}

spec fn has_crew(project: Project, name: Str) -> Bool {
  any crew in project.crews { crew.name == name }
}

pub spec fn has_task(project: Project, name: Str) -> Bool {
  any task in project.tasks { task.name == name }
}

spec fn uses_calendar(project: Project, name: Str) -> Bool {
  (any task in project.tasks { task.calendar == name })
    or any link in project.links { link.calendar is some(given) and given == name }
}

spec fn uses_crew(project: Project, name: Str) -> Bool {
  any task in project.tasks { is_for(task, name) }
}

pub spec fn is_for(task: Task, crew: Str) -> Bool { task.crew is some(given) and given == crew }

pub spec fn mixes_calendars(project: Project, crew: Str) -> Bool {
  any one in project.tasks {
    is_for(one, crew)
      and any other in project.tasks { is_for(other, crew) and other.calendar != one.calendar }
  }
}

spec fn uses_task(project: Project, name: Str) -> Bool {
  (any link in project.links { link.from == name or link.to == name })
    or any date in project.fixed_dates { date.task == name }
}

pub spec fn has_fault(task: Task, status_date: Time?, fault: ProgressFault) -> Bool {
  match fault {
    :no_status_date => task.progress is not :not_started and status_date is none
    :in_the_future => status_date is some(limit) and match task.progress {
      :not_started => false
      :started(started) => started.start > limit
      :finished(span) => span.finish > limit
    }
    :backward => task.progress is :finished(span) and span.finish < span.start
    :no_work_left => task.progress is :started(started) and started.minutes_done >= task.minutes
  }
}

// Whether each task is linked to the next, and the last to the first.
pub spec fn is_loop(project: Project, names: [Text]) -> Bool {
  names.size > 0
    and are_linked(project, names[names.size - 1], names[0])
    and every i in 1..names.size { are_linked(project, names[i - 1], names[i]) }
}

pub spec fn are_linked(project: Project, from: Str, to: Str) -> Bool {
  any link in project.links { link.from == from and link.to == to }
}

pub spec fn rank_of(project: Project, ranks: [Size], name: Str) -> Int {
  ranks.get(project.tasks.find_where(task => task.name == name) else -1) else 0
}

// Whether every link leads to a task with a higher number.
pub spec fn is_ranked(project: Project, ranks: [Size]) -> Bool {
  every link in project.links {
    rank_of(project, ranks, link.from) < rank_of(project, ranks, link.to)
  }
}

pub proof fn ranked_project_has_no_loop(project: Project, ranks: [Size]) {
  require is_ranked(project, ranks)
  claim every names: List<Text> { not is_loop(project, names) }

  prove every names: List<Text> { not is_loop(project, names) } by {
    if is_loop(project, names) { ranks_rise(project, ranks, names, names.size - 1) }
  }
}

proof fn ranks_rise(project: Project, ranks: [Size], names: [Text], at: Int) {
  require is_ranked(project, ranks), is_loop(project, names), 0 <= at < names.size
  decreases at
  claim rank_of(project, ranks, names[0]) <= rank_of(project, ranks, names[at])

  if at > 0 { ranks_rise(project, ranks, names, at - 1) }
}
