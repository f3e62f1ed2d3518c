// Looks for harm on drawn projects. These tests don't ask the model for its answer to the rule in
// question, so they'd still fail if it shared a mistake with the library.
import ../project { LinkKind }
import ../what_if { WhatIf }
import ./sketch { DrawnDate, Offset, Setting, Sketch, drawn }
import ./world { ModelLink, World, minute_of, slot_of, task_count }

// This doesn't look at which calendars a link counts in.
test "a lead with no calendar is a conflict, or allows no more than its minutes to either task" (
  sketch: Sketch,
) {
  world = drawn(sketch)
  schedule = world.schedule()
  early = schedule.tasks.map(dates => slot_of(dates.earliest))
  late = schedule.tasks.map(dates => slot_of(dates.latest))
  for index, link in world.links {
    is_reported = schedule.conflicts.any(each => each is :broken_link(edge) and edge.link == index)
    if not link.is_lead or link.trade is not none or is_reported { continue }

    (from, to) = (world.from(link), world.to(link))
    for slots in [early, late] {
      for given in [world.tasks[from.task], world.tasks[to.task]] {
        expect world.between(given.trade, world.actual(slots, to), world.actual(slots, from))
          <= link.lag
      }
    }
  }
}

// This doesn't look at how long a fixed date holds its task.
test "work that could finish on its date, by the time that was asked, does, and has no conflict" (
  sketch: Sketch,
  date: DrawnDate,
) {
  dates = [some(DrawnDate { ..date, rule: :finish_on }), none, none]
  world = Sketch { ..sketch, dates }.world(each(Setting.all), has_crews: false)
  if world.is_finished(date.task) or world.tasks[date.task].minutes == 0 { return }

  unfixed = World { ..world, fixed: [] }.earliest()[date.task].finish
  possible = world.stops_before(world.fixed[0]).filter(stop => stop >= unfixed)
  schedule = world.schedule()
  finish = minute_of(schedule.tasks[date.task].earliest.finish)
  expect possible.is_empty() or possible.has(finish)
  expect possible.is_empty() == schedule.conflicts.any(conflict => conflict is :missed_date(_))
}

// This doesn't look at the teams or their order.
test "no crew is ever on more tasks than it has teams" (sketch: Sketch) {
  world = sketch.world(each(Setting.all), has_crews: true, has_delay: each(false, true))
  tasks = world.schedule().tasks
  for spans in [tasks.map(dates => dates.earliest), tasks.map(dates => dates.latest)] {
    for crew, given in world.crews {
      work = List
        .filled_by(task_count, task => Int(task))
        .filter(task => world.crew_of(task) == crew and world.takes_team(task))
        .map(task => spans[task])
      for span in work {
        expect work.count(other => other.start <= span.start < other.finish) <= given.teams
      }
    }
  }
}

// This doesn't look at how the work is given out. What has happened is before all the work that's
// left, so a link from it with no lag asks for nothing.
test "a link that's already satisfied changes no task's earliest dates or team" (
  sketch: Sketch,
  status: Offset,
) {
  world = Sketch { ..sketch, status }.world(each(Setting.all), has_crews: true)
  before = world.schedule()
  var linked = copy world
  for a in 0..task_count {
    for b in 0..a {
      links =
        LinkKind.all.map(kind => ModelLink { a, b, kind, lag: 0, is_lead: false, trade: none })
      linked.links.extend(links.filter(link => world.has_happened(world.from(link))))
    }
  }

  after = linked.schedule()
  expect after.tasks.map(dates => dates.earliest) == before.tasks.map(dates => dates.earliest)
  expect after.jobs() == before.jobs()
}

// This doesn't look at the limit that a delay sets.
test "a delayed task is later by that much and keeps its minutes, and no team's work changes" (
  sketch: Sketch,
) {
  world = sketch.world(each(Setting.all), has_crews: each(false, true))
  (before, task) = (world.schedule(), sketch.late_task)
  if world.is_finished(task) {
    expect WhatIf.of(before, "task{task}", sketch.lateness) fails :finished_task(_)
    return
  }

  after = WhatIf.of(before, "task{task}", sketch.lateness).schedule
  (was, now) = (slot_of(before.tasks[task].earliest), slot_of(after.tasks[task].earliest))
  trade = world.tasks[task].trade
  expect world.between(trade, was.start, now.start) >= sketch.lateness
  expect world.between(trade, now.start, now.finish) == world.between(trade, was.start, was.finish)
  expect (after.finish == before.finish) == (sketch.lateness <= before.tasks[task].slack)
  expect after.jobs().map(job => (job.task, job.team))
    == before.jobs().map(job => (job.task, job.team))
}
