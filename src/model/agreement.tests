// Compares the library's answers with the slow model's, on drawn projects.
import ../clock { Time }
import ../network { Point }
import ../project { Rule }
import ./sketch { Setting, Sketch, drawn }
import ./world {
  Booking, Index, ModelDelay, Small, World, finish_of, minute_of, slot_of, task_count, time,
}

test "the earliest dates and the conflicts are the model's" (sketch: Sketch) {
  world = drawn(sketch)
  schedule = world.schedule()
  early = world.earliest()
  expect schedule.tasks.map(dates => slot_of(dates.earliest)) == early
  expect minute_of(schedule.finish) == finish_of(early)

  var missed = List<(Int, Rule, Time)>(), broken = List<Int>()
  for conflict in schedule.conflicts {
    match conflict {
      :missed_date(pin) => missed.push((pin.task, pin.rule, pin.at))
      :broken_link(edge) => broken.push(edge.link else panic("it's a link"))
    }
  }

  expect broken.sorted() == world.broken(early)
  expect missed == world.fixed
    .filter(date => world.miss(early, date) > 0)
    .map(date => (Int(date.task), date.rule, time(date.minute)))
}

test "a delay moves the finish exactly when it's more than the slack" (
  sketch: Sketch,
  task: Index,
  more: Small,
) {
  world = drawn(sketch)
  schedule = world.schedule()
  early = world.earliest()
  slack = schedule.tasks[task].slack
  for delay in [0, slack / 2, slack, slack + 1, slack + 2 + 3 * more] {
    from = world.after(world.tasks[task].trade, early[task].start, delay)
    finish = finish_of(world.restarted(early, task, from))
    expect minute_of(schedule.finish_if_delayed(task, delay)) == finish
    expect (finish == finish_of(early)) == (delay <= slack or world.is_finished(task))
  }
}

test "the latest dates do no harm, and a minute later would" (sketch: Sketch) {
  world = drawn(sketch)
  schedule = world.schedule()
  early = world.earliest()
  late = schedule.tasks.map(dates => slot_of(dates.latest))
  expect world.settled(late) == late and not world.is_worse(late, early)
  for task, slot in late {
    expect slot == world.slot(task, slot.start)
    expect schedule.tasks[task].safe_slack
      == world.between(world.tasks[task].trade, early[task].start, slot.start)
    expect world.is_finished(task)
      or world.is_worse(world.restarted(late, task, slot.start + 1), early)
  }
}

test "each step of the chain is held by its cause" (sketch: Sketch) {
  world = drawn(sketch)
  chain = world.schedule().controlling_chain()
  early = world.earliest()
  expect world.actual(early, chain[chain.size - 1].point) == finish_of(early)
  for index, step in chain {
    expect (index > 0) == (step.cause is :link(_))
    task = step.point.task
    if step.cause is :recorded {
      expect world.progress(world.tasks[task]).recorded(step.point.end) is not none
      continue
    }

    sooner = world.sooner(early, task)
    match step.cause {
      :project_start => expect sooner.start < world.start
      :status_date => expect sooner.start < (world.status else world.start)
      :recorded => {}
      :fixed_date(pin) =>
        expect pin.task == task and time(sooner.at(pin.rule.end)) < world.held_until(pin)
      :delay(delay) => {
        expect world.delay
          == ModelDelay { task, minutes: delay.minutes, until: minute_of(delay.until) }
        expect time(sooner.start) < delay.until
      }
      :link(edge) if edge.is_hand_over() => {
        before = world.handed_from(task) else panic("it has a hand-over")
        expect chain[index - 1].point == Point { task: before, end: :finish }
        expect sooner.start < early[before].finish
      }
      :link(edge) => {
        link = world.links[edge.link else panic("it's a link")]
        expect world.from(link) == chain[index - 1].point and world.to(link).task == task
        expect not world.allows(early, link, sooner.at(world.to(link).end))
      }
    }
  }
}

test "the other tasks that control the finish are the model's" (sketch: Sketch) {
  world = drawn(sketch)
  schedule = world.schedule()
  early = world.earliest()
  chain = schedule.controlling_chain()
  others = List
    .filled_by(task_count, task => Int(task))
    .filter(task => world.controls(early, task) and not chain.any(step => step.point.task == task))
  found = schedule.also_controlling()
  expect found.map(other => Int(other.task)) == others
  for other in found {
    expect other.holds_up == world.held_up_by(early, other.task).min()
  }
}

test "the teams' jobs, their waits and the finish without crews are the model's" (sketch: Sketch) {
  world = sketch.world(each(Setting.all), has_crews: true, has_delay: each(false, true))
  schedule = world.schedule()
  early = world.earliest()
  jobs = schedule.jobs()
  expect jobs.map(job => Booking { crew: job.crew, team: job.team, task: job.task })
    == world.bookings.sorted_by(booking => (booking.crew, booking.team))

  unbooked = World { ..world, bookings: [] }
  expect minute_of(schedule.finish_without_crews) == finish_of(unbooked.earliest())
  for job in jobs {
    could_start = unbooked.restarted(early, job.task, world.start - 10)[job.task].start
    expect job.wait
      == world.between(world.tasks[job.task].trade, could_start, early[job.task].start)
  }
}
