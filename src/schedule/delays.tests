// Projects start on Monday, 2027-03-01, so the 5th is a Friday and the 8th is the next Monday.
import ../calendar { Exception }
import ../clock
import ../network { Delay }
import ../samples {
  at, chain_names, crewed_site, date, example_bathroom, fixed, link, pipes_cure_paint, plumbing,
  site, span, task, three_jobs,
}

test "a delay moves the finish only once the slack is used up" {
  schedule = Schedule.of(pipes_cure_paint())
  expect schedule.finish_if_delayed(1, 15 * 60) == at("2027-03-09 12:00")
  expect schedule.finish_if_delayed(1, 15 * 60 + 1) == at("2027-03-09 13:01")

  // One minute takes the plumbers past their weekend, and the concrete into the painters' week.
  expect schedule.finish_if_delayed(0, 1) == at("2027-03-12 12:00")
}

test "a delay that a calendar has no time for is refused, and names the task that can't fit" {
  var project = pipes_cure_paint()
  project.calendars[0].exceptions = [
    Exception { from: date("2027-03-10"), through: date("9999-12-31") },
  ]
  schedule = Schedule.of(project)
  expect schedule.finish_if_delayed(1, 19 * 60) == at("2027-03-09 17:00")
  expect schedule.finish_if_delayed(1, 20 * 60 + 1) fails :out_of_time("paint")
  expect schedule.finish_if_delayed(0, clock.last_minute) fails :out_of_time("pipes")
}

// Delays a task of the example bathroom, whose one conflict stays as it is.
fn delayed_example(name: Str, minutes: Minutes) -> Schedule {
  project = example_bathroom()
  index = project.tasks.find_where(given => given.name == name) else panic("it's a task")
  before = Schedule.of(project)
  after = before.with_delay(index, minutes)
  expect after.conflicts.size == 1 and after.conflicts == before.conflicts
  after
}

test "a delay uses up its task's slack, and moves no task that doesn't wait for it" {
  schedule = delayed_example("ceiling", 480)
  var spans = Schedule.of(example_bathroom()).tasks.map(dates => dates.earliest)
  spans[2] = span("2027-03-04 08:00", "2027-03-04 17:00")
  expect schedule.tasks.map(dates => dates.earliest) == spans
  expect schedule.tasks[2].slack == 8 * 60 and schedule.finish == at("2027-03-11 17:00")
}

test "a delay of all of a task's slack keeps the finish, and begins the chain" {
  schedule = delayed_example("concrete", 900)
  expect schedule.tasks[3].earliest == span("2027-03-05 08:00", "2027-03-08 08:00")
  expect schedule.tasks[3].slack == 0 and schedule.finish == at("2027-03-11 17:00")
  expect chain_names(schedule) == ["concrete", "walls", "fittings", "handover"]
  expect schedule.tasks[3].cause
    == :delay(Delay { task: 3, minutes: 900, until: at("2027-03-05 08:00") })
}

test "a minute more moves the finish, and gives slack to the tasks before the delay" {
  schedule = delayed_example("concrete", 901)
  expect schedule.tasks[4].earliest == span("2027-03-08 08:01", "2027-03-11 08:01")
  expect schedule.finish == at("2027-03-15 17:00") and schedule.tasks[1].slack == 60
}

test "a delay holds back the rest of a task that has started, and isn't a conflict" {
  schedule = delayed_example("pipes", 600)
  expect schedule.tasks[1].earliest == span("2027-03-04 07:00", "2027-03-08 17:00")
  expect schedule.time_of(Point { task: 1, end: :start }) == at("2027-03-02 07:00")
  expect schedule.finish == at("2027-03-16 17:00") and chain_names(schedule)[0] == "pipes"
}

test "a milestone can be delayed" {
  schedule = delayed_example("handover", 90)
  expect schedule.tasks[6].earliest == span("2027-03-11 18:30", "2027-03-11 18:30")
  expect schedule.finish == at("2027-03-11 18:30") and chain_names(schedule) == ["handover"]

  signing = site([task("sign", "painters", 0)], start: "2027-03-01 08:00")
  expect Schedule.of(signing).with_delay(0, 480).finish == at("2027-03-01 17:00")
}

test "a delay counts in its task's wait, and in the finish without crews" {
  schedule = Schedule.of(three_jobs()).with_delay(2, 600)
  expect schedule.tasks[2].earliest == span("2027-03-09 07:00", "2027-03-10 17:00")
  expect schedule.finish_without_crews == at("2027-03-10 17:00")
  expect schedule.tasks.map(dates => dates.slack) == [10 * 60, 10 * 60, 0]
  expect schedule.jobs().map(job => job.wait) == [0, 20 * 60, 0]
}

// If the work were given out again, the kitchen would go first and keep the tiles waiting.
test "each team keeps its order after a delay, so one within the slack doesn't move the finish" {
  tasks = [
    plumbing("bath", 5),
    plumbing("kitchen", 20),
    task("tiles", "always", 72),
    task("cure", "always", 78),
  ]
  var project = crewed_site(tasks, [link("bath", "tiles")])
  before = Schedule.of(project)
  after = before.with_delay(0, 60)
  expect before.tasks[0].slack == 60 and after.finish == before.finish
  expect after.jobs().map(job => job.task) == [0, 1]

  project.fixed_dates.push(fixed("bath", :start_not_before, "2027-03-01 08:00"))
  expect Schedule.of(project).finish > before.finish
}

test "a second delay adds to the first" {
  schedule = Schedule.of(three_jobs(3)).with_delay(0, 600).with_delay(1, 60).with_delay(0, 600)
  expect schedule.tasks.map(dates => dates.earliest.start)
    == [at("2027-03-03 07:00"), at("2027-03-01 08:00"), at("2027-03-01 07:00")]
}
