import ./project { Task }
import ./samples { at, checked_bath, link, site, span, task }

fn three_tasks() -> List<Task> {
  [task("a", "painters", 1), task("b", "plumbers", 1), task("c", "always", 1)]
}

test "edges are put in order, however the links were listed" {
  network = Network.of(site(three_tasks(), [link("b", "a"), link("c", "b")]))
  expect network.edges.map(edge => edge.link) == [some(1), some(0)]
}

test "a lag is counted by the task that waits, unless the link names a calendar" {
  links = [link("a", "b"), Link { from: "a", to: "b", calendar: "always" }]
  expect Network.of(site(three_tasks(), links)).edges.map(edge => edge.calendar) == [1, 2]
}

test "a name has to mean exactly one thing" {
  tasks = three_tasks()
  expect Network.of(site(tasks + [task("b", "always", 1)])) fails :duplicate_task("b")
  expect Network.of(site([task("a", "elves", 1)])) fails :unknown_calendar("elves")
  expect Network.of(site(tasks, [each(link("a", "x"), link("x", "a"))])) fails :unknown_task("x")
  expect Network.of(site(tasks, [
    Link { from: "a", to: "b", calendar: "elves" },
  ])) fails :unknown_calendar("elves")

  var project = site(tasks)
  project.calendars.push(project.calendars[0])
  expect Network.of(project) fails :duplicate_calendar("painters")
}

test "a loop is named in the direction of its links" {
  links = [link("a", "b"), link("b", "c"), link("c", "a")]
  expect Network.of(site(three_tasks(), links)) fails :link_loop(["b", "c", "a"])
  expect Network.of(site(three_tasks(), [link("c", "c")])) fails :link_loop(["c"])
}

test "a loop leaves out the tasks that only wait for it" {
  links = [link("b", "a"), link("b", "c"), link("c", "b")]
  expect Network.of(site(three_tasks(), links)) fails :link_loop(["c", "b"])
}

test "a loop of no tasks can be printed" {
  expect "{Problem.link_loop([])}" == "the links form a loop: "
}

test "only a task with work left takes a team" {
  var project = Project { ..checked_bath(), status_date: at("2027-03-02 07:00") }
  project.tasks[1].progress = :finished(span("2027-03-01 07:00", "2027-03-01 17:00"))
  expect Network.of(project).nodes.map(node => node.crew) == [some(0), none, none]
}

test "a crew's tasks share a calendar, even those that take no team" {
  var project = checked_bath()
  project.tasks[each(0..3)].calendar = "painters"
  expect Network.of(project) fails :mixed_calendars("plumbers")
}
