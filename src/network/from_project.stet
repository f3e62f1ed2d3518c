// Builds a project's network, or refuses the project for a mistake in it.
part of network

pub fn Network.of(project: Project) -> Network fails Problem {
  claim if succeeds {
    rules.stands_for(result, project) and staffing.is_unstaffed(result)
  }

  claim if fails problem { has_mistake(project, problem) }
  claim if succeeds {
    every problem: Problem { not has_mistake(project, problem) }
  }

  // If there are several mistakes, the order of these steps decides which is named.
  names = Names.of(project)
  calendars = project.calendars.map(each => Calendar.new(each.shifts, each.exceptions))
  nodes = project.tasks.map(task => node_of(task, project.status_date, names))
  checks.check_crew_calendars(project)
  pins = pins_of(project, names, nodes, calendars)
  var edges = edges_of(project, names, nodes)
  ranks = order.rank(nodes.size, edges) catch found {
    fail Problem.link_loop(found.tasks.map(task => nodes[task].name))
  }

  proof refusals.ranked_project_has_no_loop(project, ranks)
  edges.sort_by(edge => ranks[edge.to.task])
  Network {
    start: project.start,
    now: max(project.start, project.status_date else project.start),
    calendars,
    calendar_names: project.calendars.map(each => each.name),
    crews: project.crews,
    nodes,
    pins,
    edges,
  }
}

fn node_of(task: Task, status_date: Time?, names: Names) -> Node {
  calendar = names.calendar(task.calendar)
  checks.check_progress(task, status_date)
  minutes: Minutes = match task.progress {
    :not_started => task.minutes
    :started(started) => task.minutes - started.minutes_done
    :finished(_) => 0
  }

  crew: Size? = if task.crew is some(name) { names.crew(name) } else { none }
  Node {
    name: task.name,
    calendar,
    minutes,
    progress: task.progress,
    crew: if minutes > 0 { crew } else { none },
    priority: task.priority,
  }
}

fn pins_of(project: Project, names: Names, nodes: [Node], calendars: [Calendar]) -> List<Pin> {
  proved require names.are_those_of(project) and nodes.size == project.tasks.size
  proved require every node in nodes { node.calendar < calendars.size }
  claim if fails problem { has_mistake(project, problem) }
  claim if succeeds {
    are_pins_of(project, nodes, calendars, result, project.fixed_dates.size)
  }

  var pins = List<Pin>()
  for index, date in project.fixed_dates {
    invariant are_pins_of(project, nodes, calendars, pins, index)

    task = names.task(date.task)
    pins.push(pin_of(date, task, project.tasks[task].minutes, calendars[nodes[task].calendar]))
  }

  pins
}

// Whether the pins stand for this many of the project's fixed dates, from the first.
spec fn are_pins_of(
  project: Project,
  nodes: [Node],
  calendars: [Calendar],
  pins: [Pin],
  count: Int,
) -> Bool {
  pins.size == count and count <= project.fixed_dates.size and every i, pin in pins {
    nodes.get(pin.task) is some(node)
      and calendars.get(node.calendar) is some(calendar)
      and rules.pin_stands_for(project, calendar, pin, project.fixed_dates[i])
  }
}

// `minutes` is all of the task's work, since one that has finished still isn't a milestone.
fn pin_of(date: FixedDate, task: Size, minutes: Minutes, calendar: Calendar) -> Pin {
  ends_work = date.rule is :finish_on and minutes > 0
  soonest = if ends_work { last_stop(calendar, date.at) } else { date.at }
  Pin { task, rule: date.rule, at: date.at, soonest }
}

fn edges_of(project: Project, names: Names, nodes: [Node]) -> List<Edge> {
  proved require names.are_those_of(project) and nodes.size == project.tasks.size
  proved require every i, node in nodes { rules.node_stands_for(project, node, project.tasks[i]) }
  claim if fails problem { has_mistake(project, problem) }
  claim if succeeds { are_edges_of(project, result, project.links.size) }

  var edges = List<Edge>()
  for index, link in project.links {
    invariant are_edges_of(project, edges, index)

    edges.push(edge_of(index, link, names, nodes))
  }

  edges
}

// Whether the edges stand for this many of the project's links, from the first.
spec fn are_edges_of(project: Project, edges: [Edge], count: Int) -> Bool {
  edges.size == count and count <= project.links.size and every i, edge in edges {
    edge.link == i and rules.edge_stands_for(project, edge, project.links[i])
  }
}

fn edge_of(index: Size, link: Link, names: Names, nodes: [Node]) -> Edge {
  proved require every _, task in names.tasks { task < nodes.size }

  from = Point { task: names.task(link.from), end: link.kind.from_end }
  to = Point { task: names.task(link.to), end: link.kind.to_end }
  calendar = if link.calendar is some(name) {
    names.calendar(name)
  } else {
    nodes[to.task].calendar
  }

  is_in_both_calendars = link.lag < 0 and link.calendar is none
  Edge { link: index, from, to, lag: link.lag, calendar, is_in_both_calendars }
}
