// Explains dates by chains of causes, and finds whatever else controls the finish.
part of schedule

// One end of a task, and why it can't be any earlier.
pub data Step { point: Point, cause: Cause }

// Returns the chain that controls the finish. It follows causes and not slack, since a task on it
// has slack if it can work while the next one's crew is away.
pub fn Schedule.controlling_chain(self) -> List<Step> {
  claim result.is_empty() == @tasks.is_empty()
  claim if result.last() is some(last) {
    @is_chain(result)
      and last.point.end is :finish
      and @tasks[last.point.task].earliest.finish == @finish
  }

  task = @tasks.find_last_where(dates => dates.earliest.finish == @finish) else return []
  @chain_to(Point { task, end: :finish })
}

// Explains the earliest date of a point, from the first cause to the point itself.
pub fn Schedule.chain_to(self, point: Point) -> List<Step> {
  require point.task < @tasks.size
  claim terminates
  claim @is_chain(result) and result[result.size - 1].point == point

  var chain: List<Step> = [@step_at(point)]
  while @step_before(chain[chain.size - 1]) is some(step) {
    invariant chain.size > 0 and chain[0].point == point and every each in chain { @is_true(each) }
    invariant every i in 1..chain.size {
      chain[i - 1].cause is :link(edge) and edge.from == chain[i].point
    }

    decreases @depth(chain[chain.size - 1])

    chain.push(step)
  }

  chain.reversed()
}

pub fn Schedule.step_at(self, point: Point) -> Step {
  require point.task < @tasks.size
  claim result.point == point and @is_true(result)

  Step {
    point,
    cause: if @network.has_happened(point) { :recorded } else { @tasks[point.task].cause },
  }
}

// Returns the step that holds this one up, or none if this is where its chain begins.
pub fn Schedule.step_before(self, step: Step) -> Step? {
  require if step.cause is :link(edge) { edge.from.task < @tasks.size }
  claim if @is_true(step) and result is some(before) {
    @is_true(before) and @depth(before) < @depth(step)
  }

  if step.cause is :link(edge) { @step_at(edge.from) } else { none }
}

// Returns the minutes on the clock from a step's cause letting go to the start or the finish that
// it limits.
internal fn Schedule.calendar_wait(self, step: Step) -> Int {
  proved require @is_true(step) and step.cause is not :recorded
  claim rules.lets_go_before(@network, earliest_of(@tasks), step.point.task, step.cause, result)

  from: Time? = if step.cause is :link(edge) { @time_of(edge.from) } else { none }
  limit = causes.limit_of(@network, step.cause, from) else never
  limit.minutes_until(@tasks[step.point.task].earliest)
}

// Returns the tasks that control the finish and aren't in its chain, in the project's order.
pub fn Schedule.also_controlling(self) -> List<ControllingTask> {
  spec chain = @controlling_chain()

  // Every task that controls the finish is in the chain or is here.
  claim every task in 0..@tasks.size {
    if rules.controls(@network, earliest_of(@tasks), @finish, task) {
      (any step in chain { step.point.task == task }) or any each in result { each.task == task }
    }
  }

  // Each task here does control it, and holds up the task that it names or else finishes last.
  claim every each in result {
    control.is_true(@network, earliest_of(@tasks), @finish, each)
  }

  // None is in the chain too, and none is here twice.
  claim every each in result {
    every step in chain { step.point.task != each.task }
  }

  claim every j in 0..result.size {
    every i in 0..j { result[i].task < result[j].task }
  }

  // Nobody is sent to hurry work that's done, or work that isn't in the way of the task it names.
  claim every each in result { is_open(@network, each.task) }
  claim every each in result {
    if each.holds_up is some(held) {
      held != each.task and rules.is_in_the_way(@network, earliest_of(@tasks), each.task, held)
    }
  }

  in_chain = Set.of(@controlling_chain().map(step => step.point.task))
  early = @tasks.map(dates => dates.earliest)
  prove every edge in @network.edges {
    if rules.counts(@network, earliest_of(@tasks), edge) {
      rules.is_in_the_way(@network, earliest_of(@tasks), edge.from.task, edge.to.task)
    }
  } by {
    control.stays_held(@network, earliest_of(@tasks), edge)
  }

  control.find(@network, early, @finish).filter(each => not in_chain.has(each.task))
}

pub spec fn Schedule.is_true(self, step: Step) -> Bool {
  if rules.has_happened(@network.nodes, step.point) { return step.cause is :recorded }
  rules.is_held_last(@network, earliest_of(@tasks), step.point.task, step.cause)
}

// Whether each step has its true cause, which is a link from the step before it, except for the
// first.
spec fn Schedule.is_chain(self, chain: [Step]) -> Bool {
  chain.size > 0
    and chain[0].cause is not :link(_)
    and (every step in chain { @is_true(step) })
    and every i in 1..chain.size {
      chain[i].cause is :link(edge) and edge.from == chain[i - 1].point
    }
}

// How far into the edges the last one into a step's task is, or 0 where a chain begins. It shrinks
// along a chain, so that ends, even if a started task is in it twice.
pub spec fn Schedule.depth(self, step: Step) -> Int {
  claim result >= 0

  if step.cause is not :link(_) { return 0 }
  (@network.edges.find_last_where(edge => edge.to.task == step.point.task) else -1) + 1
}
