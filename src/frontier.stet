// Keeps track of which tasks are ready, as they're placed one by one. A task awaits each edge into
// it until the task that it comes from is placed, unless it's from what has already happened.

import ./network { Edge, Network }
import ./rules { has_happened }

pub type Frontier {
  pub readonly outgoing: List<List<Size>>,  // The indexes of the edges out of each task.
  awaited: List<Size>,                      // How many edges each task awaits.
  ready: List<Size>,                        // The tasks that await nothing, and haven't been taken.

  pub readonly stages: ProofOnly<List<Stage>>,

  // For each placed task, how many were placed before it.
  pub readonly turns: ProofOnly<List<Size>>,

  // The task that each edge leads to, for as long as it's awaited.
  targets: ProofOnly<List<Size?>>,
}

pub type Stage = untaken | taken | placed

pub spec fn Frontier.is_sound(self, network: Network) -> Bool {
  @is_counted(network)
    and @turns.size == @stages.size
    and (every task, stage in @stages { stage is not :placed or @turns[task] < @placed_count() })
    and (every edge in network.edges {
      if @stages[edge.to.task] is :placed and not has_happened(network.nodes, edge.from) {
        @stages[edge.from.task] is :placed and @turns[edge.from.task] < @turns[edge.to.task]
      }
    })
    and every at, edge in network.edges {
      (@targets[at] is none)
        == (has_happened(network.nodes, edge.from) or @stages[edge.from.task] is :placed)
    }
}

pub spec fn Frontier.placed_count(self) -> Int { @stages.count(stage => stage is :placed) }

// Whether this is `before` with one more task placed, which has the next turn.
pub spec fn Frontier.has_placed(self, network: Network, before: Frontier, task: Int) -> Bool {
  @is_sound(network)
    and 0 <= task < before.stages.size
    and @stages == before.stages.with_item_at(task, :placed)
    and @turns.size == before.turns.size
    and every each, turn in @turns {
      turn == if each == task { before.placed_count() } else { before.turns[each] }
    }
}

spec fn Frontier.is_counted(self, network: Network) -> Bool {
  @outgoing.size == network.nodes.size
    and @awaited.size == network.nodes.size
    and @stages.size == network.nodes.size
    and @targets.size == network.edges.size
    and are_outgoing(network.edges, network.edges.size, @outgoing)
    and (every at, target in @targets { target is none or target == network.edges[at].to.task })
    and (every task, count in @awaited { count == @targets.count_of(task) })
    and (every task in @ready { task < network.nodes.size })
    and every task, stage in @stages {
      (stage is :untaken or @awaited[task] == 0)
        and @ready.count_of(task) == Int(stage is :untaken and @awaited[task] == 0)
    }
}

// Whether each of the first `count` edges is listed just once, under the task that it comes from.
spec fn are_outgoing(edges: [Edge], count: Int, outgoing: [List<Size>]) -> Bool {
  count <= edges.size
    and (every at in 0..count {
      outgoing.get(edges[at].from.task) is some(list) and list.has(at)
    })
    and every task, list in outgoing {
      every j, at in list {
        at < count and edges[at].from.task == task and every i in 0..j { list[i] < at }
      }
    }
}

pub fn Frontier.new(network: Network) -> Frontier {
  claim result.is_sound(network) and every stage in result.stages { stage is :untaken }

  spec targets = network.edges.map(edge => if has_happened(network.nodes, edge.from) {
    none
  } else {
    some(edge.to.task)
  })

  var outgoing = List.filled(network.nodes.size, List<Size>())
  var awaited = List<Size>.filled(network.nodes.size, 0)
  for at, edge in network.edges {
    invariant are_outgoing(network.edges, at, outgoing)
    invariant every task, count in awaited { count == targets[..at].count_of(task) }

    outgoing[edge.from.task].push(at)
    if not network.has_happened(edge.from) { awaited[edge.to.task] += 1 }
  }

  var ready = List<Size>()
  for task, count in awaited {
    invariant every each in ready { each < task }
    invariant every each in 0..awaited.size {
      ready.count_of(each) == Int(each < task and awaited[each] == 0)
    }

    if count == 0 { ready.push(task) }
  }

  Frontier {
    outgoing,
    awaited,
    ready,
    stages: proof_only(network.nodes.map(_ => Stage.untaken)),
    turns: proof_only(network.nodes.map(_ => Size(0))),
    targets: proof_only(targets),
  }
}

// Returns a task that awaits nothing. Each is only returned once.
pub fn Frontier.take_ready(edit self, network: Network) -> Size? {
  proved require @is_sound(network)
  claim @is_sound(network) and @turns == old @turns
  claim if result is some(task) {
    (old @stages).get(task) == :untaken and @stages == (old @stages).with_item_at(task, :taken)
  }

  // Links form no loop, so some task is ready for as long as any is left.
  claim if result is none { @stages == old @stages }
  claim if result is none and not @stages.has(:taken) {
    every stage in @stages { stage is :placed }
  }

  task = @ready.pop() else {
    prove if not @stages.has(:taken) {
      every at in 0..network.edges.size { @targets[at] is none }
    }

    return none
  }

  @stages = proof_only(@stages.with_item_at(task, :taken))
  task
}

// Records that a task which was taken has been placed.
pub fn Frontier.place(edit self, network: Network, task: Size) {
  proved require @is_sound(network) and @stages.get(task) == :taken
  claim @has_placed(network, old self, task)

  for index, at in @outgoing[task] {
    invariant @is_counted(network)
    invariant every i, edge in network.edges {
      (@targets[i] is none)
        == (has_happened(network.nodes, edge.from)
          or @stages[edge.from.task] is :placed
          or @outgoing[task][..index].has(i))
    }

    if network.has_happened(network.edges[at].from) { continue }
    to = network.edges[at].to.task
    @targets = proof_only(@targets.with_item_at(at, none))
    @awaited[to] -= 1
    if @awaited[to] == 0 { @ready.push(to) }
  }

  @turns = proof_only(@turns.with_item_at(task, @placed_count()))
  @stages = proof_only(@stages.with_item_at(task, :placed))
}
