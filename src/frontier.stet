// Keeps track of which tasks are ready, as they're placed one by one.

import ./network { Network }

pub type Frontier {
  pub readonly outgoing: List<List<Size>>,  // The indexes of the edges out of each task.
  awaited: List<Size>,  // How many of the edges into each task come from one that isn't placed.
  ready: List<Size>,  // The tasks that await nothing, and haven't been taken.
}

pub fn Frontier.new(network: Network) -> Frontier {
  var outgoing = List.filled(network.nodes.size, List<Size>())
  var awaited = List<Size>.filled(network.nodes.size, 0)
  for at, edge in network.edges {
    outgoing[edge.from.task].push(at)
    awaited[edge.to.task] += 1
  }

  var ready = List<Size>()
  for task, count in awaited {
    if count == 0 { ready.push(task) }
  }

  Frontier { outgoing, awaited, ready }
}

// Returns a task whose links all come from placed tasks. Each is only returned once.
pub fn Frontier.take_ready(edit self) -> Size? { @ready.pop() }

// Records that a task which was taken has been placed.
pub fn Frontier.place(edit self, network: Network, task: Size) {
  for at in @outgoing[task] {
    to = network.edges[at].to.task
    @awaited[to] -= 1
    if @awaited[to] == 0 { @ready.push(to) }
  }
}
