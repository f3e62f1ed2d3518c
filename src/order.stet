// Puts tasks in an order that their links allow, or finds a loop that rules every order out.
//
// lib/graph has the same search, but doesn't claim that the loop it finds is real, or that it never
// panics. Without those, nothing would prove that a sound project is accepted.

import ./network { Edge }

pub data Loop { tasks: List<Size> }

// Whether each task is linked to the next, and the last to the first.
pub spec fn is_loop(edges: [Edge], tasks: [Size]) -> Bool {
  tasks.size > 0
    and are_linked(edges, tasks[tasks.size - 1], tasks[0])
    and every i in 1..tasks.size { are_linked(edges, tasks[i - 1], tasks[i]) }
}

pub spec fn are_linked(edges: [Edge], from: Int, to: Int) -> Bool {
  any edge in edges { edge.from.task == from and edge.to.task == to }
}

pub spec fn are_among(edges: [Edge], task_count: Int) -> Bool {
  every edge in edges { edge.from.task < task_count and edge.to.task < task_count }
}

pub spec fn is_ranked(edges: [Edge], ranks: [Size]) -> Bool {
  are_among(edges, ranks.size)
    and every edge in edges { ranks[edge.from.task] < ranks[edge.to.task] }
}

pub proof fn ranked_edges_form_no_loop(edges: [Edge], ranks: [Size], tasks: [Size]) {
  require is_ranked(edges, ranks)
  claim not is_loop(edges, tasks)
}

// The edges into each task, as a chain of indexes that ends with the number of edges.
data Incoming { first: List<Size>, next: List<Size> }

// Whether `at` is the first edge into `task` from the index `from` on.
spec fn is_first_into(edges: [Edge], task: Int, from: Int, at: Int) -> Bool {
  0 <= from <= at <= edges.size
    and (at == edges.size or edges[at].to.task == task)
    and every i in from..at { edges[i].to.task != task }
}

fn Incoming.of(task_count: Size, edges: [Edge]) -> Incoming {
  proved require are_among(edges, task_count)
  claim result.first.size == task_count and result.next.size == edges.size
  claim every task, at in result.first { is_first_into(edges, task, 0, at) }
  claim every i, at in result.next { is_first_into(edges, edges[i].to.task, i + 1, at) }

  var first = List<Size>.filled(task_count, edges.size), next = List<Size>.filled(edges.size, 0)
  for at, edge in reverse edges {
    invariant every task, each in first { is_first_into(edges, task, at, each) }

    next[at] = first[edge.to.task]
    first[edge.to.task] = at
  }

  Incoming { first, next }
}

type Mark = unseen | on_path | ranked

// Numbers the tasks so that every edge leads to a higher number.
pub fn rank(task_count: Size, edges: [Edge]) -> List<Size> fails Loop {
  proved require are_among(edges, task_count)
  claim terminates
  claim if succeeds {
    result.size == task_count
      and every edge in edges { result[edge.from.task] < result[edge.to.task] }
  }

  claim if fails Loop { tasks } { is_loop(edges, tasks) }

  incoming = Incoming.of(task_count, edges)
  var search = Search {
    marks: List.filled(task_count, Mark.unseen),
    pending: incoming.first,
    ranks: List<Size>.filled(task_count, 0),
  }

  for task in 0..task_count {
    // Each search leaves the marks sound and the path empty, ready for the next.
    invariant search.is_sound(edges) and search.marks.size == task_count and search.path.is_empty()
    invariant every i in 0..task { search.marks[i] is :ranked }

    if search.marks[task] is :unseen { search.rank_from(task, edges, incoming.next) }
  }

  search.ranks
}

// A depth-first search, which ranks a task once all that it waits for have been ranked.
type Search {
  marks: List<Mark>,
  pending: List<Size>,  // For each task, the first edge into it that hasn't been dealt with.
  ranks: List<Size>,
  ranked_count: Size = 0,
  path: List<Size> = [],  // Each of these tasks waits for the next.
}

// A task's edges before its pending one come from ranked tasks, and a ranked task only waits for
// lower ranks. The path holds just the tasks that are marked as on it, each once.
spec fn Search.is_sound(self, edges: [Edge]) -> Bool {
  are_among(edges, @marks.size)
    and @pending.size == @marks.size
    and @ranks.size == @marks.size
    and @ranked_count == @marks.count(mark => mark is :ranked)
    and (every task, at in @pending {
      at == edges.size or (at < edges.size and edges[at].to.task == task)
    })
    and (every at, edge in edges {
      if at < @pending[edge.to.task] { @marks[edge.from.task] is :ranked }
    })
    and (every task, mark in @marks {
      (mark is :on_path) == @path.has(task) and if mark is :ranked { @ranks[task] < @ranked_count }
    })
    and (every edge in edges {
      if @marks[edge.to.task] is :ranked {
        @marks[edge.from.task] is :ranked and @ranks[edge.from.task] < @ranks[edge.to.task]
      }
    })
    and (every j, task in @path {
      task < @marks.size and every i in 0..j { @path[i] != task }
    })
    and every i in 1..@path.size { are_linked(edges, @path[i], @path[i - 1]) }
}

// Ranks a task, and all that it waits for.
fn Search.rank_from(edit self, root: Size, edges: [Edge], next: [Size]) fails Loop {
  proved require @is_sound(edges) and @path.is_empty() and @marks.get(root) == :unseen
  proved require next.size == edges.size
    and every i, at in next { is_first_into(edges, edges[i].to.task, i + 1, at) }
  claim if fails Loop { tasks } { is_loop(edges, tasks) }
  claim if succeeds {
    @is_sound(edges)
      and @path.is_empty()
      and @marks.size == old @marks.size
      and every task, mark in old @marks {
        if mark is :ranked or task == root { @marks[task] is :ranked }
      }
  }

  @marks[root] = :on_path
  @path.push(root)
  while @path.last() is some(task) {
    invariant @is_sound(edges) and @marks.size == old @marks.size and @marks[root] is not :unseen

    decreases (
      @marks.count(mark => mark is :unseen),
      @path.size,
      edges.size - @pending[@path.last() else root],
    )

    at = @pending[task]
    if at == edges.size {
      _ = @path.pop()
      @marks[task] = :ranked
      @ranks[task] = @ranked_count
      @ranked_count += 1
      continue
    }

    from = edges[at].from.task
    match @marks[from] {
      :ranked => @pending[task] = next[at]
      :unseen => {
        @marks[from] = :on_path
        @path.push(from)
      }
      :on_path => fail Loop { tasks: @path[@path.find(from) else never..].reversed() }
    }
  }
}
