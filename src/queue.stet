// One crew's teams, and the tasks that are ready for them.

import ./clock { Time }
import ./project { Teams }

// Of the tasks that could start at the same time, the lowest standing goes first. The fields are
// compared in the order that they're listed.
pub data Standing { is_unstarted: Bool, minus_priority: Int, latest_finish: Time, task: Size }

pub Standing is Ordered

// How soon a task could start. The lowest bid goes first.
pub data Bid { start: Time, standing: Standing }

pub Bid is Ordered

// `free` is the first minute that it could work on another task.
data Team { free: Time, number: Teams }

Team is Ordered

pub type Queue {
  pub readonly team_count: Teams,

  // A team is only stored once it has had work, since a crew may have any number of them.
  used: Heap<Team> = Heap(),

  // These tasks could all start as soon as a team is free, so they tie.
  waiting: Heap<Standing> = Heap(),

  // These couldn't start until later.
  coming: Heap<Bid> = Heap(),
}
  claim every team in @used.items() { team.number <= @team_count }

// How many times a task is in the queue.
pub spec fn Queue.count(self, task: Int) -> Int {
  claim result >= 0

  @waiting.items().count(standing => standing.task == task)
    + @coming.items().count(bid => bid.standing.task == task)
}

pub fn Queue.new(team_count: Teams) -> Queue {
  claim result.team_count == team_count and every task: Int { result.count(task) == 0 }

  Queue { team_count }
}

// Adds a task, with the soonest that it could start if it didn't need a team.
pub fn Queue.add(edit self, bid: Bid) {
  claim @team_count == old @team_count
  claim every task: Int {
    @count(task) == (old self).count(task) + Int(task == bid.standing.task)
  }

  if bid.start <= @first_free().free {
    @waiting.push(bid.standing, is_less)
  } else {
    @coming.push(bid, is_less)
  }
}

// Returns the task that's next, and when it could start on the first team to be free.
pub fn Queue.best(self) -> Bid? {
  claim if result is some(bid) { @count(bid.standing.task) > 0 }
  claim if result is none {
    every task: Int { @count(task) == 0 }
  }

  standing = @waiting.peek() else return @coming.peek()
  Bid { start: @first_free().free, standing }
}

// Gives the best task to the first team to be free, which it keeps until `free_again`. Returns that
// team's number.
pub fn Queue.book(edit self, free_again: Time) -> Teams {
  claim result <= @team_count and @team_count == old @team_count
  claim if (old self).best() is some(bid) {
    every task: Int {
      @count(task) == (old self).count(task) - Int(task == bid.standing.task)
    }
  }

  if @waiting.pop(is_less) is none { @coming.pop(is_less) }
  number = @first_free().number
  if @used.size >= @team_count { @used.pop(is_less) }
  @used.push(Team { free: free_again, number }, is_less)
  while @coming.peek() is some(bid) and bid.start <= @first_free().free {
    decreases @coming.size

    @waiting.push(bid.standing, is_less)
    @coming.pop(is_less)
  }

  number
}

fn Queue.first_free(self) -> Team {
  if @used.size >= @team_count { return @used.peek() else never }
  Team { free: Time { minute: 0 }, number: @used.size + 1 }
}

pub fn is_less<T: Ordered>(a: T, b: T) -> Bool { a < b }
