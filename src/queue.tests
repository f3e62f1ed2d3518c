fn minute(number: Int) -> Time { Time { minute: number } }

fn bid_of(task: Size, start: Int, priority: Int = 0) -> Bid {
  latest_finish = minute(0)
  standing = Standing { is_unstarted: true, minus_priority: -priority, latest_finish, task }
  Bid { start: minute(start), standing }
}

test "an unused team is free first, and the lowest number settles a tie" {
  var queue = Queue.new(3)
  for task in 0..6 { queue.add(bid_of(task, 0)) }
  var teams = List<Int>()
  for free_again in [20, 10, 10, 30, 30, 30] { teams.push(queue.book(minute(free_again))) }
  expect teams == [1, 2, 3, 2, 3, 1] and queue.best() is none
}

test "a priority only counts among the tasks that could start as soon" {
  var queue = Queue.new(1)
  for bid in [bid_of(0, 5), bid_of(1, 6), bid_of(2, 10, 1), bid_of(3, 11, 2)] { queue.add(bid) }
  expect queue.best() == bid_of(0, 5)
  _ = queue.book(minute(10))
  expect queue.best() == bid_of(2, 10, 1)
  _ = queue.book(minute(20))
  expect queue.best() == bid_of(3, 20, 2)
}

test "a task that could have started long ago still waits for its team" {
  var queue = Queue.new(1)
  queue.add(bid_of(0, 50))
  _ = queue.book(minute(60))
  queue.add(bid_of(1, 5))
  expect queue.best() == bid_of(1, 60)
}
