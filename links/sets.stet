// Sets of a few tasks, for the searches. A set's best order is the best order of all but one of its
// tasks, and then that one. So a search goes through the sets and records each one's last task.

part of dofirst

// The index of a task in a list that's short enough to search.
type Place = Int where 0 <= it < max_linked_deadlines

// It has a bit for each task, so a set is numbered higher than any of its subsets.
type TaskSet = Int where 0 <= it < 1 << max_linked_deadlines

fn whole_set(size: Size) -> TaskSet {
  require size <= max_linked_deadlines

  (1 << size) - 1
}

fn includes(set: TaskSet, task: Place) -> Bool { set & (1 << task) != 0 }
fn with_task(set: TaskSet, task: Place) -> TaskSet { set | (1 << task) }
fn without_task(set: TaskSet, task: Place) -> TaskSet { set & ~(1 << task) }
fn overlap(a: TaskSet, b: TaskSet) -> Bool { a & b != 0 }

// Returns the set that waits directly for each task.
fn follower_sets(size: Size, links: [Link]) -> List<TaskSet> {
  var followers = List<TaskSet>.filled(size, 0)
  for link in links {
    followers[link.first] = with_task(followers[link.first], link.second)
  }

  followers
}

// True if the task is in the set, and nothing in the set waits for it.
fn can_end(set: TaskSet, task: Place, followers: [TaskSet]) -> Bool {
  includes(set, task) and not overlap(set, followers[task])
}

// True if nothing in the set waits for a task outside it.
fn can_come_first(set: TaskSet, followers: [TaskSet]) -> Bool {
  every task, waiters in followers { includes(set, task) or not overlap(set, waiters) }
}

// Returns the order of all the tasks, given each set's last task.
fn unwind(size: Size, lasts: [Place?]) -> List<Int> {
  var order = List.filled(size, 0), set = whole_set(size)
  for turn in reverse 0..size {
    last = lasts[set] else panic("each set that can come first was searched")
    order[turn] = last
    set = without_task(set, last)
  }

  order
}
