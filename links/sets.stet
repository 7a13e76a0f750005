// Sets of a few tasks, for the searches. A set's best order is the best order of all but one of its
// tasks, and then that one. So a search only has to keep one order for each set.

part of dofirst

// Both searches use these sets: that of a list with deadlines, and that of a tangled group.
const max_set_size = max(max_linked_deadlines, max_tangled_group)

// The index of a task in a list or a group that's small enough to search.
type Place = Int where 0 <= it < max_set_size

// It has a bit for each task, so a set is numbered higher than any of its subsets.
type TaskSet = Int where 0 <= it < 1 << max_set_size

fn whole_set(size: Size) -> TaskSet {
  require size <= max_set_size
  claim every task: Place { has_task(result, task) == (task < size) }

  (1 << size) - 1
}

fn includes(set: TaskSet, task: Place) -> Bool {
  claim result == has_task(set, task)

  set & (1 << task) != 0
}

fn with_task(set: TaskSet, task: Place) -> TaskSet {
  claim every other: Place {
    has_task(result, other) == (other == task or has_task(set, other))
  }

  set | (1 << task)
}

fn without_task(set: TaskSet, task: Place) -> TaskSet {
  claim every other: Place {
    has_task(result, other) == (other != task and has_task(set, other))
  }

  claim if has_task(set, task) { result < set }

  set & ~(1 << task)
}

fn overlap(a: TaskSet, b: TaskSet) -> Bool {
  claim result == any task in 0..max_set_size { has_task(a, task) and has_task(b, task) }

  a & b != 0
}

fn is_subset(part: TaskSet, whole: TaskSet) -> Bool {
  claim result == every task in 0..max_set_size {
    if has_task(part, task) { has_task(whole, task) }
  }

  part & ~whole == 0
}

// Returns the set that waits directly for each task.
fn follower_sets(size: Size, links: [Link]) -> List<TaskSet> {
  proved require size <= max_set_size, are_known(links, size)
  claim result.size == size and are_follower_sets(result, links)

  var followers = List<TaskSet>.filled(size, 0)
  for link in links {
    followers[link.first] = with_task(followers[link.first], link.second)
  }

  followers
}

// True if the task is in the set, and nothing in the set waits for it.
fn can_end(set: TaskSet, task: Place, followers: [TaskSet]) -> Bool {
  require task < followers.size

  includes(set, task) and not overlap(set, followers[task])
}

// True if the task isn't done, and all that it waits for are.
fn can_start(task: Place, done: TaskSet, awaited: [TaskSet]) -> Bool {
  require task < awaited.size

  not includes(done, task) and is_subset(awaited[task], done)
}

// Returns the order of all the tasks, given each set's last task.
fn unwind(size: Size, lasts: [Place?]) -> List<Int> {
  proved require size <= max_set_size, lasts.size == whole_set(size) + 1, are_lasts(lasts, size)
  claim result == unwound(whole_set(size), lasts) and are_indexes(result, size)

  var order = List<Int>(), set = whole_set(size)
  while lasts[set] is some(last) {
    invariant unwound(set, lasts) + order == unwound(whole_set(size), lasts)
    decreases set

    order.insert(0, last)
    set = without_task(set, last)
  }

  order
}
