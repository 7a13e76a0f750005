// Ties the bits of a TaskSet to lists of indexes.

part of dofirst

spec fn has_task(set: TaskSet, task: Int) -> Bool {
  opaque
  0 <= task < max_set_size and set & (1 << task) != 0
}

proof fn set_has_a_task(set: TaskSet, size: Size) {
  require size <= max_set_size, 0 < set <= whole_set(size)
  claim any task in 0..size { has_task(set, task) }
}

spec fn are_follower_sets(followers: [TaskSet], links: [Link]) -> Bool {
  followers.size <= max_set_size and every first in 0..followers.size {
    every second: Place {
      has_task(followers[first], second) == is_linked(first, second, links)
    }
  }
}

// True if the order has each of the set's tasks once, and no others.
spec fn lists_set(order: [Int], set: TaskSet, size: Int) -> Bool {
  size <= max_set_size
    and are_indexes(order, size)
    and every task: Place { order.count_of(task) == Int(has_task(set, task)) }
}

spec fn are_lasts(lasts: [Place?], size: Int) -> Bool {
  every set: TaskSet {
    if set < lasts.size and lasts[set] is some(last) { last < size and has_task(set, last) }
  }
}

spec fn unwound(set: TaskSet, lasts: [Place?]) -> [Int] {
  decreases set

  if set < lasts.size and lasts[set] is some(last) and has_task(set, last) {
    unwound(without_task(set, last), lasts) + [last]
  } else {
    []
  }
}

// A task that nothing in an order waits for could be moved to its end.
proof fn unawaited_task_can_end(
  order: [Int],
  turn: Int,
  set: TaskSet,
  followers: [TaskSet],
  links: [Link],
) {
  require are_follower_sets(followers, links),
    lists_set(order, set, followers.size),
    keeps_links(order, links)
  require 0 <= turn < order.size, every index in order { not is_linked(order[turn], index, links) }
  claim has_task(set, order[turn]) and can_end(set, order[turn], followers)
  claim lists_set(order.without(turn), without_task(set, order[turn]), followers.size)
  claim keeps_links(order.without(turn), links)
}

proof fn ending_keeps_links(
  front: [Int],
  last: Place,
  set: TaskSet,
  followers: [TaskSet],
  links: [Link],
) {
  require are_follower_sets(followers, links), last < followers.size, can_end(set, last, followers)
  require lists_set(front, without_task(set, last), followers.size), keeps_links(front, links)
  claim lists_set(front + [last], set, followers.size) and keeps_links(front + [last], links)
}

// Whichever of a set's tasks is last in a workable order can end the set.
proof fn some_task_can_end(set: TaskSet, workable: [Int], followers: [TaskSet], links: [Link]) {
  require are_follower_sets(followers, links), is_workable(workable, followers.size, links)
  require 0 < set <= whole_set(followers.size)
  claim any task in 0..followers.size { can_end(set, task, followers) }

  set_has_a_task(set, followers.size)
  order_has_every_index(workable, followers.size)
  if workable.find_last_where(task => has_task(set, task)) is some(turn) {
    prove can_end(set, workable[turn], followers)
  }
}
