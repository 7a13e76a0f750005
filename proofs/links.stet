// Why doing a ready task again and again keeps every link.

part of dofirst

spec fn times_linked(first: Int, second: Int, links: [Link]) -> Int {
  links.count(link => link.first == first and link.second == second)
}

spec fn are_followers(followers: [List<Int>], size: Int, links: [Link]) -> Bool {
  followers.size == size
    and are_known(links, size)
    and (every link in links { followers[link.first].has(link.second) })
    and every first in 0..size {
      every second in followers[first] { 0 <= second < size and is_linked(first, second, links) }
    }
}

spec fn waits_left(index: Int, done: [Int], links: [Link]) -> Int {
  links.count(link => link.second == index and not done.has(link.first))
}

spec fn are_waits(waits: [Int], done: [Int], links: [Link]) -> Bool {
  every index in 0..waits.size { waits[index] == waits_left(index, done, links) }
}

// True if the heap has just the tasks that aren't done and have no waits, each once.
spec fn is_queue(ready: [Ranked], ranks: [Int], waits: [Int], done: [Int]) -> Bool {
  waits.size == ranks.size
    and is_heap(ready, is_ranked_lower)
    and (every each in ready { ranks.get(each.index) == each.rank })
    and every index in 0..ranks.size {
      ready.count(each => each.index == index) == Int(waits[index] == 0 and not done.has(index))
    }
}

spec fn takes_ready_tasks(order: [Int], size: Int, links: [Link]) -> Bool {
  every turn, index in order { 0 <= index < size and is_ready(index, order[..turn], links) }
}

spec fn is_lowest_ready(index: Int, done: [Int], ranks: [Int], links: [Link]) -> Bool {
  opaque
  0 <= index < ranks.size and every other in 0..ranks.size {
    if is_ready(other, done, links) {
      ranks[index] < ranks[other] or (ranks[index] == ranks[other] and index <= other)
    }
  }
}

spec fn takes_lowest(order: [Int], ranks: [Int], links: [Link]) -> Bool {
  every turn, index in order { is_lowest_ready(index, order[..turn], ranks, links) }
}

proof fn no_waits_is_ready(done: [Int], size: Int, links: [Link]) {
  claim every index in 0..size {
    is_ready(index, done, links) == (waits_left(index, done, links) == 0 and not done.has(index))
  }
}

proof fn waits_after(next: Int, done: [Int], size: Int, links: [Link]) {
  require not done.has(next)
  claim every index in 0..size {
    0 <= waits_left(index, done + [next], links)
      and waits_left(index, done + [next], links)
        == waits_left(index, done, links) - times_linked(next, index, links)
  }
}

proof fn after_taking_lowest(
  before: [Ranked],
  after: [Ranked],
  next: Ranked,
  ranks: [Int],
  waits: [Int],
  done: [Int],
  links: [Link],
) {
  require is_queue(before, ranks, waits, done), are_waits(waits, done, links)
  require takes_ready_tasks(done, ranks.size, links), takes_lowest(done, ranks, links)
  require is_permutation(after + [next], before), is_heap(after, is_ranked_lower)
  require is_minimum(next, before, is_ranked_lower)

  spec order = done + [next.index]
  claim is_queue(after, ranks, waits, order)
  claim takes_ready_tasks(order, ranks.size, links) and takes_lowest(order, ranks, links)
  claim 0 <= next.index < ranks.size and not done.has(next.index) and order.size <= ranks.size
  claim every index in order { not is_linked(next.index, index, links) }

  no_waits_is_ready(done, ranks.size, links)
  prove is_lowest_ready(next.index, done, ranks, links)
  ready_tasks_keep_links(order, ranks.size, links)
}

proof fn ready_tasks_keep_links(order: [Int], size: Int, links: [Link]) {
  require size >= 0, takes_ready_tasks(order, size, links)
  claim order.size <= size and keeps_links(order, links)
  claim if order.size == size { is_order(order, size) }

  distinct_indexes_fill_up(order, size)
}

// True if each blocker is linked to its task, and has a blocker of its own.
spec fn are_blockers(blockers: [Int?], links: [Link]) -> Bool {
  every index in 0..blockers.size {
    if blockers[index] is some(blocker) {
      0 <= blocker < blockers.size
        and blockers[blocker] is not none
        and is_linked(blocker, index, links)
    }
  }
}

proof fn unlinked_list_is_workable<T: Exact>(items: [T]) {
  spec listed = range_list(0, items.size)
  claim is_made_workable(listed, items.size, []) and identical(arranged(items, listed), items)
}
