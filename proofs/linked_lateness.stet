// Why Lawler's rule is best. Tightening the deadlines doesn't change what a workable order costs,
// and Jackson's rule for the tightened deadlines gives a workable order.

part of dofirst

// True if the task has the earliest of its own deadline and its followers' tightened ones.
spec fn is_tightened(index: Int, tightened: [DueTask], tasks: [DueTask], links: [Link]) -> Bool {
  require tightened.size == tasks.size, 0 <= index < tasks.size, are_known(links, tasks.size)

  deadline = tightened[index].deadline
  tightened[index].duration == tasks[index].duration
    and deadline <= tasks[index].deadline
    and (every link in links {
      link.first != index or deadline <= tightened[link.second].deadline
    })
    and (deadline == tasks[index].deadline or any link in links {
      link.first == index and deadline == tightened[link.second].deadline
    })
}

spec fn are_tightened(tightened: [DueTask], tasks: [DueTask], links: [Link]) -> Bool {
  tightened.size == tasks.size
    and are_known(links, tasks.size)
    and every index in 0..tasks.size { is_tightened(index, tightened, tasks, links) }
}

proof fn sorting_keeps_links(tasks: [DueTask], links: [Link], workable: [Int], turns: [Int]) {
  require is_workable(workable, tasks.size, links), is_order(turns, tasks.size)
  require every link in links { tasks[link.first].deadline <= tasks[link.second].deadline }
  require follows_rule(turns, arranged(tasks, workable), is_due_sooner)

  spec order = arranged(workable, turns)
  claim is_workable(order, tasks.size, links) and arranged(tasks, order).sorted(is_due_sooner)

  arranging_keeps_items(workable, turns)
}

proof fn worst_is_within(queue: [DueTask], bound: Int) {
  require bound >= 0, every turn in 0..queue.size { overrun(queue, turn) <= bound }
  decreases queue.size
  claim worst_lateness(queue) <= bound

  if queue.size > 0 {
    front = queue[..queue.size - 1]
    worst_is_within(front, bound)
  }
}

proof fn tightening_keeps_times(
  tasks: [DueTask],
  tightened: [DueTask],
  links: [Link],
  order: [Int],
  turns: Int,
) {
  require are_tightened(tightened, tasks, links),
    are_indexes(order, tasks.size),
    0 <= turns <= order.size
  decreases turns
  claim total_duration(arranged(tightened, order)[..turns])
    == total_duration(arranged(tasks, order)[..turns])

  if turns > 0 {
    tightening_keeps_times(tasks, tightened, links, order, turns - 1)
  }
}

// A task that took on a follower's deadline overruns it by no more than that follower does.
proof fn tightened_overrun_is_real(
  tasks: [DueTask],
  tightened: [DueTask],
  links: [Link],
  order: [Int],
  turn: Int,
) {
  require are_tightened(tightened, tasks, links),
    is_workable(order, tasks.size, links),
    0 <= turn < order.size
  decreases order.size - turn

  spec queue = arranged(tightened, order)
  claim overrun(queue, turn) <= worst_lateness(arranged(tasks, order))

  index = order[turn]
  if links.first_where(
    link => link.first == index and tightened[index].deadline == tightened[link.second].deadline
  ) is some(link) {
    order_has_every_index(order, tasks.size)
    prove 0 <= link.second < tasks.size
    later = place_of(link.second, order)
    tightened_overrun_is_real(tasks, tightened, links, order, later)
  } else {
    tightening_keeps_times(tasks, tightened, links, order, turn + 1)
    worst_covers_turn(arranged(tasks, order), turn)
  }
}

proof fn tightening_keeps_cost(
  tasks: [DueTask],
  tightened: [DueTask],
  links: [Link],
  order: [Int],
) {
  require are_tightened(tightened, tasks, links), is_workable(order, tasks.size, links)

  spec tight = arranged(tightened, order)
  spec loose = arranged(tasks, order)
  claim worst_lateness(tight) == worst_lateness(loose)

  prove every turn in 0..order.size { overrun(tight, turn) <= worst_lateness(loose) } by {
    tightened_overrun_is_real(tasks, tightened, links, order, turn)
  }

  prove every turn in 0..order.size { overrun(loose, turn) <= worst_lateness(tight) } by {
    tightening_keeps_times(tasks, tightened, links, order, turn + 1)
    worst_covers_turn(tight, turn)
  }

  worst_is_within(tight, worst_lateness(loose))
  worst_is_within(loose, worst_lateness(tight))
}

proof fn lawlers_rule_is_best(tasks: [DueTask], tightened: [DueTask], links: [Link], order: [Int]) {
  require are_tightened(tightened, tasks, links), is_workable(order, tasks.size, links)
  require arranged(tightened, order).sorted(is_due_sooner), tasks.size <= Size.max_items()
  claim every other: List<Int> {
    if is_workable(other, tasks.size, links) {
      worst_lateness(arranged(tasks, order)) <= worst_lateness(arranged(tasks, other))
    }
  } by {
    tightening_keeps_cost(tasks, tightened, links, other)
    arranging_keeps_items(tightened, order)
    jacksons_rule_is_best(arranged(tightened, order), tightened)
  }
}
