// Why Jackson's rule is best.

part of dofirst

// The tasks behind the two neighbors finish when they did, so they come off one at a time.
proof fn lateness_after_exchange(queue: [DueTask], at: Int) {
  require 0 <= at < queue.size - 1
  decreases queue.size
  claim is_due_sooner(queue[at], queue[at + 1])
    or worst_lateness(exchanged(queue, at)) <= worst_lateness(queue)

  if at + 2 < queue.size { lateness_after_exchange(queue[..queue.size - 1], at) }
}

proof fn jacksons_rule_is_best(best: [DueTask], tasks: [DueTask]) {
  require best.size <= Size.max_items()
  require best.sorted(is_due_sooner), is_permutation(best, tasks)
  claim every other: List<DueTask> {
    if is_permutation(other, tasks) { worst_lateness(best) <= worst_lateness(other) }
  }

  prove every queue: List<DueTask> {
    every at in 0..queue.size - 1 {
      is_due_sooner(queue[at], queue[at + 1])
        or worst_lateness(exchanged(queue, at)) <= worst_lateness(queue)
    }
  } by {
    lateness_after_exchange(queue, at)
  }

  prove every other: List<DueTask> {
    if is_permutation(other, tasks) { worst_lateness(best) <= worst_lateness(other) }
  } by {
    sorted_is_best([], best, other, is_due_sooner, worst_lateness)
  }
}

proof fn worst_covers_turn(queue: [DueTask], turn: Int) {
  require 0 <= turn < queue.size
  decreases queue.size
  claim queue[..=turn].sum(task => task.duration) - queue[turn].deadline <= worst_lateness(queue)

  if turn < queue.size - 1 { worst_covers_turn(queue[..queue.size - 1], turn) }
}

proof fn worst_covers_finish_times(tasks: [DueTask], order: [Int], times: [Time]) {
  spec durations = tasks.map(task => task.duration)

  require are_finish_times(times, durations, order)

  spec queue = arranged(tasks, order)
  claim every turn, index in order {
    times[index] - tasks[index].deadline <= worst_lateness(queue)
  } by {
    worst_covers_turn(queue, turn)
  }
}
