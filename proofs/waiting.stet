// Why Smith's rule is best.

part of dofirst

// All of the front delays each task behind it.
proof fn waiting_of_join(front: [WeightedTask], back: [WeightedTask]) {
  decreases back.size
  claim waiting(front + back)
    == waiting(front)
      + waiting(back)
      + front.sum(task => task.duration) * back.sum(task => task.importance)

  if back.size > 0 { waiting_of_join(front, back[..back.size - 1]) }
}

// A swap only changes which of the two neighbors waits for the other.
proof fn waiting_after_exchange(queue: [WeightedTask], at: Int) {
  require 0 <= at < queue.size - 1
  claim is_quicker_per_importance(queue[at], queue[at + 1])
    or waiting(exchanged(queue, at)) <= waiting(queue)

  (front, a, b, back) = (queue[..at], queue[at], queue[at + 1], queue[at + 2..])
  waiting_of_join(front + [a, b], back)
  waiting_of_join(front + [b, a], back)
  waiting_of_join(front, [a, b])
  waiting_of_join(front, [b, a])
  prove waiting([a, b]) - waiting([b, a]) == a.duration * b.importance - b.duration * a.importance
}

proof fn smiths_rule_is_best(best: [WeightedTask], tasks: [WeightedTask]) {
  require best.size <= Size.max_items()
  require best.sorted(is_quicker_per_importance), is_permutation(best, tasks)
  claim every other: List<WeightedTask> {
    if is_permutation(other, tasks) { waiting(best) <= waiting(other) }
  }

  prove every queue: List<WeightedTask> {
    every at in 0..queue.size - 1 {
      is_quicker_per_importance(queue[at], queue[at + 1])
        or waiting(exchanged(queue, at)) <= waiting(queue)
    }
  } by {
    waiting_after_exchange(queue, at)
  }

  prove every other: List<WeightedTask> {
    if is_permutation(other, tasks) { waiting(best) <= waiting(other) }
  } by {
    sorted_is_best([], best, other, is_quicker_per_importance, waiting)
  }
}

proof fn smiths_rule_is_an_ordering(tasks: [WeightedTask]) {
  claim is_strict_weak_order(tasks, is_quicker_per_importance)
}
