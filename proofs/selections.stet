// Why the Moore-Hodgson rule is best.
//
// A selection is some tasks, in an order that finishes them all on time. It isn't enough to know
// that the tasks kept so far are as many as any selection has, since they must also leave the most
// room for what's to come. So imagine that each task earns a price, less its duration. At every
// price, those of the kept tasks that make a profit earn as much as any selection does.

part of dofirst

spec fn is_selection(chosen: [DueTask], tasks: [DueTask]) -> Bool {
  missed_deadlines(chosen) == 0
    and every task in chosen { chosen.count_of(task) <= tasks.count_of(task) }
}

spec fn profit(kept: [DueTask], price: Int) -> Int {
  kept.sum(task => max(price - task.duration, 0))
}

spec fn outdoes(kept: [DueTask], rival: [DueTask], price: Int) -> Bool {
  rival.size <= kept.size and rival.size * price - total_duration(rival) <= profit(kept, price)
}

spec fn is_unbeaten(kept: [DueTask], seen: [DueTask]) -> Bool {
  opaque
  every rival: List<DueTask> {
    every price: Time {
      if is_selection(rival, seen) { outdoes(kept, rival, price) }
    }
  }
}

proof fn outdoes_rival(kept: [DueTask], seen: [DueTask], rival: [DueTask], price: Time) {
  require is_unbeaten(kept, seen), is_selection(rival, seen)
  require rival.size <= Size.max_items(), price <= Int.max_value()
  claim outdoes(kept, rival, price)
}

proof fn nothing_is_unbeaten_at_first() { claim is_unbeaten([], []) }

proof fn removal_delays_nothing(queue: [DueTask], at: Int) {
  require 0 <= at < queue.size
  decreases queue.size
  claim missed_deadlines(queue.without(at)) <= missed_deadlines(queue)

  front = queue[..queue.size - 1]
  if at < front.size { removal_delays_nothing(front, at) }
}

// A rival that has the new task is an earlier rival with that task added.
proof fn keeping_outdoes(
  kept: [DueTask],
  seen: [DueTask],
  next: DueTask,
  rival: [DueTask],
  price: Time,
) {
  require is_unbeaten(kept, seen), is_selection(rival, seen + [next])
  require rival.size <= Size.max_items(), price <= Int.max_value()
  claim outdoes(kept + [next], rival, price)

  if rival.find_where(task => task == next) is some(at) {
    removal_delays_nothing(rival, at)
    outdoes_rival(kept, seen, rival.without(at), price)
  }
}

proof fn keeping_stays_unbeaten(kept: [DueTask], seen: [DueTask], next: DueTask) {
  require is_unbeaten(kept, seen)
  claim is_unbeaten(kept + [next], seen + [next])

  prove every rival: List<DueTask> {
    every price: Time {
      if is_selection(rival, seen + [next]) { outdoes(kept + [next], rival, price) }
    }
  } by {
    keeping_outdoes(kept, seen, next, rival, price)
  }
}

proof fn profit_at_high_price(kept: [DueTask], price: Int) {
  require every task in kept { task.duration <= price }
  decreases kept.size
  claim profit(kept, price) == kept.size * price - total_duration(kept)

  if kept.size > 0 { profit_at_high_price(kept[..kept.size - 1], price) }
}

// True if the kept tasks end after every deadline so far, and the one at `at` is their longest.
spec fn must_set_aside(kept: [DueTask], seen: [DueTask], at: Int) -> Bool {
  0 <= at < kept.size
    and (every task in seen { task.deadline < total_duration(kept) })
    and every task in kept { task.duration <= kept[at].duration }
}

proof fn setting_aside_outdoes(
  kept: [DueTask],
  seen: [DueTask],
  at: Int,
  rival: [DueTask],
  price: Time,
) {
  require is_unbeaten(kept, seen), must_set_aside(kept, seen, at), is_selection(rival, seen)
  require rival.size <= Size.max_items(), price <= Int.max_value()
  claim outdoes(kept.without(at), rival, price)

  // A rival with as many tasks would take as long, so its last would be late.
  longest = kept[at].duration
  outdoes_rival(kept, seen, rival, longest)  // At this price, no kept task makes a loss.
  profit_at_high_price(kept, longest)
  if rival.last() is some(last) {
    prove total_duration(rival) < total_duration(kept)  // Its last task is on time.
  }

  prove rival.size < kept.size  // So one task can be spared.

  // At a low price the longest task made no profit. At a high one, the larger number gains more.
  if price <= longest {
    outdoes_rival(kept, seen, rival, price)
    sum_without(kept, at, task => max(price - task.duration, 0))
  } else {
    profit_at_high_price(kept.without(at), price)
    sum_without(kept, at, task => task.duration)
    scaling_keeps_order(rival.size, kept.size - 1, price - longest)
  }
}

proof fn setting_aside_stays_unbeaten(kept: [DueTask], seen: [DueTask], at: Int) {
  require is_unbeaten(kept, seen), must_set_aside(kept, seen, at)
  claim is_unbeaten(kept.without(at), seen)

  prove every rival: List<DueTask> {
    every price: Time {
      if is_selection(rival, seen) { outdoes(kept.without(at), rival, price) }
    }
  } by {
    setting_aside_outdoes(kept, seen, at, rival, price)
  }
}

// Setting aside one task is enough, since the rest then end no later than they did without `next`.
proof fn setting_aside_makes_room(kept: [DueTask], next: DueTask, at: Int) {
  require missed_deadlines(kept) == 0, every task in kept { task.deadline <= next.deadline }
  require 0 <= at <= kept.size, next.duration <= (kept + [next])[at].duration
  claim missed_deadlines((kept + [next]).without(at)) == 0

  if at < kept.size { removal_delays_nothing(kept, at) }
}

// The tasks that an order finishes on time are a selection.
spec fn on_time_tasks(queue: [DueTask]) -> [DueTask] {
  claim result.size == queue.size - missed_deadlines(queue)
  claim total_duration(result) <= total_duration(queue) and missed_deadlines(result) == 0
  claim every task: DueTask { result.count_of(task) <= queue.count_of(task) }

  last = queue.last() else return []
  earlier = on_time_tasks(queue[..queue.size - 1])
  if total_duration(queue) > last.deadline { earlier } else { earlier + [last] }
}

proof fn no_order_keeps_more(kept: [DueTask], seen: [DueTask], tasks: [DueTask]) {
  require is_unbeaten(kept, seen), is_permutation(seen, tasks)
  claim every other: List<DueTask> {
    if is_permutation(other, tasks) { tasks.size - kept.size <= missed_deadlines(other) }
  } by {
    permutation_size(other, tasks)
    outdoes_rival(kept, seen, on_time_tasks(other), 0)
  }
}

proof fn missed_of_join(front: [DueTask], back: [DueTask]) {
  decreases back.size
  claim missed_deadlines(front + back) <= missed_deadlines(front) + back.size

  if back.size > 0 { missed_of_join(front, back[..back.size - 1]) }
}
