// Why `fewest_missed_deadlines` breaks ties as README.md says.

part of dofirst

// True if the order goes by deadline up to its late tasks and again from there, and those were
// fairly chosen.
spec fn breaks_ties_fairly(tasks: [DueTask], order: [Int]) -> Bool {
  require is_order(order, tasks.size)

  on_time = order.size - missed_deadlines(arranged(tasks, order))
  goes_by_deadline(order[..on_time], tasks)
    and goes_by_deadline(order[on_time..], tasks)
    and are_fairly_set_aside(order[on_time..], tasks)
}

proof fn filtering_keeps_deadline_order(tasks: [DueTask], indexes: [Int], keep: fn(Int) -> Bool) {
  require goes_by_deadline(indexes, tasks)
  decreases indexes.size
  claim goes_by_deadline(indexes.filter(keep), tasks)

  if indexes.size > 0 {
    filtering_keeps_deadline_order(tasks, indexes[..indexes.size - 1], keep)
  }
}

// True if no task was set aside while one that yields to it was kept, and none that was set aside
// at the latest deadline so far would fit now. The second keeps the first true, since a task that
// comes next and yields to that one can't fit either.
spec fn is_fair_so_far(tasks: [DueTask], seen: [Int], flags: [Bool], now: Int) -> Bool {
  opaque
  are_indexes(seen, tasks.size) and flags.size == tasks.size and every aside in seen {
    if flags[aside] {
      (every index in seen { flags[index] or not yields_to(tasks, index, aside) })
        and (tasks[aside].deadline < tasks[seen[seen.size - 1]].deadline
          or now + tasks[aside].duration > tasks[aside].deadline)
    }
  }
}

proof fn fair_after_keeping(tasks: [DueTask], seen: [Int], flags: [Bool], next: Int, now: Int) {
  require is_next(tasks, [], seen, next), flags.get(next) == false
  require is_fair_so_far(tasks, seen, flags, now - tasks[next].duration)
  require now <= tasks[next].deadline
  claim is_fair_so_far(tasks, seen + [next], flags, now)
}

// True if `longest` is among the kept tasks, and is the last that was listed of their longest.
spec fn is_last_longest(tasks: [DueTask], kept: [Int], longest: Int) -> Bool {
  are_indexes(kept, tasks.size) and kept.has(longest) and every index in kept {
    tasks[index].duration < tasks[longest].duration
      or (tasks[index].duration == tasks[longest].duration and index <= longest)
  }
}

proof fn heap_gives_last_longest(
  tasks: [DueTask],
  kept: [Int],
  candidates: [Candidate],
  popped: Candidate,
  now: Int,
) {
  require is_line(tasks, kept, candidates, now), candidates.has(popped)
  require is_minimum(popped, candidates, is_set_aside_sooner)
  claim is_last_longest(tasks, kept, popped.index)
}

proof fn fair_after_setting_aside(
  tasks: [DueTask],
  seen: [Int],
  flags: [Bool],
  next: Int,
  now: Int,
  longest: Int,
) {
  require is_next(tasks, [], seen, next), flags.get(next) == false
  require is_fair_so_far(tasks, seen, flags, now - tasks[next].duration)
  require now > tasks[next].deadline,
    is_last_longest(tasks, unflagged(seen + [next], flags), longest)

  spec after = flags.with_item_at(longest, true)
  claim is_fair_so_far(tasks, seen + [next], after, now - tasks[longest].duration)
}

proof fn fair_at_the_end(tasks: [DueTask], seen: [Int], flags: [Bool], now: Int) {
  require is_order(seen, tasks.size), is_fair_so_far(tasks, seen, flags, now)
  claim are_fairly_set_aside(seen.filter(index => flags[index]), tasks)
}
