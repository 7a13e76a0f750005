// Ties the indexes, the flags and the heap of goals/missed.stet to the argument in selections.stet.

part of dofirst

spec fn unflagged(indexes: [Int], flags: [Bool]) -> [Int] {
  indexes.filter(index => flags.get(index) != true)
}

// True if the kept tasks are all on time, and no selection from those seen does better.
spec fn is_best_so_far(tasks: [DueTask], kept: [Int], seen: [Int]) -> Bool {
  opaque
  are_indexes(seen, tasks.size)
    and are_indexes(kept, tasks.size)
    and missed_deadlines(arranged(tasks, kept)) == 0
    and is_unbeaten(arranged(tasks, kept), arranged(tasks, seen))
}

// True if the heap's items are the kept tasks, which end at `now`.
spec fn is_line(tasks: [DueTask], kept: [Int], candidates: [Candidate], now: Int) -> Bool {
  opaque
  are_indexes(kept, tasks.size)
    and is_permutation(candidates.map(each => each.index), kept)
    and (every each in candidates { tasks.get(each.index)?.duration == each.duration })
    and now == total_duration(arranged(tasks, kept))
}

// True if `next` is due no sooner than any task that's been seen, and only those have been kept.
spec fn is_next(tasks: [DueTask], kept: [Int], seen: [Int], next: Int) -> Bool {
  are_indexes(seen, tasks.size)
    and 0 <= next < tasks.size
    and (every index in seen { tasks[index].deadline <= tasks[next].deadline })
    and every index in kept { seen.has(index) }
}

proof fn best_after_keeping(tasks: [DueTask], kept: [Int], seen: [Int], next: Int) {
  require is_best_so_far(tasks, kept, seen), is_next(tasks, kept, seen, next)
  require total_duration(arranged(tasks, kept + [next])) <= tasks[next].deadline
  claim is_best_so_far(tasks, kept + [next], seen + [next])

  keeping_stays_unbeaten(arranged(tasks, kept), arranged(tasks, seen), tasks[next])
}

proof fn best_after_setting_aside(tasks: [DueTask], kept: [Int], seen: [Int], next: Int, at: Int) {
  require is_best_so_far(tasks, kept, seen), is_next(tasks, kept, seen, next)
  require total_duration(arranged(tasks, kept + [next])) > tasks[next].deadline
  require 0 <= at <= kept.size
  require every index in kept + [next] {
    tasks[index].duration <= tasks[(kept + [next])[at]].duration
  }

  claim is_best_so_far(tasks, (kept + [next]).without(at), seen + [next])

  line = arranged(tasks, kept) + [tasks[next]]
  prove arranged(tasks, kept + [next]) == line
  prove arranged(tasks, seen + [next]) == arranged(tasks, seen) + [tasks[next]]
  prove arranged(tasks, (kept + [next]).without(at)) == line.without(at)
  keeping_stays_unbeaten(arranged(tasks, kept), arranged(tasks, seen), tasks[next])
  setting_aside_stays_unbeaten(line, arranged(tasks, seen + [next]), at)
  setting_aside_makes_room(arranged(tasks, kept), tasks[next], at)
}

proof fn flagging_removes_one(indexes: [Int], flags: [Bool], at: Int) {
  require has_no_repeats(indexes), are_indexes(indexes, flags.size)
  require 0 <= at < unflagged(indexes, flags).size

  spec index = unflagged(indexes, flags)[at]
  spec after = flags.with_item_at(index, true)
  claim unflagged(indexes, after) == unflagged(indexes, flags).without(at)

  if indexes.find_where(each => each == index) is some(turn) {
    (front, back) = (indexes[..turn], indexes[turn + 1..])
    filter_same(front, each => flags.get(each) != true, each => after.get(each) != true)
    filter_same(back, each => flags.get(each) != true, each => after.get(each) != true)
  }
}

// The invariant of the loop in `choose_set_aside`.
spec fn is_on_track(
  tasks: [DueTask],
  seen: [Int],
  flags: [Bool],
  candidates: [Candidate],
  now: Int,
) -> Bool {
  is_line(tasks, unflagged(seen, flags), candidates, now)
    and is_best_so_far(tasks, unflagged(seen, flags), seen)
}

proof fn line_after_push(
  tasks: [DueTask],
  kept: [Int],
  before: [Candidate],
  after: [Candidate],
  pushed: Candidate,
  now: Int,
) {
  require is_line(tasks, kept, before, now), is_permutation(after, before + [pushed])
  require tasks.get(pushed.index)?.duration == pushed.duration
  claim is_line(tasks, kept + [pushed.index], after, now + pushed.duration)

  prove (before + [pushed]).map(each => each.index)
    == before.map(each => each.index) + [pushed.index]
}

proof fn line_after_pop(
  tasks: [DueTask],
  kept: [Int],
  before: [Candidate],
  after: [Candidate],
  popped: Candidate,
  now: Int,
) {
  require is_line(tasks, kept, before, now), is_permutation(after + [popped], before)
  require every each in before { each.duration <= popped.duration }

  spec at = place_of(popped.index, kept)
  claim are_indexes(kept, tasks.size) and 0 <= at < kept.size and kept[at] == popped.index
  claim every index in kept { tasks[index].duration <= tasks[popped.index].duration }
  claim is_line(tasks, kept.without(at), after, now - popped.duration)
  claim popped.duration <= now

  prove before.has((after + [popped])[after.size])
  prove kept.has(popped.index)
}

// True if every other order misses at least this many deadlines.
spec fn must_miss(tasks: [DueTask], count: Int) -> Bool {
  every other: List<DueTask> {
    if is_permutation(other, tasks) { count <= missed_deadlines(other) }
  }
}

// True if no order misses fewer deadlines, and the tasks that are on time come first.
spec fn is_best_triage(tasks: [DueTask], order: [Int]) -> Bool {
  require is_order(order, tasks.size)

  queue = arranged(tasks, order)
  missed = missed_deadlines(queue)
  must_miss(tasks, missed) and missed_deadlines(queue[..queue.size - missed]) == 0
}

proof fn kept_first_is_best(tasks: [DueTask], kept: [Int], set_aside: [Int], seen: [Int]) {
  require is_order(seen, tasks.size), is_order(kept + set_aside, tasks.size)
  require is_best_so_far(tasks, kept, seen), tasks.size <= Size.max_items()
  claim is_best_triage(tasks, kept + set_aside)

  // This order misses no more than it set aside, and like any other, it can't miss fewer.
  claim missed_deadlines(arranged(tasks, kept + set_aside)) == set_aside.size

  queue = arranged(tasks, kept + set_aside)
  arranging_keeps_items(tasks, seen)
  no_order_keeps_more(arranged(tasks, kept), arranged(tasks, seen), tasks)
  missed_of_join(queue[..kept.size], queue[kept.size..])
}

// Counting by the finishing times agrees with the replay, over the first so many turns.
proof fn late_tasks_are_counted(tasks: [DueTask], order: [Int], times: [Time], turns: Int) {
  require are_finish_times(times, tasks.map(task => task.duration), order), 0 <= turns <= order.size
  decreases turns
  claim order[..turns].filter(index => times[index] > tasks[index].deadline).size
    == missed_deadlines(arranged(tasks, order)[..turns])

  if turns > 0 { late_tasks_are_counted(tasks, order, times, turns - 1) }
}

proof fn late_tasks_come_last(tasks: [DueTask], order: [Int], times: [Time]) {
  require are_finish_times(times, tasks.map(task => task.duration), order)
  require is_best_triage(tasks, order)

  spec on_time = order.size - missed_deadlines(arranged(tasks, order))
  claim order.filter(index => times[index] > tasks[index].deadline) == order[on_time..]

  late_tasks_are_counted(tasks, order, times, on_time)
  late_tasks_are_counted(tasks, order, times, order.size)
}
