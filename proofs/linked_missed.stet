// Why the search of links/missed.stet finds the best order. Any order of a set ends with a task
// that the search tried, and that task's finishing time depends only on the set.

part of dofirst

spec fn time_for(tasks: [DueTask], set: TaskSet) -> Int {
  last = tasks.last() else return 0
  time_for(tasks[..tasks.size - 1], set)
    + if has_task(set, tasks.size - 1) { last.duration } else { 0 }
}

// What comes of ending with this task, for the first set that `fewest` doesn't cover.
spec fn ending_with(
  last: Int,
  tasks: [DueTask],
  followers: [TaskSet],
  fewest: [Int],
) -> (Int, Bool)? {
  set = try TaskSet.of(fewest.size)
  if not (0 <= last < tasks.size
      and tasks.size == followers.size
      and last < max_linked_deadlines
      and can_end(set, last, followers)) {
    return none
  }

  is_late = time_for(tasks, set) > tasks[last].deadline
  (fewest[without_task(set, last)] + Int(is_late), is_late)
}

// True if this is the best way to end that set with one of the first so many tasks.
spec fn is_best_ending(
  best: Ending?,
  tasks: [DueTask],
  followers: [TaskSet],
  fewest: [Int],
  tried: Int,
) -> Bool {
  opaque
  ending = best
    else return every last in 0..tried { ending_with(last, tasks, followers, fewest) is none }
  ending_with(ending.last, tasks, followers, fewest) == (ending.missed, ending.is_late)
    and every last in 0..tried {
      if ending_with(last, tasks, followers, fewest) is some((missed, is_late)) {
        ending.missed < missed or (ending.missed == missed and (ending.is_late or not is_late))
      }
    }
}

spec fn is_best_last(
  last: Place?,
  missed: Int,
  tasks: [DueTask],
  followers: [TaskSet],
  fewest: [Int],
) -> Bool {
  opaque
  any ending: Ending {
    last == ending.last
      and missed == ending.missed
      and is_best_ending(ending, tasks, followers, fewest, tasks.size)
  }
}

spec fn is_searched(
  tasks: [DueTask],
  followers: [TaskSet],
  fewest: [Int],
  lasts: [Place?],
) -> Bool {
  followers.size == tasks.size
    and lasts.size == fewest.size
    and fewest.size > 0
    and fewest[0] == 0
    and lasts[0] is none
    and every set in 1..fewest.size {
      is_best_last(lasts[set], fewest[set], tasks, followers, fewest[..set])
    }
}

proof fn searching_goes_on(
  tasks: [DueTask],
  followers: [TaskSet],
  fewest: [Int],
  lasts: [Place?],
  ending: Ending,
) {
  require is_searched(tasks, followers, fewest, lasts),
    is_best_ending(ending, tasks, followers, fewest, tasks.size)
  claim is_searched(tasks, followers, fewest + [ending.missed], lasts + [ending.last])
}

// What the search has recorded for one set.
proof fn recorded_ending(
  set: TaskSet,
  tasks: [DueTask],
  followers: [TaskSet],
  fewest: [Int],
  lasts: [Place?],
) {
  require is_searched(tasks, followers, fewest, lasts),
    0 < set < fewest.size,
    tasks.size <= max_linked_deadlines

  spec now = time_for(tasks, set)
  claim lasts[set] is some(last)
    and last < tasks.size
    and can_end(set, last, followers)
    and fewest[set] == fewest[without_task(set, last)] + Int(now > tasks[last].deadline)
    and every other in 0..tasks.size {
      if can_end(set, other, followers) {
        fewest[set]
          <= fewest[without_task(set, other)]
            + Int(now > tasks[other].deadline and now > tasks[last].deadline)
      }
    }
}

proof fn time_without_task(tasks: [DueTask], set: TaskSet, task: Place) {
  require has_task(set, task)
  decreases tasks.size
  claim time_for(tasks, set)
    == time_for(tasks, without_task(set, task)) + (tasks.get(task)?.duration else 0)

  if tasks.size > 0 { time_without_task(tasks[..tasks.size - 1], set, task) }
}

proof fn order_takes_its_sets_time(order: [Int], set: TaskSet, tasks: [DueTask]) {
  require lists_set(order, set, tasks.size)
  decreases order.size
  claim total_duration(arranged(tasks, order)) == time_for(tasks, set)

  if order.last() is some(last) {
    time_without_task(tasks, set, last)
    order_takes_its_sets_time(order[..order.size - 1], without_task(set, last), tasks)
  }
}

// The search's tables once it has covered every set.
spec data Search {
  tasks: List<DueTask>,
  links: List<Link>,
  followers: List<TaskSet>,
  fewest: List<Int>,
  lasts: List<Place?>,
}

spec fn Search.is_complete(self) -> Bool {
  are_follower_sets(@followers, @links)
    and is_searched(@tasks, @followers, @fewest, @lasts)
    and @fewest.size == whole_set(@tasks.size) + 1
}

proof fn no_order_misses_fewer(search: Search, order: [Int], set: TaskSet) {
  require search.is_complete(), set < search.fewest.size
  require lists_set(order, set, search.tasks.size), keeps_links(order, search.links)
  decreases order.size
  claim search.fewest[set] <= missed_deadlines(arranged(search.tasks, order))

  if set > 0 {
    recorded_ending(set, search.tasks, search.followers, search.fewest, search.lasts)
    turn = order.size - 1
    unawaited_task_can_end(order, turn, set, search.followers, search.links)
    no_order_misses_fewer(search, order.without(turn), without_task(set, order[turn]))
    order_takes_its_sets_time(order, set, search.tasks)
  }
}

proof fn removing_a_late_task_saves_one(queue: [DueTask], at: Int) {
  require 0 <= at < queue.size, overrun(queue, at) > 0
  decreases queue.size
  claim missed_deadlines(queue.without(at)) < missed_deadlines(queue)

  front = queue[..queue.size - 1]
  if at < front.size { removing_a_late_task_saves_one(front, at) }
}

spec fn early_overruns_are_awaited(order: [Int], tasks: [DueTask], links: [Link]) -> Bool {
  are_indexes(order, tasks.size) and every turn in 0..order.size {
    every earlier in 0..turn {
      if overrun(arranged(tasks, order), earlier) > 0
          and overrun(arranged(tasks, order), turn) <= 0 {
        is_awaited(order[earlier], order[..=turn], links)
      }
    }
  }
}

// If nothing waited for this late task, it would have ended the set as well as the on-time one.
proof fn late_task_is_awaited(search: Search, order: [Int], set: TaskSet, earlier: Int) {
  require search.is_complete(), 0 < set < search.fewest.size
  require lists_set(order, set, search.tasks.size), keeps_links(order, search.links)

  spec queue = arranged(search.tasks, order)

  require search.fewest[set] == missed_deadlines(queue), 0 <= earlier < order.size
  require search.lasts[set] is some(last) and last == order[order.size - 1]
  require overrun(queue, earlier) > 0, overrun(queue, order.size - 1) <= 0

  claim is_awaited(order[earlier], order, search.links)

  if not is_awaited(order[earlier], order, search.links) {
    recorded_ending(set, search.tasks, search.followers, search.fewest, search.lasts)
    unawaited_task_can_end(order, earlier, set, search.followers, search.links)
    no_order_misses_fewer(search, order.without(earlier), without_task(set, order[earlier]))
    order_takes_its_sets_time(order, set, search.tasks)
    removing_a_late_task_saves_one(queue, earlier)
  }
}

proof fn awaiting_goes_on(front: [Int], last: Int, tasks: [DueTask], links: [Link]) {
  require early_overruns_are_awaited(front, tasks, links), 0 <= last < tasks.size

  spec order = front + [last]
  spec queue = arranged(tasks, order)

  require every earlier in 0..front.size {
    if overrun(queue, earlier) > 0 and overrun(queue, front.size) <= 0 {
      is_awaited(order[earlier], order, links)
    }
  }

  claim early_overruns_are_awaited(order, tasks, links)
}

proof fn unwound_order_misses_fewest(search: Search, set: TaskSet) {
  require search.is_complete(), set < search.fewest.size
  decreases set

  spec order = unwound(set, search.lasts)
  claim lists_set(order, set, search.tasks.size) and keeps_links(order, search.links)
  claim search.fewest[set] == missed_deadlines(arranged(search.tasks, order))
  claim early_overruns_are_awaited(order, search.tasks, search.links)

  if set > 0 {
    recorded_ending(set, search.tasks, search.followers, search.fewest, search.lasts)
  }

  if search.lasts[set] is some(last) {
    front = unwound(without_task(set, last), search.lasts)
    unwound_order_misses_fewest(search, without_task(set, last))
    ending_keeps_links(front, last, set, search.followers, search.links)
    order_takes_its_sets_time(order, set, search.tasks)
    queue = arranged(search.tasks, order)
    prove queue[..front.size] == arranged(search.tasks, front)
    prove every earlier in 0..front.size {
      if overrun(queue, earlier) > 0 and overrun(queue, front.size) <= 0 {
        is_awaited(order[earlier], order, search.links)
      }
    } by {
      late_task_is_awaited(search, order, set, earlier)
    }

    awaiting_goes_on(front, last, search.tasks, search.links)
  }
}

spec fn is_best_linked_triage(order: [Int], tasks: [DueTask], links: [Link]) -> Bool {
  is_workable(order, tasks.size, links)
    and early_overruns_are_awaited(order, tasks, links)
    and every other: List<Int> {
      if is_workable(other, tasks.size, links) {
        missed_deadlines(arranged(tasks, order)) <= missed_deadlines(arranged(tasks, other))
      }
    }
}

proof fn search_finds_the_best(
  tasks: [DueTask],
  links: [Link],
  followers: [TaskSet],
  fewest: [Int],
  lasts: [Place?],
) {
  spec search = Search { tasks, links, followers, fewest, lasts }

  require search.is_complete(), are_known(links, tasks.size)

  spec whole = whole_set(tasks.size)
  claim is_best_linked_triage(unwound(whole, lasts), tasks, links)

  unwound_order_misses_fewest(search, whole)
  each_once_is_an_order(unwound(whole, lasts), tasks.size)
  prove every other: List<Int> {
    if is_workable(other, tasks.size, links) {
      fewest[whole] <= missed_deadlines(arranged(tasks, other))
    }
  } by {
    no_order_misses_fewer(search, other, whole)
  }
}

proof fn late_tasks_overrun(tasks: [DueTask], order: [Int], times: [Time]) {
  require are_finish_times(times, tasks.map(task => task.duration), order)

  spec late = order.filter(index => times[index] > tasks[index].deadline)
  claim every turn, index in order {
    late.has(index) == (overrun(arranged(tasks, order), turn) > 0)
  }
}
