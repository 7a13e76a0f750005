// Fewest missed deadlines, by the Moore-Hodgson rule: take the tasks by deadline, and whenever one
// would be late, set aside the longest so far.

part of dofirst

// A task that's still in line, and may yet be set aside.
data Candidate { duration: Time, index: Int }

// How many tasks finish after their deadlines in this order.
pub spec fn missed_deadlines(queue: [DueTask]) -> Int {
  claim 0 <= result <= queue.size

  last = queue.last() else return 0
  is_late = queue.sum(task => task.duration) > last.deadline
  missed_deadlines(queue[..queue.size - 1]) + Int(is_late)
}

// True if the task at `index` is due no later than the other, and either is longer, or is as long
// and was listed after it.
pub spec fn yields_to(tasks: [DueTask], index: Int, other: Int) -> Bool {
  require 0 <= index < tasks.size, 0 <= other < tasks.size

  extra_time = tasks[index].duration - tasks[other].duration
  tasks[index].deadline <= tasks[other].deadline
    and (extra_time > 0 or (extra_time == 0 and index > other))
}

// True if a task is only set aside along with all of those that yield to it.
pub spec fn are_fairly_set_aside(set_aside: [Int], tasks: [DueTask]) -> Bool {
  every aside in set_aside {
    0 <= aside < tasks.size and every index in 0..tasks.size {
      if yields_to(tasks, index, aside) { set_aside.has(index) }
    }
  }
}

// Finds the order that misses the fewest deadlines, and the cost is how many it misses. Those tasks
// are set aside: they're listed in `late`, and done after all the others.
//
// With `keep_order_if_no_saving`, a list that's already as good as any other stays as it is, with
// its late tasks where they were.
pub fn fewest_missed_deadlines(
  tasks: [DueTask],
  keep_order_if_no_saving: Bool = false,
) -> Plan<i128> fails TooLarge {
  // Every list gets a plan, unless a total is too large.
  claim never panics
  claim terminates
  claim fails == (tasks.sum(task => task.duration) > Int.max_value())
  claim succeeds or fails :total_duration

  // Every task appears once, and the times and costs are those of a replay.
  claim if succeeds {
    is_order(result.order, tasks.size)
      and are_finish_times(result.finish_times, tasks.map(task => task.duration), result.order)
      and lists_late_tasks(result, tasks)
      and result.cost == missed_deadlines(arranged(tasks, result.order))
      and result.original_cost == missed_deadlines(tasks)
      and result.saving == result.original_cost - result.cost
  }

  // The cost counts the late tasks.
  claim if succeeds { result.late.size == result.cost }

  // If it's asked for and nothing is saved, the order is the caller's.
  spec is_kept = succeeds and keep_order_if_no_saving and result.saving == 0
  claim if is_kept { result.order == range_list(0, tasks.size) }

  // Otherwise the late tasks come last.
  claim if succeeds and not is_kept { result.late == result.order[tasks.size - result.late.size..] }

  // The tasks that are on time go by deadline, and so do the late ones. Ties keep their order.
  claim if succeeds and not is_kept {
    goes_by_deadline(result.order[..tasks.size - result.late.size], tasks)
      and goes_by_deadline(result.late, tasks)
  }

  // No task loses its place to one that should have yielded to it.
  claim if succeeds and not is_kept { are_fairly_set_aside(result.late, tasks) }

  // No other order does better.
  claim if succeeds { result.saving >= 0 }
  claim every other: List<DueTask> {
    if succeeds and is_permutation(other, tasks) { result.cost <= missed_deadlines(other) }
  }

  if not total_fits(tasks, task => task.duration) { fail :total_duration }

  plan = missed_plan(tasks, triage(tasks), listed_order(tasks), keep_order_if_no_saving)
  proof {
    if is_best_triage(tasks, plan.order) {
      late_tasks_come_last(tasks, plan.order, plan.finish_times)
    }
  }

  plan
}

// Works out the plan, with or without links, from the best order and the caller's own.
fn missed_plan(
  tasks: [DueTask],
  take best: List<Int>,
  take original: List<Int>,
  keep_order_if_no_saving: Bool,
) -> Plan<i128> {
  proved require is_order(best, tasks.size), is_order(original, tasks.size)
  proved require tasks.sum(task => task.duration) <= Int.max_value()

  proof orders_keep_items(tasks)
  (cost, original_cost) = (replay_missed(tasks, best), replay_missed(tasks, original))
  order = if keep_order_if_no_saving and cost == original_cost { original } else { best }

  finish_times = finish_times_of(tasks.map(task => task.duration), order)
  late = late_tasks(tasks, order, finish_times)
  proof late_tasks_are_counted(tasks, order, finish_times, order.size)
  Plan { order, finish_times, late, cost, original_cost, saving: original_cost - cost }
}

// Of two tasks that are equally long, the one that was listed first keeps its place.
fn is_set_aside_sooner(a: Candidate, b: Candidate) -> Bool {
  (a.duration, a.index) > (b.duration, b.index)
}

// Returns the tasks that are kept and then those that are set aside, each by deadline.
fn triage(tasks: [DueTask]) -> List<Int> {
  proved require total_duration(tasks) <= Int.max_value()
  claim is_order(result, tasks.size) and is_best_triage(tasks, result)
  claim breaks_ties_fairly(tasks, result)

  by_deadline = sorted_order(tasks, is_due_sooner)
  is_set_aside = choose_set_aside(tasks, by_deadline)
  kept = by_deadline.filter(index => not is_set_aside[index])
  set_aside = by_deadline.filter(index => is_set_aside[index])

  proof {
    prove kept == unflagged(by_deadline, is_set_aside)
    kept_first_is_best(tasks, kept, set_aside, by_deadline)
    filtering_keeps_deadline_order(tasks, by_deadline, index => is_set_aside.get(index) != true)
    filtering_keeps_deadline_order(tasks, by_deadline, index => is_set_aside.get(index) == true)
  }

  kept + set_aside
}

// Returns whether each task is set aside, by its index.
fn choose_set_aside(tasks: [DueTask], by_deadline: [Int]) -> List<Bool> {
  proved require is_order(by_deadline, tasks.size)
  proved require arranged(tasks, by_deadline).sorted(is_due_sooner)
  proved require total_duration(arranged(tasks, by_deadline)) <= Int.max_value()
  claim result.size == tasks.size
  claim is_best_so_far(tasks, unflagged(by_deadline, result), by_deadline)
  claim are_fairly_set_aside(by_deadline.filter(index => result[index]), tasks)

  proof order_has_no_repeats(by_deadline, tasks.size)
  proof nothing_is_unbeaten_at_first()

  var is_set_aside = List.filled(tasks.size, false), candidates = Heap<Candidate>(), now = 0
  for turn, index in by_deadline {
    invariant is_set_aside.size == tasks.size and is_heap(candidates.items(), is_set_aside_sooner)
    invariant every later in turn..tasks.size { not is_set_aside[by_deadline[later]] }
    invariant 0 <= now <= total_duration(arranged(tasks, by_deadline)[..turn])
    invariant is_on_track(tasks, by_deadline[..turn], is_set_aside, candidates.items(), now)
    invariant is_fair_so_far(tasks, by_deadline[..turn], is_set_aside, now)

    spec seen = by_deadline[..turn]
    spec kept = unflagged(seen, is_set_aside)
    spec before = candidates.items()
    prove unflagged(seen + [index], is_set_aside) == kept + [index]
    prove is_next(tasks, kept, seen, index)

    next = Candidate { duration: tasks[index].duration, index }
    candidates.push(next, is_set_aside_sooner)
    spec pushed = candidates.items()
    proof line_after_push(tasks, kept, before, pushed, next, now)
    now += next.duration
    if now <= tasks[index].deadline {
      proof best_after_keeping(tasks, kept, seen, index)
      proof fair_after_keeping(tasks, seen, is_set_aside, index, now)
      continue
    }

    longest = candidates.pop(is_set_aside_sooner) else panic("a task was just pushed")
    proof {
      line_after_pop(tasks, kept + [index], pushed, candidates.items(), longest, now)
      best_after_setting_aside(tasks, kept, seen, index, place_of(longest.index, kept + [index]))
      heap_gives_last_longest(tasks, kept + [index], pushed, longest, now)
      fair_after_setting_aside(tasks, seen, is_set_aside, index, now, longest.index)
      flagging_removes_one(seen + [index], is_set_aside, place_of(longest.index, kept + [index]))
    }

    is_set_aside[longest.index] = true
    now -= longest.duration
  }

  proof fair_at_the_end(tasks, by_deadline, is_set_aside, now)
  is_set_aside
}

fn replay_missed(tasks: [DueTask], order: [Int]) -> i128 {
  proved require is_order(order, tasks.size)

  spec queue = arranged(tasks, order)

  proved require queue.sum(task => task.duration) <= Int.max_value()
  claim result == missed_deadlines(queue)

  var now: Time = 0, missed = 0
  for turn, index in order {
    invariant now == queue[..turn].sum(done => done.duration)
    invariant missed == missed_deadlines(queue[..turn])

    now += tasks[index].duration
    if now > tasks[index].deadline { missed += 1 }
  }

  missed
}
