// Least lateness, by Jackson's rule: the earliest deadline goes first.

part of dofirst

// The most by which any task overruns its deadline in this order, or 0 if none does.
pub spec fn worst_lateness(queue: [DueTask]) -> Int {
  claim result >= 0

  last = queue.last() else return 0
  max(worst_lateness(queue[..queue.size - 1]), queue.sum(task => task.duration) - last.deadline)
}

// Finds the order whose latest task is least late. The cost is the most by which any one task
// overruns its deadline, or 0 if none does. This may leave many tasks a little late.
//
// With `keep_order_if_no_saving`, a list that's already as good as any other stays as it is.
pub fn least_lateness(tasks: [DueTask], keep_order_if_no_saving: Bool = false) -> Plan<i128>
    fails TooLarge {
  // Every list gets a plan, unless a total is too large.
  claim never panics
  claim terminates
  claim fails == (tasks.sum(task => task.duration) > Int.max_value())
  claim succeeds or fails :total_duration

  // Every task appears once, and the times and costs are those of a replay.
  claim if succeeds {
    is_order(result.order, tasks.size)
      and are_finish_times(result.finish_times, tasks.map(task => task.duration), result.order)
      and lists_late_tasks(result, tasks)
      and result.cost == worst_lateness(arranged(tasks, result.order))
      and result.original_cost == worst_lateness(tasks)
      and result.saving == result.original_cost - result.cost
  }

  // If it's asked for and nothing is saved, the order is the caller's.
  spec is_kept = succeeds and keep_order_if_no_saving and result.saving == 0
  claim if is_kept { result.order == range_list(0, tasks.size) }

  // Otherwise the earliest deadline goes first, and equal ones keep their original order.
  claim if succeeds and not is_kept { goes_by_deadline(result.order, tasks) }

  // No task is later than the cost says.
  claim if succeeds {
    every index in result.order {
      result.finish_times[index] - tasks[index].deadline <= result.cost
    }
  }

  // No other order does better.
  claim if succeeds { result.saving >= 0 }
  claim every other: List<DueTask> {
    if succeeds and is_permutation(other, tasks) { result.cost <= worst_lateness(other) }
  }

  if not total_fits(tasks, task => task.duration) { fail :total_duration }

  best = sorted_order(tasks, is_due_sooner)
  proof jacksons_rule_is_best(arranged(tasks, best), tasks)
  lateness_plan(tasks, best, listed_order(tasks), keep_order_if_no_saving)
}

// Works out the plan, with or without links, from the best order and the caller's own.
fn lateness_plan(
  tasks: [DueTask],
  take best: List<Int>,
  take original: List<Int>,
  keep_order_if_no_saving: Bool,
) -> Plan<i128> {
  proved require is_order(best, tasks.size), is_order(original, tasks.size)
  proved require tasks.sum(task => task.duration) <= Int.max_value()

  proof orders_keep_items(tasks)
  (cost, original_cost) = (replay_lateness(tasks, best), replay_lateness(tasks, original))
  order = if keep_order_if_no_saving and cost == original_cost { original } else { best }

  finish_times = finish_times_of(tasks.map(task => task.duration), order)
  late = late_tasks(tasks, order, finish_times)
  proof worst_covers_finish_times(tasks, order, finish_times)
  Plan { order, finish_times, late, cost, original_cost, saving: original_cost - cost }
}

fn is_due_sooner(a: DueTask, b: DueTask) -> Bool { a.deadline < b.deadline }

fn replay_lateness(tasks: [DueTask], order: [Int]) -> i128 {
  proved require is_order(order, tasks.size)

  spec queue = arranged(tasks, order)

  proved require queue.sum(task => task.duration) <= Int.max_value()
  claim result == worst_lateness(queue)

  var now: Time = 0, worst: i128 = 0
  for turn, index in order {
    invariant now == queue[..turn].sum(done => done.duration)
    invariant worst == worst_lateness(queue[..turn])

    now += tasks[index].duration
    worst = max(worst, i128(now) - tasks[index].deadline)
  }

  worst
}
