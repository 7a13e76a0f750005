// Least waiting, by Smith's rule: the least duration for each unit of importance goes first.

part of dofirst

// What it costs to wait one unit of time for a task.
pub type Importance = Int where it >= 0

pub data WeightedTask { duration: Time, importance: Importance = 1 }

// The sum of each task's importance times its finishing time, if they're done in this order.
pub spec fn waiting(queue: [WeightedTask]) -> Int {
  claim result >= 0

  last = queue.last() else return 0
  waiting(queue[..queue.size - 1]) + last.importance * queue.sum(task => task.duration)
}

// Finds the order with the least waiting. The cost is the sum of each task's importance times its
// finishing time.
//
// With `keep_order_if_no_saving`, a list that's already as good as any other stays as it is.
pub fn least_waiting(tasks: [WeightedTask], keep_order_if_no_saving: Bool = false) -> Plan<i128>
    fails TooLarge {
  // Every list gets a plan, unless a total is too large.
  claim never panics
  claim terminates
  claim fails
    == (tasks.sum(task => task.duration) > Int.max_value()
      or tasks.sum(task => task.importance) > Int.max_value())

  // A refusal names the durations if they're too large, and otherwise the importances.
  claim (fails :total_duration) == (tasks.sum(task => task.duration) > Int.max_value())

  // Every task appears once, and the times and costs are those of a replay.
  claim if succeeds {
    is_order(result.order, tasks.size)
      and are_finish_times(result.finish_times, tasks.map(task => task.duration), result.order)
      and result.late.is_empty()
      and result.cost == waiting(arranged(tasks, result.order))
      and result.original_cost == waiting(tasks)
      and result.saving == result.original_cost - result.cost
  }

  // If it's asked for and nothing is saved, the order is the caller's.
  spec is_kept = succeeds and keep_order_if_no_saving and result.saving == 0
  claim if is_kept { result.order == range_list(0, tasks.size) }

  // Otherwise the tasks that take no time go first, and then the least ratio. Ties keep their
  // original order.
  claim if succeeds and not is_kept {
    follows_rule(result.order, tasks, (a, b) => {
      (a.duration == 0 and b.duration > 0) or a.duration * b.importance < b.duration * a.importance
    })
  }

  // No other order does better.
  claim if succeeds { result.saving >= 0 }
  claim every other: List<WeightedTask> {
    if succeeds and is_permutation(other, tasks) { result.cost <= waiting(other) }
  }

  if not total_fits(tasks, task => task.duration) { fail :total_duration }
  if not total_fits(tasks, task => task.importance) { fail :total_importance }

  best = sorted_order(tasks, is_quicker_per_importance)
  proof smiths_rule_is_an_ordering(tasks)
  proof smiths_rule_is_best(arranged(tasks, best), tasks)
  waiting_plan(tasks, best, listed_order(tasks), keep_order_if_no_saving)
}

// Works out the plan, with or without links, from the best order and the caller's own.
fn waiting_plan(
  tasks: [WeightedTask],
  take best: List<Int>,
  take original: List<Int>,
  keep_order_if_no_saving: Bool,
) -> Plan<i128> {
  proved require is_order(best, tasks.size), is_order(original, tasks.size)
  proved require tasks.sum(task => task.duration) <= Int.max_value()
  proved require tasks.sum(task => task.importance) <= Int.max_value()

  (cost, original_cost) = (replay_waiting(tasks, best), replay_waiting(tasks, original))
  if cost > original_cost { best_order_was_beaten() }
  order = if keep_order_if_no_saving and cost == original_cost { original } else { best }

  finish_times = finish_times_of(tasks.map(task => task.duration), order)
  Plan { order, finish_times, late: [], cost, original_cost, saving: original_cost - cost }
}

// The ratios are compared by cross-multiplying, which is exact. A task that takes no time goes
// first even if it has no importance, since 0/0 would tie with every task and break the sort.
fn is_quicker_per_importance(a: WeightedTask, b: WeightedTask) -> Bool {
  if a.duration == 0 { return b.duration > 0 }
  i128(a.duration) * b.importance < i128(b.duration) * a.importance
}

fn replay_waiting(tasks: [WeightedTask], order: [Int]) -> i128 {
  proved require is_order(order, tasks.size)

  spec queue = arranged(tasks, order)

  proved require queue.sum(task => task.duration) <= Int.max_value()
  proved require queue.sum(task => task.importance) <= Int.max_value()
  claim result == waiting(queue)

  var now: Time = 0, total: i128 = 0
  for turn, index in order {
    invariant now == queue[..turn].sum(done => done.duration) and total == waiting(queue[..turn])
    invariant total <= queue[..turn].sum(done => done.importance) * Int.max_value()

    now += tasks[index].duration
    total += i128(tasks[index].importance) * now
  }

  total
}
