// Least waiting, by Smith's rule: the least duration for each unit of importance goes first.

part of dofirst

// What it costs to wait one unit of time for a task.
pub type Importance = Int where it >= 0

pub data WeightedTask { duration: Time, importance: Importance = 1 }

// The sum of each task's importance times its finishing time, if they're done in this order.
pub spec fn waiting(queue: [WeightedTask]) -> Int {
  claim result >= 0

  last = queue.last() else return 0
  waiting(queue[..queue.size - 1]) + last.importance * queue.sum(task => task.duration)
}

// Finds the order with the least waiting. The cost is the sum of each task's importance times its
// finishing time.
//
// With `keep_order_if_no_saving`, a list that's already as good as any other stays as it is.
pub fn least_waiting(tasks: [WeightedTask], keep_order_if_no_saving: Bool = false) -> Plan<i128>
    fails TooLarge {
  // Every list gets a plan, unless a total is too large.
  claim never panics
  claim terminates
  claim fails
    == (tasks.sum(task => task.duration) > Int.max_value()
      or tasks.sum(task => task.importance) > Int.max_value())

  // A refusal names the durations if they're too large, and otherwise the importances.
  claim (fails :total_duration) == (tasks.sum(task => task.duration) > Int.max_value())

  // Every task appears once, and the times and costs are those of a replay.
  claim if succeeds {
    is_order(result.order, tasks.size)
      and are_finish_times(result.finish_times, tasks.map(task => task.duration), result.order)
      and result.late.is_empty()
      and result.cost == waiting(arranged(tasks, result.order))
      and result.original_cost == waiting(tasks)
      and result.saving == result.original_cost - result.cost
  }

  // If it's asked for and nothing is saved, the order is the caller's.
  spec is_kept = succeeds and keep_order_if_no_saving and result.saving == 0
  claim if is_kept { result.order == range_list(0, tasks.size) }

  // Otherwise the tasks that take no time go first, and then the least ratio. Ties keep their
  // original order.
  claim if succeeds and not is_kept {
    follows_rule(result.order, tasks, (a, b) => {
      (a.duration == 0 and b.duration > 0) or a.duration * b.importance < b.duration * a.importance
    })
  }

  // No other order does better.
  claim if succeeds { result.saving >= 0 }
  claim every other: List<WeightedTask> {
    if succeeds and is_permutation(other, tasks) { result.cost <= waiting(other) }
  }

  durations = tasks.map(task => task.duration)
  if not total_fits(durations) { fail :total_duration }
  if not total_fits(tasks.map(task => task.importance)) { fail :total_importance }

  var order = sorted_order(tasks, is_quicker_per_importance)
  proof smiths_rule_is_an_ordering(tasks)
  proof smiths_rule_is_best(arranged(tasks, order), tasks)

  cost = replay_waiting(arrange(tasks, order))
  original_cost = replay_waiting(tasks)
  if keep_order_if_no_saving and cost == original_cost { order = listed_order(tasks) }

  finish_times = finish_times_of(durations, order)
  Plan { order, finish_times, late: [], cost, original_cost, saving: original_cost - cost }
}

// The ratios are compared by cross-multiplying, which is exact. A task that takes no time goes
// first even if it has no importance, since 0/0 would tie with every task and break the sort.
fn is_quicker_per_importance(a: WeightedTask, b: WeightedTask) -> Bool {
  if a.duration == 0 { return b.duration > 0 }
  i128(a.duration) * b.importance < i128(b.duration) * a.importance
}

fn replay_waiting(queue: [WeightedTask]) -> i128 {
  proved require queue.sum(task => task.duration) <= Int.max_value()
  proved require queue.sum(task => task.importance) <= Int.max_value()
  claim result == waiting(queue)

  var now: Time = 0, total: i128 = 0
  for turn, task in queue {
    invariant now == queue[..turn].sum(done => done.duration) and total == waiting(queue[..turn])
    invariant total <= queue[..turn].sum(done => done.importance) * Int.max_value()

    now += task.duration
    total += i128(task.importance) * now
  }

  total
}
