// Tasks that have deadlines, and which of them an order leaves late.

part of dofirst

// The deadline is counted from the start, so it's negative for a task that's already overdue. A
// task that finishes exactly at its deadline is on time.
pub data DueTask { duration: Time, deadline: Int }

// True if the plan's `late` has just the tasks that finish after their deadlines, in its order.
pub spec fn lists_late_tasks(plan: Plan<i128>, tasks: [DueTask]) -> Bool {
  is_order(plan.order, tasks.size)
    and plan.finish_times.size == tasks.size
    and plan.late == plan.order.filter(index => plan.finish_times[index] > tasks[index].deadline)
}

// True if the earliest deadline goes first, and equal ones are in their original order.
pub spec fn goes_by_deadline(indexes: [Int], tasks: [DueTask]) -> Bool {
  follows_rule(indexes, tasks, (a, b) => a.deadline < b.deadline)
}

fn late_tasks(tasks: [DueTask], order: [Int], finish_times: [Time]) -> List<Int> {
  proved require is_order(order, tasks.size), finish_times.size == tasks.size

  order.filter(index => finish_times[index] > tasks[index].deadline)
}
