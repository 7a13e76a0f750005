// Why `fewest_missed_deadlines` breaks ties as NOTES.md says.

part of dofirst

// True if the order goes by deadline up to its late tasks, and again from there.
spec fn each_part_goes_by_deadline(tasks: [DueTask], order: [Int]) -> Bool {
  require is_order(order, tasks.size)

  on_time = order.size - missed_deadlines(arranged(tasks, order))
  goes_by_deadline(order[..on_time], tasks) and goes_by_deadline(order[on_time..], tasks)
}

proof fn filtering_keeps_deadline_order(tasks: [DueTask], indexes: [Int], keep: fn(Int) -> Bool) {
  require goes_by_deadline(indexes, tasks)
  decreases indexes.size
  claim goes_by_deadline(indexes.filter(keep), tasks)

  if indexes.size > 0 {
    filtering_keeps_deadline_order(tasks, indexes[..indexes.size - 1], keep)
  }
}
