// Least waiting with links.

part of dofirst

// Like `least_waiting`, but finds the best order that keeps every link. It refuses a group of more
// than `max_tangled_group` tasks if one of them has links from two different tasks.
pub fn least_waiting_with_links(tasks: [WeightedTask], links: [Link]) -> Plan<i128>
    fails TooLarge | LinkProblem {
  if links.is_empty() { return least_waiting(tasks) }
  durations = tasks.map(task => task.duration)
  if not total_fits(durations) { fail :total_duration }
  if not total_fits(tasks.map(task => task.importance)) { fail :total_importance }
  original = workable_order(tasks.size, links)

  order = best_by_ratio(tasks.map(task => WeightedRun.of(task)), links)
  cost = replay_waiting(arrange(tasks, order))
  original_cost = replay_waiting(arrange(tasks, original))
  finish_times = finish_times_of(durations, order)
  Plan { order, finish_times, late: [], cost, original_cost, saving: original_cost - cost }
}

// A run's total duration and importance, and its waiting if it starts at time 0.
data WeightedRun { total: WeightedTask, waiting: i128 }

fn WeightedRun.of(task: WeightedTask) -> WeightedRun {
  WeightedRun { total: task, waiting: i128(task.duration) * task.importance }
}

WeightedRun is Run {
  fn empty() -> WeightedRun { WeightedRun.of(WeightedTask { duration: 0, importance: 0 }) }

  fn followed_by(self, back: WeightedRun) -> WeightedRun {
    total = WeightedTask {
      duration: subtotal(@total.duration, back.total.duration),
      importance: subtotal(@total.importance, back.total.importance),
    }

    delay = i128(@total.duration) * back.total.importance
    WeightedRun { total, waiting: @waiting + delay + back.waiting }
  }

  fn costs_less(self, other: WeightedRun) -> Bool { @waiting < other.waiting }

  fn has_better_ratio(self, other: WeightedRun) -> Bool {
    is_quicker_per_importance(@total, other.total)
  }
}

fn subtotal(a: Int, b: Int) -> Int { a.checked_add(b) else panic("the whole list's totals fit") }
