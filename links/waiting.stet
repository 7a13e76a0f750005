// Least waiting with links.

part of dofirst

// Like `least_waiting`, but finds the best order that keeps every link. It refuses a group of more
// than `max_tangled_group` tasks if one of them has links from two different tasks, not counting
// links that others imply.
//
// With `keep_order_if_no_saving`, a list that breaks a link is still made workable.
pub fn least_waiting_with_links(
  tasks: [WeightedTask],
  links: [Link],
  keep_order_if_no_saving: Bool = false,
) -> Plan<i128> fails TooLarge | LinkProblem {
  // A list is only refused for the first of its problems.
  spec is_too_long = tasks.sum(task => task.duration) > Int.max_value()
  claim never panics except [subtotal, best_order_was_beaten]
  claim terminates
  claim (fails :total_duration) == is_too_long
  claim (fails :total_importance)
    == (not is_too_long and tasks.sum(task => task.importance) > Int.max_value())
  claim if fails LinkProblem(problem) {
    is_first_problem(problem, tasks.size, links) and problem is not :list_too_long(_)
  }

  claim if fails :group_too_large(group) { is_too_large(group, links) }
  claim if succeeds { are_groups_plannable(tasks.size, links) }

  // Every task appears once, every link is kept, and the times and costs are those of a replay.
  claim if succeeds {
    is_workable(result.order, tasks.size, links)
      and are_finish_times(result.finish_times, tasks.map(task => task.duration), result.order)
      and result.late.is_empty()
      and result.cost == waiting(arranged(tasks, result.order))
      and result.saving == result.original_cost - result.cost
  }

  claim if succeeds {
    any original: List<Int> {
      is_made_workable(original, tasks.size, links)
        and result.original_cost == waiting(arranged(tasks, original))
    }
  }

  // This is checked on every call. That no other order does better is only tested.
  claim if succeeds { result.saving >= 0 }

  // If it's asked for and nothing is saved, the order is the caller's, made workable.
  claim if succeeds and keep_order_if_no_saving and result.saving == 0 {
    is_made_workable(result.order, tasks.size, links)
  }

  // An empty list of links changes nothing.
  claim if succeeds and links.is_empty() { result == least_waiting(tasks, keep_order_if_no_saving) }

  proof unlinked_list_is_workable(tasks)
  if links.is_empty() { return least_waiting(tasks, keep_order_if_no_saving) }
  if not total_fits(tasks, task => task.duration) { fail :total_duration }
  if not total_fits(tasks, task => task.importance) { fail :total_importance }
  original = workable_order(tasks.size, links)

  best = best_by_ratio(tasks, links, original, ShortWeightedRun.of, LongWeightedRun.of)
  waiting_plan(tasks, best, original, keep_order_if_no_saving)
}

// A run's total duration and importance, and its waiting if it starts at time 0.
type ShortWeightedRun { total: WeightedTask, waiting: i128 }
  claim 0 <= @waiting <= @total.duration * @total.importance

fn ShortWeightedRun.of(task: WeightedTask) -> ShortWeightedRun {
  ShortWeightedRun { total: task, waiting: i128(task.duration) * task.importance }
}

ShortWeightedRun is ShortRun {
  fn empty() -> ShortWeightedRun {
    ShortWeightedRun.of(WeightedTask { duration: 0, importance: 0 })
  }

  fn joined(self, back: ShortWeightedRun) -> ShortWeightedRun {
    total = as_one_task(@total, back.total)
    delay = i128(@total.duration) * back.total.importance
    ShortWeightedRun { total, waiting: @waiting + delay + back.waiting }
  }

  fn has_better_ratio(self, other: ShortWeightedRun) -> Bool {
    is_quicker_per_importance(@total, other.total)
  }

  fn costs_less(self, other: ShortWeightedRun) -> Bool { @waiting < other.waiting }
}

// Leaving out the waiting halves a run's size, which makes a large tree about a tenth faster.
type LongWeightedRun { total: WeightedTask }

fn LongWeightedRun.of(task: WeightedTask) -> LongWeightedRun { LongWeightedRun { total: task } }

LongWeightedRun is LongRun {
  fn join(edit self, edit back: LongWeightedRun) { @total = as_one_task(@total, back.total) }

  fn has_better_ratio(edit self, edit other: LongWeightedRun) -> Bool {
    is_quicker_per_importance(@total, other.total)
  }
}

fn as_one_task(a: WeightedTask, b: WeightedTask) -> WeightedTask {
  WeightedTask {
    duration: subtotal(a.duration, b.duration),
    importance: subtotal(a.importance, b.importance),
  }
}

fn subtotal(a: Int, b: Int) -> Int { a.checked_add(b) else panic("the whole list's totals fit") }
