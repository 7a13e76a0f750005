// Least lateness with links, by Lawler's rule: a task is due as soon as any that waits for it, and
// then the earliest deadline goes first.

part of dofirst

// Like `least_lateness`, but finds the best order that keeps every link. It takes any links, on a
// list of any length.
//
// With `keep_order_if_no_saving`, a list that breaks a link is still made workable.
pub fn least_lateness_with_links(
  tasks: [DueTask],
  links: [Link],
  keep_order_if_no_saving: Bool = false,
) -> Plan<i128> fails TooLarge | LinkProblem {
  // A list is only refused for the first of its problems.
  claim never panics
  claim terminates
  claim (fails :total_duration) == (tasks.sum(task => task.duration) > Int.max_value())
  claim succeeds or fails :total_duration | :unknown_index(_) | :circle(_)
  claim if fails LinkProblem(problem) { is_first_problem(problem, tasks.size, links) }

  // Every task appears once, every link is kept, and the times and costs are those of a replay.
  claim if succeeds {
    is_workable(result.order, tasks.size, links)
      and are_finish_times(result.finish_times, tasks.map(task => task.duration), result.order)
      and lists_late_tasks(result, tasks)
      and result.cost == worst_lateness(arranged(tasks, result.order))
      and result.saving == result.original_cost - result.cost
  }

  claim if succeeds {
    any original: List<Int> {
      is_made_workable(original, tasks.size, links)
        and result.original_cost == worst_lateness(arranged(tasks, original))
    }
  }

  // No task is later than the cost says.
  claim if succeeds {
    every index in result.order {
      result.finish_times[index] - tasks[index].deadline <= result.cost
    }
  }

  // No other order that keeps the links does better.
  claim if succeeds { result.saving >= 0 }
  claim every other: List<Int> {
    if succeeds and is_workable(other, tasks.size, links) {
      result.cost <= worst_lateness(arranged(tasks, other))
    }
  }

  // If it's asked for and nothing is saved, the order is the caller's, made workable.
  claim if succeeds and keep_order_if_no_saving and result.saving == 0 {
    is_made_workable(result.order, tasks.size, links)
  }

  // An empty list of links changes nothing.
  claim if succeeds and links.is_empty() {
    result == least_lateness(tasks, keep_order_if_no_saving)
  }

  proof unlinked_list_is_workable(tasks)
  if links.is_empty() { return least_lateness(tasks, keep_order_if_no_saving) }
  if not total_fits(tasks, task => task.duration) { fail :total_duration }
  original = workable_order(tasks.size, links)

  best = by_tightened_deadline(tasks, links, original)
  lateness_plan(tasks, best, original, keep_order_if_no_saving)
}

// The sort is stable, so linked tasks whose deadlines tie stay in their workable order.
fn by_tightened_deadline(tasks: [DueTask], links: [Link], workable: [Int]) -> List<Int> {
  proved require is_workable(workable, tasks.size, links)
  claim is_workable(result, tasks.size, links)
  claim every other: List<Int> {
    if is_workable(other, tasks.size, links) {
      worst_lateness(arranged(tasks, result)) <= worst_lateness(arranged(tasks, other))
    }
  }

  tightened = tighten_deadlines(tasks, links, workable)
  turns = sorted_order(arrange(tightened, workable), is_due_sooner)
  order = arrange(workable, turns)
  proof sorting_keeps_links(tightened, links, workable, turns)
  proof lawlers_rule_is_best(tasks, tightened, links, order)
  order
}

// Gives each task the earliest deadline of itself and all that wait for it, however indirectly.
fn tighten_deadlines(tasks: [DueTask], links: [Link], workable: [Int]) -> List<DueTask> {
  proved require is_workable(workable, tasks.size, links)
  claim are_tightened(result, tasks, links)

  followers = followers_of(tasks.size, links)
  var tightened = copy tasks
  for turn, index in reverse workable {
    invariant every done in turn..tasks.size {
      is_tightened(workable[done], tightened, tasks, links)
    }

    var deadline = tasks[index].deadline
    for at, follower in followers[index] {
      invariant deadline <= tasks[index].deadline
      invariant every each in followers[index][..at] { deadline <= tightened[each].deadline }
      invariant deadline == tasks[index].deadline or any link in links {
        link.first == index and deadline == tightened[link.second].deadline
      }

      deadline = min(deadline, tightened[follower].deadline)
    }

    tightened[index] = DueTask { ..tasks[index], deadline }
  }

  tightened
}
