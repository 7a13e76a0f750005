// Fewest missed deadlines with links. No rule is best for that, so every set of tasks is searched.

part of dofirst

// The most tasks that `fewest_missed_deadlines_with_links` takes, if there's any link.
pub const max_linked_deadlines = 20

// True if a late task only comes before an on-time one where that, or a task between them, waits
// for it. The same goes for the one between if it's late, so an on-time task waits in the end.
pub spec fn holds_back_late_tasks(order: [Int], late: [Int], links: [Link]) -> Bool {
  every turn in 0..order.size {
    every earlier in 0..turn {
      if late.has(order[earlier]) and not late.has(order[turn]) {
        is_awaited(order[earlier], order[..=turn], links)
      }
    }
  }
}

pub spec fn is_awaited(index: Int, among: [Int], links: [Link]) -> Bool {
  any other in among { is_linked(index, other, links) }
}

// Like `fewest_missed_deadlines`, but finds the best order that keeps every link. A late task only
// comes before one that's on time if an on-time task waits for it, directly or through others.
//
// `keep_order_if_no_saving` comes before that, but a list that breaks a link is still made
// workable.
pub fn fewest_missed_deadlines_with_links(
  tasks: [DueTask],
  links: [Link],
  keep_order_if_no_saving: Bool = false,
) -> Plan<i128> fails TooLarge | LinkProblem {
  // A list is only refused for the first of its problems.
  claim never panics
  claim terminates
  claim (fails :total_duration) == (tasks.sum(task => task.duration) > Int.max_value())
  claim succeeds or fails :total_duration | :unknown_index(_) | :circle(_) | :list_too_long(_)
  claim if fails LinkProblem(problem) { is_first_problem(problem, tasks.size, links) }

  // With any link, the limit is 20 tasks.
  claim if fails :list_too_long(size) { size == tasks.size and size > 20 and not links.is_empty() }
  claim if succeeds { tasks.size <= 20 or links.is_empty() }

  // Every task appears once, every link is kept, and the times and costs are those of a replay.
  claim if succeeds {
    is_workable(result.order, tasks.size, links)
      and are_finish_times(result.finish_times, tasks.map(task => task.duration), result.order)
      and lists_late_tasks(result, tasks)
      and result.cost == missed_deadlines(arranged(tasks, result.order))
      and result.saving == result.original_cost - result.cost
  }

  claim if succeeds {
    any original: List<Int> {
      is_made_workable(original, tasks.size, links)
        and result.original_cost == missed_deadlines(arranged(tasks, original))
    }
  }

  // The cost counts the late tasks.
  claim if succeeds { result.late.size == result.cost }

  // If it's asked for and nothing is saved, the order is the caller's, made workable.
  spec is_kept = succeeds and keep_order_if_no_saving and result.saving == 0
  claim if is_kept { is_made_workable(result.order, tasks.size, links) }

  // Otherwise the late tasks come last, unless an on-time task waits for them.
  claim if succeeds and not is_kept { holds_back_late_tasks(result.order, result.late, links) }

  // No other order that keeps the links does better.
  claim if succeeds { result.saving >= 0 }
  claim every other: List<Int> {
    if succeeds and is_workable(other, tasks.size, links) {
      result.cost <= missed_deadlines(arranged(tasks, other))
    }
  }

  // An empty list of links changes nothing.
  claim if succeeds and links.is_empty() {
    result == fewest_missed_deadlines(tasks, keep_order_if_no_saving)
  }

  proof orders_keep_items(tasks)
  proof unlinked_list_is_workable(tasks)
  if links.is_empty() {
    return fewest_missed_deadlines(tasks, keep_order_if_no_saving)
  }

  if not total_fits(tasks, task => task.duration) { fail :total_duration }
  original = workable_order(tasks.size, links)
  if tasks.size > max_linked_deadlines { fail :list_too_long(tasks.size) }

  best = search_fewest_missed(tasks, links, proof_only(original))
  plan = missed_plan(tasks, best, original, keep_order_if_no_saving)
  proof late_tasks_overrun(tasks, plan.order, plan.finish_times)
  plan
}

fn search_fewest_missed(
  tasks: [DueTask],
  links: [Link],
  workable: ProofOnly<List<Int>>,
) -> List<Int> {
  proved require tasks.size <= max_linked_deadlines, total_duration(tasks) <= Int.max_value()
  proved require is_workable(workable, tasks.size, links)
  claim is_best_linked_triage(result, tasks, links)

  followers = follower_sets(tasks.size, links)
  var fewest: List<Int> = [0], lasts: List<Place?> = [none]
  for set in 1..whole_set(tasks.size) + 1 {
    invariant fewest.size == set and is_searched(tasks, followers, fewest, lasts)

    proof some_task_can_end(set, workable, followers, links)
    ending = best_ending(tasks, followers, fewest, set) else panic("the links have no circle")
    proof searching_goes_on(tasks, followers, fewest, lasts, ending)
    fewest.push(ending.missed)
    lasts.push(ending.last)
  }

  proof search_finds_the_best(tasks, links, followers, fewest, lasts)
  unwind(tasks.size, lasts)
}

// A choice of a set's last task, whether that's late, and how many of the set are late in all.
data Ending { last: Place, is_late: Bool, missed: Int }

// `fewest` has the fewest deadlines that each smaller set can miss.
fn best_ending(tasks: [DueTask], followers: [TaskSet], fewest: [Int], set: TaskSet) -> Ending? {
  proved require followers.size == tasks.size,
    tasks.size <= max_linked_deadlines,
    total_duration(tasks) <= Int.max_value()
  proved require fewest.size == set, every missed in fewest { missed < set }
  claim is_best_ending(result, tasks, followers, fewest, tasks.size)
  claim if result is some(best) {
    best.missed <= set and best.last < tasks.size and has_task(set, best.last)
  }

  now = duration_of(tasks, set)
  var best: Ending? = none
  for last, task in tasks {
    if not can_end(set, last, followers) { continue }
    is_late = now > task.deadline
    ending = Ending { last, is_late, missed: fewest[without_task(set, last)] + Int(is_late) }
    if best is some(rival) and ends_better(rival, ending) { continue }
    best = ending
  }

  best
}

// Of two that miss equally few, a late task goes last. That's what keeps the late tasks behind the
// on-time ones wherever the links allow.
fn ends_better(a: Ending, b: Ending) -> Bool {
  a.missed < b.missed or (a.missed == b.missed and a.is_late and not b.is_late)
}

fn duration_of(tasks: [DueTask], set: TaskSet) -> Time {
  proved require tasks.size <= max_linked_deadlines, total_duration(tasks) <= Int.max_value()
  claim result == time_for(tasks, set)

  var total: Time = 0
  for index, task in tasks {
    invariant total == time_for(tasks[..index], set) and total <= total_duration(tasks[..index])

    if includes(set, index) { total += task.duration }
  }

  total
}
