// Least lateness with links, by Lawler's rule: a task is due as soon as any that waits for it, and
// then the earliest deadline goes first.

part of dofirst

// Like `least_lateness`, but finds the best order that keeps every link. It takes any links, on a
// list of any length.
pub fn least_lateness_with_links(tasks: [DueTask], links: [Link]) -> Plan<i128>
    fails TooLarge | LinkProblem {
  if links.is_empty() { return least_lateness(tasks) }
  durations = tasks.map(task => task.duration)
  if not total_fits(durations) { fail :total_duration }
  original = workable_order(tasks.size, links)

  order = by_tightened_deadline(tasks, links, original)
  cost = replay_lateness(arrange(tasks, order))
  original_cost = replay_lateness(arrange(tasks, original))
  finish_times = finish_times_of(durations, order)
  late = late_tasks(tasks, order, finish_times)
  Plan { order, finish_times, late, cost, original_cost, saving: original_cost - cost }
}

// The sort is stable, so linked tasks whose deadlines tie stay in their workable order.
fn by_tightened_deadline(tasks: [DueTask], links: [Link], workable: [Int]) -> List<Int> {
  tightened = tighten_deadlines(tasks, links, workable)
  arrange(workable, sorted_order(arrange(tightened, workable), is_due_sooner))
}

// Gives each task the earliest deadline of itself and all that wait for it, however indirectly.
fn tighten_deadlines(tasks: [DueTask], links: [Link], workable: [Int]) -> List<DueTask> {
  followers = followers_of(tasks.size, links)
  var tightened = copy tasks
  for index in reverse workable {
    var deadline = tasks[index].deadline
    for follower in followers[index] { deadline = min(deadline, tightened[follower].deadline) }
    tightened[index].deadline = deadline
  }

  tightened
}
