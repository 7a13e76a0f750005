// Fewest missed deadlines with links. No rule is best for that, so every set of tasks is searched.

part of dofirst

// The most tasks that `fewest_missed_deadlines_with_links` takes, if there's any link.
pub const max_linked_deadlines = 20

// Like `fewest_missed_deadlines`, but finds the best order that keeps every link. A late task only
// comes before one that's on time if an on-time task waits for it, directly or through others.
pub fn fewest_missed_deadlines_with_links(tasks: [DueTask], links: [Link]) -> Plan<i128>
    fails TooLarge | LinkProblem {
  if links.is_empty() { return fewest_missed_deadlines(tasks) }
  durations = tasks.map(task => task.duration)
  if not total_fits(durations) { fail :total_duration }
  original = workable_order(tasks.size, links)
  if tasks.size > max_linked_deadlines { fail :list_too_long(tasks.size) }

  order = search_fewest_missed(tasks, links)
  cost = replay_missed(arrange(tasks, order))
  original_cost = replay_missed(arrange(tasks, original))
  finish_times = finish_times_of(durations, order)
  late = late_tasks(tasks, order, finish_times)
  Plan { order, finish_times, late, cost, original_cost, saving: original_cost - cost }
}

fn search_fewest_missed(tasks: [DueTask], links: [Link]) -> List<Int> {
  followers = follower_sets(tasks.size, links)
  var fewest: List<Int> = [0], lasts: List<Place?> = [none]
  for set in 1..whole_set(tasks.size) + 1 {
    ending = best_ending(tasks, followers, fewest, set) else panic("the links have no circle")
    fewest.push(ending.missed)
    lasts.push(ending.last)
  }

  unwind(tasks.size, lasts)
}

// A choice of a set's last task, whether that's late, and how many of the set are late in all.
data Ending { last: Place, is_late: Bool, missed: Int }

// `fewest` has the fewest deadlines that each smaller set can miss.
fn best_ending(tasks: [DueTask], followers: [TaskSet], fewest: [Int], set: TaskSet) -> Ending? {
  now = duration_of(tasks, set)
  var best: Ending? = none
  for last, task in tasks {
    if not can_end(set, last, followers) { continue }
    is_late = now > task.deadline
    ending = Ending { last, is_late, missed: fewest[without_task(set, last)] + Int(is_late) }
    if best is some(rival) and ends_better(rival, ending) { continue }
    best = ending
  }

  best
}

// Of two that miss equally few, a late task goes last. That's what keeps the late tasks behind the
// on-time ones wherever the links allow.
fn ends_better(a: Ending, b: Ending) -> Bool {
  a.missed < b.missed or (a.missed == b.missed and a.is_late and not b.is_late)
}

fn duration_of(tasks: [DueTask], set: TaskSet) -> Time {
  var total: Time = 0
  for index, task in tasks {
    if includes(set, index) { total += task.duration }
  }

  total
}
