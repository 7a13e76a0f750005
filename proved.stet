// What must never happen to a caller. These claims are worded without the goals' cost functions, so
// that a slip in one of those can't hide. `keep` is whether the caller asks to keep their order.

import ./dofirst { Check, DueTask, Fraction, Link, LinkProblem, Plan, WeightedTask }

// True if this order finishes every task by its deadline.
spec fn meets_every_deadline(queue: [DueTask]) -> Bool {
  every turn, task in queue { queue[..=turn].sum(done => done.duration) <= task.deadline }
}

// No deadline is missed if some order would have met them all.
pub proof fn no_needless_miss(tasks: [DueTask], other: [DueTask], keep: Bool) {
  require is_permutation(other, tasks), meets_every_deadline(other)
  claim if dofirst.fewest_missed_deadlines(tasks, keep) returns plan { plan.late.is_empty() }
  claim if dofirst.least_lateness(tasks, keep) returns plan { plan.late.is_empty() }

  meeting_deadlines_is_free(other)
}

proof fn meeting_deadlines_is_free(queue: [DueTask]) {
  require meets_every_deadline(queue)
  decreases queue.size
  claim dofirst.missed_deadlines(queue) == 0 and dofirst.worst_lateness(queue) == 0

  if queue.size > 0 { meeting_deadlines_is_free(queue[..queue.size - 1]) }
}

// No lateness is reported unless some task really is that late.
pub proof fn no_lateness_is_made_up(tasks: [DueTask], keep: Bool) {
  claim if dofirst.least_lateness(tasks, keep) returns plan {
    plan.cost == 0 or any index in plan.late {
      plan.finish_times[index] - tasks[index].deadline == plan.cost
    }
  }

  if dofirst.least_lateness(tasks, keep) returns plan {
    some_task_is_worst(tasks, plan.order, plan.finish_times, tasks.size)
  }
}

proof fn some_task_is_worst(tasks: [DueTask], order: [Int], times: [dofirst.Time], turns: Int) {
  spec durations = tasks.map(task => task.duration)

  require dofirst.are_finish_times(times, durations, order), 0 <= turns <= order.size
  decreases turns

  spec queue = dofirst.arranged(tasks, order)[..turns]
  spec worst = dofirst.worst_lateness(queue)
  claim worst == 0 or any index in order { times[index] - tasks[index].deadline == worst }

  if turns > 0 { some_task_is_worst(tasks, order, times, turns - 1) }
}

// The reported waiting is what a caller gets by adding up the reported finishing times.
pub proof fn no_waiting_is_hidden(tasks: [WeightedTask], keep: Bool) {
  claim if dofirst.least_waiting(tasks, keep) returns plan {
    plan.cost == plan.order.sum(index => tasks[index].importance * plan.finish_times[index])
  }

  if dofirst.least_waiting(tasks, keep) returns plan {
    waiting_adds_up(tasks, plan.order, plan.finish_times, tasks.size)
  }
}

proof fn waiting_adds_up(tasks: [WeightedTask], order: [Int], times: [dofirst.Time], turns: Int) {
  spec durations = tasks.map(task => task.duration)

  require dofirst.are_finish_times(times, durations, order), 0 <= turns <= order.size
  decreases turns

  claim dofirst.waiting(dofirst.arranged(tasks, order)[..turns])
    == order[..turns].sum(index => tasks[index].importance * times[index])

  if turns > 0 {
    queue = dofirst.arranged(tasks, order)[..turns]
    waiting_adds_up(tasks, order, times, turns - 1)
    prove dofirst.arranged(durations, order)[..turns] == queue.map(task => task.duration)
  }
}

// Of all the ways in which the checks' dice can fall, how many pass every check before this turn.
spec fn rolls_reaching(chain: [Check], turn: Int) -> Int {
  first = chain.first() else return 1
  faces = if turn > 0 { first.rejects.out_of - first.rejects.times } else { first.rejects.out_of }
  faces * rolls_reaching(chain[1..], turn - 1)
}

// The time that the first so many checks take, over all of the rolls.
spec fn time_charged(chain: [Check], turns: Int) -> Int {
  require 0 <= turns <= chain.size

  if turns == 0 { return 0 }
  time_charged(chain, turns - 1) + chain[turns - 1].duration * rolls_reaching(chain, turns - 1)
}

// Each check's duration counts toward the expected time exactly as often as the check is reached.
pub proof fn no_check_is_free(checks: [Check], keep: Bool) {
  claim if dofirst.cheapest_rejection(checks, keep) returns plan {
    chain = dofirst.arranged(checks, plan.order)
    plan.cost.equals(time_charged(chain, chain.size), rolls_reaching(chain, 0))
  }

  if dofirst.cheapest_rejection(checks, keep) returns plan {
    chain = dofirst.arranged(checks, plan.order)
    every_roll_starts(chain, 0)
    charges_add_up(chain)
  }
}

proof fn every_roll_starts(chain: [Check], turn: Int) {
  require turn <= 0
  decreases chain.size
  claim rolls_reaching(chain, turn) == dofirst.outcomes(chain)

  if chain.size > 0 { every_roll_starts(chain[1..], turn - 1) }
}

proof fn charges_after_first(chain: [Check], turns: Int) {
  require 1 <= turns <= chain.size
  decreases turns

  spec first = chain[0]
  claim time_charged(chain, turns)
    == first.duration * rolls_reaching(chain, 0)
      + (first.rejects.out_of - first.rejects.times) * time_charged(chain[1..], turns - 1)

  if turns > 1 { charges_after_first(chain, turns - 1) }
}

proof fn charges_add_up(chain: [Check]) {
  decreases chain.size
  claim time_charged(chain, chain.size) == dofirst.time_spent(chain)

  if chain.size > 0 {
    every_roll_starts(chain, 0)
    charges_after_first(chain, chain.size)
    charges_add_up(chain[1..])
  }
}

// Stopping early is never reported to take longer than running every check.
pub proof fn rejecting_never_costs_more(checks: [Check], keep: Bool) {
  claim if dofirst.cheapest_rejection(checks, keep) returns plan {
    plan.cost.is_at_most(checks.sum(check => check.duration), 1)
  }

  no_outcome_takes_longer(checks)
  if dofirst.cheapest_rejection(checks, keep) returns plan {
    total = checks.sum(check => check.duration)
    bound_carries_over(plan.cost, dofirst.time_spent(checks), dofirst.outcomes(checks), total)
  }
}

proof fn bound_carries_over(fraction: dofirst.Fraction, top: Int, bottom: Int, bound: Int) {
  require fraction.is_at_most(top, bottom), top <= bound * bottom
  claim fraction.is_at_most(bound, 1)
}

proof fn no_outcome_takes_longer(chain: [Check]) {
  decreases chain.size
  claim 0
    <= dofirst.time_spent(chain)
    <= chain.sum(check => check.duration) * dofirst.outcomes(chain)

  if chain.size > 0 { no_outcome_takes_longer(chain[1..]) }
}

// Comparing a plan's two costs never hides a saving, makes one up or shows a loss.
pub proof fn no_saving_is_hidden(checks: [Check], links: [Link], keep: Bool) {
  claim if dofirst.cheapest_rejection(checks, keep) returns plan { shows_its_saving(plan) }
  claim if dofirst.cheapest_rejection_with_links(checks, links, keep) returns plan {
    shows_its_saving(plan)
  }

  if dofirst.cheapest_rejection_with_links(checks, links, keep) returns plan {
    chain = dofirst.arranged(checks, plan.order)
    prove every original: List<Int> {
      if dofirst.is_order(original, checks.size)
          and has_costs_of(plan, chain, dofirst.arranged(checks, original)) {
        shows_its_saving(plan)
      }
    } by {
      costs_show_saving(plan, chain, dofirst.arranged(checks, original))
    }
  }
}

spec fn has_costs_of(plan: Plan<Fraction>, chain: [Check], listed: [Check]) -> Bool {
  (best, original) = (dofirst.time_spent(chain), dofirst.time_spent(listed))
  plan.cost.equals(best, dofirst.outcomes(listed))
    and plan.original_cost.equals(original, dofirst.outcomes(listed))
    and plan.saving.equals(original - best, dofirst.outcomes(listed))
}

proof fn costs_show_saving(plan: Plan<Fraction>, chain: [Check], listed: [Check]) {
  require has_costs_of(plan, chain, listed)
  claim shows_its_saving(plan)
}

spec fn shows_its_saving(plan: Plan<Fraction>) -> Bool {
  plan.cost.compare(plan.original_cost) == if plan.saving.equals(0, 1) { 0 } else { -1 }
}

// True if no task starts until each one that it waits for has finished.
spec fn nothing_starts_early(
  times: [dofirst.Time],
  durations: [dofirst.Time],
  links: [Link],
) -> Bool {
  times.size == durations.size and every link in links {
    0 <= link.first < times.size
      and 0 <= link.second < times.size
      and times[link.first] <= times[link.second] - durations[link.second]
  }
}

// By the times that a plan reports, nothing starts before what it waits for has finished.
pub proof fn no_early_start(
  weighted: [WeightedTask],
  due: [DueTask],
  checks: [Check],
  links: [Link],
  keep: Bool,
) {
  claim if dofirst.least_waiting_with_links(weighted, links, keep) returns plan {
    nothing_starts_early(plan.finish_times, weighted.map(task => task.duration), links)
  }

  claim if dofirst.least_lateness_with_links(due, links, keep) returns plan {
    nothing_starts_early(plan.finish_times, due.map(task => task.duration), links)
  }

  claim if dofirst.fewest_missed_deadlines_with_links(due, links, keep) returns plan {
    nothing_starts_early(plan.finish_times, due.map(task => task.duration), links)
  }

  claim if dofirst.cheapest_rejection_with_links(checks, links, keep) returns plan {
    nothing_starts_early(plan.finish_times, checks.map(check => check.duration), links)
  }

  // For each goal, this follows from its order keeping the links.
  if dofirst.least_waiting_with_links(weighted, links, keep) returns plan {
    kept_links_delay_starts(
      plan.order,
      plan.finish_times,
      weighted.map(task => task.duration),
      links,
    )
  }

  if dofirst.least_lateness_with_links(due, links, keep) returns plan {
    kept_links_delay_starts(plan.order, plan.finish_times, due.map(task => task.duration), links)
  }

  // The same goes for fewest missed deadlines.
  if dofirst.fewest_missed_deadlines_with_links(due, links, keep) returns plan {
    kept_links_delay_starts(plan.order, plan.finish_times, due.map(task => task.duration), links)
  }

  // It goes for checks too, whose times are those of a run that passes them all.
  if dofirst.cheapest_rejection_with_links(checks, links, keep) returns plan {
    kept_links_delay_starts(
      plan.order,
      plan.finish_times,
      checks.map(check => check.duration),
      links,
    )
  }
}

proof fn kept_links_delay_starts(
  order: [Int],
  times: [dofirst.Time],
  durations: [dofirst.Time],
  links: [Link],
) {
  require dofirst.is_workable(order, durations.size, links),
    dofirst.are_finish_times(times, durations, order)
  claim nothing_starts_early(times, durations, links)

  prove every link in links {
    times[link.first] <= times[link.second] - durations[link.second]
  } by {
    all = range_list(0, durations.size)
    prove all[link.first] == link.first and all[link.second] == link.second
    if order.find_where(index => index == link.first) is some(first)
        and order.find_where(index => index == link.second) is some(second) {
      prove first < second  // The order keeps this link.
    }
  }
}

// No deadline is missed if some order that keeps the links would have met them all.
pub proof fn no_needless_miss_with_links(
  tasks: [DueTask],
  links: [Link],
  other: [Int],
  keep: Bool,
) {
  require dofirst.is_workable(other, tasks.size, links)
  require meets_every_deadline(dofirst.arranged(tasks, other))
  claim if dofirst.fewest_missed_deadlines_with_links(tasks, links, keep) returns plan {
    plan.late.is_empty()
  }

  claim if dofirst.least_lateness_with_links(tasks, links, keep) returns plan {
    plan.late.is_empty()
  }

  meeting_deadlines_is_free(dofirst.arranged(tasks, other))
}

// True if asking to keep the order changed no cost, and changed nothing at all if there's a saving.
spec fn loses_nothing(asked: Plan<i128>, usual: Plan<i128>) -> Bool {
  asked.cost == usual.cost
    and asked.original_cost == usual.original_cost
    and asked.saving == usual.saving
    and (usual.saving == 0 or asked == usual)
}

spec fn loses_no_time(asked: Plan<Fraction>, usual: Plan<Fraction>) -> Bool {
  asked.cost == usual.cost
    and asked.original_cost == usual.original_cost
    and asked.saving == usual.saving
    and (usual.saving.equals(0, 1) or asked == usual)
}

// Asking to keep the order never gives up a saving, or changes a refusal.
pub proof fn no_loss_from_asking(weighted: [WeightedTask], due: [DueTask], checks: [Check]) {
  claim if dofirst.least_waiting(weighted) returns usual {
    dofirst.least_waiting(weighted, true) returns asked and loses_nothing(asked, usual)
  }

  claim if dofirst.least_waiting(weighted) fails usual {
    dofirst.least_waiting(weighted, true) fails asked and asked == usual
  }

  claim if dofirst.least_lateness(due) returns usual {
    dofirst.least_lateness(due, true) returns asked and loses_nothing(asked, usual)
  }

  claim if dofirst.least_lateness(due) fails usual {
    dofirst.least_lateness(due, true) fails asked and asked == usual
  }

  claim if dofirst.fewest_missed_deadlines(due) returns usual {
    dofirst.fewest_missed_deadlines(due, true) returns asked and loses_nothing(asked, usual)
  }

  claim if dofirst.fewest_missed_deadlines(due) fails usual {
    dofirst.fewest_missed_deadlines(due, true) fails asked and asked == usual
  }

  claim if dofirst.cheapest_rejection(checks) returns usual {
    dofirst.cheapest_rejection(checks, true) returns asked and loses_no_time(asked, usual)
  }

  claim if dofirst.cheapest_rejection(checks) fails usual {
    dofirst.cheapest_rejection(checks, true) fails asked and asked == usual
  }
}

// Asking to keep the order never gives up a saving, or changes a refusal.
pub proof fn no_loss_from_asking_with_links(
  weighted: [WeightedTask],
  due: [DueTask],
  checks: [Check],
  links: [Link],
) {
  claim if dofirst.least_waiting_with_links(weighted, links) returns usual {
    dofirst.least_waiting_with_links(weighted, links, true) returns asked
      and loses_nothing(asked, usual)
  }

  claim if dofirst.least_waiting_with_links(weighted, links) fails LinkProblem(usual) {
    dofirst.least_waiting_with_links(weighted, links, true) fails LinkProblem(asked)
      and asked == usual
  }

  claim if dofirst.least_lateness_with_links(due, links) returns usual {
    dofirst.least_lateness_with_links(due, links, true) returns asked
      and loses_nothing(asked, usual)
  }

  claim if dofirst.least_lateness_with_links(due, links) fails LinkProblem(usual) {
    dofirst.least_lateness_with_links(due, links, true) fails LinkProblem(asked) and asked == usual
  }

  claim if dofirst.fewest_missed_deadlines_with_links(due, links) returns usual {
    dofirst.fewest_missed_deadlines_with_links(due, links, true) returns asked
      and loses_nothing(asked, usual)
  }

  claim if dofirst.fewest_missed_deadlines_with_links(due, links) fails LinkProblem(usual) {
    dofirst.fewest_missed_deadlines_with_links(due, links, true) fails LinkProblem(asked)
      and asked == usual
  }

  claim if dofirst.cheapest_rejection_with_links(checks, links) returns usual {
    dofirst.cheapest_rejection_with_links(checks, links, true) returns asked
      and loses_no_time(asked, usual)
  }

  claim if dofirst.cheapest_rejection_with_links(checks, links) fails LinkProblem(usual) {
    dofirst.cheapest_rejection_with_links(checks, links, true) fails LinkProblem(asked)
      and asked == usual
  }
}

// If asked, a list that already meets every deadline is never shuffled, and nothing is made late.
pub proof fn no_shuffle_on_an_easy_day(tasks: [DueTask]) {
  require meets_every_deadline(tasks)
  claim if dofirst.fewest_missed_deadlines(tasks, true) returns plan {
    moves_nothing(plan.order) and plan.late.is_empty()
  }

  claim if dofirst.least_lateness(tasks, true) returns plan {
    moves_nothing(plan.order) and plan.late.is_empty()
  }

  meeting_deadlines_is_free(tasks)
}

spec fn moves_nothing(order: [Int]) -> Bool {
  every turn, index in order { index == turn }
}

// If asked, a list that keeps its own links is never shuffled for a saving of 0.
pub proof fn no_needless_shuffle_with_links(
  weighted: [WeightedTask],
  due: [DueTask],
  checks: [Check],
  links: [Link],
) {
  require every link in links { 0 <= link.first < link.second }
  claim if dofirst.least_waiting_with_links(weighted, links, true) returns plan
      and plan.saving == 0 {
    moves_nothing(plan.order)
  }

  claim if dofirst.least_lateness_with_links(due, links, true) returns plan and plan.saving == 0 {
    moves_nothing(plan.order)
  }

  claim if dofirst.fewest_missed_deadlines_with_links(due, links, true) returns plan
      and plan.saving == 0 {
    moves_nothing(plan.order)
  }

  claim if dofirst.cheapest_rejection_with_links(checks, links, true) returns plan
      and plan.saving.equals(0, 1) {
    moves_nothing(plan.order)
  }

  prove every order: List<Int> {
    if dofirst.is_made_workable(order, order.size, links) { moves_nothing(order) }
  } by {
    workable_list_stays(order, links, order.size)
  }
}

proof fn workable_list_stays(order: [Int], links: [Link], turns: Int) {
  require dofirst.is_made_workable(order, order.size, links), 0 <= turns <= order.size
  require every link in links { 0 <= link.first < link.second }
  decreases turns
  claim moves_nothing(order[..turns])

  if turns > 0 {
    last = turns - 1
    done = order[..last]
    workable_list_stays(order, links, last)
    prove every index in 0..last { done.has(index) } by { prove done[index] == index }

    // All that this task could wait for are done, so it's the first listed that's ready.
    prove dofirst.is_ready(last, done, links)
  }
}
