// Asking to keep my order when nothing is saved.

import dofirst { DueTask, Plan, Time, WeightedTask }
import random
import ./builders { check, due, links_of, weighted }
import ./linked_model
import ./model { Deadline, Small }

test "a list that meets every deadline is kept, but only if I ask" {
  tasks = [due(10, 100), due(5, 30), due(20, 60)]
  plan = dofirst.fewest_missed_deadlines(tasks, keep_order_if_no_saving: true)
  expect plan.order == [0, 1, 2] and plan.finish_times == [10, 15, 35] and plan.late == []
  expect plan.cost == 0 and plan.original_cost == 0 and plan.saving == 0
  expect dofirst.fewest_missed_deadlines(tasks).order == [1, 2, 0]
}

test "a late task stays first" {
  plan = dofirst.fewest_missed_deadlines([due(5, 2), due(1, 9)], keep_order_if_no_saving: true)
  expect plan.order == [0, 1] and plan.finish_times == [5, 6] and plan.late == [0]
  expect plan.cost == 1 and plan.original_cost == 1 and plan.saving == 0
}

test "no task is made late for nothing" {
  tasks = [due(1, 3), due(3, 2), due(6, 4)]
  plan = dofirst.least_lateness(tasks, keep_order_if_no_saving: true)
  expect plan.order == [0, 1, 2] and plan.finish_times == [1, 4, 10] and plan.late == [1, 2]
  expect plan.cost == 6 and plan.original_cost == 6 and plan.saving == 0

  usual = dofirst.least_lateness(tasks)
  expect usual.order == [1, 0, 2] and usual.late == [1, 0, 2]
}

test "a task that takes no time stays where it is" {
  plan = dofirst.least_waiting(
    [weighted(2, 1), weighted(0, 0), weighted(4, 1)],
    keep_order_if_no_saving: true,
  )
  expect plan.order == [0, 1, 2] and plan.finish_times == [2, 2, 6]
  expect plan.cost == 8 and plan.original_cost == 8 and plan.saving == 0
}

test "the checks after a certain rejection stay as they are" {
  checks = [check(1, 1, 1), check(9, 1, 10), check(2, 1, 2)]
  plan = dofirst.cheapest_rejection(checks, keep_order_if_no_saving: true)
  expect plan.order == [0, 1, 2] and plan.finish_times == [1, 10, 12]
  expect "{plan.cost} {plan.original_cost} {plan.saving}" == "1 1 0"
}

test "a tiny saving still changes the order" {
  out_of = 1_000_000_000_000_000_000
  checks = [check(1, out_of - 1, out_of), check(9, 1, 10), check(2, 1, 2)]
  plan = dofirst.cheapest_rejection(checks, keep_order_if_no_saving: true)
  expect plan.order == [0, 2, 1] and plan.finish_times == [1, 12, 3]
  expect "{plan.saving}" == "43/10000000000000000000"
}

test "a saving that's too small for a float still changes the order" {
  checks = List.filled(1100, check(1, 1, 2)) + [check(4, 1, 2), check(2, 1, 2)]
  plan = dofirst.cheapest_rejection(checks, keep_order_if_no_saving: true)
  expect plan.saving.to_float() == 0.0 and plan.order.last_items(2) == [1101, 1100]
}

test "an empty list gives an empty plan" {
  empty = Plan<i128> { order: [], finish_times: [], late: [], cost: 0, original_cost: 0, saving: 0 }
  expect dofirst.least_waiting([], keep_order_if_no_saving: true) == empty
  expect dofirst.least_lateness([], keep_order_if_no_saving: true) == empty
  expect dofirst.fewest_missed_deadlines([], keep_order_if_no_saving: true) == empty

  plan = dofirst.cheapest_rejection([], keep_order_if_no_saving: true)
  expect plan.order == [] and plan.finish_times == [] and plan.late == []
  expect "{plan.cost} {plan.original_cost} {plan.saving}" == "0 0 0"
}

test "a total that's too large is refused, though nothing could be saved" {
  most = Int.max_value()
  expect dofirst.least_waiting(List.filled(2, weighted(most, 0)), true) fails :total_duration
  expect dofirst.least_waiting(List.filled(2, weighted(0, most)), true) fails :total_importance
  expect dofirst.least_lateness(List.filled(2, due(most, 0)), true) fails :total_duration
  expect dofirst.fewest_missed_deadlines(List.filled(2, due(most, 0)), true) fails :total_duration
  expect dofirst.cheapest_rejection(List.filled(2, check(most, 1, 1)), true) fails :total_duration
}

fn order_by(goal: fn([DueTask]) -> Plan<i128> fails dofirst.TooLarge) -> List<Int> {
  goal([due(1, 9), due(1, 8)]).order
}

test "a goal can still be passed as a function of just its tasks" {
  expect order_by(dofirst.least_lateness) == [1, 0]
}

// The plan that's expected if nothing is saved: my order, replayed, at the usual plan's costs.
// `deadlines` is empty for a goal that has none.
fn replayed<Cost: Owned + Copy>(
  usual: Plan<Cost>,
  order: [Int],
  durations: [Int],
  deadlines: [Int] = [],
) -> Plan<Cost> {
  times = model.finish_times(durations, order)
  late = order.filter(index => deadlines.get(index) is some(deadline) and times[index] > deadline)
  Plan { ..usual, order, finish_times: times.map(time => Time(time)), late }
}

// Few long lists save nothing, so each short start of the list is tried.
test "I get my order if nothing is saved, and otherwise the usual plan" (
  drawn: List<(Small, Small, Deadline)>,
) {
  for size in 0..=min(drawn.size, 8) {
    rows = drawn[..size]
    mine = List.filled_by(size, index => index)
    (durations, deadlines) = (rows.map(row => Int(row.0)), rows.map(row => Int(row.2)))

    tasks = rows.map(row => WeightedTask { duration: row.0, importance: row.1 })
    waiting = dofirst.least_waiting(tasks)
    expect dofirst.least_waiting(tasks, true)
      == if waiting.saving == 0 { replayed(waiting, mine, durations) } else { waiting }

    dated = rows.map(row => DueTask { duration: row.0, deadline: row.2 })
    lateness = dofirst.least_lateness(dated)
    expect dofirst.least_lateness(dated, true)
      == if lateness.saving == 0 {
        replayed(lateness, mine, durations, deadlines)
      } else {
        lateness
      }

    missed = dofirst.fewest_missed_deadlines(dated)
    expect dofirst.fewest_missed_deadlines(dated, true)
      == if missed.saving == 0 { replayed(missed, mine, durations, deadlines) } else { missed }

    checks = rows.map(row => check(row.0, row.1, 6))
    rejection = dofirst.cheapest_rejection(checks)
    expect dofirst.cheapest_rejection(checks, true)
      == if "{rejection.saving}" == "0" { replayed(rejection, mine, durations) } else { rejection }
  }
}

test "a list that keeps its links is kept, until there's something to save" {
  links = links_of([(1, 2)])
  easy = dofirst.least_lateness_with_links([due(3, 50), due(4, 20), due(2, 10)], links, true)
  expect easy.order == [0, 1, 2] and easy.finish_times == [3, 7, 9] and easy.late == []
  expect easy.cost == 0 and easy.original_cost == 0 and easy.saving == 0

  tight = dofirst.least_lateness_with_links([due(3, 50), due(4, 20), due(2, 8)], links, true)
  expect tight.order == [1, 2, 0] and tight.finish_times == [9, 4, 6]
  expect tight.cost == 0 and tight.original_cost == 1 and tight.saving == 1
}

test "a list that breaks a link is made workable, and changed no further" {
  (tasks, links) = ([due(3, 50), due(4, 40), due(2, 30), due(1, 20)], links_of([(2, 0)]))
  plan = dofirst.least_lateness_with_links(tasks, links, keep_order_if_no_saving: true)
  expect plan.order == [1, 2, 0, 3] and plan.finish_times == [9, 4, 6, 10] and plan.saving == 0
  expect dofirst.least_lateness_with_links(tasks, links).order == [3, 2, 1, 0]
}

test "a list of checks that breaks every link is turned round, for a saving of 0" {
  backward = List.filled_by(17, first => List.filled_by(first, second => (first, second)))
  links = backward.flat_map(pairs => links_of(pairs))
  plan = dofirst.cheapest_rejection_with_links(List.filled(17, check(1, 1, 2)), links, true)
  expect plan.order == List.filled_by(17, turn => 16 - turn)
  expect "{plan.cost} {plan.original_cost} {plan.saving}" == "131071/65536 131071/65536 0"
}

test "with links, I get my order made workable if nothing is saved, and otherwise the usual plan" (
  seed: u64,
) {
  var rng = random.new(seed)
  for size in 2..=6 {
    links = linked_model.random_links(edit rng, size)
    mine = linked_model.made_workable(size, links)
    durations = List.filled_by(size, _ => rng.below(4))

    tasks = durations.map(duration => WeightedTask { duration, importance: rng.below(3) })
    waiting = dofirst.least_waiting_with_links(tasks, links)
    expect dofirst.least_waiting_with_links(tasks, links, true)
      == if waiting.saving == 0 { replayed(waiting, mine, durations) } else { waiting }

    dated = durations.map(duration => DueTask { duration, deadline: rng.below(3 * size) - 2 })
    deadlines = dated.map(task => task.deadline)
    lateness = dofirst.least_lateness_with_links(dated, links)
    expect dofirst.least_lateness_with_links(dated, links, true)
      == if lateness.saving == 0 {
        replayed(lateness, mine, durations, deadlines)
      } else {
        lateness
      }

    missed = dofirst.fewest_missed_deadlines_with_links(dated, links)
    expect dofirst.fewest_missed_deadlines_with_links(dated, links, true)
      == if missed.saving == 0 { replayed(missed, mine, durations, deadlines) } else { missed }

    checks = durations.map(duration => check(duration, rng.below(3), 2))
    rejection = dofirst.cheapest_rejection_with_links(checks, links)
    expect dofirst.cheapest_rejection_with_links(checks, links, true)
      == if "{rejection.saving}" == "0" { replayed(rejection, mine, durations) } else { rejection }
  }
}

test "a list that's beyond a limit is refused, though nothing could be saved" {
  dated = List.filled(21, due(1, 100))
  expect dofirst.fewest_missed_deadlines_with_links(
    dated,
    links_of([(0, 1)]),
    true,
  ) fails :list_too_long(21)

  (tasks, checks) = (List.filled(17, weighted(1, 1)), List.filled(17, check(1, 1, 2)))
  funnel = links_of(List.filled_by(16, first => (first, 16)))
  whole = dofirst.LargeGroup { size: 17, lowest_index: 0 }
  expect dofirst.least_waiting_with_links(tasks, funnel, true) fails :group_too_large(group)
    and group == whole
  expect dofirst.cheapest_rejection_with_links(checks, funnel, true) fails :group_too_large(named)
    and named == whole
}
