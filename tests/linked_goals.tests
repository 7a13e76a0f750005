// What all four goals do alike with links.

import dofirst { Chance, Check, DueTask, Link, Time, WeightedTask }
import random
import ./builders { links_of }

type Goal = waiting | lateness | missed | rejection

fn weighted_tasks(durations: [Time]) -> List<WeightedTask> {
  durations.map(duration => WeightedTask { duration })
}

fn due_tasks(durations: [Time]) -> List<DueTask> {
  durations.map(duration => DueTask { duration, deadline: duration % 3 * durations.size / 2 })
}

fn checks(durations: [Time]) -> List<Check> {
  durations.map(duration => Check { duration, rejects: Chance { times: 1, out_of: 2 } })
}

fn order_for(goal: Goal, durations: [Time], links: [Link], keep: Bool = false) -> List<Int> {
  match goal {
    :waiting => dofirst.least_waiting_with_links(weighted_tasks(durations), links, keep).order
    :lateness => dofirst.least_lateness_with_links(due_tasks(durations), links, keep).order
    :missed => dofirst.fewest_missed_deadlines_with_links(due_tasks(durations), links, keep).order
    :rejection => dofirst.cheapest_rejection_with_links(checks(durations), links, keep).order
  }
}

test "a circle is refused, unless there's an unknown index too" {
  goal = each(Goal.all)
  links = links_of([(3, 0), (3, 2), (2, 1), (1, 3)])
  keep = each(false, true)
  expect order_for(goal, [1, 1, 1, 1], links, keep) fails :circle([1, 3, 2])
  expect order_for(goal, [1, 1, 1, 1], links + links_of([(0, 4)]), keep) fails :unknown_index(4)
}

test "a total that's too large is refused before any link" {
  (most, links) = (Int.max_value(), links_of([(0, 9)]))
  expect order_for(each(Goal.all), [most, 1], links, keep: each(false, true)) fails :total_duration

  vital = WeightedTask { duration: 1, importance: most }
  expect dofirst.least_waiting_with_links([vital, vital], links) fails :total_importance
}

test "a circle or an unknown index is refused before a limit" {
  goal = each(Goal.all)
  durations = List<Time>.filled(30, 1)
  funnel = List.filled_by(25, first => Link { first, second: 25 })
  expect order_for(goal, durations, funnel + links_of([(29, 29)])) fails :circle([29])
  expect order_for(goal, durations, funnel + links_of([(-1, 29)])) fails :unknown_index(-1)
}

test "an empty list of links gives the plan without links, ties included" {
  var rng = random.new(1)
  durations = List<Time>.filled_by(each(0, 1, 7, 20, 21, 1100), _ => rng.below(5))
  (tasks, dated, chain) = (weighted_tasks(durations), due_tasks(durations), checks(durations))
  expect dofirst.least_waiting_with_links(tasks, []) == dofirst.least_waiting(tasks)
  expect dofirst.least_lateness_with_links(dated, []) == dofirst.least_lateness(dated)
  expect dofirst.fewest_missed_deadlines_with_links(dated, [])
    == dofirst.fewest_missed_deadlines(dated)
  expect dofirst.cheapest_rejection_with_links(chain, []) == dofirst.cheapest_rejection(chain)
}

test "my order is kept with an empty list of links too" {
  tasks = [WeightedTask { duration: 2 }, WeightedTask { duration: 0, importance: 0 }]
  dated = [DueTask { duration: 1, deadline: 9 }, DueTask { duration: 1, deadline: 8 }]
  chain = [2, 0].map(duration => Check { duration, rejects: Chance { times: 0, out_of: 1 } })
  (keep, order) = each((false, [1, 0]), (true, [0, 1]))
  expect dofirst.least_waiting_with_links(tasks, [], keep).order == order
  expect dofirst.least_lateness_with_links(dated, [], keep).order == order
  expect dofirst.fewest_missed_deadlines_with_links(dated, [], keep).order == order
  expect dofirst.cheapest_rejection_with_links(chain, [], keep).order == order
}
