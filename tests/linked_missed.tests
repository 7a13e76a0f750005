import dofirst { DueTask, Link, LinkProblem, fewest_missed_deadlines_with_links }
import random
import ./builders { due, links_of }
import ./linked_model
import ./model

test "a late task comes early if tasks that are on time wait for it" {
  tasks = [due(3, 3), due(2, 1), due(1, 3), due(1, 4)]
  plan = fewest_missed_deadlines_with_links(tasks, links_of([(1, 2), (1, 3)]))
  expect plan.order == [1, 2, 3, 0] and plan.finish_times == [7, 2, 3, 4] and plan.late == [1, 0]
  expect plan.cost == 2 and plan.original_cost == 3 and plan.saving == 1
}

test "two late tasks come early if one that's on time waits for them in turn" {
  tasks = [due(1, 9), due(2, 1), due(2, 3), due(1, 5), due(4, 2)]
  plan = fewest_missed_deadlines_with_links(tasks, links_of([(1, 2), (2, 3)]))
  expect plan.order == [1, 2, 3, 0, 4] and plan.late == [1, 2, 4]
  expect plan.cost == 3 and plan.original_cost == 4 and plan.saving == 1
}

test "other late tasks come last, even if they take no time" {
  tasks = [due(0, -1), due(0, -1), due(1, 100)]
  expect fewest_missed_deadlines_with_links(tasks, links_of([(0, 1)])).order == [2, 0, 1]
}

test "20 tasks are planned, and 21 are only planned without links" {
  (tasks, links) = (List.filled(21, due(1, 100)), links_of([(0, 1)]))
  expect fewest_missed_deadlines_with_links(tasks[..20], links).cost == 0
  expect fewest_missed_deadlines_with_links(tasks, links) fails :list_too_long(21)
  expect fewest_missed_deadlines_with_links(tasks, []).cost == 0
  expect "{LinkProblem.list_too_long(21)}"
    == "the list has 21 tasks, and with links, the limit for fewest missed deadlines is 20"
}

test "the largest total is planned" {
  most = Int.max_value()
  tasks = [due(1, most), due(most - 1, Int.min_value())]
  expect fewest_missed_deadlines_with_links(tasks, links_of([(1, 0)])).late == [1]
}

// True if the task is on time, or one that's on time waits for it, directly or through others.
fn is_needed(index: Int, late: [Int], links: [Link]) -> Bool {
  not late.has(index)
    or links.any(link => link.first == index and is_needed(link.second, late, links))
}

test "agrees with a search of every order that keeps the links" (seed: u64) {
  var rng = random.new(seed)
  for size in 2..=model.max_searched {
    tasks = List.filled_by(size, _ => due(rng.below(6), rng.below(3 * size) - 2))
    links = linked_model.random_links(edit rng, size)
    orders = model.all_orders(size, links)
    plan = fewest_missed_deadlines_with_links(tasks, links)

    expect orders.has(plan.order)
    expect plan.finish_times
      == model.finish_times(tasks.map(each => Int(each.duration)), plan.order)
    expect plan.late == model.late_in(tasks, plan.order) and plan.cost == plan.late.size
    expect orders.all(order => plan.cost <= model.late_in(tasks, order).size)
    expect plan.original_cost == model.late_in(tasks, linked_model.made_workable(size, links)).size
    expect plan.saving == plan.original_cost - plan.cost
    expect fewest_missed_deadlines_with_links(tasks, linked_model.restated(edit rng, links)) == plan

    needed = plan.order.filter(index => is_needed(index, plan.late, links))
    expect plan.order.first_items(needed.size) == needed
  }
}
