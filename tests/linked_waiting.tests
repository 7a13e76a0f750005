import dofirst { LargeGroup, Link, WeightedTask, least_waiting_with_links }
import random
import ./builders { links_of, weighted }
import ./linked_model
import ./model

test "a poor task goes first if an important one waits for it" {
  tasks = [weighted(3, 2), weighted(4, 1), weighted(6, 1), weighted(1, 10)]
  plan = least_waiting_with_links(tasks, links_of([(2, 3)]))
  expect plan.order == [2, 3, 0, 1] and plan.finish_times == [10, 14, 6, 7]
  expect plan.cost == 110 and plan.original_cost == 166 and plan.saving == 56
}

test "a task may wait for two others, and a link may be repeated" {
  tasks = [weighted(1, 8), weighted(4, 0), weighted(2, 1), weighted(3, 1)]
  plan = least_waiting_with_links(tasks, links_of([(1, 0), (2, 0), (1, 0)]))
  expect plan.order == [2, 1, 0, 3] and plan.finish_times == [7, 6, 2, 10]
  expect plan.cost == 68 and plan.original_cost == 72 and plan.saving == 4
}

test "a task may go first for the sake of just one of the two that wait for it" {
  tasks = [weighted(2, 1), weighted(3, 1), weighted(9, 1), weighted(1, 20)]
  plan = least_waiting_with_links(tasks, links_of([(0, 2), (1, 2), (1, 3)]))
  expect plan.order == [1, 3, 0, 2] and plan.finish_times == [6, 3, 15, 4]
  expect plan.cost == 104 and plan.original_cost == 321 and plan.saving == 217
}

test "the original cost is that of the list made workable" {
  plan =
    least_waiting_with_links([weighted(1, 1), weighted(2, 1), weighted(9, 1)], links_of([(2, 0)]))
  expect plan.order == [1, 2, 0] and plan.finish_times == [12, 2, 11]
  expect plan.cost == 25 and plan.original_cost == 25 and plan.saving == 0
}

test "a group of 17 is only planned if it's a tree" {
  tasks = List.filled(17, weighted(1, 1))
  funnel = List.filled_by(16, first => Link { first, second: 16 })
  star = List.filled_by(16, second => Link { first: 16, second })
  expect least_waiting_with_links(tasks, funnel) fails :group_too_large(LargeGroup {
    size: 17,
    lowest_index: 0,
  })

  expect least_waiting_with_links(tasks, funnel[1..]).cost == 153
  expect least_waiting_with_links(tasks, star).cost == 153
}

test "the largest totals are exact, in a tree and in a tangled group" {
  most = Int.max_value()
  tasks = [weighted(0, most), weighted(most - 1, 0), weighted(1, 0)]
  links = links_of([(1, 0), (2, each(0, 1))])
  expect least_waiting_with_links(tasks, links).cost == i128(most) * most
}

test "the durations are refused before the importances, and both before a circle" {
  (most, circle) = (Int.max_value(), links_of([(0, 1), (1, 0)]))
  expect least_waiting_with_links(
    List.filled(2, weighted(most, most)),
    circle,
  ) fails :total_duration
  expect least_waiting_with_links(List.filled(2, weighted(1, most)), circle) fails :total_importance
}

test "runs whose ratios a float can't tell apart are still ordered" {
  n = 1 << 60
  tasks = [weighted(n, 0), weighted(0, n - 1), weighted(n + 1, 0), weighted(0, n)]
  plan = least_waiting_with_links(tasks, links_of([(0, 1), (2, 3)]))
  expect plan.order == [2, 3, 0, 1] and plan.saving == 1
}

// Some lists are full of zeros and ties, and some have few.
fn random_tasks(edit rng: random.Rng, size: Int) -> List<WeightedTask> {
  limit = [2, 4, 30][rng.below(3)]
  List.filled_by(size, _ => weighted(rng.below(limit), rng.below(limit)))
}

test "agrees with a search of every order that keeps the links" (seed: u64) {
  var rng = random.new(seed)
  for size in 2..=model.max_searched {
    tasks = random_tasks(edit rng, size)
    links = linked_model.random_links(edit rng, size)
    orders = model.all_orders(size, links)
    plan = least_waiting_with_links(tasks, links)

    expect orders.has(plan.order) and plan.late == []
    expect plan.finish_times
      == model.finish_times(tasks.map(each => Int(each.duration)), plan.order)
    expect plan.cost == model.waiting_in(tasks, plan.order)
    expect orders.all(order => plan.cost <= model.waiting_in(tasks, order))
    expect plan.original_cost == model.waiting_in(tasks, linked_model.made_workable(size, links))
    expect plan.saving == plan.original_cost - plan.cost
  }
}

// Draws tasks for these links. linked_shapes.tests calls it for each shape.
pub fn expect_least_cost(edit rng: random.Rng, size: Int, links: [Link]) {
  tasks = random_tasks(edit rng, size)
  plan = least_waiting_with_links(tasks, links)
  least = linked_model.least_cost(size, links, (done, next) => {
    tasks[next].importance * (done + [next]).sum(index => tasks[index].duration)
  })

  expect linked_model.is_workable(plan.order, size, links)
  expect plan.cost == least and plan.cost == model.waiting_in(tasks, plan.order)
  expect least_waiting_with_links(tasks, linked_model.restated(edit rng, links)) == plan
}
