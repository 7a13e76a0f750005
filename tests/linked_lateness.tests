import dofirst { DueTask, least_lateness_with_links }
import random
import ./builders { due, links_of }
import ./linked_model
import ./model

test "a task with a distant deadline goes first if an urgent one waits for it" {
  plan = least_lateness_with_links([due(3, 6), due(4, 20), due(2, 5)], links_of([(1, 2)]))
  expect plan.order == [1, 2, 0] and plan.finish_times == [9, 4, 6] and plan.late == [2, 0]
  expect plan.cost == 3 and plan.original_cost == 4 and plan.saving == 1
}

test "a link is kept between tasks that take no time" {
  expect least_lateness_with_links([due(0, 0), due(0, 0)], links_of([(1, 0)])).order == [1, 0]
}

test "the largest lateness is exact" {
  most = Int.max_value()
  plan = least_lateness_with_links([due(0, Int.min_value()), due(most, most)], links_of([(1, 0)]))
  expect plan.cost == i128(most) * 2 + 1 and plan.late == [0]
}

test "agrees with a search of every order that keeps the links" (seed: u64) {
  var rng = random.new(seed)
  for size in 2..=model.max_searched {
    tasks = List.filled_by(size, _ => due(rng.below(6), rng.below(3 * size) - 2))
    links = linked_model.random_links(edit rng, size)
    orders = model.all_orders(size, links)
    plan = least_lateness_with_links(tasks, links)
    times = model.finish_times(tasks.map(each => Int(each.duration)), plan.order)

    expect orders.has(plan.order) and plan.finish_times == times
    expect plan.late == model.late_in(tasks, plan.order)
    expect plan.cost == model.lateness_in(tasks, plan.order)
    expect orders.all(order => plan.cost <= model.lateness_in(tasks, order))
    expect plan.original_cost == model.lateness_in(tasks, linked_model.made_workable(size, links))
    expect plan.saving == plan.original_cost - plan.cost
    expect least_lateness_with_links(tasks, linked_model.restated(edit rng, links)) == plan
  }
}
