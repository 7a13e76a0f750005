import dofirst { DueTask, least_lateness }
import ./builders { due }
import ./model { Deadline, Small }

test "the earliest deadline goes first" {
  plan = least_lateness([due(4, 12), due(6, 5), due(3, 10)])
  expect plan.order == [1, 2, 0] and plan.finish_times == [13, 6, 9] and plan.late == [1, 0]
  expect plan.cost == 1 and plan.original_cost == 5 and plan.saving == 4
}

test "equal deadlines keep their original order" {
  expect least_lateness([due(3, 5), due(1, 5), due(2, 5)]).order == [0, 1, 2]
}

test "finishing early or right at the deadline costs nothing" {
  plan = least_lateness([due(5, each(5, 6, Int.max_value()))])
  expect plan.cost == 0 and plan.late == []
}

test "an empty list costs nothing" {
  plan = least_lateness([])
  expect plan.order == [] and plan.cost == 0 and plan.saving == 0
}

test "the largest lateness is exact, and a larger total is refused" {
  most = Int.max_value()
  expect least_lateness([due(most, Int.min_value())]).cost == i128(most) * 2 + 1
  expect least_lateness([due(most, 0), due(1, 0)]) fails :total_duration
}

test "agrees with a search of every order" (pairs: List<(Small, Deadline)>) {
  tasks = pairs.first_items(model.max_searched).map(pair => due(pair.0, pair.1))
  orders = model.all_orders(tasks.size)
  plan = least_lateness(tasks)
  times = model.finish_times(tasks.map(each => Int(each.duration)), plan.order)

  expect orders.has(plan.order) and plan.finish_times == times
  expect plan.late == model.late_in(tasks, plan.order)
  expect plan.cost == model.lateness_in(tasks, plan.order)
  expect orders.all(order => plan.cost <= model.lateness_in(tasks, order))
  expect plan.saving == model.lateness_in(tasks, orders[0]) - plan.cost
}
