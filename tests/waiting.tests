import dofirst { WeightedTask, least_waiting }
import ./builders { weighted }
import ./model { Small }

test "with equal importance, the shortest task goes first" {
  plan = least_waiting([30, 5, 10].map(duration => WeightedTask { duration }))
  expect plan.order == [1, 2, 0] and plan.finish_times == [45, 5, 15]
  expect plan.cost == 65 and plan.original_cost == 110 and plan.saving == 45
}

test "a long task goes first if it's important enough" {
  expect least_waiting([weighted(1, 1), weighted(10, 11)]).order == [1, 0]
}

test "equal ratios keep their original order" {
  expect least_waiting([weighted(6, 2), weighted(3, 1), weighted(9, 3)]).order == [0, 1, 2]
}

test "a task that takes no time goes first, and one with no importance goes last" {
  expect least_waiting([weighted(1, 0), weighted(9, 1), weighted(0, 0), weighted(2, 1)]).order
    == [2, 3, 1, 0]
}

test "an empty list costs nothing" {
  plan = least_waiting([])
  expect plan.order == [] and plan.finish_times == [] and plan.cost == 0 and plan.saving == 0
}

test "a duration or an importance from outside is refused only if it's negative" {
  (valid, negative) = (each(0, 1, Int.max_value()), each(-1, Int.min_value()))
  expect dofirst.Time.of(valid) == valid and dofirst.Importance.of(valid) == valid
  expect dofirst.Time.of(negative) is none and dofirst.Importance.of(negative) is none
}

test "ratios that a float can't tell apart are still ordered" {
  n = 1 << 60
  plan = least_waiting([weighted(n, n - 1), weighted(n + 1, n)])
  expect plan.order == [1, 0] and plan.saving == 1
}

test "the largest totals are exact, and larger ones are refused" {
  most = Int.max_value()
  expect least_waiting([weighted(most, most)]).cost == i128(most) * most
  expect least_waiting([weighted(most, 1), weighted(1, 1)]) fails :total_duration
  expect least_waiting([weighted(1, most), weighted(1, 1)]) fails :total_importance
}

test "agrees with a search of every order" (pairs: List<(Small, Small)>) {
  tasks = pairs.first_items(model.max_searched).map(pair => weighted(pair.0, pair.1))
  orders = model.all_orders(tasks.size)
  plan = least_waiting(tasks)

  expect orders.has(plan.order) and plan.late == []
  expect plan.finish_times == model.finish_times(tasks.map(each => Int(each.duration)), plan.order)
  expect plan.cost == model.waiting_in(tasks, plan.order)
  expect orders.all(order => plan.cost <= model.waiting_in(tasks, order))
  expect plan.saving == model.waiting_in(tasks, orders[0]) - plan.cost
}
