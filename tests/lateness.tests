import dofirst { DueTask, least_lateness }
import ./model { Deadline, Small }

fn task(duration: dofirst.Time, deadline: Int) -> DueTask { DueTask { duration, deadline } }

test "the earliest deadline goes first" {
  plan = least_lateness([task(4, 12), task(6, 5), task(3, 10)])
  expect plan.order == [1, 2, 0] and plan.finish_times == [13, 6, 9] and plan.late == [1, 0]
  expect plan.cost == 1 and plan.original_cost == 5 and plan.saving == 4
}

test "equal deadlines keep their original order" {
  expect least_lateness([task(3, 5), task(1, 5), task(2, 5)]).order == [0, 1, 2]
}

test "finishing early or right at the deadline costs nothing" {
  plan = least_lateness([task(5, each(5, 6, Int.max_value()))])
  expect plan.cost == 0 and plan.late == []
}

test "an empty list costs nothing" {
  plan = least_lateness([])
  expect plan.order == [] and plan.cost == 0 and plan.saving == 0
}

test "the largest lateness is exact, and a larger total is refused" {
  most = Int.max_value()
  expect least_lateness([task(most, Int.min_value())]).cost == i128(most) * 2 + 1
  expect least_lateness([task(most, 0), task(1, 0)]) fails :total_duration
}

fn cost_of(tasks: [DueTask], order: [Int]) -> Int {
  times = model.finish_times(tasks.map(each => Int(each.duration)), order)
  order.map(index => times[index] - tasks[index].deadline).filter(over => over > 0).max() else 0
}

test "agrees with a search of every order" (pairs: List<(Small, Deadline)>) {
  tasks = pairs.first_items(model.max_searched).map(pair => task(pair.0, pair.1))
  orders = model.all_orders(tasks.size)
  plan = least_lateness(tasks)
  times = model.finish_times(tasks.map(each => Int(each.duration)), plan.order)

  expect orders.has(plan.order) and plan.finish_times == times
  expect plan.late == plan.order.filter(index => times[index] > tasks[index].deadline)
  expect plan.cost == cost_of(tasks, plan.order)
  expect orders.all(order => plan.cost <= cost_of(tasks, order))
  expect plan.saving == cost_of(tasks, orders[0]) - plan.cost
}
