import dofirst { DueTask, fewest_missed_deadlines }
import ./builders { due }
import ./model { Deadline, Small }

test "one long task is set aside to save two short ones" {
  plan = fewest_missed_deadlines([due(6, 6), due(2, 7), due(3, 8)])
  expect plan.order == [1, 2, 0] and plan.finish_times == [11, 2, 5] and plan.late == [0]
  expect plan.cost == 1 and plan.original_cost == 2 and plan.saving == 1
}

test "the tasks that are set aside come last, by deadline" {
  plan = fewest_missed_deadlines([due(9, 4), due(9, 2), due(1, 100)])
  expect plan.order == [2, 1, 0] and plan.late == [1, 0]
}

test "of equally long tasks, the last that was listed is set aside" {
  expect fewest_missed_deadlines([due(4, each(4, 5)), due(4, each(4, 5))]).late == [1]
}

test "a task that was listed last is kept if it's only reached once room has been made" {
  expect fewest_missed_deadlines([due(4, 4), due(4, 4), due(4, 8)]).late == [1]
}

test "an overdue task is late even if it takes no time" {
  expect fewest_missed_deadlines([due(0, -1), due(0, 0), due(3, 3)]).late == [0]
}

test "an empty list costs nothing" {
  plan = fewest_missed_deadlines([])
  expect plan.order == [] and plan.cost == 0 and plan.saving == 0
}

test "the largest total is planned, and a larger one is refused" {
  most = Int.max_value()
  expect fewest_missed_deadlines([due(1, Int.min_value()), due(most - 1, most)]).late == [0]
  expect fewest_missed_deadlines([due(most, 0), due(1, 0)]) fails :total_duration
}

fn expect_same_as_search(tasks: [DueTask]) {
  orders = model.all_orders(tasks.size)
  plan = fewest_missed_deadlines(tasks)

  expect orders.has(plan.order)
  expect plan.finish_times == model.finish_times(tasks.map(each => Int(each.duration)), plan.order)
  expect plan.late == model.late_in(tasks, plan.order) and plan.cost == plan.late.size
  expect plan.late == plan.order.last_items(plan.late.size)
  expect orders.all(order => plan.cost <= model.late_in(tasks, order).size)
  expect plan.saving == model.late_in(tasks, orders[0]).size - plan.cost
}

test "agrees with a search of every order" (pairs: List<(Small, Deadline)>) {
  expect_same_as_search(pairs.first_items(model.max_searched).map(pair => due(pair.0, pair.1)))
}

// Generated deadlines are often loose, while these leave tasks competing for the time.
test "agrees with a search for every three tasks with tight deadlines" {
  kinds = List.filled_by(4 * 6, n => due(n % 4, n / 4 - 1))
  for a in kinds {
    for b in kinds {
      for c in kinds { expect_same_as_search([a, b, c]) }
    }
  }
}
