// Links that other links already imply.

import dofirst { Chance, Check, LargeGroup, Link, WeightedTask }
import ./linked_model { links_of }

fn unit_tasks(count: Size) -> List<WeightedTask> {
  List.filled(count, WeightedTask { duration: 1 })
}

test "a chain of 17 is planned with a link that skips a task, or with all of them" {
  var links = List<Link>()
  skips_all = each(false, true)
  for second in 1..17 {
    for first in 0..second {
      if skips_all or first == second - 1 or second == 2 { links.push(Link { first, second }) }
    }
  }

  plan = dofirst.least_waiting_with_links(unit_tasks(17), links)
  expect plan.order == List.filled_by(17, index => index)
  expect plan.cost == 153 and plan.original_cost == 153 and plan.saving == 0
}

test "15 tests may each name both the checkout and the build" {
  never_rejects = Chance { times: 0, out_of: 1 }
  var checks = [2, 10].map(duration => Check { duration, rejects: never_rejects })
  var links = links_of([(0, 1)])
  for index in 2..=16 {
    checks.push(Check { duration: 17 - index, rejects: Chance { times: 1, out_of: 2 } })
    links.append(links_of([(0, index), (1, index)]))
  }

  plan = dofirst.cheapest_rejection_with_links(checks, links)
  expect plan.order == [0, 1] + List.filled_by(15, turn => 16 - turn)
  expect "{plan.cost} {plan.original_cost} {plan.saving}" == "262127/16384 655361/16384 196617/8192"
}

test "a group of 17 is refused until one of a task's two links is implied" {
  links = List.filled_by(16, at => Link { first: 0, second: at + 1 }) + links_of([(1, 16), (2, 16)])
  expect dofirst.least_waiting_with_links(unit_tasks(17), links) fails :group_too_large(group)
    and group == LargeGroup { size: 17, lowest_index: 0 }
  expect dofirst.least_waiting_with_links(unit_tasks(17), links + links_of([(1, 2)])).cost == 153
}
