// That the order is best for least waiting and cheapest rejection with links, which isn't proved.
// Each test draws links in one shape, and compares both goals with an exact search.

import dofirst { Link }
import random
import ./linked_model
import ./linked_rejection
import ./linked_waiting

// Each goal has its own generator, so that what one draws doesn't depend on the other.
fn expect_least_costs(edit rng: random.Rng, size: Int, links: [Link]) {
  var for_checks = copy rng
  linked_waiting.expect_least_cost(edit rng, size, links)
  linked_rejection.expect_least_cost(edit for_checks, size, links)
}

test "agrees with a search of every set, on longer lists that have several groups" (seed: u64) {
  var rng = random.new(seed)
  for size in 8..=13 {
    links = linked_model.random_groups(edit rng, size)
    expect_least_costs(edit rng, size, links)
  }
}

test "agrees with a search of every set, for a tangled group of 16 and a tree of 22" {
  var rng = random.new(u64(each(0..12)))
  (size, links_each) = each((18, 2), (24, 1))
  links = linked_model.narrow_group(edit rng, size, links_each)
  expect_least_costs(edit rng, size, links)
}

test "agrees with a search of every set, for a tree of 22 with implied links" {
  var rng = random.new(u64(each(0..6)))
  tree = linked_model.narrow_group(edit rng, 24, 1)
  implied = linked_model.implied_by(24, tree).filter(_ => rng.below(4) == 0)
  expect_least_costs(edit rng, 24, tree + implied)
}

test "agrees with a search of every set, for jobs that go in stages" (seed: u64) {
  var rng = random.new(seed)
  for size in 4..=10 {
    links = linked_model.random_stages(edit rng, size)
    expect_least_costs(edit rng, size, links)
  }
}
