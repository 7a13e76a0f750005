import big { Nat }
import dofirst { Check, Fraction, LargeGroup, Link, cheapest_rejection_with_links }
import random
import ./builders { check, links_of }
import ./linked_model
import ./model

test "a build that never rejects goes first, for the sake of the tests that wait for it" {
  checks = [check(4, 1, 10), check(10, 0, 1), check(6, 1, 4), check(2, 1, 2)]
  plan = cheapest_rejection_with_links(checks, links_of([(1, 2), (1, 3)]))
  expect plan.order == [1, 3, 2, 0] and plan.finish_times == [22, 10, 18, 12]
  expect "{plan.cost} {plan.original_cost} {plan.saving}" == "33/2 79/4 13/4"
}

test "links are kept even after a certain rejection" {
  checks = [check(1, 1, 2), check(9, 0, 1), check(1, 1, 1)]
  plan = cheapest_rejection_with_links(checks, links_of([(1, 0)]))
  expect plan.order == [2, 1, 0] and "{plan.cost}" == "1"
}

test "equal costs compare as equal, however the chances were written" {
  plain = dofirst.cheapest_rejection([check(4, 1, 2), check(6, 1, 3)]).cost
  checks = [check(6, 2, 6), check(4, 50, 100)]
  linked = cheapest_rejection_with_links(checks, links_of([(1, 0)])).cost
  expect "{plain} {linked}" == "7 7" and plain.compare(linked) == 0 and linked.compare(plain) == 0
}

test "a group of 17 is only planned if it's a tree" {
  checks = List.filled(17, check(1, 1, 2))
  funnel = List.filled_by(16, first => Link { first, second: 16 })
  star = List.filled_by(16, second => Link { first: 16, second })
  expect cheapest_rejection_with_links(checks, funnel) fails :group_too_large(group)
    and group == LargeGroup { size: 17, lowest_index: 0 }
  expect "{cheapest_rejection_with_links(checks, funnel[1..]).cost}" == "131071/65536"
  expect "{cheapest_rejection_with_links(checks, star).cost}" == "131071/65536"
}

test "runs whose ratios a float can't tell apart are still ordered" {
  (n, most) = (1 << 61, Int.max_value())
  checks = [check(n, 0, 1), check(0, most - 2, most - 1), check(n, 0, 1), check(0, most - 1, most)]
  expect cheapest_rejection_with_links(checks, links_of([(0, 1), (2, 3)])).order == [2, 3, 0, 1]
}

test "a linked pair and a single check are told apart by 1 part in 10^17" {
  n = 100_000_000_000_000_000
  (extra, order, saving) = each((0, [2, 0, 1], "1/2"), (2, [0, 1, 2], "0"))
  checks = [check(n, 0, 1), check(1, 1, 2), check(n + extra, 1, 2)]
  plan = cheapest_rejection_with_links(checks, links_of([(0, 1)]))
  expect plan.order == order and "{plan.saving}" == saving
}

test "a long run and a single check are told apart by less than the smallest float" {
  // The run's ratio is just over 4, or just under if its last check is sure to reject.
  (last_out_of, turn) = each((2, 0), (1, 1202))
  run = [check(3, 1, 2)] + List.filled(1200, check(1, 1, 2)) + [check(1, 1, last_out_of)]
  links = List.filled_by(1201, first => Link { first, second: first + 1 })
  expect cheapest_rejection_with_links(run + [check(2, 1, 2)], links).order[turn] == 1202
}

// Many of these take no time, never reject or always do.
fn random_checks(edit rng: random.Rng, size: Int) -> List<Check> {
  (time_limit, most_faces) = ([2, 4, 30][rng.below(3)], [2, 12][rng.below(2)])
  List.filled_by(size, _ => {
    out_of = 1 + rng.below(most_faces)
    check(rng.below(time_limit), rng.below(out_of + 1) / (1 + rng.below(3)), out_of)
  })
}

// Of all the ways in which the dice can fall, how many pass these checks.
fn rolls_passing(checks: [Check], done: [Int]) -> i128 {
  var rolls: i128 = 1
  for index, each in checks {
    rolls *= each.rejects.out_of - if done.has(index) { each.rejects.times } else { 0 }
  }

  rolls
}

fn time_over_all_rolls(checks: [Check], order: [Int]) -> i128 {
  var total: i128 = 0
  for turn, index in order {
    total += checks[index].duration * rolls_passing(checks, order[..turn])
  }

  total
}

fn to_nat(number: i128) -> Nat { Nat.parse_decimal("{number}") else panic("it's negative") }

fn is_average(fraction: Fraction, total: i128, checks: [Check]) -> Bool {
  fraction.numerator.mul(to_nat(rolls_passing(checks, [])))
    == fraction.denominator.mul(to_nat(total))
}

test "agrees with a search of every order that keeps the links" (seed: u64) {
  var rng = random.new(seed)
  for size in 2..=model.max_searched {
    checks = random_checks(edit rng, size)
    links = linked_model.random_links(edit rng, size)
    orders = model.all_orders(size, links)
    plan = cheapest_rejection_with_links(checks, links)
    best = time_over_all_rolls(checks, plan.order)
    original = time_over_all_rolls(checks, linked_model.made_workable(size, links))

    expect orders.has(plan.order) and plan.late == []
    expect plan.finish_times
      == model.finish_times(checks.map(each => Int(each.duration)), plan.order)
    expect orders.all(order => best <= time_over_all_rolls(checks, order))
    expect is_average(plan.cost, best, checks) and is_average(plan.original_cost, original, checks)
    expect is_average(plan.saving, original - best, checks)
  }
}

// Draws checks for these links. linked_shapes.tests calls it for each shape.
pub fn expect_least_cost(edit rng: random.Rng, size: Int, links: [Link]) {
  checks = random_checks(edit rng, size)
  plan = cheapest_rejection_with_links(checks, links)
  least = linked_model.least_cost(size, links, (done, next) => {
    checks[next].duration * rolls_passing(checks, done)
  })

  expect linked_model.is_workable(plan.order, size, links)
  expect time_over_all_rolls(checks, plan.order) == least and is_average(plan.cost, least, checks)
  expect cheapest_rejection_with_links(checks, linked_model.restated(edit rng, links)) == plan
}

// The durations are a few small multiples of a huge number, and then differ in their last digits.
// So many runs have ratios that are equal, or too close for a float to tell apart.
test "agrees with a search of every set, when ratios are nearly tied" (seed: u64) {
  var rng = random.new(seed)
  for size in 5..=12 {
    checks = List.filled_by(size, _ => check((rng.below(3) << 57) + rng.below(3), rng.below(3), 3))
    links = linked_model.random_groups(edit rng, size)
    least = linked_model.least_cost(size, links, (done, next) => {
      checks[next].duration * rolls_passing(checks, done)
    })

    expect time_over_all_rolls(checks, cheapest_rejection_with_links(checks, links).order) == least
  }
}
