import big { Nat }
import dofirst { Chance, Check, Fraction, cheapest_rejection }
import ./builders { check }
import ./model { Small }

test "a slower check goes first if it rejects often enough" {
  plan = cheapest_rejection([check(2, 1, 10), check(5, 1, 3)])
  expect plan.order == [1, 0] and plan.finish_times == [7, 5]
  expect "{plan.cost} {plan.original_cost} {plan.saving}" == "19/3 13/2 1/6"
}

test "equal ratios keep their original order" {
  expect cheapest_rejection([check(4, 2, 3), check(2, 2, 6), check(3, 1, 2)]).order == [0, 1, 2]
}

test "a check that takes no time goes first, and one that never rejects goes last" {
  checks = [check(1, 0, 1), check(9, 1, 2), check(0, 0, 1), check(2, 1, 2)]
  expect cheapest_rejection(checks).order == [2, 3, 1, 0]
}

test "the checks after a certain rejection are listed, and cost nothing" {
  plan = cheapest_rejection([check(50, 1, 2), check(3, 1, 1)])
  expect plan.order == [1, 0] and "{plan.cost}" == "3"
}

test "an empty list costs nothing" {
  plan = cheapest_rejection([])
  expect plan.order == [] and "{plan.cost} {plan.saving}" == "0 0"
}

test "only a ratio from 0 to 1 is a chance" {
  expect Chance.of(each(0, 1, 4), 4) is not none
  expect Chance.of(each(-1, 5), 4) is none and Chance.of(0, 0) is none
}

test "a chance holds the numbers that it was given" {
  most = Int.max_value()
  (times, out_of) = each((0, 1), (1, 1), (3, 100), (2, 6), (1, most), (most, most))
  expect Chance.of(times, out_of) == Chance { times, out_of }
}

test "a chance can't be out of nothing, or out of a negative number" {
  expect Chance.of(each(Int.min_value(), -1, 0, 1), each(Int.min_value(), -2, 0)) is none
}

test "of two chances from outside, the likelier rejection goes first" {
  checks = [1, 9].map(times => Check {
    duration: 10,
    rejects: Chance.of(times, 10) else panic("{times} in 10 is a chance"),
  })

  plan = cheapest_rejection(checks)
  expect plan.order == [1, 0] and "{plan.cost} {plan.original_cost}" == "11 19"
}

test "ratios whose cross products don't fit in an i128 are still ordered" {
  (n, most) = (1 << 61, Int.max_value())
  expect cheapest_rejection([check(n, most - 2, most - 1), check(n, most - 1, most)]).order
    == [1, 0]
}

test "a long chain's cost is exact" {
  // This is 1 + 1/2 + 1/4 and so on, to 200 terms.
  cost = cheapest_rejection(List.filled(200, check(1, 1, 2))).cost
  one = Nat.from_u64(1)
  expect cost.numerator.add(one) == one.shl(200) and cost.denominator == one.shl(199)
}

test "the largest total is exact, and a larger one is refused" {
  most = Int.max_value()
  expect "{cheapest_rejection([check(most, 1, most)]).cost}" == "{most}"
  expect cheapest_rejection([check(most, 1, 2), check(1, 1, 2)]) fails :total_duration
}

test "the largest cost has a float" {
  most = Int.max_value()
  expect cheapest_rejection([check(most, 0, 1)]).cost.to_float() == F64(most)
}

test "a saving that's too small for a float is still exact, and its float is 0" {
  // The last two change places, which saves 1 in the runs that pass all of the others.
  saving =
    cheapest_rejection(List.filled(1100, check(1, 1, 2)) + [check(4, 1, 2), check(2, 1, 2)]).saving
  one = Nat.from_u64(1)
  expect saving.numerator == one and saving.denominator == one.shl(1100)
  expect saving.to_float() == 0.0
}

// Rolls a die for each check in every possible way, and runs the chain on each roll.
fn time_over_all_rolls(checks: [Check], order: [Int], roll_count: Int) -> Int {
  var total = 0
  for roll in 0..roll_count {
    var faces = roll
    for index in order {
      total += checks[index].duration
      chance = checks[index].rejects
      if faces % chance.out_of < chance.times { break }
      faces /= chance.out_of
    }
  }

  total
}

// True if the fraction is `top / bottom` in lowest terms.
fn is_ratio(fraction: Fraction, top: Int, bottom: Int) -> Bool {
  common = top.gcd(bottom)
  fraction.numerator == Nat.from_u64(u64(top / common))
    and fraction.denominator == Nat.from_u64(u64(bottom / common))
}

type Faces = Int where 1 <= it <= 4

test "agrees with a search of every order" (drawn: List<(Small, Small, Faces)>) {
  // Each order is run on every roll, so this search has fewer tasks than the others.
  checks = drawn.first_items(5)
    .map(((duration, times, faces)) => check(duration, times % (faces + 1), faces))
  orders = model.all_orders(checks.size)
  var roll_count = 1
  for each in checks { roll_count *= each.rejects.out_of }
  plan = cheapest_rejection(checks)

  expect orders.has(plan.order) and plan.late == []
  expect plan.finish_times == model.finish_times(checks.map(each => Int(each.duration)), plan.order)

  best = time_over_all_rolls(checks, plan.order, roll_count)
  original = time_over_all_rolls(checks, orders[0], roll_count)
  expect orders.all(order => best <= time_over_all_rolls(checks, order, roll_count))
  expect is_ratio(plan.cost, best, roll_count)
    and is_ratio(plan.original_cost, original, roll_count)
  expect is_ratio(plan.saving, original - best, roll_count)
}

test "two expected times whose floats are equal can be told apart" {
  nearly_certain = check(1, 999_999_999_999_999_999, 1_000_000_000_000_000_000)
  plan = cheapest_rejection([nearly_certain, check(9, 1, 10), check(2, 1, 2)])
  expect "{plan.cost}" == "2000000000000000013/2000000000000000000"
  expect "{plan.original_cost}" == "2500000000000000027/2500000000000000000"
  expect plan.cost.to_float() == 1.0 and plan.original_cost.to_float() == 1.0
  expect plan.cost.compare(plan.original_cost) == -1 and plan.original_cost.compare(plan.cost) == 1
  expect plan.cost.compare(plan.cost) == 0 and plan.original_cost.compare(plan.original_cost) == 0
}

test "an expected time can be less though its numerator and its denominator are both larger" {
  less = cheapest_rejection([check(1, 1, 2), check(5, 1, 2)]).cost
  more = cheapest_rejection([check(4, 1, 2)]).cost
  expect "{less} {more}" == "7/2 4" and less.compare(more) == -1 and more.compare(less) == 1
}

test "a saving whose float is 0 is still seen" {
  plan =
    cheapest_rejection(List.filled(120, check(1, 999, 1000)) + [check(9, 1, 10), check(2, 1, 2)])
  expect plan.saving.to_float() == 0.0 and plan.cost.compare(plan.original_cost) == -1
}
