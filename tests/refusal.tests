// What a caller is told when a list's total doesn't fit in an Int.

import dofirst { TooLarge, WeightedTask, least_waiting }

test "a refusal prints the total that's too large, and the limit" {
  expect "{TooLarge.total_duration}" == "the durations add up to more than 9223372036854775807"
  expect "{TooLarge.total_importance}" == "the importances add up to more than 9223372036854775807"
}

test "if both totals are too large, the durations are named, whichever passes the limit first" {
  long = WeightedTask { duration: Int.max_value(), importance: 0 }
  vital = WeightedTask { duration: 0, importance: Int.max_value() }
  expect least_waiting([long, long, vital, vital]) fails :total_duration
  expect least_waiting([vital, vital, long, long]) fails :total_duration
}

test "a total is refused even if it would wrap all the way around to 0" {
  amounts = [Int.max_value(), Int.max_value(), 2]
  long = amounts.map(duration => WeightedTask { duration })
  vital = amounts.map(importance => WeightedTask { duration: 1, importance })
  expect least_waiting(long) fails :total_duration
  expect least_waiting(vital) fails :total_importance
}
