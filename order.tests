test "sorting gives indexes, and keeps ties in their original order" {
  expect sorted_order([30, 10, 30, 10, 20], (a, b) => a < b) == [1, 3, 4, 0, 2]
}

test "finishing times are listed by task, and not by turn" {
  expect finish_times_of([5, 1, 2], [1, 2, 0]) == [8, 1, 3]
  expect finish_times_of([], []) == []
}

test "a total may reach the largest Int, but not pass it" {
  expect total_fits([Int.max_value() - 1, 1], amount => amount)
  expect not total_fits([Int.max_value(), 1], amount => amount)
}
