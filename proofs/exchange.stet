// The exchange argument: if it never hurts to put two neighbors in a rule's order, then sorting by
// that rule is best.

part of dofirst

// The queue with the item at `at` and the one after it swapped.
spec fn exchanged<T: Plain>(queue: [T], at: Int) -> [T] {
  require 0 <= at < queue.size - 1

  queue[..at] + [queue[at + 1], queue[at]] + queue[at + 2..]
}

// True if swapping two neighbors can only cost more where the rule puts the first one first.
spec fn rule_suits_cost<T: Plain>(goes_before: fn(T, T) -> Bool, cost: fn([T]) -> Int) -> Bool {
  every queue: List<T> {
    every at in 0..queue.size - 1 {
      goes_before(queue[at], queue[at + 1]) or cost(exchanged(queue, at)) <= cost(queue)
    }
  }
}

// An item can move ahead of any that the rule doesn't put before it, by one swap at a time.
proof fn overtaking_never_hurts<T: Plain>(
  front: [T],
  passed: [T],
  item: T,
  back: [T],
  goes_before: fn(T, T) -> Bool,
  cost: fn([T]) -> Int,
) {
  require rule_suits_cost(goes_before, cost)
  require front.size + passed.size + back.size < Size.max_items()
  require every other in passed { not goes_before(other, item) }
  decreases passed.size
  claim cost(front + [item] + passed + back) <= cost(front + passed + [item] + back)

  if passed.last() is some(last) {
    rest = passed[..passed.size - 1]
    queue = front + passed + [item] + back
    at = front.size + rest.size
    prove cost(exchanged(queue, at)) <= cost(queue)
    overtaking_never_hurts(front, rest, item, [last] + back, goes_before, cost)
    prove identical(front + [item] + rest + ([last] + back), front + [item] + passed + back)
  }
}

// After any front, the rest costs least when it's sorted. The sorted list's first item moves to the
// head of the other list and joins the front, until the two are the same.
proof fn sorted_is_best<T: Plain>(
  front: [T],
  best: [T],
  other: [T],
  goes_before: fn(T, T) -> Bool,
  cost: fn([T]) -> Int,
) {
  require rule_suits_cost(goes_before, cost), front.size + best.size <= Size.max_items()
  require best.sorted(goes_before), is_permutation(best, other)
  decreases best.size
  claim cost(front + best) <= cost(front + other)

  permutation_size(best, other)
  permutation_has_same_items(best, other)
  if best.first() is some(first) and other.find_where(item => identical(item, first)) is some(at) {
    overtaking_never_hurts(front, other[..at], first, other[at + 1..], goes_before, cost)
    prove identical(front + other[..at] + [first] + other[at + 1..], front + other)
    sorted_is_best(front + [first], best[1..], other[..at] + other[at + 1..], goes_before, cost)
    prove identical(front + [first] + best[1..], front + best)
  }
}
