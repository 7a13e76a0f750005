// Orders, which are lists of indexes, and the times at which they finish each task.

part of dofirst

// True if `order` has each index of a list of this size exactly once.
pub spec fn is_order(order: [Int], size: Int) -> Bool {
  order.size == size
    and (every index in order { 0 <= index < size })
    and is_permutation(order, range_list(0, size))
}

// The items at these indexes, in turn.
pub spec fn arranged<T: Exact>(items: [T], order: [Int]) -> [T] {
  require every index in order { 0 <= index < items.size }

  order.map(index => items[index])
}

// True if each task finishes once it and all those before it in the order have had their time.
pub spec fn are_finish_times(times: [Time], durations: [Time], order: [Int]) -> Bool {
  is_order(order, durations.size)
    and times.size == durations.size
    and every turn, index in order { times[index] == arranged(durations, order)[..=turn].sum() }
}

// True if these indexes are sorted by the rule, and any that it ranks equally are in their original
// order.
pub spec fn follows_rule<T: Exact>(
  indexes: [Int],
  items: [T],
  goes_before: fn(T, T) -> Bool,
) -> Bool {
  (every index in indexes { 0 <= index < items.size }) and every later in 0..indexes.size {
    every earlier in 0..later {
      (first, second) = (indexes[earlier], indexes[later])
      not goes_before(items[second], items[first])
        and (goes_before(items[first], items[second]) or first < second)
    }
  }
}

// Returns the order that leaves the items as they are.
fn listed_order<T: Plain>(items: [T]) -> List<Int> {
  claim result == range_list(0, items.size) and is_order(result, items.size)
  claim identical(arranged(items, result), items)

  List.filled_by(items.size, index => index)
}

// Returns the order that sorts the items. Those that tie keep their original order.
fn sorted_order<T: Plain>(items: [T], goes_before: pure fn(T, T) -> Bool) -> List<Int> {
  claim is_order(result, items.size)
  claim is_permutation(arranged(items, result), items)
  claim if is_strict_weak_order(items, goes_before) { arranged(items, result).sorted(goes_before) }
  claim if is_strict_weak_order(items, goes_before) { follows_rule(result, items, goes_before) }

  var order = listed_order(items)
  order.sort_with((a, b) => goes_before(items[a], items[b]))
  proof arranging_keeps_items(items, order)
  order
}

fn arrange<T: Plain>(items: [T], order: [Int]) -> List<T> {
  proved require every index in order { 0 <= index < items.size }
  claim identical(result, arranged(items, order))

  order.map(index => items[index])
}

fn total_fits<T: Plain>(items: [T], amount_of: pure fn(T) -> Time) -> Bool {
  claim result == (items.sum(amount_of) <= Int.max_value())

  items.sum(item => i128(amount_of(item))) <= Int.max_value()
}

// Returns the time at which each task finishes, by its index.
fn finish_times_of(durations: [Time], order: [Int]) -> List<Time> {
  proved require is_order(order, durations.size), durations.sum() <= Int.max_value()
  claim are_finish_times(result, durations, order)

  // No index comes twice, so no time is overwritten.
  proof order_has_no_repeats(order, durations.size)
  spec queue = arranged(durations, order)

  var times = List<Time>.filled(durations.size, 0), now: Time = 0
  for turn, index in order {
    invariant times.size == durations.size and now == queue[..turn].sum()
    invariant every done in 0..turn { times[order[done]] == queue[..=done].sum() }

    now += durations[index]
    times[index] = now
  }

  times
}

fn best_order_was_beaten() -> never { panic("the original order costs less than the best one") }
