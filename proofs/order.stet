// Words and lemmas about any order or list of indexes, whatever the goal, with or without links.

part of dofirst

spec fn are_indexes(indexes: [Int], size: Int) -> Bool {
  every index in indexes { 0 <= index < size }
}

spec fn has_no_repeats(indexes: [Int]) -> Bool {
  every later in 0..indexes.size {
    every earlier in 0..later { indexes[earlier] != indexes[later] }
  }
}

// Where an index is in a list, or the list's size if it isn't there.
spec fn place_of(index: Int, indexes: [Int]) -> Int {
  indexes.find_where(each => each == index) else indexes.size
}

proof fn arranging_keeps_items<T: Exact>(items: [T], order: [Int]) {
  require is_order(order, items.size)
  claim is_permutation(arranged(items, order), items)

  if items.size > 0 {
    all = range_list(0, items.size)
    permutation_map(order, all, index => items.get(index) else items[0])
    prove identical(all.map(index => items.get(index) else items[0]), items)
    prove identical(order.map(index => items.get(index) else items[0]), arranged(items, order))
  }
}

proof fn orders_keep_items<T: Exact>(items: [T]) {
  claim every order: List<Int> {
    if is_order(order, items.size) { is_permutation(arranged(items, order), items) }
  } by {
    arranging_keeps_items(items, order)
  }
}

proof fn order_has_no_repeats(order: [Int], size: Int) {
  require is_order(order, size)
  claim has_no_repeats(order)
}

proof fn order_has_every_index(order: [Int], size: Int) {
  require is_order(order, size)
  claim every index in 0..size { order.has(index) }
}

proof fn distinct_indexes_fill_up(order: [Int], size: Int) {
  require size >= 0, are_indexes(order, size), has_no_repeats(order)
  claim order.size <= size
  claim if order.size == size { is_order(order, size) }

  pigeonhole_in_range(order, index => index, 0, size)
  if order.size == size { each_once_is_an_order(order, size) }
}

proof fn each_once_is_an_order(order: [Int], size: Int) {
  require size >= 0, are_indexes(order, size)
  claim is_order(order, size) == every index in 0..size { order.count_of(index) == 1 }

  all = range_list(0, size)
  prove every index in 0..size { all.count_of(index) == 1 }
}

proof fn short_list_misses_an_index(done: [Int], size: Int) {
  require done.size < size
  claim any index in 0..size { not done.has(index) }

  if every index in 0..size { done.has(index) } {
    pigeonhole(range_list(0, size), index => index, done)
  }
}
