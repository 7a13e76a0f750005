// Lemmas about orders.

part of dofirst

proof fn arranging_keeps_items<T: Exact>(items: [T], order: [Int]) {
  require is_order(order, items.size)
  claim is_permutation(arranged(items, order), items)

  if items.size > 0 {
    all = range_list(0, items.size)
    permutation_map(order, all, index => items.get(index) else items[0])
    prove identical(all.map(index => items.get(index) else items[0]), items)
    prove identical(order.map(index => items.get(index) else items[0]), arranged(items, order))
  }
}

proof fn order_has_no_repeats(order: [Int], size: Int) {
  require is_order(order, size)
  claim every later in 0..size {
    every earlier in 0..later { order[earlier] != order[later] }
  }
}
