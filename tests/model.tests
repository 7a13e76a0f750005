// What the goals' tests share. It's written from SPEC.md, and calls nothing in the package.

import dofirst { DueTask, Link, WeightedTask }
import ./builders { links_of }

// With so few values, generated lists are full of ties and zeros.
pub type Small = Int where 0 <= it <= 6

// A search tries every order, so it's given at most this many tasks.
pub const max_searched = 7

// Returns every order of the indexes below `size` that keeps the links. Without links, the original
// order comes first.
pub fn all_orders(size: Int, links: [Link] = []) -> List<List<Int>> {
  if size == 0 { return [[]] }
  var orders = List<List<Int>>()
  for shorter in all_orders(size - 1, links) {
    for at in reverse 0..size {
      var order = copy shorter
      order.insert(at, size - 1)
      if not links.any(link => breaks(order, link)) { orders.push(order) }
    }
  }

  orders
}

fn breaks(order: [Int], link: Link) -> Bool {
  order.find(link.first) is some(first) and order[..=first].has(link.second)
}

expect all_orders(3) == [[0, 1, 2], [0, 2, 1], [2, 0, 1], [1, 0, 2], [1, 2, 0], [2, 1, 0]]
expect all_orders(3, links_of([(2, 0)])).sorted() == [[1, 2, 0], [2, 0, 1], [2, 1, 0]]

// Returns when each task finishes, by its index.
pub fn finish_times(durations: [Int], order: [Int]) -> List<Int> {
  List.filled_by(durations.size, index => {
    turn = order.find(index) else panic("task {index} is missing")
    order[..=turn].sum(done => durations[done])
  })
}

pub fn waiting_in(tasks: [WeightedTask], order: [Int]) -> Int {
  times = finish_times(tasks.map(each => Int(each.duration)), order)
  order.sum(index => tasks[index].importance * times[index])
}

pub fn lateness_in(tasks: [DueTask], order: [Int]) -> Int {
  times = finish_times(tasks.map(each => Int(each.duration)), order)
  order.map(index => times[index] - tasks[index].deadline).filter(over => over > 0).max() else 0
}

pub fn late_in(tasks: [DueTask], order: [Int]) -> List<Int> {
  times = finish_times(tasks.map(each => Int(each.duration)), order)
  order.filter(index => times[index] > tasks[index].deadline)
}

// Some of these have passed already, and some can't be missed.
pub type Deadline = Int where -2 <= it <= 24

// Returns the indexes from the lowest rank to the highest, and in their own order within a rank.
// Only distinct numbers are sorted, so this doesn't rely on a stable sort.
pub fn by_rank(ranks: [Int]) -> List<Int> {
  indexes = List.filled_by(ranks.size, index => index)
  Set.of(ranks).keys().sorted().flat_map(rank => indexes.filter(index => ranks[index] == rank))
}

expect by_rank([7, -1, 7, 3, -1]) == [1, 4, 3, 0, 2]
