import random
import /tests/builders { links_of }
import /tests/linked_model

test "an order is made workable by taking the first listed task that's ready" {
  expect workable_order(4, links_of([(1, 0), (2, 0), (1, 0)])) == [1, 2, 0, 3]
  expect workable_order(3, links_of([(2, 0)])) == [1, 2, 0]
  expect workable_order(3, []) == [0, 1, 2] and workable_order(0, []) == []
}

test "the first unknown index is named, even after a circle" {
  bad = each(Int.min_value(), -1, 3, Int.max_value())
  expect workable_order(3, links_of([(0, 0), (1, bad), (7, 2)])) fails :unknown_index(index)
    and index == bad
  expect workable_order(3, links_of([(9, 4)])) fails :unknown_index(9)
  expect workable_order(0, links_of([(0, 0)])) fails :unknown_index(0)
}

test "a circle starts at its lowest index, and leaves out the tasks before and after it" {
  links = links_of([(3, 0), (3, 2), (2, 1), (1, 3), (4, 2)])
  expect workable_order(5, links) fails :circle([1, 3, 2])
  expect workable_order(3, links_of([(2, 0), (2, 2)])) fails :circle([2])
}

test "any links give the plain version's order, or else a real circle" (seed: u64) {
  var rng = random.new(seed)
  size = 1 + rng.below(12)
  links = links_of(List.filled_by(rng.below(2 * size), _ => (rng.below(size), rng.below(size))))
  expected = linked_model.made_workable(size, links)
  if expected.size == size {
    expect workable_order(size, links) == expected
    return
  }

  circle = refused_circle(size, links)
  expect circle.first() == circle.min() and Set.of(circle).size == circle.size
  for at, first in circle {
    expect links.has(Link { first, second: circle[(at + 1) % circle.size] })
  }

  expect refused_circle(size, linked_model.restated(edit rng, links)) == circle
}

fn refused_circle(size: Size, links: [Link]) -> List<Int> {
  _ = workable_order(size, links) catch :circle(tasks) { return tasks }
  panic("the links were accepted")
}

test "a problem prints in plain words" {
  expect "{LinkProblem.unknown_index(4)}" == "a link names task 4, which isn't in the list"
  expect "{LinkProblem.circle([2])}" == "the links go round in a circle: 2 before 2"
  expect "{LinkProblem.circle([1, 3, 2])}"
    == "the links go round in a circle: 1 before 3 before 2 before 1"
}
