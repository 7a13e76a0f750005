// Why `best_by_ratio` has every task once and keeps every link. That its order is best is only
// tested.

part of dofirst

// True if each link leads to a greater height, which rules out a circle.
spec fn all_rise(links: [Link], heights: [Int]) -> Bool {
  are_known(links, heights.size)
    and every link in links { heights[link.first] < heights[link.second] }
}

spec fn turns_in(order: [Int]) -> [Int] {
  range_list(0, order.size).map(index => place_of(index, order))
}

spec fn along_chain(heights: [Int], chain: [Int]) -> [Int] {
  range_list(0, heights.size)
    .map(index => if chain.has(index) { place_of(index, chain) } else { heights[index] })
}

spec fn are_chain_links(links: [Link], chain: [Int]) -> Bool {
  links.size == max(chain.size - 1, 0)
    and every at, link in links { link.first == chain[at] and link.second == chain[at + 1] }
}

spec fn adds_no_link_to(members: [Int], chained: [Link], links: [Link]) -> Bool {
  every link in chained {
    links.has(link) or not (members.has(link.first) or members.has(link.second))
  }
}

proof fn chaining_makes_no_circle(
  chain: [Int],
  added: [Link],
  chained: [Link],
  links: [Link],
  heights: [Int],
) {
  require are_indexes(chain, heights.size), has_no_repeats(chain), are_chain_links(added, chain)
  require stands_apart(chain, links), keeps_links(chain, links)
  require all_rise(chained, heights), adds_no_link_to(chain, chained, links)

  spec after = along_chain(heights, chain)
  claim all_rise(chained + added, after)
}

proof fn rising_links_have_no_circle(links: [Link], heights: [Int]) {
  require all_rise(links, heights)
  claim every tasks: List<Int> { not is_circle(tasks, links) }
}

// Otherwise the first task of the workable order that was left out would be ready.
proof fn ready_tasks_run_to_the_end(order: [Int], workable: [Int], size: Int, links: [Link]) {
  require is_workable(workable, size, links), takes_ready_tasks(order, size, links)
  require every index in 0..size { not is_ready(index, order, links) }
  claim is_workable(order, size, links)

  ready_tasks_keep_links(order, size, links)
  order_has_every_index(workable, size)
  if workable.find_where(index => not order.has(index)) is some(turn) {
    prove every link in links { workable.has(link.first) }
    prove is_ready(workable[turn], order, links)
  }

  if order.size < size { short_list_misses_an_index(order, size) }
}
