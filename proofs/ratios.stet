// Why `best_by_ratio` has every task once and keeps every link. That its order is best is only
// tested.

part of dofirst

// True if each opening has so many tasks, lists its set, and only does a task that's ready.
spec fn are_openings<R: Run>(
  openings: Map<TaskSet, Opening<R>>,
  turns: Int,
  size: Int,
  links: [Link],
) -> Bool {
  every set, opening in openings {
    opening.order.size == turns and opens(opening.order, set, size, links)
  }
}

spec fn opens(order: [Int], set: TaskSet, size: Int, links: [Link]) -> Bool {
  opaque
  takes_ready_tasks(order, size, links)
    and every task: Place { has_task(set, task) == order.has(task) }
}

spec fn are_awaited_sets(awaited: [TaskSet], links: [Link]) -> Bool {
  awaited.size <= max_linked_deadlines and every second in 0..awaited.size {
    every first: Place {
      has_task(awaited[second], first) == is_linked(first, second, links)
    }
  }
}

proof fn opening_can_grow(
  order: [Int],
  done: TaskSet,
  awaited: [TaskSet],
  workable: [Int],
  links: [Link],
) {
  require are_awaited_sets(awaited, links), is_workable(workable, awaited.size, links)
  require opens(order, done, awaited.size, links), order.size < awaited.size
  claim any task in 0..awaited.size { can_start(task, done, awaited) }
  claim every task in 0..awaited.size {
    if can_start(task, done, awaited) {
      opens(order + [task], with_task(done, task), awaited.size, links)
    }
  }

  prove every task in 0..awaited.size {
    can_start(task, done, awaited) == is_ready(task, order, links)
  }

  if every task in 0..awaited.size { not is_ready(task, order, links) } {
    ready_tasks_run_to_the_end(order, workable, awaited.size, links)
  }
}

// The members' places in their group, in the order that they're done.
spec fn places_in(members: [Int], order: [Int]) -> [Int] {
  last = order.last() else return []
  front = places_in(members, order[..order.size - 1])
  if members.has(last) { front + [place_of(last, members)] } else { front }
}

proof fn places_keep_links(group: Group, order: [Int], size: Int, links: [Link]) {
  require is_searchable(group, size, links), keeps_links(order, links)
  decreases order.size

  spec places = places_in(group.members, order)
  claim are_indexes(places, group.members.size)
  claim every place, index in group.members { places.count_of(place) == order.count_of(index) }
  claim every place in places { order.has(group.members[place]) }
  claim keeps_links(places, group.links)

  if order.size > 0 {
    places_keep_links(group, order[..order.size - 1], size, links)
  }
}

proof fn group_is_workable(group: Group, order: [Int], size: Int, links: [Link]) {
  require is_searchable(group, size, links), is_workable(order, size, links)
  claim is_workable(places_in(group.members, order), group.members.size, group.links)

  places_keep_links(group, order, size, links)
  each_once_is_an_order(order, size)
}

proof fn places_give_a_chain(group: Group, places: [Int], size: Int, links: [Link]) {
  require is_searchable(group, size, links), is_workable(places, group.members.size, group.links)

  spec chain = arranged(group.members, places)
  claim are_indexes(chain, size)
    and has_no_repeats(chain)
    and stands_apart(chain, links)
    and keeps_links(chain, links)

  arranging_keeps_items(group.members, places)
}

// True if each link leads to a greater height, which rules out a circle.
spec fn all_rise(links: [Link], heights: [Int]) -> Bool {
  are_known(links, heights.size)
    and every link in links { heights[link.first] < heights[link.second] }
}

spec fn turns_in(order: [Int]) -> [Int] {
  range_list(0, order.size).map(index => place_of(index, order))
}

spec fn along_chain(heights: [Int], chain: [Int]) -> [Int] {
  range_list(0, heights.size)
    .map(index => if chain.has(index) { place_of(index, chain) } else { heights[index] })
}

spec fn are_chain_links(links: [Link], chain: [Int]) -> Bool {
  links.size == max(chain.size - 1, 0)
    and every at, link in links { link.first == chain[at] and link.second == chain[at + 1] }
}

spec fn adds_no_link_to(members: [Int], chained: [Link], links: [Link]) -> Bool {
  every link in chained {
    links.has(link) or not (members.has(link.first) or members.has(link.second))
  }
}

proof fn chaining_makes_no_circle(
  chain: [Int],
  added: [Link],
  chained: [Link],
  links: [Link],
  heights: [Int],
) {
  require are_indexes(chain, heights.size), has_no_repeats(chain), are_chain_links(added, chain)
  require stands_apart(chain, links), keeps_links(chain, links)
  require all_rise(chained, heights), adds_no_link_to(chain, chained, links)

  spec after = along_chain(heights, chain)
  claim all_rise(chained + added, after)
}

proof fn rising_links_have_no_circle(links: [Link], heights: [Int]) {
  require all_rise(links, heights)
  claim every tasks: List<Int> { not is_circle(tasks, links) }
}

// Otherwise the first task of the workable order that was left out would be ready.
proof fn ready_tasks_run_to_the_end(order: [Int], workable: [Int], size: Int, links: [Link]) {
  require is_workable(workable, size, links), takes_ready_tasks(order, size, links)
  require every index in 0..size { not is_ready(index, order, links) }
  claim is_workable(order, size, links)

  ready_tasks_keep_links(order, size, links)
  order_has_every_index(workable, size)
  if workable.find_where(index => not order.has(index)) is some(turn) {
    prove every link in links { workable.has(link.first) }
    prove is_ready(workable[turn], order, links)
  }

  if order.size < size { short_list_misses_an_index(order, size) }
}
