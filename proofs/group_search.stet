// Why the search of a group has each of its tasks once and keeps its links. That its order is best
// is only tested.

part of dofirst

// True if each opening has so many tasks, lists its set, and only does a task that's ready.
spec fn are_openings<Run: ShortRun>(
  openings: Map<TaskSet, Opening<Run>>,
  turns: Int,
  size: Int,
  links: [Link],
) -> Bool {
  every set, opening in openings {
    opening.order.size == turns and opens(opening.order, set, size, links)
  }
}

spec fn opens(order: [Int], set: TaskSet, size: Int, links: [Link]) -> Bool {
  opaque
  takes_ready_tasks(order, size, links)
    and every task: Place { has_task(set, task) == order.has(task) }
}

spec fn are_awaited_sets(awaited: [TaskSet], links: [Link]) -> Bool {
  awaited.size <= max_set_size and every second in 0..awaited.size {
    every first: Place {
      has_task(awaited[second], first) == is_linked(first, second, links)
    }
  }
}

proof fn opening_can_grow(
  order: [Int],
  done: TaskSet,
  awaited: [TaskSet],
  workable: [Int],
  links: [Link],
) {
  require are_awaited_sets(awaited, links), is_workable(workable, awaited.size, links)
  require opens(order, done, awaited.size, links), order.size < awaited.size
  claim any task in 0..awaited.size { can_start(task, done, awaited) }
  claim every task in 0..awaited.size {
    if can_start(task, done, awaited) {
      opens(order + [task], with_task(done, task), awaited.size, links)
    }
  }

  prove every task in 0..awaited.size {
    can_start(task, done, awaited) == is_ready(task, order, links)
  }

  if every task in 0..awaited.size { not is_ready(task, order, links) } {
    ready_tasks_run_to_the_end(order, workable, awaited.size, links)
  }
}

// The members' places in their group, in the order that they're done.
spec fn places_in(members: [Int], order: [Int]) -> [Int] {
  last = order.last() else return []
  front = places_in(members, order[..order.size - 1])
  if members.has(last) { front + [place_of(last, members)] } else { front }
}

proof fn places_keep_links(group: Group, order: [Int], size: Int, links: [Link]) {
  require is_searchable(group, size, links), keeps_links(order, links)
  decreases order.size

  spec places = places_in(group.members, order)
  claim are_indexes(places, group.members.size)
  claim every place, index in group.members { places.count_of(place) == order.count_of(index) }
  claim every place in places { order.has(group.members[place]) }
  claim keeps_links(places, group.links)

  if order.size > 0 {
    places_keep_links(group, order[..order.size - 1], size, links)
  }
}

proof fn group_is_workable(group: Group, order: [Int], size: Int, links: [Link]) {
  require is_searchable(group, size, links), is_workable(order, size, links)
  claim is_workable(places_in(group.members, order), group.members.size, group.links)

  places_keep_links(group, order, size, links)
  each_once_is_an_order(order, size)
}

proof fn places_give_a_chain(group: Group, places: [Int], size: Int, links: [Link]) {
  require is_searchable(group, size, links), is_workable(places, group.members.size, group.links)

  spec chain = arranged(group.members, places)
  claim are_indexes(chain, size)
    and has_no_repeats(chain)
    and stands_apart(chain, links)
    and keeps_links(chain, links)

  arranging_keeps_items(group.members, places)
}
