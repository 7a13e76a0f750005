// The best order of one tangled group, for a goal whose rule is a ratio. It searches the sets of
// tasks that the group could open with.

part of dofirst

// Returns the group's tasks in the order that would be best if there were no others.
fn search_group<R: Run>(
  tasks: [R],
  group: Group,
  links: ProofOnly<List<Link>>,
  workable: ProofOnly<List<Int>>,
) -> List<Int> {
  proved require is_searchable(group, tasks.size, links), is_workable(workable, tasks.size, links)
  claim every index in result { group.members.has(index) }
  claim are_indexes(result, tasks.size)
    and has_no_repeats(result)
    and stands_apart(result, links)
    and keeps_links(result, links)

  proof group_is_workable(group, workable, tasks.size, links)
  places = search_runs(
    group.members.map(index => copy tasks[index]),
    group.links,
    proof_only(places_in(group.members, workable)),
  )
  proof places_give_a_chain(group, places, tasks.size, links)
  arrange(group.members, places)
}

// Some of a group's tasks, in an order that the group could open with.
data Opening<R: Owned> { order: List<Int>, run: R }

// Makes the openings one task longer, again and again, and keeps the cheapest for each set of
// tasks.
fn search_runs<R: Run>(tasks: [R], links: [Link], workable: ProofOnly<List<Int>>) -> List<Int> {
  proved require tasks.size <= max_tangled_group, is_workable(workable, tasks.size, links)
  claim is_workable(result, tasks.size, links)

  followers = follower_sets(tasks.size, links)
  awaited = follower_sets(tasks.size, reversed_links(links))
  prove are_awaited_sets(awaited, links)
  by_ratio = order_by_ratio(tasks)

  var openings = Map<TaskSet, Opening<R>>()
  openings[0] = Opening { order: [], run: R.empty() }
  for turn in 0..tasks.size {
    invariant openings.size > 0 and are_openings(openings, turn, tasks.size, links)

    var longer = Map<TaskSet, Opening<R>>()
    for done, opening in openings {
      invariant are_openings(longer, turn + 1, tasks.size, links)
      invariant longer.size > 0 or _rest.size() == openings.size

      candidates = worth_trying(done, by_ratio, followers, awaited)
      proof opening_can_grow(opening.order, done, awaited, workable, links)
      for at, next in candidates {
        invariant are_openings(longer, turn + 1, tasks.size, links) and (at == 0 or longer.size > 0)

        (set, run) = (with_task(done, next), opening.run.followed_by(tasks[next]))
        if longer.get(set) is some(rival) and not run.costs_less(rival.run) { continue }
        longer[set] = Opening { order: opening.order + [next], run }
      }
    }

    openings = longer
  }

  whole = openings.values().first() else panic("the links have no circle")
  proof ready_tasks_keep_links(whole.order, tasks.size, links)
  whole.order
}

// There are few enough tasks to insert each in its place.
fn order_by_ratio<R: Run>(tasks: [R]) -> List<Int> {
  claim are_indexes(result, tasks.size) and every index in 0..tasks.size { result.has(index) }

  var order = List<Int>()
  for index, task in tasks {
    first_worse = order.find_where(other => task.has_better_ratio(tasks[other]))
    order.insert(first_worse else order.size, index)
  }

  order
}

// Returns the ready tasks, leaving out any that's outdone by another: one with a ratio that's as
// good, and which all of its followers wait for too.
//
// An order that begins `outdone, between, better` gains nothing by that. If `better` has a ratio as
// good as the run `between`, it can move to the front, and if not, `outdone` can move behind it.
fn worth_trying(
  done: TaskSet,
  by_ratio: [Int],
  followers: [TaskSet],
  awaited: [TaskSet],
) -> List<Place> {
  proved require followers.size == awaited.size <= max_tangled_group,
    are_indexes(by_ratio, awaited.size)
  claim every task in result { task < awaited.size and can_start(task, done, awaited) }
  claim if result.is_empty() {
    every task in by_ratio { not can_start(task, done, awaited) }
  }

  var chosen = List<Place>()
  for task in by_ratio {
    if not can_start(task, done, awaited) { continue }
    if chosen.any(better => is_subset(followers[task], followers[better])) { continue }
    chosen.push(task)
  }

  chosen
}
