// The best order of one tangled group, for a goal whose rule is a ratio. It searches the sets of
// tasks that the group could open with.

part of dofirst

// Returns the group's tasks in the order that would be best if there were no others.
fn search_group<Task: Plain, Run: ShortRun>(
  tasks: [Task],
  group: Group,
  short_run: pure fn(Task) -> Run,
  links: ProofOnly<List<Link>>,
  workable: ProofOnly<List<Int>>,
) -> List<Int> {
  proved require is_searchable(group, tasks.size, links), is_workable(workable, tasks.size, links)
  claim every index in result { group.members.has(index) }
  claim are_indexes(result, tasks.size)
    and has_no_repeats(result)
    and stands_apart(result, links)
    and keeps_links(result, links)

  proof group_is_workable(group, workable, tasks.size, links)
  places = search_runs(
    group.members.map(index => short_run(tasks[index])),
    group.links,
    proof_only(places_in(group.members, workable)),
  )
  proof places_give_a_chain(group, places, tasks.size, links)
  arrange(group.members, places)
}

// Some of a group's tasks, in an order that the group could open with.
data Opening<Run: Owned> { order: List<Int>, run: Run }

// Makes the openings one task longer, again and again, and keeps the cheapest for each set of
// tasks. `singles` has each task as a run of its own.
fn search_runs<Run: ShortRun>(
  singles: [Run],
  links: [Link],
  workable: ProofOnly<List<Int>>,
) -> List<Int> {
  proved require singles.size <= max_tangled_group, is_workable(workable, singles.size, links)
  claim is_workable(result, singles.size, links)

  followers = follower_sets(singles.size, links)
  awaited = follower_sets(singles.size, reversed_links(links))
  prove are_awaited_sets(awaited, links)
  by_ratio = order_by_ratio(singles)

  var openings = Map<TaskSet, Opening<Run>>()
  openings[0] = Opening { order: [], run: Run.empty() }
  for turn in 0..singles.size {
    invariant openings.size > 0 and are_openings(openings, turn, singles.size, links)

    var longer = Map<TaskSet, Opening<Run>>()
    for done, opening in openings {
      invariant are_openings(longer, turn + 1, singles.size, links)
      invariant longer.size > 0 or _rest.size() == openings.size

      candidates = worth_trying(done, by_ratio, followers, awaited)
      proof opening_can_grow(opening.order, done, awaited, workable, links)
      for at, next in candidates {
        invariant are_openings(longer, turn + 1, singles.size, links)
          and (at == 0 or longer.size > 0)

        (set, run) = (with_task(done, next), opening.run.joined(singles[next]))
        if longer.get(set) is some(rival) and not run.costs_less(rival.run) { continue }
        longer[set] = Opening { order: opening.order + [next], run }
      }
    }

    openings = longer
  }

  whole = openings.values().first() else panic("the links have no circle")
  proof ready_tasks_keep_links(whole.order, singles.size, links)
  whole.order
}

// There are few enough tasks to insert each in its place.
fn order_by_ratio<Run: ShortRun>(singles: [Run]) -> List<Int> {
  claim are_indexes(result, singles.size) and every index in 0..singles.size { result.has(index) }

  var order = List<Int>()
  for index, single in singles {
    first_worse = order.find_where(other => single.has_better_ratio(singles[other]))
    order.insert(first_worse else order.size, index)
  }

  order
}

// Returns the ready tasks, leaving out any that's outdone by another: one with a ratio that's as
// good, and which all of its followers wait for too.
//
// An order that begins `outdone, between, better` gains nothing by that. If `better` has a ratio as
// good as the run `between`, it can move to the front, and if not, `outdone` can move behind it.
fn worth_trying(
  done: TaskSet,
  by_ratio: [Int],
  followers: [TaskSet],
  awaited: [TaskSet],
) -> List<Place> {
  proved require followers.size == awaited.size <= max_tangled_group,
    are_indexes(by_ratio, awaited.size)
  claim every task in result { task < awaited.size and can_start(task, done, awaited) }
  claim if result.is_empty() {
    every task in by_ratio { not can_start(task, done, awaited) }
  }

  var chosen = List<Place>()
  for task in by_ratio {
    if not can_start(task, done, awaited) { continue }
    if chosen.any(better => is_subset(followers[task], followers[better])) { continue }
    chosen.push(task)
  }

  chosen
}
