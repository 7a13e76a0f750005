// The best order with links, for the two goals whose rule is a ratio.
//
// If an order is best for a group by itself, then some best order of the whole list does the
// group's tasks in that order, with others between them (Sidney, 1975; Monma and Sidney, 1987). So
// each tangled group is searched by itself, and becomes a chain. That leaves only trees, for which
// Horn's rule is best: a task goes by the best ratio of any run of tasks that it could begin.

part of dofirst

// The totals of some tasks that are done one straight after another.
trait Run: Owned + Copy {
  empty() -> Self
  followed_by(self, back: Self) -> Self

  // Compares two orders of the same tasks.
  costs_less(self, other: Self) -> Bool

  // The goal's rule, taking each run as one task.
  has_better_ratio(self, other: Self) -> Bool
}

// A task, and those below it in its tree that are best done straight after it. It's a run that may
// grow as long as the list, so it can put off some of its arithmetic until a comparison needs it.
trait Block: Owned {
  // `back` isn't used again.
  take_in(edit self, edit back: Self)

  // The goal's rule, taking each block as one task.
  outranks(edit self, edit other: Self) -> Bool
}

// `tasks` has each task as a run of its own, and `blocks` has it as a block of its own.
fn best_by_ratio<R: Run, B: Block>(
  tasks: [R],
  take blocks: List<B>,
  links: [Link],
  original: [Int],
) -> List<Int> fails LinkProblem {
  proved require blocks.size == tasks.size, is_workable(original, tasks.size, links)
  claim if succeeds {
    is_workable(result, tasks.size, links) and are_groups_plannable(tasks.size, links)
  }

  claim succeeds or (fails :group_too_large(group) and is_too_large(group, links))

  groups = tangled_groups(tasks.size, links, original)
  spec var heights = turns_in(original)

  // A chain's links imply all the others of its group.
  var chained = copy links
  for at, group in groups {
    invariant heights.size == tasks.size
      and all_rise(chained, heights)
      and links.is_prefix_of(chained)
    invariant every later in at..groups.size {
      adds_no_link_to(groups[later].members, chained, links)
    }

    chain = search_group(tasks, group, proof_only(links), proof_only(original))
    added = chain_links(chain)
    proof chaining_makes_no_circle(chain, added, chained, links, heights)
    spec heights = along_chain(heights, chain)
    chained.extend(added)
  }

  proof rising_links_have_no_circle(chained, heights)
  workable = workable_order(tasks.size, chained) catch _ {
    panic("a chain keeps its group's links")
  }

  ranks = rank_trees(edit blocks, Forest.of(chained, workable).leaders, workable)
  order = lowest_ready_first(ranks, chained)
  proof ready_tasks_run_to_the_end(order, workable, tasks.size, chained)
  order
}

fn chain_links(order: [Int]) -> List<Link> {
  claim are_chain_links(result, order)

  var links = List<Link>()
  for turn in 1..order.size {
    links.push(Link { first: order[turn - 1], second: order[turn] })
  }

  links
}

// Returns the group's tasks in the order that would be best if there were no others.
fn search_group<R: Run>(
  tasks: [R],
  group: Group,
  links: ProofOnly<List<Link>>,
  workable: ProofOnly<List<Int>>,
) -> List<Int> {
  proved require is_searchable(group, tasks.size, links), is_workable(workable, tasks.size, links)
  claim every index in result { group.members.has(index) }
  claim are_indexes(result, tasks.size)
    and has_no_repeats(result)
    and stands_apart(result, links)
    and keeps_links(result, links)

  proof group_is_workable(group, workable, tasks.size, links)
  places = search_runs(
    group.members.map(index => copy tasks[index]),
    group.links,
    proof_only(places_in(group.members, workable)),
  )
  proof places_give_a_chain(group, places, tasks.size, links)
  arrange(group.members, places)
}

// Some of a group's tasks, in an order that the group could open with.
data Opening<R: Owned> { order: List<Int>, run: R }

// Makes the openings one task longer, again and again, and keeps the cheapest for each set of
// tasks.
fn search_runs<R: Run>(tasks: [R], links: [Link], workable: ProofOnly<List<Int>>) -> List<Int> {
  proved require tasks.size <= max_tangled_group, is_workable(workable, tasks.size, links)
  claim is_workable(result, tasks.size, links)

  followers = follower_sets(tasks.size, links)
  awaited = follower_sets(tasks.size, reversed_links(links))
  var by_ratio = List.filled_by(tasks.size, index => index)
  by_ratio.sort_with((a, b) => tasks[a].has_better_ratio(tasks[b]))

  var openings = Map<TaskSet, Opening<R>>()
  openings[0] = Opening { order: [], run: R.empty() }
  for _ in 0..tasks.size {
    var longer = Map<TaskSet, Opening<R>>()
    for done, opening in openings {
      for next in worth_trying(done, by_ratio, followers, awaited) {
        (set, run) = (with_task(done, next), opening.run.followed_by(tasks[next]))
        if longer.get(set) is some(rival) and not run.costs_less(rival.run) { continue }
        longer[set] = Opening { order: opening.order + [next], run }
      }
    }

    openings = longer
  }

  whole = openings.swap_remove(whole_set(tasks.size)) else panic("the links have no circle")
  whole.order
}

// Returns the ready tasks, leaving out any that's outdone by another: one with a ratio that's as
// good, and which all of its followers wait for too.
//
// An order that begins `outdone, between, better` gains nothing by that. If `better` has a ratio as
// good as the run `between`, it can move to the front, and if not, `outdone` can move behind it.
fn worth_trying(
  done: TaskSet,
  by_ratio: [Int],
  followers: [TaskSet],
  awaited: [TaskSet],
) -> List<Place> {
  var chosen = List<Place>()
  for task in by_ratio {
    if includes(done, task) or not is_subset(awaited[task], done) { continue }
    if chosen.any(better => is_subset(followers[task], followers[better])) { continue }
    chosen.push(task)
  }

  chosen
}

// Returns a rank for each task, such that it's best to do the lowest that's ready.
//
// From the leaves up, each task begins a block, and takes in the best block below it for as long as
// that has a better ratio. A head is ranked when its block is taken in, or else at the end. So a
// block's other tasks all rank below its head, and nothing interrupts it once it has begun.
fn rank_trees<B: Block>(edit blocks: [B], leaders: [Int?], workable: [Int]) -> List<Int> {
  proved require leaders.size == blocks.size, is_order(workable, blocks.size)
  proved require every each in leaders {
    if each is some(leader) { 0 <= leader < blocks.size }
  }

  claim result.size == blocks.size

  // The heaps name each block by its head.
  var below = List.filled_by(blocks.size, _ => Heap<Int>()), finished = List<Int>()
  var ranks = List.filled(blocks.size, 0), ranked = 0
  for turn, head in reverse workable {
    invariant are_indexes(finished, blocks.size)
      and every heap in below { are_indexes(heap.items(), blocks.size) }
    invariant ranked + finished.size + below.sum(heap => heap.size) == blocks.size - turn

    var heads = replace(edit below[head], Heap())
    spec total = ranked + heads.size
    prove total <= blocks.size
    while heads.peek() is some(best) and is_better_block(edit blocks, best, head) {
      invariant ranks.size == blocks.size and are_indexes(heads.items(), blocks.size)
      invariant ranked + heads.size == total
      decreases heads.size

      blocks.edit_two(head, best, (front, back) => front.take_in(edit back))
      ranks[best] = ranked
      ranked += 1
      heads.pop((a, b) => is_better_block(edit blocks, a, b))
    }

    heads.push(head, (a, b) => is_better_block(edit blocks, a, b))
    if leaders[head] is some(leader) {
      merge_heads(edit below[leader], heads, edit blocks)
    } else {
      finished.append(heads.into_list())
    }
  }

  finished.sort_with((a, b) => is_better_block(edit blocks, a, b))
  for at, head in finished { ranks[head] = ranked + at }
  ranks
}

fn is_better_block<B: Block>(edit blocks: [B], a: Int, b: Int) -> Bool {
  require 0 <= a < blocks.size, 0 <= b < blocks.size

  a != b and blocks.edit_two(a, b, (block, other) => block.outranks(edit other))
}

// Moving the smaller heap's heads keeps a deep tree from taking quadratic time.
fn merge_heads<B: Block>(edit heads: Heap<Int>, take more: Heap<Int>, edit blocks: [B]) {
  proved require are_indexes(heads.items(), blocks.size), are_indexes(more.items(), blocks.size)
  claim are_indexes(heads.items(), blocks.size) and heads.size == old heads.size + old more.size

  if more.size > heads.size { swap(edit heads, edit more) }
  spec total = heads.size + more.size
  var rest = more.into_list()
  while rest.pop() is some(head) {
    invariant are_indexes(heads.items(), blocks.size) and are_indexes(rest, blocks.size)
    invariant heads.size + rest.size == total

    heads.push(head, (a, b) => is_better_block(edit blocks, a, b))
  }
}
