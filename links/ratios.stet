// The best order with links, for the two goals whose rule is a ratio.
//
// If an order is best for a group by itself, then some best order of the whole list does the
// group's tasks in that order, with others between them (Sidney, 1975; Monma and Sidney, 1987). So
// each tangled group is searched by itself, and becomes a chain. That leaves only trees, for which
// Horn's rule is best: a task goes by the best ratio of any run of tasks that it could begin.

part of dofirst

// The totals of some tasks that are done one straight after another.
trait Run: Owned + Copy {
  empty() -> Self
  followed_by(self, back: Self) -> Self

  // Compares two orders of the same tasks.
  costs_less(self, other: Self) -> Bool

  // The goal's rule, taking each run as one task.
  has_better_ratio(self, other: Self) -> Bool
}

// A task, and those below it in its tree that are best done straight after it. It's a run that may
// grow as long as the list, so it can put off some of its arithmetic until a comparison needs it.
trait Block: Owned {
  // `back` isn't used again.
  take_in(edit self, edit back: Self)

  // The goal's rule, taking each block as one task.
  outranks(edit self, edit other: Self) -> Bool
}

// `tasks` has each task as a run of its own, and `blocks` has it as a block of its own.
fn best_by_ratio<R: Run, B: Block>(
  tasks: [R],
  take blocks: List<B>,
  links: [Link],
  original: [Int],
) -> List<Int> fails LinkProblem {
  proved require blocks.size == tasks.size, is_workable(original, tasks.size, links)
  claim if succeeds {
    is_workable(result, tasks.size, links) and are_groups_plannable(tasks.size, links)
  }

  claim succeeds or (fails :group_too_large(group) and is_too_large(group, links))

  groups = tangled_groups(tasks.size, links, original)
  spec var heights = turns_in(original)

  // A chain's links imply all the others of its group.
  var chained = copy links
  for at, group in groups {
    invariant heights.size == tasks.size
      and all_rise(chained, heights)
      and links.is_prefix_of(chained)
    invariant every later in at..groups.size {
      adds_no_link_to(groups[later].members, chained, links)
    }

    chain = search_group(tasks, group, proof_only(links), proof_only(original))
    added = chain_links(chain)
    proof chaining_makes_no_circle(chain, added, chained, links, heights)
    spec heights = along_chain(heights, chain)
    chained.extend(added)
  }

  proof rising_links_have_no_circle(chained, heights)
  workable = workable_order(tasks.size, chained) catch _ {
    panic("a chain keeps its group's links")
  }

  ranks = rank_trees(edit blocks, Forest.of(chained, workable).leaders, workable)
  order = lowest_ready_first(ranks, chained)
  proof ready_tasks_run_to_the_end(order, workable, tasks.size, chained)
  order
}

fn chain_links(order: [Int]) -> List<Link> {
  claim are_chain_links(result, order)

  var links = List<Link>()
  for turn in 1..order.size {
    links.push(Link { first: order[turn - 1], second: order[turn] })
  }

  links
}

// Returns the group's tasks in the order that would be best if there were no others.
fn search_group<R: Run>(
  tasks: [R],
  group: Group,
  links: ProofOnly<List<Link>>,
  workable: ProofOnly<List<Int>>,
) -> List<Int> {
  proved require is_searchable(group, tasks.size, links), is_workable(workable, tasks.size, links)
  claim every index in result { group.members.has(index) }
  claim are_indexes(result, tasks.size)
    and has_no_repeats(result)
    and stands_apart(result, links)
    and keeps_links(result, links)

  proof group_is_workable(group, workable, tasks.size, links)
  places = search_runs(
    group.members.map(index => copy tasks[index]),
    group.links,
    proof_only(places_in(group.members, workable)),
  )
  proof places_give_a_chain(group, places, tasks.size, links)
  arrange(group.members, places)
}

// Some of a group's tasks, in an order that the group could open with.
data Opening<R: Owned> { order: List<Int>, run: R }

// Makes the openings one task longer, again and again, and keeps the cheapest for each set of
// tasks.
fn search_runs<R: Run>(tasks: [R], links: [Link], workable: ProofOnly<List<Int>>) -> List<Int> {
  proved require tasks.size <= max_tangled_group, is_workable(workable, tasks.size, links)
  claim is_workable(result, tasks.size, links)

  followers = follower_sets(tasks.size, links)
  awaited = follower_sets(tasks.size, reversed_links(links))
  prove are_awaited_sets(awaited, links)
  by_ratio = order_by_ratio(tasks)

  var openings = Map<TaskSet, Opening<R>>()
  openings[0] = Opening { order: [], run: R.empty() }
  for turn in 0..tasks.size {
    invariant openings.size > 0 and are_openings(openings, turn, tasks.size, links)

    var longer = Map<TaskSet, Opening<R>>()
    for done, opening in openings {
      invariant are_openings(longer, turn + 1, tasks.size, links)
      invariant longer.size > 0 or _rest.size() == openings.size

      candidates = worth_trying(done, by_ratio, followers, awaited)
      proof opening_can_grow(opening.order, done, awaited, workable, links)
      for at, next in candidates {
        invariant are_openings(longer, turn + 1, tasks.size, links) and (at == 0 or longer.size > 0)

        (set, run) = (with_task(done, next), opening.run.followed_by(tasks[next]))
        if longer.get(set) is some(rival) and not run.costs_less(rival.run) { continue }
        longer[set] = Opening { order: opening.order + [next], run }
      }
    }

    openings = longer
  }

  whole = openings.values().first() else panic("the links have no circle")
  proof ready_tasks_keep_links(whole.order, tasks.size, links)
  whole.order
}

// There are few enough tasks to insert each in its place.
fn order_by_ratio<R: Run>(tasks: [R]) -> List<Int> {
  claim are_indexes(result, tasks.size) and every index in 0..tasks.size { result.has(index) }

  var order = List<Int>()
  for index, task in tasks {
    first_worse = order.find_where(other => task.has_better_ratio(tasks[other]))
    order.insert(first_worse else order.size, index)
  }

  order
}

// Returns the ready tasks, leaving out any that's outdone by another: one with a ratio that's as
// good, and which all of its followers wait for too.
//
// An order that begins `outdone, between, better` gains nothing by that. If `better` has a ratio as
// good as the run `between`, it can move to the front, and if not, `outdone` can move behind it.
fn worth_trying(
  done: TaskSet,
  by_ratio: [Int],
  followers: [TaskSet],
  awaited: [TaskSet],
) -> List<Place> {
  proved require followers.size == awaited.size <= max_tangled_group,
    are_indexes(by_ratio, awaited.size)
  claim every task in result { task < awaited.size and can_start(task, done, awaited) }
  claim if result.is_empty() {
    every task in by_ratio { not can_start(task, done, awaited) }
  }

  var chosen = List<Place>()
  for task in by_ratio {
    if not can_start(task, done, awaited) { continue }
    if chosen.any(better => is_subset(followers[task], followers[better])) { continue }
    chosen.push(task)
  }

  chosen
}

// Returns a rank for each task, such that it's best to do the lowest that's ready.
//
// From the leaves up, each task begins a block, and takes in the best block below it for as long as
// that has a better ratio. A head is ranked when its block is taken in, or else at the end. So a
// block's other tasks all rank below its head, and nothing interrupts it once it has begun.
fn rank_trees<B: Block>(edit blocks: [B], leaders: [Int?], workable: [Int]) -> List<Int> {
  proved require leaders.size == workable.size == blocks.size, are_indexes(workable, blocks.size)
  proved require every each in leaders {
    if each is some(leader) { 0 <= leader < blocks.size }
  }

  claim result.size == blocks.size

  // The heaps name each block by its head.
  var below = List.filled_by(blocks.size, _ => Heap<Int>()), finished = List<Int>()
  var ranks = List.filled(blocks.size, 0), ranked = 0
  for turn, head in reverse workable {
    invariant are_indexes(finished, leaders.size)
      and every heap in below { are_indexes(heap.items(), leaders.size) }
    invariant ranked + finished.size + below.sum(heap => heap.size) == leaders.size - turn

    var heads = replace(edit below[head], Heap())
    ranked = grow_block(head, edit heads, edit blocks, edit ranks, ranked)
    if leaders[head] is some(leader) {
      merge_heads(edit below[leader], heads, edit blocks)
    } else {
      finished.append(heads.into_list())
    }
  }

  for at, head in sorted_heads(finished, edit blocks) { ranks[head] = ranked + at }
  ranks
}

// Takes the better blocks among `heads` into the head's own, and then adds that to them. It ranks
// those that it takes in from `first_rank` on, and returns the next rank.
fn grow_block<B: Block>(
  head: Int,
  edit heads: Heap<Int>,
  edit blocks: [B],
  edit ranks: [Int],
  first_rank: Int,
) -> Int {
  proved require ranks.size == blocks.size,
    0 <= head < blocks.size,
    are_indexes(heads.items(), blocks.size)
  proved require 0 <= first_rank, first_rank + heads.size <= blocks.size
  claim are_indexes(heads.items(), blocks.size)
  claim result >= 0 and result + heads.size == first_rank + old heads.size + 1

  var rank = first_rank
  while heads.peek() is some(best) and is_better_block(edit blocks, best, head) {
    invariant are_indexes(heads.items(), ranks.size)
    invariant rank >= 0 and rank + heads.size == first_rank + old heads.size
    decreases heads.size

    blocks.edit_two(head, best, (front, back) => front.take_in(edit back))
    ranks[best] = rank
    rank += 1
    heads.pop((a, b) => is_better_block(edit blocks, a, b))
  }

  heads.push(head, (a, b) => is_better_block(edit blocks, a, b))
  rank
}

fn is_better_block<B: Block>(edit blocks: [B], a: Int, b: Int) -> Bool {
  require 0 <= a < blocks.size, 0 <= b < blocks.size
  claim if result { a != b }

  a != b and blocks.edit_two(a, b, (block, other) => block.outranks(edit other))
}

// Moving the smaller heap's heads keeps a deep tree from taking quadratic time.
fn merge_heads<B: Block>(edit heads: Heap<Int>, take more: Heap<Int>, edit blocks: [B]) {
  proved require are_indexes(heads.items(), blocks.size), are_indexes(more.items(), blocks.size)
  claim are_indexes(heads.items(), blocks.size) and heads.size == old heads.size + old more.size

  if more.size > heads.size { swap(edit heads, edit more) }
  spec total = heads.size + more.size
  var rest = more.into_list()
  while rest.pop() is some(head) {
    invariant are_indexes(heads.items(), blocks.size) and are_indexes(rest, blocks.size)
    invariant heads.size + rest.size == total

    heads.push(head, (a, b) => is_better_block(edit blocks, a, b))
  }
}

// A merge sort. With a comparison that edits, `sort_with` takes many minutes to prove, and emptying
// a heap makes a long list a third slower.
fn sorted_heads<B: Block>(take heads: List<Int>, edit blocks: [B]) -> List<Int> {
  proved require are_indexes(heads, blocks.size)
  claim are_indexes(result, blocks.size) and result.size == old heads.size

  var width = 1
  while width < heads.size {
    invariant are_indexes(heads, blocks.size) and heads.size == old heads.size and width > 0
    decreases heads.size - width

    var merged = List<Int>()
    while merged.size < heads.size {
      decreases heads.size - merged.size

      middle = min(merged.size + width, heads.size)
      end = min(middle + width, heads.size)
      append_merged(heads[merged.size..middle], heads[middle..end], edit merged, edit blocks)
    }

    heads = merged
    width *= 2
  }

  heads
}

fn append_merged<B: Block>(left: [Int], right: [Int], edit merged: List<Int>, edit blocks: [B]) {
  proved require are_indexes(left, blocks.size),
    are_indexes(right, blocks.size),
    are_indexes(merged, blocks.size)
  claim are_indexes(merged, blocks.size) and merged.size == old merged.size + left.size + right.size

  var taken = 0
  for head in left {
    while taken < right.size and is_better_block(edit blocks, right[taken], head) {
      merged.push(right[taken])
      taken += 1
    }

    merged.push(head)
  }

  merged.extend(right[taken..])
}
