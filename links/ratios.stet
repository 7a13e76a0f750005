// The best order with links, for the two goals whose rule is a ratio.
//
// If an order is best for a group by itself, then some best order of the whole list does the
// group's tasks in that order, with others between them (Sidney, 1975; Monma and Sidney, 1987). So
// each tangled group is searched by itself, and becomes a chain. That leaves only trees, for which
// Horn's rule is best: a task goes by the best ratio of any run of tasks that it could begin.

part of dofirst

// The totals of some tasks that are done one straight after another.
trait Run: Owned + Copy {
  empty() -> Self
  followed_by(self, back: Self) -> Self

  // Compares two orders of the same tasks.
  costs_less(self, other: Self) -> Bool

  // The goal's rule, taking each run as one task.
  has_better_ratio(self, other: Self) -> Bool
}

// `tasks` has each task as a run of its own.
fn best_by_ratio<R: Run>(tasks: [R], links: [Link], original: [Int]) -> List<Int>
    fails LinkProblem {
  proved require is_workable(original, tasks.size, links)
  claim if succeeds {
    is_workable(result, tasks.size, links) and are_groups_plannable(tasks.size, links)
  }

  claim succeeds or (fails :group_too_large(group) and is_too_large(group, links))

  groups = tangled_groups(tasks.size, links, original)
  spec var heights = turns_in(original)

  // A chain's links imply all the others of its group.
  var chained = copy links
  for at, group in groups {
    invariant heights.size == tasks.size
      and all_rise(chained, heights)
      and links.is_prefix_of(chained)
    invariant every later in at..groups.size {
      adds_no_link_to(groups[later].members, chained, links)
    }

    chain = search_group(tasks, group, proof_only(links), proof_only(original))
    added = chain_links(chain)
    proof chaining_makes_no_circle(chain, added, chained, links, heights)
    spec heights = along_chain(heights, chain)
    chained.extend(added)
  }

  proof rising_links_have_no_circle(chained, heights)
  workable = workable_order(tasks.size, chained) catch _ {
    panic("a chain keeps its group's links")
  }

  ranks = rank_trees(tasks, Forest.of(chained, workable).leaders, workable)
  order = lowest_ready_first(ranks, chained)
  proof ready_tasks_run_to_the_end(order, workable, tasks.size, chained)
  order
}

fn chain_links(order: [Int]) -> List<Link> {
  claim are_chain_links(result, order)

  var links = List<Link>()
  for turn in 1..order.size {
    links.push(Link { first: order[turn - 1], second: order[turn] })
  }

  links
}

// Returns the group's tasks in the order that would be best if there were no others.
fn search_group<R: Run>(
  tasks: [R],
  group: Group,
  links: ProofOnly<List<Link>>,
  workable: ProofOnly<List<Int>>,
) -> List<Int> {
  proved require is_searchable(group, tasks.size, links), is_workable(workable, tasks.size, links)
  claim every index in result { group.members.has(index) }
  claim are_indexes(result, tasks.size)
    and has_no_repeats(result)
    and stands_apart(result, links)
    and keeps_links(result, links)

  proof group_is_workable(group, workable, tasks.size, links)
  places = search_runs(
    group.members.map(index => copy tasks[index]),
    group.links,
    proof_only(places_in(group.members, workable)),
  )
  proof places_give_a_chain(group, places, tasks.size, links)
  arrange(group.members, places)
}

// Finds the cheapest run of each set that can come first, and returns the order for the whole set.
fn search_runs<R: Run>(tasks: [R], links: [Link], workable: ProofOnly<List<Int>>) -> List<Int> {
  proved require tasks.size <= max_tangled_group, is_workable(workable, tasks.size, links)
  claim is_workable(result, tasks.size, links)

  followers = follower_sets(tasks.size, links)
  var runs: List<R?> = [R.empty()], lasts: List<Place?> = [none]
  for set in 1..whole_set(tasks.size) + 1 {
    invariant runs.size == set and lasts.size == set and are_lasts(lasts, tasks.size)
    invariant every each in 0..set {
      if can_come_first(each, followers) { runs[each] is not none }
    }

    var best: R? = none, best_last: Place? = none
    if can_come_first(set, followers) {
      proof some_task_can_end(set, workable, followers, links)
      for last, task in tasks {
        invariant (best is none) == (best_last is none)
        invariant if best_last is some(place) {
          place < tasks.size and can_end(set, place, followers)
        } else {
          every each in 0..last { not can_end(set, each, followers) }
        }

        if not can_end(set, last, followers) { continue }
        proof the_rest_can_come_first(set, last, followers)
        front = runs[without_task(set, last)] else panic("the rest of the set can come first too")
        run = front.followed_by(task)
        if best is some(rival) and rival.costs_less(run) { continue }
        (best, best_last) = (run, last)
      }
    }

    runs.push(best)
    lasts.push(best_last)
  }

  proof unwound_order_keeps_links(whole_set(tasks.size), lasts, followers, links)
  proof each_once_is_an_order(unwound(whole_set(tasks.size), lasts), tasks.size)
  unwind(tasks.size, lasts)
}

// A task, and those below it in its tree that are best done straight after it.
data Block<R: Owned> { head: Int, run: R }

// Returns a rank for each task, such that it's best to do the lowest that's ready.
//
// From the leaves up, each task begins a block, and takes in the best block below it for as long as
// that has a better ratio. A head is ranked when its block is taken in, or else at the end. So a
// block's other tasks all rank below its head, and nothing interrupts it once it has begun.
fn rank_trees<R: Run>(tasks: [R], leaders: [Int?], workable: [Int]) -> List<Int> {
  proved require leaders.size == tasks.size, is_order(workable, tasks.size)
  proved require every each in leaders {
    if each is some(leader) { 0 <= leader < tasks.size }
  }

  claim result.size == tasks.size

  var below = List.filled_by(tasks.size, _ => Heap<Block<R>>()), finished = Heap<Block<R>>()
  var ranks = List.filled(tasks.size, 0), ranked = 0
  for turn, head in reverse workable {
    invariant have_heads(finished.items(), tasks.size)
      and every heap in below { have_heads(heap.items(), tasks.size) }
    invariant ranked + finished.size + below.sum(heap => heap.size) == tasks.size - turn

    var blocks = replace(edit below[head], Heap()), run = copy tasks[head]
    spec total = ranked + blocks.size
    prove total <= tasks.size
    while blocks.peek() is some(best) and best.run.has_better_ratio(run) {
      invariant ranks.size == tasks.size and have_heads(blocks.items(), tasks.size)
      invariant ranked + blocks.size == total
      decreases blocks.size

      run = run.followed_by(best.run)
      ranks[best.head] = ranked
      ranked += 1
      blocks.pop(is_better_block)
    }

    blocks.push(Block { head, run }, is_better_block)
    if leaders[head] is some(leader) {
      merge_blocks(edit below[leader], blocks, proof_only(tasks.size))
    } else {
      merge_blocks(edit finished, blocks, proof_only(tasks.size))
    }
  }

  while finished.pop(is_better_block) is some(best) {
    invariant ranks.size == tasks.size and have_heads(finished.items(), tasks.size)

    ranks[best.head] = ranked
    ranked += 1
  }

  ranks
}

fn is_better_block<R: Run>(a: Block<R>, b: Block<R>) -> Bool { a.run.has_better_ratio(b.run) }

// Moving the smaller heap's blocks keeps a deep tree from taking quadratic time.
fn merge_blocks<R: Run>(
  edit blocks: Heap<Block<R>>,
  take more: Heap<Block<R>>,
  size: ProofOnly<Int>,
) {
  proved require have_heads(blocks.items(), size), have_heads(more.items(), size)
  claim have_heads(blocks.items(), size) and blocks.size == old blocks.size + old more.size

  if more.size > blocks.size { swap(edit blocks, edit more) }
  spec total = blocks.size + more.size
  var rest = more.into_list()
  while rest.pop() is some(block) {
    invariant have_heads(blocks.items(), size) and have_heads(rest, size)
    invariant blocks.size + rest.size == total

    blocks.push(block, is_better_block)
  }
}
