// The best order with links, for the two goals whose rule is a ratio.
//
// If an order is best for a group by itself, then some best order of the whole list does the
// group's tasks in that order, with others between them (Sidney, 1975; Monma and Sidney, 1987). So
// each tangled group is searched by itself, and becomes a chain. That leaves only trees, for which
// Horn's rule is best: a task goes by the best ratio of any run of tasks that it could begin.

part of dofirst

// The totals of some tasks that are done one straight after another.
trait Run: Owned + Copy {
  empty() -> Self
  followed_by(self, back: Self) -> Self

  // Compares two orders of the same tasks.
  costs_less(self, other: Self) -> Bool

  // The goal's rule, taking each run as one task.
  has_better_ratio(self, other: Self) -> Bool
}

// `tasks` has each task as a run of its own.
fn best_by_ratio<R: Run>(tasks: [R], links: [Link]) -> List<Int> fails LinkProblem {
  groups = tangled_groups(tasks.size, links)

  // The chains' links come last, so that they decide who leads each of their tasks.
  chained = links + groups.flat_map(group => chain_links(search_group(tasks, group)))
  workable = workable_order(tasks.size, chained) catch _ {
    panic("a chain keeps its group's links")
  }

  lowest_ready_first(rank_trees(tasks, leaders_of(tasks.size, chained), workable), chained)
}

fn chain_links(order: [Int]) -> List<Link> {
  var links = List<Link>()
  for turn in 1..order.size {
    links.push(Link { first: order[turn - 1], second: order[turn] })
  }

  links
}

// Returns the group's tasks in the order that would be best if there were no others.
fn search_group<R: Run>(tasks: [R], group: Group) -> List<Int> {
  size = group.members.size
  followers = follower_sets(size, group.links)
  var runs = List<R?>.filled(whole_set(size) + 1, none)
  var lasts = List<Place?>.filled(runs.size, none)
  runs[0] = R.empty()
  for set in 1..whole_set(size) + 1 {
    if not can_come_first(set, followers) { continue }
    for last, index in group.members {
      if not can_end(set, last, followers) { continue }
      front = runs[without_task(set, last)] else panic("the rest of the set can come first too")
      run = front.followed_by(tasks[index])
      if runs[set] is some(rival) and rival.costs_less(run) { continue }
      runs[set] = run
      lasts[set] = last
    }
  }

  arrange(group.members, unwind(size, lasts))
}

// A task, and those below it in its tree that are best done straight after it.
data Block<R: Owned> { head: Int, run: R }

// Returns a rank for each task, such that it's best to do the lowest that's ready.
//
// From the leaves up, each task begins a block, and takes in the best block below it for as long as
// that has a better ratio. A head is ranked when its block is taken in, or else at the end. So a
// block's other tasks all rank below its head, and nothing interrupts it once it has begun.
fn rank_trees<R: Run>(tasks: [R], leaders: [Int?], workable: [Int]) -> List<Int> {
  var below = List.filled_by(tasks.size, _ => Heap<Block<R>>()), finished = Heap<Block<R>>()
  var ranks = List.filled(tasks.size, 0), ranked = 0
  for head in reverse workable {
    var blocks = replace(edit below[head], Heap()), run = copy tasks[head]
    while blocks.peek() is some(best) and best.run.has_better_ratio(run) {
      run = run.followed_by(best.run)
      ranks[best.head] = ranked
      ranked += 1
      blocks.pop(is_better_block)
    }

    blocks.push(Block { head, run }, is_better_block)
    if leaders[head] is some(leader) {
      merge_blocks(edit below[leader], blocks)
    } else {
      merge_blocks(edit finished, blocks)
    }
  }

  while finished.pop(is_better_block) is some(best) {
    ranks[best.head] = ranked
    ranked += 1
  }

  ranks
}

fn is_better_block<R: Run>(a: Block<R>, b: Block<R>) -> Bool { a.run.has_better_ratio(b.run) }

// Moving the smaller heap's blocks keeps a deep tree from taking quadratic time.
fn merge_blocks<R: Run>(edit blocks: Heap<Block<R>>, take more: Heap<Block<R>>) {
  if more.size > blocks.size { swap(edit blocks, edit more) }
  for block in take more.into_list() { blocks.push(block, is_better_block) }
}
