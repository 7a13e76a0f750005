// The best order with links, for the two goals whose rule is a ratio.
//
// If an order is best for a group by itself, then some best order of the whole list does the
// group's tasks in that order, with others between them (Sidney, 1975; Monma and Sidney, 1987). So
// each tangled group is searched by itself (group_search.stet), and becomes a chain. That leaves
// only trees, for which Horn's rule is best (trees.stet).

part of dofirst

// The last two parameters make a run of just one task, for the search and for Horn's rule.
fn best_by_ratio<Task: Plain, Short: ShortRun, Long: LongRun>(
  tasks: [Task],
  links: [Link],
  original: [Int],
  short_run: pure fn(Task) -> Short,
  long_run: pure fn(Task) -> Long,
) -> List<Int> fails LinkProblem {
  proved require is_workable(original, tasks.size, links)
  claim if succeeds {
    is_workable(result, tasks.size, links) and are_groups_plannable(tasks.size, links)
  }

  claim succeeds or (fails :group_too_large(group) and is_too_large(group, links))

  groups = tangled_groups(tasks.size, links, original)
  spec var heights = turns_in(original)

  // A chain's links imply all the others of its group.
  var chained = copy links
  for at, group in groups {
    invariant heights.size == tasks.size
      and all_rise(chained, heights)
      and links.is_prefix_of(chained)
    invariant every later in at..groups.size {
      adds_no_link_to(groups[later].members, chained, links)
    }

    chain = search_group(tasks, group, short_run, proof_only(links), proof_only(original))
    added = chain_links(chain)
    proof chaining_makes_no_circle(chain, added, chained, links, heights)
    spec heights = along_chain(heights, chain)
    chained.extend(added)
  }

  proof rising_links_have_no_circle(chained, heights)
  workable = workable_order(tasks.size, chained) catch _ {
    panic("a chain keeps its group's links")
  }

  ranks = rank_trees(tasks.map(long_run), Forest.of(chained, workable).parents, workable)
  order = lowest_ready_first(ranks, chained)
  proof ready_tasks_run_to_the_end(order, workable, tasks.size, chained)
  order
}

fn chain_links(order: [Int]) -> List<Link> {
  claim are_chain_links(result, order)

  var links = List<Link>()
  for turn in 1..order.size {
    links.push(Link { first: order[turn - 1], second: order[turn] })
  }

  links
}
