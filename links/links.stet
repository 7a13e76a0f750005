// Links, which make one task wait for another, and the reasons for refusing them.

part of dofirst

// The task at index `first` has to come before the one at `second`. Others may come between them.
pub data Link { first: Int, second: Int }

// Why a list can't be planned with its links. The first of these that applies is given.
pub type LinkProblem =
  // The first index in the links that isn't in the list.
  | unknown_index(Int)
  // The tasks of one circle, each once, following the links from its lowest index.
  | circle(List<Int>)
  // The size of a list that's over `max_linked_deadlines`.
  | list_too_long(Int)
  // Of several such groups, it's the one with the lowest index.
  | group_too_large(LargeGroup)

LinkProblem is Shown {
  fn text(self) -> Text {
    match self {
      :unknown_index(index) => "a link names task {index}, which isn't in the list"
      :circle(tasks) => {
        round_trip = (tasks + tasks.first_items(1)).map(index => "{index}")
        "the links go round in a circle: {round_trip.join(" before ")}"
      }
      :list_too_long(size) => "the list has {size} tasks, and with links, the limit for fewest "
        + "missed deadlines is {max_linked_deadlines}"
      :group_too_large(group) => "the group whose lowest index is {group.lowest_index} has "
        + "{group.size} tasks, and the limit is {max_tangled_group} for a group in which a task "
        + "has links from two others"
    }
  }
}

pub spec fn is_linked(first: Int, second: Int, links: [Link]) -> Bool {
  any link in links { link.first == first and link.second == second }
}

// True if the links only name tasks in a list of this size.
pub spec fn are_known(links: [Link], size: Int) -> Bool {
  every link in links { 0 <= link.first < size and 0 <= link.second < size }
}

// True if no task waits for itself, or for one that comes later in the order.
pub spec fn keeps_links(order: [Int], links: [Link]) -> Bool {
  every later in 0..order.size {
    every earlier in 0..=later { not is_linked(order[later], order[earlier], links) }
  }
}

// True if the order has every task once, and keeps every link.
pub spec fn is_workable(order: [Int], size: Int, links: [Link]) -> Bool {
  is_order(order, size) and are_known(links, size) and keeps_links(order, links)
}

// True if the task isn't done, and is waiting for nothing.
pub spec fn is_ready(index: Int, done: [Int], links: [Link]) -> Bool {
  not done.has(index) and every link in links { link.second != index or done.has(link.first) }
}

// True if, again and again, the order does the first listed task that's ready.
pub spec fn is_made_workable(order: [Int], size: Int, links: [Link]) -> Bool {
  is_order(order, size) and every turn, index in order {
    is_ready(index, order[..turn], links)
      and every other in 0..index { not is_ready(other, order[..turn], links) }
  }
}

// The first index in the links that isn't in the list.
pub spec fn first_unknown(links: [Link], size: Int) -> Int? {
  at = try links.find_where(link => not (0 <= link.first < size and 0 <= link.second < size))
  if 0 <= links[at].first < size { links[at].second } else { links[at].first }
}

// True if the links really have this problem, and none that should be given before it. For a limit,
// it only says that none of those applies.
pub spec fn is_first_problem(problem: LinkProblem, size: Int, links: [Link]) -> Bool {
  match problem {
    :unknown_index(index) => first_unknown(links, size) == index
    :circle(tasks) => are_known(links, size)
      and is_circle(tasks, links)
      and every index in tasks { tasks[0] <= index }
    :list_too_long(_) | :group_too_large(_) => any order: List<Int> {
      is_workable(order, size, links)
    }
  }
}

// Returns the caller's order made workable.
fn workable_order(size: Size, links: [Link]) -> List<Int> fails LinkProblem {
  claim if succeeds {
    is_workable(result, size, links) and is_made_workable(result, size, links)
  }

  claim succeeds or fails :unknown_index(_) | :circle(_)
  claim if fails problem { is_first_problem(problem, size, links) }

  for link in links {
    if not 0 <= link.first < size { fail :unknown_index(link.first) }
    if not 0 <= link.second < size { fail :unknown_index(link.second) }
  }

  order = lowest_ready_first(List.filled(size, 0), links)
  proof ready_tasks_keep_links(order, size, links)
  if order.size < size { fail :circle(find_circle(size, links, order)) }
  order
}

fn reversed_links(links: [Link]) -> List<Link> {
  links.map(link => Link { first: link.second, second: link.first })
}

// Returns the tasks that wait directly for each task, once for each link.
fn followers_of(size: Size, links: [Link]) -> List<List<Int>> {
  proved require are_known(links, size)
  claim are_followers(result, size, links)
  claim every first in 0..size {
    every second in 0..size {
      result[first].count_of(second) == times_linked(first, second, links)
    }
  }

  var followers = List.filled(size, List<Int>())
  for at, link in links {
    invariant are_followers(followers, size, links[..at])
    invariant every first in 0..size {
      every second in 0..size {
        followers[first].count_of(second) == times_linked(first, second, links[..at])
      }
    }

    followers[link.first].push(link.second)
  }

  followers
}

// Again and again, does the task of lowest rank that's waiting for nothing, or of equal ones, the
// first listed. It leaves out the tasks that are in a circle or wait for one.
fn lowest_ready_first(ranks: [Int], links: [Link]) -> List<Int> {
  proved require are_known(links, ranks.size)
  claim takes_ready_tasks(result, ranks.size, links) and takes_lowest(result, ranks, links)
  claim every index in 0..ranks.size { not is_ready(index, result, links) }

  followers = followers_of(ranks.size, links)
  var waits = count_waits(ranks.size, links)
  var ready = ready_at_first(ranks, waits)
  var order = List<Int>()
  while not ready.is_empty() {
    decreases ranks.size - order.size

    spec before = ready.items()
    next = ready.pop(is_ranked_lower) else panic("a task is ready")
    proof after_taking_lowest(before, ready.items(), next, ranks, waits, order, links)
    proof waits_after(next.index, order, ranks.size, links)
    order.push(next.index)
    release(followers[next.index], ranks, edit waits, edit ready, proof_only(order))
  }

  order
}

// Returns the number of links to each task.
fn count_waits(size: Size, links: [Link]) -> List<Int> {
  proved require are_known(links, size)
  claim result.size == size and are_waits(result, [], links)

  var waits = List.filled(size, 0)
  for link in links { waits[link.second] += 1 }

  waits
}

fn ready_at_first(ranks: [Int], waits: [Int]) -> Heap<Ranked> {
  proved require waits.size == ranks.size
  claim is_queue(result.items(), ranks, waits, [])

  var ready = Heap<Ranked>()
  for index, rank in ranks {
    invariant is_queue(ready.items(), ranks[..index], waits[..index], [])

    if waits[index] == 0 { ready.push(Ranked { rank, index }, is_ranked_lower) }
  }

  ready
}

// Counts one link fewer for each follower, and queues those that have none left.
fn release(
  followers: [Int],
  ranks: [Int],
  edit waits: [Int],
  edit ready: Heap<Ranked>,
  done: ProofOnly<List<Int>>,
) {
  proved require is_queue(ready.items(), ranks, waits, done), are_indexes(followers, ranks.size)
  proved require every index in followers { not done.has(index) }
  proved require every index in 0..waits.size { followers.count_of(index) <= waits[index] }
  claim is_queue(ready.items(), ranks, waits, done)
  claim every index in 0..waits.size {
    waits[index] == (old waits)[index] - followers.count_of(index)
  }

  for at, index in followers {
    invariant every each in 0..waits.size {
      waits[each] == (old waits)[each] - followers[..at].count_of(each)
    }

    prove waits[index] > 0
    waits[index] -= 1
    if waits[index] == 0 {
      ready.push(Ranked { rank: ranks[index], index }, is_ranked_lower)
    }
  }
}

data Ranked { rank: Int, index: Int }

fn is_ranked_lower(a: Ranked, b: Ranked) -> Bool { (a.rank, a.index) < (b.rank, b.index) }
