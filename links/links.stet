// Links, which make one task wait for another, and the reasons for refusing them.

part of dofirst

// The task at index `first` has to come before the one at `second`. Others may come between them.
pub data Link { first: Int, second: Int }

// Why a list can't be planned with its links. The first of these that applies is given.
pub type LinkProblem =
  // The first index in the links that isn't in the list.
  | unknown_index(Int)
  // The tasks of one circle, each once, following the links from its lowest index.
  | circle(List<Int>)
  // The size of a list that's over `max_linked_deadlines`.
  | list_too_long(Int)
  // Of several such groups, it's the one with the lowest index.
  | group_too_large(LargeGroup)

LinkProblem is Shown {
  fn text(self) -> Text {
    match self {
      :unknown_index(index) => "a link names task {index}, which isn't in the list"
      :circle(tasks) => {
        round_trip = (tasks + tasks.first_items(1)).map(index => "{index}")
        "the links go round in a circle: {round_trip.join(" before ")}"
      }
      :list_too_long(size) => "the list has {size} tasks, and with links, the limit for fewest "
        + "missed deadlines is {max_linked_deadlines}"
      :group_too_large(group) => "the group whose lowest index is {group.lowest_index} has "
        + "{group.size} tasks, and the limit is {max_tangled_group} for a group in which a task "
        + "has links from two others"
    }
  }
}

// Returns the caller's order made workable: again and again, the first listed task that isn't done
// and is waiting for nothing.
fn workable_order(size: Size, links: [Link]) -> List<Int> fails LinkProblem {
  for link in links {
    if not 0 <= link.first < size { fail :unknown_index(link.first) }
    if not 0 <= link.second < size { fail :unknown_index(link.second) }
  }

  order = lowest_ready_first(List.filled(size, 0), links)
  if order.size < size { fail :circle(find_circle(size, links, order)) }
  order
}

// Returns the tasks that wait directly for each task, once for each link.
fn followers_of(size: Size, links: [Link]) -> List<List<Int>> {
  var followers = List.filled(size, List<Int>())
  for link in links { followers[link.first].push(link.second) }
  followers
}

// Again and again, does the task of lowest rank that's waiting for nothing, or of equal ones, the
// first listed. It leaves out the tasks that are in a circle or wait for one.
fn lowest_ready_first(ranks: [Int], links: [Link]) -> List<Int> {
  followers = followers_of(ranks.size, links)
  var waits = List.filled(ranks.size, 0)
  for link in links { waits[link.second] += 1 }

  var ready = Heap<Ranked>(), order = List<Int>()
  for index, rank in ranks {
    if waits[index] == 0 { ready.push(Ranked { rank, index }, is_ranked_lower) }
  }

  while ready.pop(is_ranked_lower) is some(next) {
    order.push(next.index)
    for index in followers[next.index] {
      waits[index] -= 1
      if waits[index] == 0 {
        ready.push(Ranked { rank: ranks[index], index }, is_ranked_lower)
      }
    }
  }

  order
}

data Ranked { rank: Int, index: Int }

fn is_ranked_lower(a: Ranked, b: Ranked) -> Bool { (a.rank, a.index) < (b.rank, b.index) }
