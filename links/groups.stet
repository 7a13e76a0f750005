// Groups, which are the tasks that links join in either direction. A group is a tree if, with the
// implied links left out, none of its tasks has links from two different tasks. Otherwise it's
// tangled.

part of dofirst

// For least waiting and cheapest rejection, the most tasks that a tangled group may have.
pub const max_tangled_group = 16

// A tangled group that's over `max_tangled_group`.
pub data LargeGroup { size: Int, lowest_index: Int }

// Its members are in the order of their indexes, and its links name them by their places here.
data Group { members: List<Int>, links: List<Link> }

pub spec fn is_next_to(index: Int, others: [Int], links: [Link]) -> Bool {
  any other in others {
    is_linked(other, index, links) or is_linked(index, other, links)
  }
}

// True if each of these tasks is here once, links join them all, and none joins them to another.
pub spec fn is_group(members: [Int], links: [Link]) -> Bool {
  members.all_distinct(index => index)
    and (every at in 1..members.size { is_next_to(members[at], members[..at], links) })
    and every link in links { members.has(link.first) == members.has(link.second) }
}

// True if there really is such a group, and it's tangled and has more than 16 tasks.
pub spec fn is_too_large(group: LargeGroup, links: [Link]) -> Bool {
  group.size > 16 and any members: List<Int> {
    is_group(members, links)
      and members.size == group.size
      and members[0] == group.lowest_index
      and (every index in members { group.lowest_index <= index })
      and any index in members { has_two_leaders(index, links) }
  }
}

// True if each task that has two leaders is in a group of at most 16.
pub spec fn are_groups_plannable(size: Int, links: [Link]) -> Bool {
  every index in 0..size {
    if has_two_leaders(index, links) { is_in_small_group(index, links) }
  }
}

pub spec fn is_in_small_group(index: Int, links: [Link]) -> Bool {
  any members: List<Int> {
    is_group(members, links) and members.has(index) and members.size <= 16
  }
}

fn tangled_groups(size: Size, links: [Link], workable: [Int]) -> List<Group> fails LinkProblem {
  proved require is_workable(workable, size, links)
  claim if succeeds {
    are_searchable(result, size, links) and are_groups_plannable(size, links)
  }

  claim succeeds or (fails :group_too_large(group) and is_too_large(group, links))

  is_flagged = flag_tangles(links, workable)
  followers = followers_of(size, links)
  awaited = followers_of(size, reversed_links(links))

  var groups = List<Group>(), is_grouped = List.filled(size, false)
  for lowest_index in 0..size {
    invariant every index in 0..size {
      if is_grouped[index] and is_flagged[index] { is_in_small_group(index, links) }
    }

    invariant every group in groups {
      every index in group.members { is_grouped.get(index) == true }
    }

    if is_grouped[lowest_index] { continue }
    members = gather_group(lowest_index, followers, awaited, edit is_grouped, proof_only(links))
    if not members.any(index => is_flagged[index]) { continue }
    if members.size > max_tangled_group {
      fail :group_too_large(LargeGroup { size: members.size, lowest_index })
    }

    groups.push(Group.of(members, followers, proof_only(links)))
  }

  groups
}

// Returns the tasks that are joined to `start`, and marks them.
fn gather_group(
  start: Int,
  followers: [List<Int>],
  awaited: [List<Int>],
  edit is_grouped: [Bool],
  links: ProofOnly<List<Link>>,
) -> List<Int> {
  proved require are_neighbors(followers, awaited, is_grouped.size, links),
    is_grouped.get(start) == false
  proved require every link in links { is_grouped[link.first] == is_grouped[link.second] }
  claim is_gathered(result, old is_grouped, is_grouped, links)
  claim is_group(result, links) and result.first() == start

  var members: List<Int> = [start], visited = 0
  is_grouped[start] = true
  while visited < members.size {
    invariant every link in links {
      if members[..visited].has(link.first) or members[..visited].has(link.second) {
        members.has(link.first) and members.has(link.second)
      }
    }

    decreases is_grouped.size - visited

    index = members[visited]
    gather(followers[index], edit members, edit is_grouped, proof_only(old is_grouped), links)
    gather(awaited[index], edit members, edit is_grouped, proof_only(old is_grouped), links)
    visited += 1
  }

  members
}

// Marks the neighbors that aren't in a group yet, and adds them to the members.
fn gather(
  neighbors: [Int],
  edit members: List<Int>,
  edit is_grouped: [Bool],
  was_grouped: ProofOnly<List<Bool>>,
  links: ProofOnly<List<Link>>,
) {
  proved require is_gathered(members, was_grouped, is_grouped, links),
    are_indexes(neighbors, is_grouped.size)
  proved require every index in neighbors { is_next_to(index, members, links) }
  claim is_gathered(members, was_grouped, is_grouped, links) and members.size <= is_grouped.size
  claim (old members).is_prefix_of(members) and every index in neighbors { is_grouped[index] }
  claim every index in old members { members.has(index) }

  for index in neighbors {
    invariant is_gathered(members, was_grouped, is_grouped, links)

    if is_grouped[index] { continue }
    is_grouped[index] = true
    members.push(index)
  }

  proof distinct_indexes_fill_up(members, is_grouped.size)
}

// Sorting the members keeps the order of the caller's links from changing the plan.
fn Group.of(found: [Int], followers: [List<Int>], all_links: ProofOnly<List<Link>>) -> Group {
  proved require is_group(found, all_links), found.size <= max_tangled_group
  proved require are_indexes(found, followers.size),
    are_followers(followers, followers.size, all_links)
  claim is_searchable(result, followers.size, all_links)
    and every index in result.members { found.has(index) }

  members = found.sorted()
  var links = List<Link>()
  for first, index in members {
    for second, other in members {
      invariant links.size <= first * max_tangled_group + second
        and has_links_up_to(links, members, all_links, first, second)

      if followers[index].has(other) { links.push(Link { first, second }) }
    }
  }

  Group { members, links }
}
