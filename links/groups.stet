// Groups, which are the tasks that links join in either direction. A group is a tree if none of its
// tasks has links from two different tasks, and is otherwise tangled.

part of dofirst

// For least waiting and cheapest rejection, the most tasks that a tangled group may have.
pub const max_tangled_group = 16

// A tangled group that's over `max_tangled_group`.
pub data LargeGroup { size: Int, lowest_index: Int }

// Its members are in the order of their indexes, and its links name them by their places here.
data Group { members: List<Int>, links: List<Link> }

fn tangled_groups(size: Size, links: [Link]) -> List<Group> fails LinkProblem {
  leaders = leaders_of(size, links)
  var waits_for_two = List.filled(size, false)
  for link in links {
    if leaders[link.second] != link.first { waits_for_two[link.second] = true }
  }

  followers = followers_of(size, links)
  backward = links.map(link => Link { first: link.second, second: link.first })
  neighbors = followers_of(size, links + backward)
  var groups = List<Group>(), is_grouped = List.filled(size, false)
  for lowest_index in 0..size {
    if is_grouped[lowest_index] { continue }
    members = gather_group(lowest_index, neighbors, edit is_grouped)
    if not members.any(index => waits_for_two[index]) { continue }
    if members.size > max_tangled_group {
      fail :group_too_large(LargeGroup { size: members.size, lowest_index })
    }

    groups.push(Group.of(members.sorted(), followers))
  }

  groups
}

// Returns a task that each task waits for, if any. Of several, it's the one whose link is last.
fn leaders_of(size: Size, links: [Link]) -> List<Int?> {
  var leaders = List<Int?>.filled(size, none)
  for link in links { leaders[link.second] = link.first }
  leaders
}

// Returns the tasks that are joined to `start`, and marks them.
fn gather_group(start: Int, neighbors: [List<Int>], edit is_grouped: [Bool]) -> List<Int> {
  var members = List<Int>(), pending: List<Int> = [start]
  while pending.pop() is some(index) {
    if is_grouped[index] { continue }
    is_grouped[index] = true
    members.push(index)
    pending.extend(neighbors[index])
  }

  members
}

fn Group.of(take members: List<Int>, followers: [List<Int>]) -> Group {
  var links = List<Link>()
  for first, index in members {
    for second, other in members {
      if followers[index].has(other) { links.push(Link { first, second }) }
    }
  }

  Group { members, links }
}
