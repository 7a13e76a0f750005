// What's known of the groups as they're found.

part of dofirst

// True if these are the tasks that wait for each task, and those that it waits for.
spec fn are_neighbors(
  followers: [List<Int>],
  awaited: [List<Int>],
  size: Int,
  links: [Link],
) -> Bool {
  are_followers(followers, size, links)
    and awaited.size == size
    and (every link in links { awaited[link.second].has(link.first) })
    and every second in 0..size {
      every first in awaited[second] { 0 <= first < size and is_linked(first, second, links) }
    }
}

// True if these are the tasks that have newly been marked, each once, and links join them.
spec fn is_gathered(
  members: [Int],
  was_grouped: [Bool],
  is_grouped: [Bool],
  links: [Link],
) -> Bool {
  is_grouped.size == was_grouped.size
    and has_no_repeats(members)
    and (every index in members { was_grouped.get(index) == false })
    and (every index in 0..is_grouped.size {
      is_grouped[index] == (was_grouped[index] or members.has(index))
    })
    and every at in 1..members.size { is_next_to(members[at], members[..at], links) }
}

// True if `local` has only links among the members, and all of those before this pair of places.
spec fn has_links_up_to(
  local: [Link],
  members: [Int],
  links: [Link],
  first: Int,
  second: Int,
) -> Bool {
  are_known(local, members.size)
    and (every link in local { is_linked(members[link.first], members[link.second], links) })
    and every a in 0..members.size {
      every b in 0..members.size {
        if (a < first or (a == first and b < second)) and is_linked(members[a], members[b], links) {
          is_linked(a, b, local)
        }
      }
    }
}

// True if no link leads into or out of these tasks.
spec fn stands_apart(members: [Int], links: [Link]) -> Bool {
  every link in links { members.has(link.first) == members.has(link.second) }
}

spec fn is_searchable(group: Group, size: Int, links: [Link]) -> Bool {
  opaque
  group.members.size <= max_tangled_group
    and are_indexes(group.members, size)
    and has_no_repeats(group.members)
    and stands_apart(group.members, links)
    and has_links_up_to(group.links, group.members, links, group.members.size, 0)
}

spec fn are_searchable(groups: [Group], size: Int, links: [Link]) -> Bool {
  every at, group in groups {
    is_searchable(group, size, links) and every earlier in 0..at {
      every index in group.members { not groups[earlier].members.has(index) }
    }
  }
}
