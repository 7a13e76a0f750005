// Links each task from `lowest` on to the last of a group of this size.
fn funnel(lowest: Int, size: Int) -> List<Link> {
  List.filled_by(size - 1, at => Link { first: lowest + at, second: lowest + size - 1 })
}

fn groups_in(size: Size, links: [Link]) -> List<Group> {
  tangled_groups(size, links, workable_order(size, links))
}

test "a tangled group has the tasks that are joined in either direction, and their links" {
  links = [(5, 1), (3, 1), (3, 6), (3, 1), (0, 2)].map(((first, second)) => Link { first, second })
  [group] = groups_in(7, links) else panic("there's one tangled group")
  expect group.members == [1, 3, 5, 6]
  expect group.links.map(link => (link.first, link.second)) == [(1, 0), (1, 3), (2, 0)]
}

test "repeating a link doesn't tangle a tree" {
  star = List.filled_by(40, second => Link { first: 40, second })
  expect groups_in(41, star + star) == []
}

test "a tangled group may have 16 tasks, and of those with more, the lowest is named" {
  expect groups_in(32, funnel(0, 16) + funnel(16, 16)).size == 2
  expect groups_in(60, funnel(40, 20) + funnel(20, 17) + funnel(0, 16)) fails :group_too_large(
    LargeGroup { size: 17, lowest_index: 20 }
  )
}

test "a group that's too large prints its size, its lowest index and the limit" {
  expect "{LinkProblem.group_too_large(LargeGroup { size: 17, lowest_index: 3 })}"
    == "the group whose lowest index is 3 has 17 tasks, and the limit is 16 for a group in which "
      + "a task has links from two others"
}
