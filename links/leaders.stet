// Tells a tree from a tangled group, without working out every link that's implied.
//
// A task's leaders are those that it has links from, leaving out the links that are implied. In a
// tree, no task has two leaders.
//
// A task's parent is the last, in some workable order, of those that it has links from. No other
// link can imply that one, so a parent is always a leader. So a group is a tree just if each of its
// other links comes from a task that's reached by going from parent to parent.

part of dofirst

// True if links lead from `first` to `second` through at least one other task, and at most `most`.
pub spec fn leads_through(first: Int, second: Int, links: [Link], most: Int) -> Bool {
  decreases most

  most > 0 and any last in links {
    last.second == second
      and (is_linked(first, last.first, links) or leads_through(first, last.first, links, most - 1))
  }
}

pub spec fn is_implied(first: Int, second: Int, links: [Link]) -> Bool {
  any most: Int { leads_through(first, second, links, most) }
}

// True if the task has links from two different tasks, and neither link is implied.
pub spec fn has_two_leaders(index: Int, links: [Link]) -> Bool {
  any a in links {
    any b in links {
      a.second == index
        and b.second == index
        and a.first != b.first
        and not is_implied(a.first, index, links)
        and not is_implied(b.first, index, links)
    }
  }
}

// By each task's index, its turn in a workable order, and its parent if it waits for anything.
data Forest { turns: List<Size>, parents: List<Int?> }

fn Forest.of(links: [Link], workable: [Int]) -> Forest {
  proved require is_workable(workable, workable.size, links)
  claim result.turns.size == workable.size and is_forest_of(result, links)

  var turns = List<Size>.filled(workable.size, 0)
  for turn, index in workable {
    invariant turns.size == workable.size
      and every done in 0..turn { turns[workable[done]] == done }

    turns[index] = turn
  }

  proof turns_rise(turns, workable, links)

  var parents = List<Int?>.filled(workable.size, none)
  for at, link in links {
    invariant is_forest_of(Forest { turns, parents }, links[..at])

    if parents[link.second] is some(rival) and turns[rival] > turns[link.first] { continue }
    parents[link.second] = link.first
  }

  Forest { turns, parents }
}

// Flags at least one task of each tangled group, and none of a tree.
fn flag_tangles(links: [Link], workable: [Int]) -> List<Bool> {
  proved require is_workable(workable, workable.size, links)
  claim result.size == workable.size and are_tangles(result, links)

  forest = Forest.of(links, workable)
  shortcuts = forest.shortcuts(workable)
  var flags = List.filled(workable.size, false)
  for link in links {
    if not forest.climbs_to(link.first, link.second, shortcuts) { flags[link.second] = true }
  }

  proof failed_climbs_are_tangles(flags, forest, links)
  flags
}

// Returns a task above each one that has a parent. Where two shortcuts in a row are equally long,
// the next one spans them both, so that any climb takes logarithmic time (Myers, 1983).
fn Forest.shortcuts(self, workable: [Int]) -> List<Int> {
  proved require is_forest(self), are_indexes(workable, @turns.size)
  claim are_shortcuts(result, self)

  var shortcuts = List.filled_by(@turns.size, index => @parents[index] else index)
  var depths = List.filled(@turns.size, 0)
  for index in workable {
    invariant are_shortcuts(shortcuts, self)

    parent = @parents[index] else continue
    (near, far) = (shortcuts[parent], shortcuts[shortcuts[parent]])
    depths[index] = depths[parent] + 1
    if depths[parent] - depths[near] == depths[near] - depths[far] { shortcuts[index] = far }
  }

  shortcuts
}

// True if going from parent to parent gets from `start` to `goal`.
fn Forest.climbs_to(self, goal: Int, start: Int, shortcuts: [Int]) -> Bool {
  proved require is_forest(self), are_shortcuts(shortcuts, self)
  proved require 0 <= goal < @turns.size, 0 <= start < @turns.size
  claim result == is_above(goal, start, self)

  var index = start
  while @turns[index] > @turns[goal] {
    invariant 0 <= index < @turns.size
      and is_above(goal, index, self) == is_above(goal, start, self)
    decreases @turns[index]

    parent = @parents[index] else return false
    index = if @turns[shortcuts[index]] >= @turns[goal] { shortcuts[index] } else { parent }
  }

  index == goal
}
