// Why going from leader to leader tells a tree from a tangled group.

part of dofirst

// True if each leader is a task with an earlier turn.
spec fn is_forest(forest: Forest) -> Bool {
  forest.leaders.size == forest.turns.size and every index in 0..forest.turns.size {
    if forest.leaders[index] is some(leader) {
      0 <= leader < forest.turns.size and forest.turns[leader] < forest.turns[index]
    }
  }
}

// True if the turns keep the links, and each task's leader is the last that it has a link from.
spec fn is_forest_of(forest: Forest, links: [Link]) -> Bool {
  is_forest(forest)
    and are_known(links, forest.turns.size)
    and (every link in links {
      forest.leaders[link.second] is some(leader)
        and forest.turns[link.first] <= forest.turns[leader]
    })
    and every index in 0..forest.turns.size {
      if forest.leaders[index] is some(leader) { is_linked(leader, index, links) }
    }
}

// True if `upper` is `lower`, or is its leader, or its leader's leader, and so on.
spec fn is_above(upper: Int, lower: Int, forest: Forest) -> Bool {
  require is_forest(forest), 0 <= upper < forest.turns.size, 0 <= lower < forest.turns.size
  decreases forest.turns[lower]

  if forest.turns[lower] <= forest.turns[upper] { return upper == lower }
  forest.leaders[lower] is some(leader) and is_above(upper, leader, forest)
}

// True if each shortcut leads upward, and a climb that it doesn't overshoot ends the same way.
spec fn are_shortcuts(shortcuts: [Int], forest: Forest) -> Bool {
  require is_forest(forest)

  shortcuts.size == forest.turns.size and every index, landing in shortcuts {
    0 <= landing < shortcuts.size
      and (if forest.leaders[index] is none {
        landing == index
      } else {
        forest.turns[landing] < forest.turns[index]
      })
      and every goal in 0..shortcuts.size {
        if forest.turns[goal] <= forest.turns[landing] {
          is_above(goal, index, forest) == is_above(goal, landing, forest)
        }
      }
  }
}

// True if each task that has two leaders is flagged, and each flagged task's group has such a task.
spec fn are_tangles(flags: [Bool], links: [Link]) -> Bool {
  every index, flag in flags {
    if flag { is_in_tangle(index, links) } else { not has_two_leaders(index, links) }
  }
}

spec fn is_in_tangle(index: Int, links: [Link]) -> Bool {
  every members: List<Int> {
    if stands_apart(members, links) and members.has(index) {
      any member in members { has_two_leaders(member, links) }
    }
  }
}
