// Why going from parent to parent tells a tree from a tangled group.

part of dofirst

// True if each parent is a task with an earlier turn.
spec fn is_forest(forest: Forest) -> Bool {
  forest.parents.size == forest.turns.size and every index in 0..forest.turns.size {
    if forest.parents[index] is some(parent) {
      0 <= parent < forest.turns.size and forest.turns[parent] < forest.turns[index]
    }
  }
}

// True if the turns keep the links, and each task's parent is the last that it has a link from.
spec fn is_forest_of(forest: Forest, links: [Link]) -> Bool {
  is_forest(forest)
    and are_known(links, forest.turns.size)
    and (every link in links {
      forest.parents[link.second] is some(parent)
        and forest.turns[link.first] <= forest.turns[parent]
    })
    and every index in 0..forest.turns.size {
      if forest.parents[index] is some(parent) { is_linked(parent, index, links) }
    }
}

// True if `upper` is `lower`, or is its parent, or its parent's parent, and so on.
spec fn is_above(upper: Int, lower: Int, forest: Forest) -> Bool {
  require is_forest(forest), 0 <= upper < forest.turns.size, 0 <= lower < forest.turns.size
  decreases forest.turns[lower]

  if forest.turns[lower] <= forest.turns[upper] { return upper == lower }
  forest.parents[lower] is some(parent) and is_above(upper, parent, forest)
}

// True if each shortcut leads upward, and a climb that it doesn't overshoot ends the same way.
spec fn are_shortcuts(shortcuts: [Int], forest: Forest) -> Bool {
  require is_forest(forest)

  shortcuts.size == forest.turns.size and every index, landing in shortcuts {
    0 <= landing < shortcuts.size
      and (if forest.parents[index] is none {
        landing == index
      } else {
        forest.turns[landing] < forest.turns[index]
      })
      and every goal in 0..shortcuts.size {
        if forest.turns[goal] <= forest.turns[landing] {
          is_above(goal, index, forest) == is_above(goal, landing, forest)
        }
      }
  }
}

// True if each task that has two leaders is flagged, and each flagged task's group has such a task.
spec fn are_tangles(flags: [Bool], links: [Link]) -> Bool {
  every index, flag in flags {
    if flag { is_in_tangle(index, links) } else { not has_two_leaders(index, links) }
  }
}

spec fn is_in_tangle(index: Int, links: [Link]) -> Bool {
  every members: List<Int> {
    if is_untangled(members, links) { not members.has(index) }
  }
}

// True if these tasks are whole groups, and none has two leaders.
spec fn is_untangled(members: [Int], links: [Link]) -> Bool {
  stands_apart(members, links) and every index in members { not has_two_leaders(index, links) }
}

proof fn turns_rise(turns: [Size], workable: [Int], links: [Link]) {
  require is_workable(workable, turns.size, links)
  require every turn, index in workable { turns[index] == turn }
  claim every link in links { turns[link.first] < turns[link.second] }

  order_has_every_index(workable, turns.size)
  prove every link in links { turns[link.first] < turns[link.second] } by {
    prove workable.has(link.first) and workable.has(link.second)
  }
}

// True if just those tasks are flagged that have a link from a task that isn't above them.
spec fn are_failed_climbs(flags: [Bool], forest: Forest, links: [Link]) -> Bool {
  require is_forest(forest), are_known(links, forest.turns.size)

  every index, flag in flags {
    flag == any link in links {
      link.second == index and not is_above(link.first, link.second, forest)
    }
  }
}

proof fn failed_climbs_are_tangles(flags: [Bool], forest: Forest, links: [Link]) {
  require is_forest_of(forest, links), flags.size == forest.turns.size
  require are_failed_climbs(flags, forest, links)
  claim are_tangles(flags, links)

  prove every link in links {
    if is_above(link.first, link.second, forest) {
      forest.parents[link.second] == link.first or is_implied(link.first, link.second, links)
    } else {
      is_in_tangle(link.second, links)
    }
  } by {
    if is_above(link.first, link.second, forest) {
      climb_follows_links(link.first, link.second, forest.turns[link.second], forest, links)
    } else {
      prove every members: List<Int> {
        if is_untangled(members, links) { not members.has(link.second) }
      } by {
        if members.has(link.second) {
          links_in_a_tree_climb(link.first, link.second, members, forest, links)
        }
      }
    }
  }
}

proof fn climb_follows_links(upper: Int, lower: Int, most: Int, forest: Forest, links: [Link]) {
  require is_forest_of(forest, links),
    0 <= upper < forest.turns.size,
    0 <= lower < forest.turns.size
  require is_above(upper, lower, forest), upper != lower, most >= forest.turns[lower]
  decreases forest.turns[lower]
  claim forest.parents[lower] == upper or leads_through(upper, lower, links, most)

  if forest.parents[lower] is some(parent) and parent != upper {
    climb_follows_links(upper, parent, most - 1, forest, links)
  }
}

proof fn climbs_join(upper: Int, middle: Int, lower: Int, forest: Forest) {
  require is_forest(forest), are_indexes([upper, middle, lower], forest.turns.size)
  require is_above(upper, middle, forest), is_above(middle, lower, forest)
  decreases forest.turns[lower]
  claim is_above(upper, lower, forest)

  if middle != lower and forest.parents[lower] is some(parent) {
    climbs_join(upper, middle, parent, forest)
  }
}

// So the link from a task's parent is never implied.
proof fn detour_starts_before_parent(
  first: Int,
  second: Int,
  most: Int,
  forest: Forest,
  links: [Link],
) {
  require is_forest_of(forest, links), leads_through(first, second, links, most)
  decreases most
  claim 0 <= first < forest.turns.size and 0 <= second < forest.turns.size
  claim forest.parents[second] is some(parent) and forest.turns[first] < forest.turns[parent]

  prove every last in links {
    if leads_through(first, last.first, links, most - 1) {
      0 <= first < forest.turns.size and forest.turns[first] < forest.turns[last.first]
    }
  } by {
    detour_starts_before_parent(first, last.first, most - 1, forest, links)
  }
}

// A link that isn't from the parent is implied, so it splits into two shorter ways, which both
// climb.
proof fn links_in_a_tree_climb(
  first: Int,
  second: Int,
  members: [Int],
  forest: Forest,
  links: [Link],
) {
  require is_forest_of(forest, links), is_untangled(members, links), members.has(second)
  require 0 <= first < forest.turns.size, 0 <= second < forest.turns.size
  require is_linked(first, second, links) or is_implied(first, second, links)
  decreases forest.turns[second] - forest.turns[first]
  claim is_above(first, second, forest)

  if forest.parents[second] is some(parent) and parent != first {
    prove every most: Int { not leads_through(parent, second, links, most) } by {
      if leads_through(parent, second, links, most) {
        detour_starts_before_parent(parent, second, most, forest, links)
      }
    }

    // The parent's link isn't implied, so any other has to be, or the task would have two leaders.
    prove is_implied(first, second, links)
  }

  prove every most: Int {
    if leads_through(first, second, links, most) { is_above(first, second, forest) }
  } by {
    if links.first_where(link => {
      link.second == second
        and (is_linked(first, link.first, links)
          or leads_through(first, link.first, links, most - 1))
    }) is some(last) {
      if not is_linked(first, last.first, links) {
        detour_starts_before_parent(first, last.first, most - 1, forest, links)
      }

      links_in_a_tree_climb(first, last.first, members, forest, links)
      links_in_a_tree_climb(last.first, second, members, forest, links)
      climbs_join(first, last.first, second, forest)
    }
  }
}
