// Finds a circle among the tasks that can never start.

part of dofirst

// True if each of these tasks is here once and is linked to the next, and the last to the first.
pub spec fn is_circle(tasks: [Int], links: [Link]) -> Bool {
  tasks.size > 0
    and tasks.all_distinct(index => index)
    and is_linked(tasks[tasks.size - 1], tasks[0], links)
    and every at in 1..tasks.size { is_linked(tasks[at - 1], tasks[at], links) }
}

// Each task that isn't done waits for another such task, so going back from one leads to a circle.
fn find_circle(size: Size, links: [Link], done: [Int]) -> List<Int> {
  proved require are_known(links, size), are_indexes(done, size), done.size < size
  proved require every index in 0..size { not is_ready(index, done, links) }
  claim is_circle(result, links) and every index in result { result[0] <= index }

  var is_stuck = List.filled(size, true)
  for at, index in done {
    invariant is_stuck.size == size
      and every each in 0..size { is_stuck[each] != done[..at].has(each) }

    is_stuck[index] = false
  }

  proof short_list_misses_an_index(done, size)
  start = is_stuck.find(true) else panic("some task isn't done")
  circle = circle_behind(start, lowest_blockers(is_stuck, links), proof_only(links))
  lowest = circle.find_min_by(index => index) else panic("a circle has a task")
  circle[lowest..] + circle[..lowest]
}

// Returns the lowest stuck task that each task waits for. Taking the lowest keeps the order of the
// links from changing the circle.
fn lowest_blockers(is_stuck: [Bool], links: [Link]) -> List<Int?> {
  proved require are_known(links, is_stuck.size)
  claim result.size == is_stuck.size
  claim every link in links {
    if is_stuck[link.first] { result[link.second] is not none }
  }

  claim every index in 0..result.size {
    if result[index] is some(blocker) {
      is_stuck.get(blocker) == true and is_linked(blocker, index, links)
    }
  }

  var blockers = List<Int?>.filled(is_stuck.size, none)
  for link in links {
    if is_stuck[link.first] {
      blockers[link.second] = min(link.first, blockers[link.second] else link.first)
    }
  }

  blockers
}

fn circle_behind(start: Int, blockers: [Int?], links: ProofOnly<List<Link>>) -> List<Int> {
  proved require are_blockers(blockers, links),
    0 <= start < blockers.size,
    blockers[start] is not none
  claim is_circle(result, links)

  var trail = List<Int>(), places = List<Size?>.filled(blockers.size, none), index = start
  loop {
    invariant every at, each in trail { 0 <= each < places.size and places[each] == at }
    invariant every each in 0..places.size {
      if places[each] is some(at) { trail.get(at) == each }
    }

    invariant every at in 1..trail.size { is_linked(trail[at], trail[at - 1], links) }
    invariant if trail.last() is some(last) { is_linked(index, last, links) }
    decreases places.count(each => each is none)

    if places[index] is some(place) { return trail[place..].reversed() }
    places[index] = trail.size
    trail.push(index)
    index = blockers[index] else panic("a stuck task waits for another")
  }
}
