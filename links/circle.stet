// Finds a circle among the tasks that can never start.

part of dofirst

// Each task that isn't done waits for another such task, so going back from one leads to a circle.
fn find_circle(size: Size, links: [Link], done: [Int]) -> List<Int> {
  var is_stuck = List.filled(size, true)
  for index in done { is_stuck[index] = false }

  start = is_stuck.find(true) else panic("some task isn't done")
  from_lowest(circle_behind(start, lowest_blockers(is_stuck, links)))
}

// Returns the lowest stuck task that each task waits for. Taking the lowest keeps the order of the
// links from changing the circle.
fn lowest_blockers(is_stuck: [Bool], links: [Link]) -> List<Int?> {
  var blockers = List<Int?>.filled(is_stuck.size, none)
  for link in links {
    if is_stuck[link.first] {
      blockers[link.second] = min(link.first, blockers[link.second] else link.first)
    }
  }

  blockers
}

fn circle_behind(start: Int, blockers: [Int?]) -> List<Int> {
  var trail = List<Int>(), places = List<Size?>.filled(blockers.size, none), index = start
  loop {
    if places[index] is some(place) { return trail[place..].reversed() }
    places[index] = trail.size
    trail.push(index)
    index = blockers[index] else panic("a stuck task waits for another")
  }
}

fn from_lowest(circle: [Int]) -> List<Int> {
  lowest = circle.find_min_by(index => index) else panic("a circle has a task")
  circle[lowest..] + circle[..lowest]
}
