// What the tests of links share. It follows README.md's rules, and calls nothing in the package.

import dofirst { LargeGroup, Link }
import random
import ./builders { links_of }

// The tasks that aren't done and are waiting for nothing, as they were listed.
fn ready_after(done: [Int], size: Int, links: [Link]) -> List<Int> {
  List.filled_by(size, index => index).filter(index => {
    not done.has(index) and links.all(link => link.second != index or done.has(link.first))
  })
}

// This stops short if there's a circle.
pub fn made_workable(size: Int, links: [Link]) -> List<Int> {
  var done = List<Int>()
  while ready_after(done, size, links).first() is some(next) { done.push(next) }
  done
}

// Returns the same links in another order, with some of them repeated.
pub fn restated(edit rng: random.Rng, links: [Link]) -> List<Link> {
  var again = links.flat_map(link => List.filled(1 + rng.below(3), link))
  rng.shuffle(edit again)
  again
}

// Renumbers the tasks at random, so that links point both ways in the list.
pub fn scrambled(edit rng: random.Rng, size: Int, pairs: [(Int, Int)]) -> List<Link> {
  var indexes = List.filled_by(size, index => index)
  rng.shuffle(edit indexes)
  links_of(pairs.map(((first, second)) => (indexes[first], indexes[second])))
}

// Returns at least one link, in any shape but a circle.
pub fn random_links(edit rng: random.Rng, size: Int) -> List<Link> {
  pairs = List.filled_by(1 + rng.below(2 * size), _ => {
    second = 1 + rng.below(size - 1)
    (rng.below(second), second)
  })

  scrambled(edit rng, size, pairs)
}

// Returns links that make a few groups, of which some are trees and some are tangled.
pub fn random_groups(edit rng: random.Rng, size: Int) -> List<Link> {
  var pairs = List<(Int, Int)>(), start = 0
  while start < size {
    end = start + 1 + rng.below(size - start)
    links_each = 1 + rng.below(2)
    for second in start + 1..end {
      for _ in 0..links_each { pairs.push((start + rng.below(second - start), second)) }
    }

    start = end
  }

  scrambled(edit rng, size, pairs)
}

// Returns links that make one group of all but two of the tasks. It's narrow enough for
// `least_cost`, since each link only reaches back a little way. With one link to each task, it's a
// tree.
pub fn narrow_group(edit rng: random.Rng, size: Int, links_each: Int) -> List<Link> {
  var pairs = List<(Int, Int)>()
  for second in 1..size - 2 {
    for _ in 0..links_each {
      pairs.push((max(second - 1 - rng.below(links_each + 1), 0), second))
    }
  }

  scrambled(edit rng, size, pairs)
}

pub fn is_workable(order: [Int], size: Int, links: [Link]) -> Bool {
  order.size == size
    and every turn, index in order { ready_after(order[..turn], size, links).has(index) }
}

// Returns the least cost of any order that keeps the links, for lists that have too many orders to
// try. It knows nothing of groups or ratios. `step` is what a task adds after a set of others.
pub fn least_cost(size: Int, links: [Link], step: fn([Int], Int) -> i128) -> i128 {
  var costs = Map<List<Int>, i128>()
  costs[[]] = 0
  for _ in 0..size {
    var longer = Map<List<Int>, i128>()
    for done, cost in costs {
      for next in ready_after(done, size, links) {
        total = cost + step(done, next)
        edit least = longer.get_or_insert((done + [next]).sorted(), total)
        least = min(least, total)
      }
    }

    costs = longer
  }

  costs.values()[0]
}

// Returns a link for each pair of tasks that these links lead between, through at least one other.
pub fn implied_by(size: Int, links: [Link]) -> List<Link> {
  var leads = List.filled(size, List.filled(size, false)), implied = Set<Link>()
  for link in links { leads[link.first][link.second] = true }
  for between in 0..size {
    for first in 0..size {
      for second in 0..size {
        if leads[first][between] and leads[between][second] {
          leads[first][second] = true
          implied.add(Link { first, second })
        }
      }
    }
  }

  implied.keys()
}

expect implied_by(4, links_of([(2, 0), (0, 1), (2, 1), (3, 1)])) == links_of([(2, 1)])

// Returns the lowest group of more than 16 in which, with the implied links left out, a task still
// has links from two different tasks.
pub fn refused_group(size: Int, links: [Link]) -> LargeGroup? {
  var lowest = List.filled_by(size, index => index)
  for link in links {
    (a, b) = (lowest[link.first], lowest[link.second])
    lowest = lowest.map(each => if each == max(a, b) { min(a, b) } else { each })
  }

  needed = Set.of(links).difference(Set.of(implied_by(size, links))).keys()
  needed
    .filter(a => needed.any(b => a.second == b.second and a.first != b.first))
    .map(link => lowest[link.second])
    .map(lowest_index => LargeGroup { size: lowest.count(at => at == lowest_index), lowest_index })
    .filter(group => group.size > 16)
    .min_by(group => group.lowest_index)
}

// Returns links that put the tasks in stages, with a few left out. So many tasks wait for the same
// ones as another does, and are awaited by the same ones, or nearly.
pub fn random_stages(edit rng: random.Rng, size: Int) -> List<Link> {
  stages = List.filled_by(size, _ => rng.below(3))
  one_in = [3, 8, 1000][rng.below(3)]
  var links = List<Link>()
  for first, stage in stages {
    for second, later in stages {
      if later == stage + 1 and rng.below(one_in) != 0 { links.push(Link { first, second }) }
    }
  }

  links
}
