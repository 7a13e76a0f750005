// What the tests of links share. It's written from the ticket, and calls nothing in the package.

import dofirst { Link }
import random

pub fn links_of(pairs: [(Int, Int)]) -> List<Link> {
  pairs.map(((first, second)) => Link { first, second })
}

// The tasks that aren't done and are waiting for nothing, as they were listed.
fn ready_after(done: [Int], size: Int, links: [Link]) -> List<Int> {
  List.filled_by(size, index => index).filter(index => {
    not done.has(index) and links.all(link => link.second != index or done.has(link.first))
  })
}

// This stops short if there's a circle.
pub fn made_workable(size: Int, links: [Link]) -> List<Int> {
  var done = List<Int>()
  while ready_after(done, size, links).first() is some(next) { done.push(next) }
  done
}

// Returns the same links in another order, with some of them repeated.
pub fn restated(edit rng: random.Rng, links: [Link]) -> List<Link> {
  var again = links.flat_map(link => List.filled(1 + rng.below(3), link))
  rng.shuffle(edit again)
  again
}
