// Checks that a long list doesn't take much more time for each task than a short one does.
//
// A list is planned whole, and in pieces. Comparing the two leaves the machine's speed out of it,
// and CPU time leaves out whatever else is running.

import dofirst { Chance, Check }
import random
import unix { Process }

// Quadratic work would make the whole 100 times as slow as all of its pieces together. Sorting, and
// multiplying big numbers, make it up to about 5 times as slow.
const piece_count = 100
const max_slowdown = 20

const check_count = 100_000

data TooSlow { what: Text }

fn cpu_nanoseconds(work: fn() fails dofirst.TooLarge) -> Int {
  start = Process.read_clock(:thread)
  work()
  Process.read_clock(:thread) - start
}

fn verify_growth<T: Plain>(what: Str, items: [T], plan: fn([T]) fails dofirst.TooLarge) {
  pieces = cpu_nanoseconds(() => {
    for piece in items.chunks(items.size / piece_count) { plan(piece) }
  })

  whole = cpu_nanoseconds(() => plan(items))
  Console.print("{what}: {whole / 1_000_000} ms whole, and {pieces / 1_000_000} ms in pieces")
  if whole > pieces * max_slowdown { fail TooSlow { what } }
}

fn main() {
  var rng = random.new(1)

  // These chances are as fine as those that come from floats.
  checks = List.filled_by(check_count, _ => Check {
    duration: 1 + rng.below(1000),
    rejects: Chance { times: rng.below(1 << 53), out_of: 1 << 53 },
  })

  verify_growth("fine chances", checks, chain => { _ = dofirst.cheapest_rejection(chain) })
}
