// Checks that a long list doesn't take much more time for each task than a short one does.
//
// A list is planned whole, and in pieces. Comparing the two leaves the machine's speed out of it.

import dofirst { Chance, Check, DueTask, WeightedTask }
import random
import ./support/harness { time_of, verify }

// Quadratic work would make the whole 100 times as slow as all of its pieces together. Sorting, and
// multiplying big numbers, make it up to about 8 times as slow.
const piece_count = 100
const max_slowdown = 20

const task_count = 200_000
const check_count = 50_000

// A sort or a heap may only be slow on a list that has some pattern.
type Pattern = shuffled | rising | falling | rising_then_falling | all_equal

fn verify_growth<T: Plain>(what: Str, items: [T], plan: fn([T]) fails dofirst.TooLarge) {
  pieces = time_of(() => {
    for piece in items.chunks(items.size / piece_count) { plan(piece) }
  })

  whole = time_of(() => plan(items))
  Console.print("{what}: {whole.ms()} ms whole, and {pieces.ms()} ms in pieces")
  verify(whole <= pieces * max_slowdown, "the time for {what}")
}

fn numbers_in(pattern: Pattern, count: Size, edit rng: random.Rng) -> List<Int> {
  List.filled_by(
    count,
    index => 1_000_000_000_000 + match pattern {
      :shuffled => rng.below(1_000_000_000_000)
      :rising => index
      :falling => -index
      :rising_then_falling => min(index, count - index)
      :all_equal => 0
    },
  )
}

fn verify_each_goal(pattern: Pattern, edit rng: random.Rng) {
  durations = numbers_in(pattern, task_count, edit rng)
  weighted = durations.map(duration => WeightedTask { duration })
  verify_growth("waiting, {pattern.name}", weighted, tasks => { _ = dofirst.least_waiting(tasks) })

  // There's time for about half of these.
  due = durations.map(duration => DueTask { duration, deadline: duration * task_count / 2 })
  verify_growth("lateness, {pattern.name}", due, tasks => { _ = dofirst.least_lateness(tasks) })
  verify_growth("missed, {pattern.name}", due, tasks => {
    _ = dofirst.fewest_missed_deadlines(tasks)
  })

  verify_rejection(pattern.name, numbers_in(pattern, check_count, edit rng), edit rng)
}

fn verify_rejection(what: Str, denominators: [Int], edit rng: random.Rng) {
  checks = denominators.map(out_of => Check {
    duration: 1 + rng.below(1000),
    rejects: Chance { times: rng.below(out_of), out_of },
  })

  verify_growth("rejection, {what}", checks, chain => { _ = dofirst.cheapest_rejection(chain) })
}

fn main() {
  var rng = random.new(1)
  for pattern in Pattern.all { verify_each_goal(pattern, edit rng) }
  verify_rejection("as fine as floats", List.filled(100_000, 1 << 53), edit rng)
}
