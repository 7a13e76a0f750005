// Compares each goal's whole order with a plain version's, on long lists that are full of ties.

import dofirst { Chance, Check, DueTask, WeightedTask }
import random
import ./model

// Sorts change their method as a list grows, and even an unstable one may keep a short list's ties.
const sizes = [2, 7, 21, 33, 65, 300, 1100]

// Returns 60 times the ratio, which is a whole number for any divisor up to 6. No time at all ranks
// first, even with a divisor of 0.
fn ratio_rank(time: Int, divisor: model.Small) -> Int {
  if time == 0 { 0 } else if divisor == 0 { Int.max_value() } else { time * 60 / divisor }
}

test "least waiting keeps equal ratios in their original order" (seed: u64) {
  var rng = random.new(seed)
  for size in sizes {
    tasks =
      List.filled_by(size, _ => WeightedTask { duration: rng.below(7), importance: rng.below(7) })
    ranks = tasks.map(task => ratio_rank(task.duration, task.importance))
    expect dofirst.least_waiting(tasks).order == model.by_rank(ranks)
  }
}

test "cheapest rejection keeps equal ratios in their original order" (seed: u64) {
  var rng = random.new(seed)
  for size in sizes {
    checks = List.filled_by(size, _ => {
      out_of = 1 + rng.below(6)
      Check { duration: rng.below(7), rejects: Chance { times: rng.below(out_of + 1), out_of } }
    })

    ranks =
      checks.map(check => ratio_rank(check.duration * check.rejects.out_of, check.rejects.times))
    expect dofirst.cheapest_rejection(checks).order == model.by_rank(ranks)
  }
}

// There are six deadlines, of which one has passed, and the last leaves time for half of the work.
fn crowded_tasks(edit rng: random.Rng, size: Int) -> List<DueTask> {
  List.filled_by(size, _ => DueTask {
    duration: rng.below(5),
    deadline: (rng.below(6) - 1) * size.ceil_div(4),
  })
}

test "least lateness keeps equal deadlines in their original order" (seed: u64) {
  var rng = random.new(seed)
  for size in sizes {
    tasks = crowded_tasks(edit rng, size)
    expect dofirst.least_lateness(tasks).order == model.by_rank(tasks.map(task => task.deadline))
  }
}

// The rule for missed deadlines as README.md and NOTES.md give it, with no heap.
fn expect_plain_triage(tasks: [DueTask]) {
  by_deadline = model.by_rank(tasks.map(task => task.deadline))
  var kept = List<Int>()
  for next in by_deadline {
    kept.push(next)
    if kept.sum(index => tasks[index].duration) > tasks[next].deadline {
      longest = kept.find_max_by(index => (tasks[index].duration, index))
      kept.remove(longest else panic("a task was just pushed"))
    }
  }

  set_aside = by_deadline.filter(index => not kept.has(index))
  plan = dofirst.fewest_missed_deadlines(tasks)
  expect plan.order == kept + set_aside and plan.late == set_aside
}

test "fewest missed sets aside the last of the longest, and keeps equal deadlines in order" (
  seed: u64,
) {
  var rng = random.new(seed)
  for size in sizes { expect_plain_triage(crowded_tasks(edit rng, size)) }
}
