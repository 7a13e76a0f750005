// Asks each goal to keep a long list that it would shuffle for no saving, and checks that asking
// adds little time.

import dofirst { Chance, Check, DueTask, Link, LinkProblem, Plan, Time, TooLarge, WeightedTask }
import random
import ./support/harness { listed_order, timed, verify }

const task_count = 1_000_000
const check_count = 100_000
const linked_task_count = 100_000
const linked_check_count = 10_000

// The two calls take about as long as each other, and this leaves room for a noisy machine.
const max_slowdown = 3
const slack = 50ms

fn verify_kept<Cost: Owned>(
  what: Str,
  durations: [Time],
  make_plan: fn(Bool) -> Plan<Cost> fails TooLarge | LinkProblem,
) {
  (usual, usual_time) = timed(() => make_plan(false))
  (kept, kept_time) = timed(() => make_plan(true))
  Console.print("{what}: {usual_time.ms()} ms as usual, and {kept_time.ms()} ms if asked")
  verify(kept_time <= usual_time * max_slowdown + slack, "the time for {what}")

  mine = listed_order(durations.size)
  verify(kept.order == mine and usual.order != mine, "the order for {what}")
  harness.verify_finish_times(what, kept, durations)
}

fn main() {
  var rng = random.new(1)
  var durations = List<Time>.filled_by(task_count, _ => rng.below(1000))
  durations[0] = 0

  // The ratios are all equal, every deadline is easy, and the first check rejects at once.
  weighted = durations.map(duration => WeightedTask { duration, importance: duration })
  total = durations.sum()
  due = durations.map(duration => DueTask { duration, deadline: total + rng.below(total) })
  checks = List.filled_by(check_count, index => Check {
    duration: durations[index],
    rejects: Chance { times: if index == 0 { 1000 } else { rng.below(1000) }, out_of: 1000 },
  })

  verify_kept("waiting", durations, keep => dofirst.least_waiting(weighted, keep))
  verify_kept("lateness", durations, keep => dofirst.least_lateness(due, keep))
  verify_kept("missed", durations, keep => dofirst.fewest_missed_deadlines(due, keep))
  verify_kept(
    "rejection",
    durations[..check_count],
    keep => dofirst.cheapest_rejection(checks, keep),
  )

  // These make jobs of two steps each.
  links = List.filled_by(linked_task_count / 2, job => Link { first: 2 * job, second: 2 * job + 1 })
  verify_kept("linked waiting", durations[..linked_task_count], keep => {
    dofirst.least_waiting_with_links(weighted[..linked_task_count], links, keep)
  })

  verify_kept(
    "linked lateness",
    durations,
    keep => dofirst.least_lateness_with_links(due, links, keep),
  )
  verify_kept("linked missed", durations[..dofirst.max_linked_deadlines], keep => {
    overdue = DueTask { ..due[0], deadline: -1 }
    tasks = [overdue] + due[1..dofirst.max_linked_deadlines]
    dofirst.fewest_missed_deadlines_with_links(tasks, links[1..2], keep)
  })

  verify_kept("linked rejection", durations[..linked_check_count], keep => {
    dofirst.cheapest_rejection_with_links(
      checks[..linked_check_count],
      links[..linked_check_count / 2],
      keep,
    )
  })
}
