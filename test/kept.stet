// Asks each goal to keep a long list that it would shuffle for no saving, and checks that asking
// adds little time. CPU time leaves out whatever else is running.

import dofirst { Chance, Check, DueTask, Link, LinkProblem, Plan, Time, TooLarge, WeightedTask }
import random
import unix { Process }

const task_count = 1_000_000
const check_count = 100_000
const linked_task_count = 100_000
const linked_check_count = 10_000

// The two calls take about as long as each other, and this leaves room for a noisy machine.
const max_slowdown = 3
const slack_milliseconds = 50

data Mismatch { what: Text }

fn cpu_milliseconds() -> Int { Process.read_clock(:thread) / 1_000_000 }

fn verify<Cost: Owned>(
  what: Str,
  durations: [Time],
  make_plan: fn(Bool) -> Plan<Cost> fails TooLarge | LinkProblem,
) {
  start = cpu_milliseconds()
  usual = make_plan(false)
  middle = cpu_milliseconds()
  kept = make_plan(true)
  (usual_time, kept_time) = (middle - start, cpu_milliseconds() - middle)
  Console.print("{what}: {usual_time} ms as usual, and {kept_time} ms if asked")
  if kept_time > usual_time * max_slowdown + slack_milliseconds {
    fail Mismatch { what: "the time for {what}" }
  }

  mine = List.filled_by(durations.size, index => index)
  if kept.order != mine or usual.order == mine { fail Mismatch { what: "the order for {what}" } }

  var now = 0
  for index, duration in durations {
    now += duration
    if kept.finish_times[index] != now { fail Mismatch { what: "a finishing time for {what}" } }
  }
}

fn main() {
  var rng = random.new(1)
  var durations = List<Time>.filled_by(task_count, _ => rng.below(1000))
  durations[0] = 0

  // The ratios are all equal, every deadline is easy, and the first check rejects at once.
  weighted = durations.map(duration => WeightedTask { duration, importance: duration })
  total = durations.sum()
  due = durations.map(duration => DueTask { duration, deadline: total + rng.below(total) })
  checks = List.filled_by(check_count, index => Check {
    duration: durations[index],
    rejects: Chance { times: if index == 0 { 1000 } else { rng.below(1000) }, out_of: 1000 },
  })

  verify("waiting", durations, keep => dofirst.least_waiting(weighted, keep))
  verify("lateness", durations, keep => dofirst.least_lateness(due, keep))
  verify("missed", durations, keep => dofirst.fewest_missed_deadlines(due, keep))
  verify("rejection", durations[..check_count], keep => dofirst.cheapest_rejection(checks, keep))

  // These make jobs of two steps each.
  links = List.filled_by(linked_task_count / 2, job => Link { first: 2 * job, second: 2 * job + 1 })
  verify("linked waiting", durations[..linked_task_count], keep => {
    dofirst.least_waiting_with_links(weighted[..linked_task_count], links, keep)
  })

  verify("linked lateness", durations, keep => dofirst.least_lateness_with_links(due, links, keep))
  verify("linked missed", durations[..dofirst.max_linked_deadlines], keep => {
    overdue = DueTask { ..due[0], deadline: -1 }
    tasks = [overdue] + due[1..dofirst.max_linked_deadlines]
    dofirst.fewest_missed_deadlines_with_links(tasks, links[1..2], keep)
  })

  verify("linked rejection", durations[..linked_check_count], keep => {
    dofirst.cheapest_rejection_with_links(
      checks[..linked_check_count],
      links[..linked_check_count / 2],
      keep,
    )
  })
}
