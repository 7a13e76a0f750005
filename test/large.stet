// Plans long lists for each goal, checks each plan against a replay, and prints how long it took.

import dofirst { Chance, Check, DueTask, Plan, Time, WeightedTask }
import random
import ./support/harness { listed_order, timed, verify }

const task_count = 1_000_000

// An exact expected time has a few digits for each check, so a chain of these is shorter.
const check_count = 100_000

fn replayed_plan<Cost: Owned>(
  goal: Str,
  durations: [Time],
  make_plan: fn() -> Plan<Cost> fails dofirst.TooLarge,
) -> Plan<Cost> {
  (plan, time) = timed(make_plan)
  Console.print("{goal}: {durations.size.with_commas()} in {time.ms()} ms")
  harness.verify_every_task_once(goal, plan.order, durations.size)
  harness.verify_finish_times(goal, plan, durations)
  plan
}

// Each task is due at 1 or 0 in turn, so the odd indexes go first and then the even ones.
fn verify_ties(durations: [Time]) {
  tasks = List.filled_by(durations.size, index => DueTask {
    duration: durations[index],
    deadline: 1 - index % 2,
  })

  plan = replayed_plan("equal deadlines", durations, () => dofirst.least_lateness(tasks))
  indexes = listed_order(durations.size)
  expected = indexes.filter(index => index % 2 == 1) + indexes.filter(index => index % 2 == 0)
  verify(plan.order == expected, "the order of ties")
}

fn main() {
  var rng = random.new(1)
  durations = List<Time>.filled_by(task_count, _ => rng.below(1_000_000_000_000))

  weighted = durations.map(duration => WeightedTask { duration, importance: rng.below(1_000_000) })
  waiting = replayed_plan("least waiting", durations, () => dofirst.least_waiting(weighted))
  total = waiting.order.sum(index => i128(weighted[index].importance) * waiting.finish_times[index])
  verify(waiting.cost == total and waiting.saving > 0, "the waiting")

  horizon = durations.sum() / 2
  due = durations.map(duration => DueTask { duration, deadline: rng.below(horizon) })
  lateness = replayed_plan("least lateness", durations, () => dofirst.least_lateness(due))
  overruns = lateness.late.map(index => i128(lateness.finish_times[index] - due[index].deadline))
  verify(overruns.max() == lateness.cost and lateness.saving > 0, "the lateness")
  verify_ties(durations)

  missed = replayed_plan("fewest missed", durations, () => dofirst.fewest_missed_deadlines(due))
  late = missed.order.filter(index => missed.finish_times[index] > due[index].deadline)
  verify(missed.late == late and missed.cost == late.size and missed.saving > 0, "the late tasks")

  chain = durations[..check_count]
  checks = chain.map(duration => Check {
    duration,
    rejects: Chance { times: rng.below(1000), out_of: 1000 },
  })

  rejection = replayed_plan("cheapest rejection", chain, () => dofirst.cheapest_rejection(checks))
  var expected = 0.0
  for index in reverse rejection.order {
    check = checks[index]
    expected = F64(check.duration) + (1.0 - F64(check.rejects.times) / 1000.0) * expected
  }

  verify((rejection.cost.to_float() / expected - 1.0).abs() < 1e-9, "the expected time")
}
