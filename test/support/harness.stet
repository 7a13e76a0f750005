// What the scripts in test/ share: timing some work, and stopping at the first thing that's wrong.

import dofirst { Plan, Time }
import unix { Process }

pub data Mismatch { what: Text }

pub fn verify(holds: Bool, what: Str) {
  if not holds { fail Mismatch { what } }
}

// This is CPU time, which leaves out whatever else is running.
pub fn time_of<E>(work: fn() fails E) -> Duration fails E {
  start = cpu_clock()
  work()
  cpu_clock() - start
}

// Returns the plan, and the CPU time that it took.
pub fn timed<Cost: Owned, E>(make_plan: fn() -> Plan<Cost> fails E) -> (Plan<Cost>, Duration)
    fails E {
  start = cpu_clock()
  plan = make_plan()
  (plan, cpu_clock() - start)
}

fn cpu_clock() -> Duration { Process.read_clock(:thread) / 1000 * 1us }

pub fn listed_order(count: Size) -> List<Int> { List.filled_by(count, index => index) }

pub fn verify_every_task_once(what: Str, order: [Int], count: Size) {
  verify(order.sorted() == listed_order(count), "the tasks in the order for {what}")
}

pub fn verify_finish_times<Cost: Owned>(what: Str, plan: Plan<Cost>, durations: [Time]) {
  var now = 0
  for index in plan.order {
    now += durations[index]
    if plan.finish_times[index] != now { fail Mismatch { what: "a finishing time for {what}" } }
  }
}
