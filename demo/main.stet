// Plans a print queue, a day's chores and a chain of checks. Each list is mapped to the package's
// own type, and the plan's indexes lead back to the names.

import dofirst { Chance, Check, DueTask, Plan, Time, WeightedTask }

data PrintJob { name: Str, minutes: Time, people_waiting: dofirst.Importance }
data Chore { name: Str, hours: Time, due_in_hours: Int }
data BuildStep { name: Str, seconds: Time, failure_rate: Chance }

fn print_plan<Cost: Owned>(title: Str, names: [Str], plan: Plan<Cost>) {
  Console.print(title)
  for index in plan.order {
    mark = if plan.late.has(index) { ", late" } else { "" }
    Console.print("  {names[index].pad_end(14)} done at {plan.finish_times[index]}{mark}")
  }
}

fn plan_printing() {
  jobs = [
    PrintJob { name: "Thesis", minutes: 30, people_waiting: 1 },
    PrintJob { name: "Handouts", minutes: 10, people_waiting: 12 },
    PrintJob { name: "Boarding pass", minutes: 1, people_waiting: 1 },
  ]

  tasks = jobs.map(job => WeightedTask { duration: job.minutes, importance: job.people_waiting })
  plan = dofirst.least_waiting(tasks)
  print_plan("Least waiting", jobs.map(job => job.name), plan)
  Console.print("  People wait {plan.cost} minutes in all, down from {plan.original_cost}.\n")
}

// The two goals for deadlines disagree: one shares the lateness out, and one gives up on a task.
fn plan_chores() {
  chores = [
    Chore { name: "Slides", hours: 2, due_in_hours: 7 },
    Chore { name: "Report", hours: 5, due_in_hours: 5 },
    Chore { name: "Invoices", hours: 2, due_in_hours: 6 },
  ]

  names = chores.map(chore => chore.name)
  tasks = chores.map(chore => DueTask { duration: chore.hours, deadline: chore.due_in_hours })

  even = dofirst.least_lateness(tasks)
  print_plan("Least lateness", names, even)
  Console.print("  The worst is {even.cost} hours late, down from {even.original_cost}.\n")

  fewest = dofirst.fewest_missed_deadlines(tasks)
  print_plan("Fewest missed deadlines", names, fewest)
  Console.print("  That misses {fewest.cost}, down from {fewest.original_cost}.\n")
}

fn plan_build() {
  steps = [
    BuildStep { name: "UI tests", seconds: 600, failure_rate: Chance { times: 1, out_of: 10 } },
    BuildStep { name: "Lint", seconds: 20, failure_rate: Chance { times: 1, out_of: 20 } },
    BuildStep { name: "Unit tests", seconds: 90, failure_rate: Chance { times: 1, out_of: 3 } },
  ]

  checks = steps.map(step => Check { duration: step.seconds, rejects: step.failure_rate })
  plan = dofirst.cheapest_rejection(checks)
  print_plan("Cheapest rejection", steps.map(step => step.name), plan)
  saved = plan.saving.to_float().to_fixed(1)
  Console.print("  A build takes {plan.cost} seconds on average, which saves about {saved}.")
}

fn main() {
  plan_printing()
  plan_chores()
  plan_build()
}
