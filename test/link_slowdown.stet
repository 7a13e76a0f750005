// Checks that a long list takes little longer with its links than without them. The lists are those
// that could make links add minutes: chains of checks, and jobs of 16 steps.

import dofirst { Chance, Check, Fraction, Link, LinkProblem, Plan, TooLarge, WeightedTask }
import random
import ./support/harness { listed_order, timed, verify }

// With its links, a list may take this many times as long as it does without them, and a bit more.
const max_slowdown = 4
const slack = 2s

const one_in_1000 = Chance { times: 1, out_of: 1000 }
const fine_chance = Chance { times: 9_007_199_254_741, out_of: 1 << 53 }

// Fails if the links add too much time, and otherwise returns the plan that has them.
fn timed_plan<Cost: Owned>(
  what: Str,
  links: [Link],
  make_plan: fn([Link]) -> Plan<Cost> fails TooLarge | LinkProblem,
) -> Plan<Cost> {
  (_, unlinked) = timed(() => make_plan([]))
  (plan, linked) = timed(() => make_plan(links))
  Console.print("{what}: {linked.ms()} ms, and {unlinked.ms()} ms without links")
  verify(linked <= unlinked * max_slowdown + slack, "the time for {what}")
  plan
}

fn timed_checks(what: Str, checks: [Check], links: [Link]) -> Plan<Fraction> {
  timed_plan(what, links, given => dofirst.cheapest_rejection_with_links(checks, given))
}

fn chain_links(count: Size) -> List<Link> {
  List.filled_by(count - 1, first => Link { first, second: first + 1 })
}

// A chain has only one order, and a quick check beside it goes first.
fn verify_chain(what: Str, checks: [Check]) {
  (links, listed) = (chain_links(checks.size), listed_order(checks.size))
  alone = timed_checks(what, checks, links)
  verify(alone.order == listed and alone.saving.numerator.is_zero(), "the plan for {what}")

  quick = Check { duration: 1, rejects: Chance { times: 1, out_of: 2 } }
  beside = timed_checks("{what}, and one beside it", checks + [quick], links)
  verify(beside.order == [checks.size] + listed, "the order for {what}, and one beside it")
}

// Falling durations join checks into runs, whose exact ratios are as long as they are. This draws
// how long the runs are, how many chains they're in, and how many checks stand beside those.
fn verify_drawn_chains(count: Size, fineness: Int, edit rng: random.Rng) {
  (run_length, chain_count) = (count / (1 + rng.below(40)), 1 + rng.below(4))
  (noise, linked_count) = ([1, 100, count][rng.below(3)], count - rng.below(count / 2))
  checks = List.filled_by(count, index => Check {
    duration: (1 + index / run_length) * count - index % run_length + rng.below(noise),
    rejects: Chance { times: fineness / 1000 + rng.below(2), out_of: fineness },
  })

  links =
    List.filled_by(linked_count - chain_count, first => Link { first, second: first + chain_count })
  _ = timed_checks(
    "{linked_count} of {count} checks, in {chain_count} chains and runs of {run_length}",
    checks,
    links,
  )
}

fn timed_tasks(what: Str, tasks: [WeightedTask], links: [Link]) -> Plan<i128> {
  timed_plan(what, links, given => dofirst.least_waiting_with_links(tasks, given))
}

fn in_thousandths(tasks: [WeightedTask]) -> List<Check> {
  tasks.map(task => Check {
    duration: task.duration,
    rejects: Chance { times: task.importance, out_of: 1000 },
  })
}

// In each job of 16, the first 15 tasks come before the last.
fn verify_jobs() {
  tasks = List.filled_by(96_000, index => WeightedTask {
    duration: 1 + index * index % 997,
    importance: 1 + index % 29,
  })

  links = List
    .filled_by(tasks.size, first => Link { first, second: first / 16 * 16 + 15 })
    .filter(link => link.first != link.second)
  waiting = timed_tasks("jobs of 16 tasks", tasks, links)
  verify(
    waiting.cost == 19_040_939_431_551 and waiting.original_cost == 34_489_659_039_843,
    "the costs of jobs of 16 tasks",
  )

  rejection = timed_checks("jobs of 16 checks", in_thousandths(tasks[..9600]), links[..9000])
  costs = [rejection.cost, rejection.original_cost].map(cost => cost.to_float().to_fixed(6))
  verify(costs == ["395.683128", "29035.505479"], "the costs of jobs of 16 checks")
}

// Each job of 16 has its own drawn links, besides any that make its last step wait for the rest.
// Its steps are scattered through the list.
fn verify_drawn_jobs(links_each: Int, has_last_step: Bool, edit rng: random.Rng) {
  tasks = List.filled_by(48_000, _ => WeightedTask {
    duration: rng.below(1000),
    importance: rng.below(30),
  })

  what = "jobs with {links_each} drawn links{if has_last_step { " and a last step" } else { "" }}"
  _ = timed_tasks(
    "tasks in {what}",
    tasks,
    job_links(tasks.size, links_each, has_last_step, edit rng),
  )
  _ = timed_checks(
    "checks in {what}",
    in_thousandths(tasks[..4800]),
    job_links(4800, links_each, has_last_step, edit rng),
  )
}

fn job_links(
  count: Size,
  links_each: Int,
  has_last_step: Bool,
  edit rng: random.Rng,
) -> List<Link> {
  var indexes = listed_order(count), links = List<Link>()
  rng.shuffle(edit indexes)
  for job in indexes.chunks(16) {
    if has_last_step {
      links.append(job[..15].map(first => Link { first, second: job[15] }))
    }

    for _ in 0..links_each {
      later = 1 + rng.below(15)
      links.push(Link { first: job[rng.below(later)], second: job[later] })
    }
  }

  links
}

fn main() {
  var rng = random.new(1)
  for links_each in [1, 0, 4, 12, 30] { verify_drawn_jobs(links_each, true, edit rng) }
  for links_each in [12, 30] { verify_drawn_jobs(links_each, false, edit rng) }
  verify_jobs()

  for _ in 0..4 {
    verify_drawn_chains(60_000, 1000, edit rng)
    verify_drawn_chains(15_000, 1 << 53, edit rng)
  }

  falls_twice = List.filled_by(100_000, index => Check {
    duration: if index < 50_000 { 100_000 - index } else { 300_000 - index },
    rejects: one_in_1000,
  })

  verify_chain("a chain that falls twice", falls_twice)

  // These beat the chain's first half by about 1 part in 10^22.
  rivals = List.filled(20_000, Check { duration: 99_001, rejects: one_in_1000 })
  close = timed_checks("a chain with close rivals", falls_twice + rivals, chain_links(100_000))
  verify(close.order[rivals.size] == 0, "the order for a chain with close rivals")

  verify_chain("a chain with fine chances", List.filled_by(10_000, index => Check {
    duration: 20_000 * (index / 3333) + 10_000 - index % 3333,
    rejects: fine_chance,
  }))
}
