// Checks that a long list in each common shape is planned within one fixed time limit, and that the
// plan keeps its links.

import dofirst { Chance, Check, DueTask, Link, LinkProblem, Plan, Time, TooLarge, WeightedTask }
import random
import ./support/harness { timed, verify }

const task_count = 100_000
const check_count = 10_000

// Each list should take seconds at most, and this leaves room for a slow machine.
const time_limit = 15s

type Shape = chain | implied_chain | three_chains | star | jobs | diamonds | comb | binary_tree

// How the durations go along the links. Where they fall, each task takes in all of those below it.
// Falling twice makes two long runs, whose exact ratios are slow to compare.
type Pattern = shuffled | rising | falling | falling_twice | all_equal

fn awaited_in(shape: Shape, index: Int) -> List<Int> {
  match shape {
    :chain => [index - 1]
    :implied_chain => [index - 1, max(index - 2, 0), index / 2, 0]
    :three_chains => if index < 3 { [] } else { [index - 3] }
    :star => [0]
    :jobs => if index % 4 == 0 { [] } else { [index - 1] }
    :diamonds => match index % 4 {
      0 => []
      3 => [index - 1, index - 2]
      else => [index - index % 4]
    }
    :comb => [(index - 1) / 2 * 2]
    :binary_tree => [(index - 1) / 2]
  }
}

fn links_in(shape: Shape, count: Size) -> List<Link> {
  var links = List<Link>()
  for second in 1..count {
    for first in awaited_in(shape, second) { links.push(Link { first, second }) }
  }

  links
}

// The first is so long that it's best to follow it with all that wait for it.
fn durations_in(pattern: Pattern, count: Size, edit rng: random.Rng) -> List<Time> {
  var durations = List<Time>.filled_by(count, index => match pattern {
    :shuffled => rng.below(1000)
    :rising => index
    :falling => count - index
    :falling_twice => if index < count / 2 { count - index } else { 3 * count - index }
    :all_equal => 1
  })

  durations[0] = 1 << 50
  durations
}

fn verify_plan<Cost: Owned>(
  what: Str,
  count: Size,
  links: [Link],
  make_plan: fn() -> Plan<Cost> fails TooLarge | LinkProblem,
) {
  (plan, time) = timed(make_plan)
  Console.print("{what}: {time.ms()} ms")
  verify(time <= time_limit, "the time for {what}")
  harness.verify_every_task_once(what, plan.order, count)

  var turns = List.filled(count, 0)
  for turn, index in plan.order { turns[index] = turn }
  verify(links.all(link => turns[link.first] < turns[link.second]), "the links for {what}")
}

fn verify_waiting(what: Str, durations: [Time], links: [Link]) {
  tasks = durations.map(duration => WeightedTask { duration })
  verify_plan(
    "waiting, {what}",
    tasks.size,
    links,
    () => dofirst.least_waiting_with_links(tasks, links),
  )
}

fn verify_lateness(what: Str, durations: [Time], links: [Link]) {
  tasks = durations.map(duration => DueTask { duration, deadline: duration })
  verify_plan(
    "lateness, {what}",
    tasks.size,
    links,
    () => dofirst.least_lateness_with_links(tasks, links),
  )
}

fn verify_rejection(what: Str, durations: [Time], links: [Link], thousandths: fn() -> Int) {
  checks = durations.map(duration => Check {
    duration,
    rejects: Chance { times: thousandths(), out_of: 1000 },
  })

  verify_plan(
    "rejection, {what}",
    checks.size,
    links,
    () => dofirst.cheapest_rejection_with_links(checks, links),
  )
}

// A search is slowest where the links rule out the fewest orders.
fn verify_largest_searches(edit rng: random.Rng) {
  durations = durations_in(:shuffled, 16, edit rng)
  funnel = List.filled_by(15, first => Link { first, second: 15 })
  verify_waiting("at the limit", durations, funnel)
  verify_rejection("at the limit", durations, funnel, () => rng.below(1000))

  tasks = List.filled_by(20, _ => DueTask { duration: rng.below(100), deadline: rng.below(600) })
  links = funnel[..1]
  verify_plan(
    "missed, at the limit",
    tasks.size,
    links,
    () => dofirst.fewest_missed_deadlines_with_links(tasks, links),
  )
}

fn main() {
  var rng = random.new(1)
  verify_largest_searches(edit rng)
  for shape in Shape.all {
    (task_links, check_links) = (links_in(shape, task_count), links_in(shape, check_count))
    for pattern in Pattern.all {
      what = "{shape.name}, {pattern.name}"
      durations = durations_in(pattern, task_count, edit rng)
      verify_waiting(what, durations, task_links)
      verify_lateness(what, durations, task_links)
      verify_rejection(what, durations_in(pattern, check_count, edit rng), check_links, () => {
        if pattern is :shuffled { rng.below(1000) } else { 1 }
      })
    }
  }
}
