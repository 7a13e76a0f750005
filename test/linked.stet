// Plans long lists with links in several shapes, checks that each plan keeps them, and limits how
// long it takes. CPU time leaves out whatever else is running.

import dofirst { Chance, Check, DueTask, Link, LinkProblem, Plan, Time, TooLarge, WeightedTask }
import random
import unix { Process }

const task_count = 100_000
const check_count = 10_000

// "Seconds at most", with room for a slow machine.
const max_milliseconds = 15_000

type Shape = chain | implied_chain | three_chains | star | jobs | diamonds | comb | binary_tree

// How the durations go along the links. Where they fall, each task takes in all of those below it.
// Falling twice makes two long runs, whose exact ratios are slow to compare.
type Pattern = shuffled | rising | falling | falling_twice | all_equal

data Mismatch { what: Text }

fn awaited_in(shape: Shape, index: Int) -> List<Int> {
  match shape {
    :chain => [index - 1]
    :implied_chain => [index - 1, max(index - 2, 0), index / 2, 0]
    :three_chains => if index < 3 { [] } else { [index - 3] }
    :star => [0]
    :jobs => if index % 4 == 0 { [] } else { [index - 1] }
    :diamonds => match index % 4 {
      0 => []
      3 => [index - 1, index - 2]
      else => [index - index % 4]
    }
    :comb => [(index - 1) / 2 * 2]
    :binary_tree => [(index - 1) / 2]
  }
}

fn links_in(shape: Shape, count: Size) -> List<Link> {
  var links = List<Link>()
  for second in 1..count {
    for first in awaited_in(shape, second) { links.push(Link { first, second }) }
  }

  links
}

// The first is so long that it's best to follow it with all that wait for it.
fn durations_in(pattern: Pattern, count: Size, edit rng: random.Rng) -> List<Time> {
  var durations = List<Time>.filled_by(count, index => match pattern {
    :shuffled => rng.below(1000)
    :rising => index
    :falling => count - index
    :falling_twice => if index < count / 2 { count - index } else { 3 * count - index }
    :all_equal => 1
  })

  durations[0] = 1 << 50
  durations
}

fn verify<Cost: Owned>(
  what: Str,
  count: Size,
  links: [Link],
  make_plan: fn() -> Plan<Cost> fails TooLarge | LinkProblem,
) {
  start = Process.read_clock(:thread)
  plan = make_plan()
  milliseconds = (Process.read_clock(:thread) - start) / 1_000_000
  Console.print("{what}: {milliseconds} ms")
  if milliseconds > max_milliseconds { fail Mismatch { what: "the time for {what}" } }

  var turns = List.filled(count, -1)
  for turn, index in plan.order { turns[index] = turn }
  if plan.order.size != count
      or turns.has(-1)
      or links.any(link => turns[link.first] >= turns[link.second]) {
    fail Mismatch { what: "the order for {what}" }
  }
}

fn verify_waiting(what: Str, durations: [Time], links: [Link]) {
  tasks = durations.map(duration => WeightedTask { duration })
  verify("waiting, {what}", tasks.size, links, () => dofirst.least_waiting_with_links(tasks, links))
}

fn verify_lateness(what: Str, durations: [Time], links: [Link]) {
  tasks = durations.map(duration => DueTask { duration, deadline: duration })
  verify(
    "lateness, {what}",
    tasks.size,
    links,
    () => dofirst.least_lateness_with_links(tasks, links),
  )
}

fn verify_rejection(what: Str, durations: [Time], links: [Link], thousandths: fn() -> Int) {
  checks = durations.map(duration => Check {
    duration,
    rejects: Chance { times: thousandths(), out_of: 1000 },
  })

  verify(
    "rejection, {what}",
    checks.size,
    links,
    () => dofirst.cheapest_rejection_with_links(checks, links),
  )
}

// A search is slowest where the links rule out the fewest orders.
fn verify_limits(edit rng: random.Rng) {
  durations = durations_in(:shuffled, 16, edit rng)
  funnel = List.filled_by(15, first => Link { first, second: 15 })
  verify_waiting("at the limit", durations, funnel)
  verify_rejection("at the limit", durations, funnel, () => rng.below(1000))

  tasks = List.filled_by(20, _ => DueTask { duration: rng.below(100), deadline: rng.below(600) })
  links = funnel[..1]
  verify(
    "missed, at the limit",
    tasks.size,
    links,
    () => dofirst.fewest_missed_deadlines_with_links(tasks, links),
  )
}

fn main() {
  var rng = random.new(1)
  verify_limits(edit rng)
  for shape in Shape.all {
    (task_links, check_links) = (links_in(shape, task_count), links_in(shape, check_count))
    for pattern in Pattern.all {
      what = "{shape.name}, {pattern.name}"
      durations = durations_in(pattern, task_count, edit rng)
      verify_waiting(what, durations, task_links)
      verify_lateness(what, durations, task_links)
      verify_rejection(what, durations_in(pattern, check_count, edit rng), check_links, () => {
        if pattern is :shuffled { rng.below(1000) } else { 1 }
      })
    }
  }
}
