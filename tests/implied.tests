// Links that other links already imply.

import dofirst { Chance, Check, DueTask, LargeGroup, Link, WeightedTask }
import random
import ./builders { links_of }
import ./linked_model

fn unit_tasks(count: Size) -> List<WeightedTask> {
  List.filled(count, WeightedTask { duration: 1 })
}

test "a chain of 17 is planned with a link that skips a task, or with all of them" {
  var links = List<Link>()
  skips_all = each(false, true)
  for second in 1..17 {
    for first in 0..second {
      if skips_all or first == second - 1 or second == 2 { links.push(Link { first, second }) }
    }
  }

  plan = dofirst.least_waiting_with_links(unit_tasks(17), links)
  expect plan.order == List.filled_by(17, index => index)
  expect plan.cost == 153 and plan.original_cost == 153 and plan.saving == 0
}

test "15 tests may each name both the checkout and the build" {
  never_rejects = Chance { times: 0, out_of: 1 }
  var checks = [2, 10].map(duration => Check { duration, rejects: never_rejects })
  var links = links_of([(0, 1)])
  for index in 2..=16 {
    checks.push(Check { duration: 17 - index, rejects: Chance { times: 1, out_of: 2 } })
    links.append(links_of([(0, index), (1, index)]))
  }

  plan = dofirst.cheapest_rejection_with_links(checks, links)
  expect plan.order == [0, 1] + List.filled_by(15, turn => 16 - turn)
  expect "{plan.cost} {plan.original_cost} {plan.saving}" == "262127/16384 655361/16384 196617/8192"
}

test "a group of 17 is refused until one of a task's two links is implied" {
  links = List.filled_by(16, at => Link { first: 0, second: at + 1 }) + links_of([(1, 16), (2, 16)])
  expect dofirst.least_waiting_with_links(unit_tasks(17), links) fails :group_too_large(group)
    and group == LargeGroup { size: 17, lowest_index: 0 }
  expect dofirst.least_waiting_with_links(unit_tasks(17), links + links_of([(1, 2)])).cost == 153
}

test "a chain with an implied link isn't named when a later group is refused" {
  chain = List.filled_by(16, first => (first, first + 1)) + [(0, 2)]
  funnel = List.filled_by(18, at => (17 + at, 35))
  links = links_of(chain + funnel)
  expect dofirst.least_waiting_with_links(unit_tasks(36), links) fails :group_too_large(group)
    and group == LargeGroup { size: 19, lowest_index: 17 }
}

test "repeating a link doesn't make it implied" {
  star = List.filled_by(16, at => (0, at + 1))
  links = links_of(star + [(1, 16), (2, 16), (1, 16), (2, 16)])
  expect dofirst.least_waiting_with_links(unit_tasks(17), links) fails :group_too_large(group)
    and group == LargeGroup { size: 17, lowest_index: 0 }
}

// Returns two trees, bushy or deep, with up to two more links in each that may tangle it.
fn nearly_trees(edit rng: random.Rng, size: Int) -> List<Link> {
  var pairs = List<(Int, Int)>()
  middle = 2 + rng.below(size - 3)
  for (start, end) in [(0, middle), (middle, size)] {
    reach = [1, 2, 5, size][rng.below(4)]
    for second in start + 1..end {
      pairs.push((second - 1 - rng.below(min(reach, second - start)), second))
    }

    for _ in 0..rng.below(3) {
      second = start + 1 + rng.below(end - start - 1)
      pairs.push((start + rng.below(second - start), second))
    }
  }

  linked_model.scrambled(edit rng, size, pairs)
}

// Each goal's two costs, or the group that it refuses.
type Answer = costs(Text) | refused(LargeGroup)

fn answers(checks: [Check], links: [Link]) -> List<Answer> {
  tasks =
    checks.map(check => WeightedTask { duration: check.duration, importance: check.rejects.times })
  waiting: Answer = {
    plan = dofirst.least_waiting_with_links(tasks, links)
    :costs("{plan.cost} {plan.original_cost}")
  } catch :group_too_large(group) {
    :refused(group)
  }

  rejection: Answer = {
    plan = dofirst.cheapest_rejection_with_links(checks, links)
    :costs("{plan.cost} {plan.original_cost}")
  } catch :group_too_large(group) {
    :refused(group)
  }

  [waiting, rejection]
}

test "implied links change no refusal and neither cost, wherever they're listed" (seed: u64) {
  var rng = random.new(seed)
  size = 17 + rng.below(30)
  checks = List.filled_by(size, _ => Check {
    duration: rng.below(20),
    rejects: Chance { times: rng.below(8), out_of: 20 },
  })

  links = nearly_trees(edit rng, size)
  expected = answers(checks, links)
  for answer in expected {
    match linked_model.refused_group(size, links) {
      some(group) => expect answer == :refused(group)
      none => expect answer is :costs(_)
    }
  }

  for one_in in [1, 3, 30] {
    implied = linked_model.implied_by(size, links).filter(_ => rng.below(one_in) == 0)
    expect answers(checks, linked_model.restated(edit rng, links + implied)) == expected
  }
}

test "implied links change neither cost for the two goals with deadlines" (seed: u64) {
  var rng = random.new(seed)
  tasks = List.filled_by(9, _ => DueTask { duration: rng.below(6), deadline: rng.below(25) })
  links = linked_model.random_links(edit rng, tasks.size)
  more = links + linked_model.implied_by(tasks.size, links)
  for (plan, with_implied) in [
    (
      dofirst.least_lateness_with_links(tasks, links),
      dofirst.least_lateness_with_links(tasks, more),
    ),
    (
      dofirst.fewest_missed_deadlines_with_links(tasks, links),
      dofirst.fewest_missed_deadlines_with_links(tasks, more),
    ),
  ] {
    expect with_implied.cost == plan.cost and with_implied.original_cost == plan.original_cost
  }
}
