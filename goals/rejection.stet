// Cheapest early rejection: the check with the least duration for its chance of rejecting goes
// first.

part of dofirst

// An exact chance, such as 3 times out of 100.
pub data Chance { times: Int, out_of: Int } where 0 <= times <= out_of and out_of > 0

// Returns none unless this is a chance from 0 to 1. Use it for numbers that come from outside.
pub fn Chance.of(times: Int, out_of: Int) -> Chance? {
  // Any two numbers are safe to pass, and a chance holds just the ones that it was given.
  claim never panics
  claim (result is none) == (out_of <= 0 or times < 0 or times > out_of)
  claim if result is some(chance) { chance.times == times and chance.out_of == out_of }

  if 0 <= times <= out_of and out_of > 0 { Chance { times, out_of } } else { none }
}

// When a check rejects, the work ends. Its chance mustn't depend on what the other checks found.
pub data Check { duration: Time, rejects: Chance }

// Think of each check as a die with `out_of` faces, of which `times` reject. This is the number of
// ways in which all of the dice can fall.
pub spec fn outcomes(chain: [Check]) -> Int {
  claim result > 0

  first = chain.first() else return 1
  first.rejects.out_of * outcomes(chain[1..])
}

// The time spent, added up over all the outcomes, so that the expected time is
// `time_spent(chain) / outcomes(chain)`. The first check always runs, and the rest if it passes.
pub spec fn time_spent(chain: [Check]) -> Int {
  first = chain.first() else return 0
  passing_faces = first.rejects.out_of - first.rejects.times
  first.duration * outcomes(chain) + passing_faces * time_spent(chain[1..])
}

// True if `a` has less duration for its chance of rejecting than `b`, or if only `a` takes no time.
pub spec fn ranks_before(a: Check, b: Check) -> Bool {
  opaque
  if a.duration == 0 { return b.duration > 0 }
  a.duration * a.rejects.out_of * b.rejects.times < b.duration * b.rejects.out_of * a.rejects.times
}

// Finds the order with the least expected time until a check rejects or all have passed, which is
// the cost. The finishing times are those of a run in which every check passes.
//
// With `keep_order_if_no_saving`, a list that's already as good as any other stays as it is.
pub fn cheapest_rejection(checks: [Check], keep_order_if_no_saving: Bool = false) -> Plan<Fraction>
    fails TooLarge {
  // Every list gets a plan, unless a total is too large.
  claim never panics except ["deep recursion"]
  claim terminates
  claim fails == (checks.sum(check => check.duration) > Int.max_value())
  claim succeeds or fails :total_duration

  // Every check appears once, and the times and costs are those of a replay.
  claim if succeeds {
    is_order(result.order, checks.size)
      and are_finish_times(result.finish_times, checks.map(check => check.duration), result.order)
      and result.late.is_empty()
  }

  claim if succeeds {
    chain = arranged(checks, result.order)
    outcomes(chain) == outcomes(checks)
      and result.cost.equals(time_spent(chain), outcomes(chain))
      and result.original_cost.equals(time_spent(checks), outcomes(checks))
      and result.saving.equals(time_spent(checks) - time_spent(chain), outcomes(checks))
  }

  // If it's asked for and nothing is saved, the order is the caller's.
  spec is_kept = succeeds and keep_order_if_no_saving and result.saving.equals(0, 1)
  claim if is_kept { result.order == range_list(0, checks.size) }

  // Otherwise the checks go by their ranks, and ties keep their original order.
  claim if succeeds and not is_kept { follows_rule(result.order, checks, ranks_before) }

  // No other order does better.
  claim every other: List<Check> {
    if succeeds and is_permutation(other, checks) {
      result.cost.is_at_most(time_spent(other), outcomes(other))
    }
  }

  if not total_fits(checks, check => check.duration) { fail :total_duration }

  best = sorted_order(checks, is_quicker_per_rejection)
  proof rejection_rule_is_an_ordering(checks)
  prove every a in checks {
    every b in checks { is_quicker_per_rejection(a, b) == ranks_before(a, b) }
  }

  prove is_strict_weak_order(checks, is_quicker_per_rejection)
  prove follows_rule(best, checks, ranks_before)
  proof rejection_rule_is_best(arranged(checks, best), checks)
  rejection_plan(checks, best, listed_order(checks), keep_order_if_no_saving)
}

// Works out the plan, with or without links, from the best order and the caller's own.
fn rejection_plan(
  checks: [Check],
  take best: List<Int>,
  take original: List<Int>,
  keep_order_if_no_saving: Bool,
) -> Plan<Fraction> {
  proved require is_order(best, checks.size), is_order(original, checks.size)
  proved require checks.sum(check => check.duration) <= Int.max_value()

  proof {
    orders_keep_items(checks)
    outcomes_ignore_order(arranged(checks, best), checks)
    outcomes_ignore_order(arranged(checks, original), checks)
  }

  faces = checks.map(check => fraction.Factor(check.rejects.out_of))
  proof outcomes_multiply_faces(checks, faces)

  best_time = replay_checks(arrange(checks, best)).time_spent
  original_time = replay_checks(arrange(checks, original)).time_spent
  saved = original_time.checked_sub(best_time) else best_order_was_beaten()
  cost = fraction.in_lowest_terms(best_time, faces)
  original_cost = fraction.in_lowest_terms(original_time, faces)
  saving = fraction.in_lowest_terms(saved, faces)
  proof no_saving_is_a_tie(saving, saved.value(), outcomes(checks))
  order = if keep_order_if_no_saving and saved.is_zero() { original } else { best }

  finish_times = finish_times_of(checks.map(check => check.duration), order)
  Plan { order, finish_times, late: [], cost, original_cost, saving }
}

// The ratios are compared by cross-multiplying, which is exact. A check that takes no time goes
// first even if it never rejects, since 0/0 would tie with every check and break the sort.
fn is_quicker_per_rejection(a: Check, b: Check) -> Bool {
  claim never panics
  claim result == ranks_before(a, b)

  if a.duration == 0 { return b.duration > 0 }
  wide_product(a.duration, a.rejects.out_of, b.rejects.times)
    < wide_product(b.duration, b.rejects.out_of, a.rejects.times)
}

const digit_base: i128 = 1 << 63

// A product of three Ints may not fit in an i128, so this returns a high and a low digit. A big
// integer would make the sort allocate for each comparison.
fn wide_product(a: Int, b: Int, c: Int) -> (i128, i128) {
  require a >= 0, b >= 0, c >= 0
  claim result.0 * digit_base + result.1 == a * b * c and 0 <= result.1 < digit_base

  pair = i128(a) * b
  prove pair / digit_base < digit_base
  low = (pair % digit_base) * c
  ((pair / digit_base) * c + low / digit_base, low % digit_base)
}

// A chain's outcomes, how many of them pass every check, and the time spent over all of them.
type Tally { outcomes: Nat, passes: Nat, time_spent: Nat }
  claim @passes.value() <= @outcomes.value()

// The numbers grow with each check, so taking the checks one at a time would take quadratic time.
// Halving the chain leaves only a few products of large numbers.
fn replay_checks(chain: [Check]) -> Tally {
  decreases chain.size
  claim result.outcomes.value() == outcomes(chain) and result.passes.value() == passes(chain)
  claim result.time_spent.value() == time_spent(chain)

  match chain {
    [] => Tally { outcomes: nat(1), passes: nat(1), time_spent: nat(0) }
    [check] => Tally {
      outcomes: nat(check.rejects.out_of),
      passes: nat(check.rejects.out_of - check.rejects.times),
      time_spent: nat(check.duration).mul(nat(check.rejects.out_of)),
    }
    else => {
      middle = chain.size / 2
      (front, back) = (replay_checks(chain[..middle]), replay_checks(chain[middle..]))
      proof tally_of_join(chain[..middle], chain[middle..])
      join_tallies(front, back)
    }
  }
}

fn join_tallies(front: Tally, back: Tally) -> Tally {
  Tally {
    outcomes: front.outcomes.mul(back.outcomes),
    passes: front.passes.mul(back.passes),
    time_spent: front.time_spent.mul(back.outcomes).add(front.passes.mul(back.time_spent)),
  }
}
