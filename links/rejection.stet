// Cheapest early rejection with links.

part of dofirst

// Like `cheapest_rejection`, but finds the best order that keeps every link. It refuses a group of
// more than `max_tangled_group` checks if one of them has links from two different checks.
pub fn cheapest_rejection_with_links(checks: [Check], links: [Link]) -> Plan<Fraction>
    fails TooLarge | LinkProblem {
  if links.is_empty() { return cheapest_rejection(checks) }
  durations = checks.map(check => check.duration)
  if not total_fits(durations) { fail :total_duration }
  original = workable_order(checks.size, links)

  order = best_by_ratio(checks.map(check => replay_checks([check])), links)
  plan_checks(checks, durations, order, replay_checks(arrange(checks, original)))
}

Tally is Run {
  fn empty() -> Tally { replay_checks([]) }

  fn followed_by(self, back: Tally) -> Tally { join_tallies(self, back) }

  fn costs_less(self, other: Tally) -> Bool { @time_spent.compare(other.time_spent) < 0 }

  // As for single checks, a run that takes no time goes first even if it never rejects.
  fn has_better_ratio(self, other: Tally) -> Bool {
    if @time_spent.is_zero() { return not other.time_spent.is_zero() }
    @time_spent.mul(other.rejections()).compare(other.time_spent.mul(@rejections())) < 0
  }
}

fn Tally.rejections(self) -> Nat {
  @outcomes.checked_sub(@passes) else panic("the passes are among the outcomes")
}
