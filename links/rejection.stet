// Cheapest early rejection with links.

part of dofirst

// Like `cheapest_rejection`, but finds the best order that keeps every link. It refuses a group of
// more than `max_tangled_group` checks if one of them has links from two different checks, not
// counting links that others imply.
//
// With `keep_order_if_no_saving`, a list that breaks a link is still made workable.
pub fn cheapest_rejection_with_links(
  checks: [Check],
  links: [Link],
  keep_order_if_no_saving: Bool = false,
) -> Plan<Fraction> fails TooLarge | LinkProblem {
  // A list is only refused for the first of its problems.
  claim never panics except ["deep recursion", best_order_was_beaten]
  claim terminates
  claim (fails :total_duration) == (checks.sum(check => check.duration) > Int.max_value())
  claim succeeds or fails :total_duration | :unknown_index(_) | :circle(_) | :group_too_large(_)
  claim if fails LinkProblem(problem) { is_first_problem(problem, checks.size, links) }
  claim if fails :group_too_large(group) { is_too_large(group, links) }
  claim if succeeds { are_groups_plannable(checks.size, links) }

  // Every check appears once, every link is kept, and the times and costs are those of a replay.
  // That no other order does better is only tested.
  claim if succeeds {
    is_workable(result.order, checks.size, links)
      and are_finish_times(result.finish_times, checks.map(check => check.duration), result.order)
      and result.late.is_empty()
  }

  claim if succeeds {
    chain = arranged(checks, result.order)
    outcomes(chain) == outcomes(checks)
      and result.cost.equals(time_spent(chain), outcomes(chain))
      and any original: List<Int> {
        is_made_workable(original, checks.size, links) and {
          listed = arranged(checks, original)
          outcomes(listed) == outcomes(checks)
            and result.original_cost.equals(time_spent(listed), outcomes(listed))
            and result.saving.equals(time_spent(listed) - time_spent(chain), outcomes(listed))
        }
      }
  }

  // If it's asked for and nothing is saved, the order is the caller's, made workable.
  claim if succeeds and keep_order_if_no_saving and result.saving.equals(0, 1) {
    is_made_workable(result.order, checks.size, links)
  }

  // An empty list of links changes nothing.
  claim if succeeds and links.is_empty() {
    result == cheapest_rejection(checks, keep_order_if_no_saving)
  }

  proof unlinked_list_is_workable(checks)
  if links.is_empty() { return cheapest_rejection(checks, keep_order_if_no_saving) }
  if not total_fits(checks, check => check.duration) { fail :total_duration }
  original = workable_order(checks.size, links)

  best = best_by_ratio(checks, links, original, Tally.of, LazyTally.of)
  rejection_plan(checks, best, original, keep_order_if_no_saving)
}

fn Tally.of(check: Check) -> Tally { replay_checks([check]) }

Tally is ShortRun {
  fn empty() -> Tally { replay_checks([]) }

  fn joined(self, back: Tally) -> Tally { join_tallies(self, back) }

  // As for single checks, a run that takes no time goes first even if it never rejects.
  fn has_better_ratio(self, other: Tally) -> Bool {
    if @time_spent.is_zero() { return not other.time_spent.is_zero() }
    @time_spent.mul(other.rejections()).compare(other.time_spent.mul(@rejections())) < 0
  }

  fn costs_less(self, other: Tally) -> Bool { @time_spent.compare(other.time_spent) < 0 }
}

fn Tally.rejections(self) -> Nat {
  @outcomes.checked_sub(@passes) else panic("the passes are among the outcomes")
}

// An exact tally has a few digits for each of its checks, so working one out at each step along a
// chain would take quadratic time. A lazy one keeps bounds instead, and its pieces are only joined
// when another run's ratio is too close for the bounds to tell.
type LazyTally { expected_time: Bounds, rejects: Bounds, passes: Bounds, pieces: Deque<Tally> }

fn LazyTally.of(check: Check) -> LazyTally {
  Chance { times, out_of } = check.rejects
  LazyTally {
    expected_time: Bounds.of(check.duration),
    rejects: Bounds.of_ratio(times, out_of),
    passes: Bounds.of_ratio(out_of - times, out_of),
    pieces: Deque.of([Tally.of(check)]),
  }
}

LazyTally is LongRun {
  fn join(edit self, edit back: LazyTally) {
    @expected_time = @expected_time.add(@passes.mul(back.expected_time))
    @rejects = @rejects.add(@passes.mul(back.rejects))
    @passes = @passes.mul(back.passes)

    // Whichever has fewer pieces moves them.
    var moved = replace(edit back.pieces, Deque())
    if moved.size <= @pieces.size {
      while moved.pop_front() is some(piece) { @pieces.push_back(piece) }
    } else {
      swap(edit moved, edit @pieces)
      while moved.pop_back() is some(piece) { @pieces.push_front(piece) }
    }
  }

  fn has_better_ratio(edit self, edit other: LazyTally) -> Bool {
    (mine, theirs) = (@expected_time.mul(other.rejects), other.expected_time.mul(@rejects))
    if mine.is_surely_less(theirs) { return true }
    if theirs.is_surely_less(mine) { return false }

    join_pieces(edit @pieces)
    join_pieces(edit other.pieces)
    @pieces[0].has_better_ratio(other.pieces[0])
  }
}

// Leaves just one tally. Joining neighbors in pairs leaves only a few products of large numbers.
fn join_pieces(edit pieces: Deque<Tally>) {
  claim pieces.size == 1

  if pieces.is_empty() { pieces.push_back(Tally.empty()) }
  while pieces.size > 1 {
    decreases pieces.size

    var joined = Deque<Tally>()
    spec count = pieces.size
    while pieces.pop_front() is some(front) {
      invariant 2 * joined.size + pieces.size == count
        or (pieces.size == 0 and 2 * joined.size == count + 1)
      decreases pieces.size

      joined.push_back(
        if pieces.pop_front() is some(back) { join_tallies(front, back) } else { front }
      )
    }

    pieces = joined
  }
}
