// Finds the best order in which one worker can get through a list of tasks.
//
// Tasks run one at a time with no gaps, and all are ready at time 0. A plan names each task by its
// index in the caller's list.

pub module

part order, deadlines, goals/waiting, goals/lateness, goals/missed, goals/rejection
part links/links, links/circle, links/sets, links/lateness, links/missed, links/groups
part links/leaders, links/ratios, links/runs, links/group_search, links/trees, links/merge_sort
part links/waiting, links/rejection
part proofs/order, proofs/deadlines, proofs/exchange, proofs/waiting, proofs/lateness
part proofs/selections, proofs/missed, proofs/ties, proofs/rejection, proofs/links
part proofs/linked_lateness, proofs/sets, proofs/linked_missed, proofs/groups, proofs/leaders
part proofs/ratios, proofs/group_search

import big { Nat }
import ./bounds { Bounds }
import ./fraction { nat }

must only panic explicitly

// A length of time, in any one unit that the caller chooses.
pub type Time = Int where it >= 0

// An exact expected time. It prints as "7/2", and has `compare(other)` and `to_float()`.
pub type Fraction = fraction.Fraction

// The best order for a goal, and what it costs. Each goal's function says what its cost measures.
pub data Plan<Cost: Owned> {
  // The index of every task, in the order to do them.
  order: List<Int>,
  // When each task finishes, by its index. So `finish_times[order[0]]` is the earliest.
  finish_times: List<Time>,
  // The indexes of the tasks that finish after their deadlines, in the order that they're done.
  // It's empty for a goal that has no deadlines.
  late: List<Int>,
  cost: Cost,
  // What the caller's order costs. If it breaks a link, it's first made workable: again and again,
  // the first listed task that's waiting for nothing is done.
  original_cost: Cost,
  // `original_cost` less `cost`, which is never negative.
  saving: Cost,
}

// Says which of a list's totals doesn't fit in an Int. If neither does, it's `total_duration`.
pub type TooLarge = total_duration | total_importance

TooLarge is Shown {
  fn text(self) -> Text {
    match self {
      :total_duration => "the durations add up to more than {Int.max_value()}"
      :total_importance => "the importances add up to more than {Int.max_value()}"
    }
  }
}
