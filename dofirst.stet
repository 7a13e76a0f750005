// Finds the best order in which one worker can get through a list of tasks.
//
// Tasks run one at a time with no gaps, and all are ready at time 0. A plan names each task by its
// index in the caller's list.

pub module

part order, proofs/order

must only panic explicitly

// A length of time, in any one unit that the caller chooses.
pub type Time = Int where it >= 0

// Says which of a list's totals doesn't fit in an Int.
pub type TooLarge = total_duration

TooLarge is Shown {
  fn text(self) -> Text {
    match self {
      :total_duration => "the durations add up to more than {Int.max_value()}"
    }
  }
}
