// Words that the proofs of both goals with deadlines use, with or without links.

part of dofirst

spec fn total_duration(queue: [DueTask]) -> Int { queue.sum(task => task.duration) }

// How far past its deadline the task at this turn finishes.
spec fn overrun(queue: [DueTask], turn: Int) -> Int {
  require 0 <= turn < queue.size

  total_duration(queue[..=turn]) - queue[turn].deadline
}
