// Runs, which are tasks that are done one straight after another. A goal whose rule is a ratio can
// join two runs into one, and can compare two by that rule as if each were a single task.
//
// Each goal has two forms of run, since the two methods of ratios.stet need different things. The
// search needs the exact cost of every run. Horn's rule only needs ratios, and its runs can be so
// long that working out their exact costs would take quadratic time for checks.

part of dofirst

// For the search of a group. It has at most `max_tangled_group` tasks, and knows its exact cost.
// Joining makes a new one, since the search tries many ways to go on from the same run.
trait ShortRun: Owned + Copy {
  empty() -> Self
  joined(self, back: Self) -> Self
  has_better_ratio(self, other: Self) -> Bool

  // Compares two orders of the same tasks.
  costs_less(self, other: Self) -> Bool
}

// For Horn's rule. It may grow as long as the list, so it's joined in place, and `back` isn't used
// again. A comparison may edit it too, to catch up on arithmetic that it has put off.
trait LongRun: Owned {
  join(edit self, edit back: Self)
  has_better_ratio(edit self, edit other: Self) -> Bool
}
