// Sorts the runs that Horn's rule ends with, by their ratios.
//
// Comparing two of them may edit them. With such a comparison, `sort_with` takes many minutes to
// prove, and emptying a heap makes a long list a third slower.

part of dofirst

fn sorted_heads<Run: LongRun>(take heads: List<Int>, edit runs: [Run]) -> List<Int> {
  proved require are_indexes(heads, runs.size)
  claim are_indexes(result, runs.size) and result.size == old heads.size

  var width = 1
  while width < heads.size {
    invariant are_indexes(heads, runs.size) and heads.size == old heads.size and width > 0
    decreases heads.size - width

    var merged = List<Int>()
    while merged.size < heads.size {
      decreases heads.size - merged.size

      middle = min(merged.size + width, heads.size)
      end = min(middle + width, heads.size)
      append_merged(heads[merged.size..middle], heads[middle..end], edit merged, edit runs)
    }

    heads = merged
    width *= 2
  }

  heads
}

fn append_merged<Run: LongRun>(
  left: [Int],
  right: [Int],
  edit merged: List<Int>,
  edit runs: [Run],
) {
  proved require are_indexes(left, runs.size),
    are_indexes(right, runs.size),
    are_indexes(merged, runs.size)
  claim are_indexes(merged, runs.size) and merged.size == old merged.size + left.size + right.size

  var taken = 0
  for head in left {
    while taken < right.size and is_better_run(edit runs, right[taken], head) {
      merged.push(right[taken])
      taken += 1
    }

    merged.push(head)
  }

  merged.extend(right[taken..])
}
