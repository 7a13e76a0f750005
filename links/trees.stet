// The best order of trees, by Horn's rule: a task goes by the best ratio of any run of tasks that
// it could begin.

part of dofirst

// Returns a rank for each task, such that it's best to do the lowest that's ready. `runs` starts
// with each task as a run of its own. A run's head is its first task.
//
// From the leaves up, each task's run is joined by the best run below it, for as long as that has a
// better ratio. A head is ranked when its run joins another, or else at the end. So a run's other
// tasks all rank below its head, and nothing interrupts it once it has begun.
fn rank_trees<Run: LongRun>(take runs: List<Run>, parents: [Int?], workable: [Int]) -> List<Int> {
  proved require parents.size == workable.size == runs.size, are_indexes(workable, runs.size)
  proved require every each in parents {
    if each is some(parent) { 0 <= parent < runs.size }
  }

  claim result.size == runs.size

  // The heaps name each run by its head.
  var below = List.filled_by(runs.size, _ => Heap<Int>()), finished = List<Int>()
  var ranks = List.filled(runs.size, 0), ranked = 0
  for turn, head in reverse workable {
    invariant are_indexes(finished, parents.size)
      and every heap in below { are_indexes(heap.items(), parents.size) }
    invariant ranked + finished.size + below.sum(heap => heap.size) == parents.size - turn

    var heads = replace(edit below[head], Heap())
    ranked = grow_run(head, edit heads, edit runs, edit ranks, ranked)
    if parents[head] is some(parent) {
      merge_heads(edit below[parent], heads, edit runs)
    } else {
      finished.append(heads.into_list())
    }
  }

  for at, head in sorted_heads(finished, edit runs) { ranks[head] = ranked + at }
  ranks
}

// Joins the better runs among `heads` to the head's own, and then adds that to them. It ranks those
// that it joins from `first_rank` on, and returns the next rank.
fn grow_run<Run: LongRun>(
  head: Int,
  edit heads: Heap<Int>,
  edit runs: [Run],
  edit ranks: [Int],
  first_rank: Int,
) -> Int {
  proved require ranks.size == runs.size,
    0 <= head < runs.size,
    are_indexes(heads.items(), runs.size)
  proved require 0 <= first_rank, first_rank + heads.size <= runs.size
  claim are_indexes(heads.items(), runs.size)
  claim result >= 0 and result + heads.size == first_rank + old heads.size + 1

  var rank = first_rank
  while heads.peek() is some(best) and is_better_run(edit runs, best, head) {
    invariant are_indexes(heads.items(), ranks.size)
    invariant rank >= 0 and rank + heads.size == first_rank + old heads.size
    decreases heads.size

    runs.edit_two(head, best, (front, back) => front.join(edit back))
    ranks[best] = rank
    rank += 1
    heads.pop((a, b) => is_better_run(edit runs, a, b))
  }

  heads.push(head, (a, b) => is_better_run(edit runs, a, b))
  rank
}

fn is_better_run<Run: LongRun>(edit runs: [Run], a: Int, b: Int) -> Bool {
  require 0 <= a < runs.size, 0 <= b < runs.size
  claim if result { a != b }

  a != b and runs.edit_two(a, b, (run, other) => run.has_better_ratio(edit other))
}

// Moving the smaller heap's heads keeps a deep tree from taking quadratic time.
fn merge_heads<Run: LongRun>(edit heads: Heap<Int>, take more: Heap<Int>, edit runs: [Run]) {
  proved require are_indexes(heads.items(), runs.size), are_indexes(more.items(), runs.size)
  claim are_indexes(heads.items(), runs.size) and heads.size == old heads.size + old more.size

  if more.size > heads.size { swap(edit heads, edit more) }
  spec total = heads.size + more.size
  var rest = more.into_list()
  while rest.pop() is some(head) {
    invariant are_indexes(heads.items(), runs.size) and are_indexes(rest, runs.size)
    invariant heads.size + rest.size == total

    heads.push(head, (a, b) => is_better_run(edit runs, a, b))
  }
}
