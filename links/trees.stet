// The best order of trees, by Horn's rule: a task goes by the best ratio of any run of tasks that
// it could begin.

part of dofirst

// Returns a rank for each task, such that it's best to do the lowest that's ready.
//
// From the leaves up, each task begins a block, and takes in the best block below it for as long as
// that has a better ratio. A head is ranked when its block is taken in, or else at the end. So a
// block's other tasks all rank below its head, and nothing interrupts it once it has begun.
fn rank_trees<B: Block>(edit blocks: [B], leaders: [Int?], workable: [Int]) -> List<Int> {
  proved require leaders.size == workable.size == blocks.size, are_indexes(workable, blocks.size)
  proved require every each in leaders {
    if each is some(leader) { 0 <= leader < blocks.size }
  }

  claim result.size == blocks.size

  // The heaps name each block by its head.
  var below = List.filled_by(blocks.size, _ => Heap<Int>()), finished = List<Int>()
  var ranks = List.filled(blocks.size, 0), ranked = 0
  for turn, head in reverse workable {
    invariant are_indexes(finished, leaders.size)
      and every heap in below { are_indexes(heap.items(), leaders.size) }
    invariant ranked + finished.size + below.sum(heap => heap.size) == leaders.size - turn

    var heads = replace(edit below[head], Heap())
    ranked = grow_block(head, edit heads, edit blocks, edit ranks, ranked)
    if leaders[head] is some(leader) {
      merge_heads(edit below[leader], heads, edit blocks)
    } else {
      finished.append(heads.into_list())
    }
  }

  for at, head in sorted_heads(finished, edit blocks) { ranks[head] = ranked + at }
  ranks
}

// Takes the better blocks among `heads` into the head's own, and then adds that to them. It ranks
// those that it takes in from `first_rank` on, and returns the next rank.
fn grow_block<B: Block>(
  head: Int,
  edit heads: Heap<Int>,
  edit blocks: [B],
  edit ranks: [Int],
  first_rank: Int,
) -> Int {
  proved require ranks.size == blocks.size,
    0 <= head < blocks.size,
    are_indexes(heads.items(), blocks.size)
  proved require 0 <= first_rank, first_rank + heads.size <= blocks.size
  claim are_indexes(heads.items(), blocks.size)
  claim result >= 0 and result + heads.size == first_rank + old heads.size + 1

  var rank = first_rank
  while heads.peek() is some(best) and is_better_block(edit blocks, best, head) {
    invariant are_indexes(heads.items(), ranks.size)
    invariant rank >= 0 and rank + heads.size == first_rank + old heads.size
    decreases heads.size

    blocks.edit_two(head, best, (front, back) => front.take_in(edit back))
    ranks[best] = rank
    rank += 1
    heads.pop((a, b) => is_better_block(edit blocks, a, b))
  }

  heads.push(head, (a, b) => is_better_block(edit blocks, a, b))
  rank
}

fn is_better_block<B: Block>(edit blocks: [B], a: Int, b: Int) -> Bool {
  require 0 <= a < blocks.size, 0 <= b < blocks.size
  claim if result { a != b }

  a != b and blocks.edit_two(a, b, (block, other) => block.outranks(edit other))
}

// Moving the smaller heap's heads keeps a deep tree from taking quadratic time.
fn merge_heads<B: Block>(edit heads: Heap<Int>, take more: Heap<Int>, edit blocks: [B]) {
  proved require are_indexes(heads.items(), blocks.size), are_indexes(more.items(), blocks.size)
  claim are_indexes(heads.items(), blocks.size) and heads.size == old heads.size + old more.size

  if more.size > heads.size { swap(edit heads, edit more) }
  spec total = heads.size + more.size
  var rest = more.into_list()
  while rest.pop() is some(head) {
    invariant are_indexes(heads.items(), blocks.size) and are_indexes(rest, blocks.size)
    invariant heads.size + rest.size == total

    heads.push(head, (a, b) => is_better_block(edit blocks, a, b))
  }
}
