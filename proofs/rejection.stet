// Lemmas about chains of checks.

part of dofirst

// The number of outcomes in which every check passes.
spec fn passes(chain: [Check]) -> Int {
  claim result >= 0

  first = chain.first() else return 1
  (first.rejects.out_of - first.rejects.times) * passes(chain[1..])
}

// The back only runs in the outcomes that pass all of the front.
proof fn tally_of_join(front: [Check], back: [Check]) {
  decreases front.size
  claim outcomes(front + back) == outcomes(front) * outcomes(back)
  claim passes(front + back) == passes(front) * passes(back)
  claim time_spent(front + back)
    == time_spent(front) * outcomes(back) + passes(front) * time_spent(back)

  if front.size > 0 {
    tally_of_join(front[1..], back)
    prove (front + back)[1..] == front[1..] + back
  }
}
