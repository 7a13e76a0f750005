// Lemmas about chains of checks.

part of dofirst

// The number of outcomes in which every check passes.
spec fn passes(chain: [Check]) -> Int {
  claim result >= 0

  first = chain.first() else return 1
  (first.rejects.out_of - first.rejects.times) * passes(chain[1..])
}

// The back only runs in the outcomes that pass all of the front.
proof fn tally_of_join(front: [Check], back: [Check]) {
  decreases front.size
  claim outcomes(front + back) == outcomes(front) * outcomes(back)
  claim passes(front + back) == passes(front) * passes(back)
  claim time_spent(front + back)
    == time_spent(front) * outcomes(back) + passes(front) * time_spent(back)

  if front.size > 0 { tally_of_join(front[1..], back) }
}

proof fn outcomes_multiply_faces(chain: [Check], faces: [fraction.Factor]) {
  require faces.size == chain.size, every at, check in chain { faces[at] == check.rejects.out_of }
  decreases chain.size
  claim outcomes(chain) == fraction.product(faces)

  if chain.size > 0 { outcomes_multiply_faces(chain[1..], faces[1..]) }
}

proof fn outcomes_ignore_order(chain: [Check], other: [Check]) {
  require is_permutation(chain, other)
  decreases chain.size
  claim outcomes(chain) == outcomes(other)

  if chain.first() is some(first) and other.find_where(check => check == first) is some(at) {
    tally_of_join(other[..at], other[at..])
    tally_of_join(other[..at], other[at + 1..])
    outcomes_ignore_order(chain[1..], other[..at] + other[at + 1..])
  }
}

// Whichever of two checks goes first saves the other's duration when it rejects.
proof fn pair_after_exchange(a: Check, b: Check) {
  claim outcomes([a, b]) == outcomes([b, a]) and passes([a, b]) == passes([b, a])
  claim ranks_before(a, b) or time_spent([b, a]) <= time_spent([a, b])
}

proof fn time_after_exchange(chain: [Check], at: Int) {
  require 0 <= at < chain.size - 1
  claim ranks_before(chain[at], chain[at + 1])
    or time_spent(exchanged(chain, at)) <= time_spent(chain)

  (front, a, b, back) = (chain[..at], chain[at], chain[at + 1], chain[at + 2..])
  prove chain == front + ([a, b] + back) and exchanged(chain, at) == front + ([b, a] + back)
  pair_after_exchange(a, b)
  prove ranks_before(a, b) or time_spent([b, a] + back) <= time_spent([a, b] + back) by {
    tally_of_join([a, b], back)
    tally_of_join([b, a], back)
  }

  tally_of_join(front, [a, b] + back)
  tally_of_join(front, [b, a] + back)
}

proof fn rejection_rule_is_best(best: [Check], checks: [Check]) {
  require best.size <= Size.max_items()
  require best.sorted(ranks_before), is_permutation(best, checks)
  claim every other: List<Check> {
    if is_permutation(other, checks) {
      outcomes(best) == outcomes(other) and time_spent(best) <= time_spent(other)
    }
  }

  prove every chain: List<Check> {
    every at in 0..chain.size - 1 {
      ranks_before(chain[at], chain[at + 1])
        or time_spent(exchanged(chain, at)) <= time_spent(chain)
    }
  } by {
    time_after_exchange(chain, at)
  }

  prove every other: List<Check> {
    if is_permutation(other, checks) {
      outcomes(best) == outcomes(other) and time_spent(best) <= time_spent(other)
    }
  } by {
    outcomes_ignore_order(best, other)
    sorted_is_best([], best, other, ranks_before, time_spent)
  }
}

proof fn ranks_are_consistent(a: Check, b: Check, c: Check) {
  claim not (ranks_before(a, b) and ranks_before(b, a))
  claim not ranks_before(a, c) or ranks_before(a, b) or ranks_before(b, c)

  ratios_are_transitive(
    c.duration * c.rejects.out_of,
    c.rejects.times,
    b.duration * b.rejects.out_of,
    b.rejects.times,
    a.duration * a.rejects.out_of,
    a.rejects.times,
  )
}

// If a/x <= b/y and b/y <= c/z, then a/x <= c/z.
proof fn ratios_are_transitive(a: Int, x: Int, b: Int, y: Int, c: Int, z: Int) {
  require a >= 0, c >= 0
  claim if b > 0 and a * y <= b * x and b * z <= c * y { a * z <= c * x }
}

proof fn rejection_rule_is_an_ordering(checks: [Check]) {
  claim is_strict_weak_order(checks, ranks_before)

  prove every a in checks {
    every b in checks {
      every c in checks {
        not ranks_before(a, c) or ranks_before(a, b) or ranks_before(b, c)
      }
    }
  } by {
    ranks_are_consistent(a, b, c)
  }
}

proof fn no_saving_is_a_tie(saving: Fraction, time_saved: Int, outcome_count: Int) {
  require saving.equals(time_saved, outcome_count)
  claim saving.equals(0, 1) == (time_saved == 0)
}
