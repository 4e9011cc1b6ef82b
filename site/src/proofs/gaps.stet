// Facts about gaps that the proofs of growing.stet rest on.
part of gaps

pub proof fn gaps_are_mutual(distances: Distances, left: [Int], right: [Int]) {
  claim gap_between(distances, left, right) == gap_between(distances, right, left)

  prove every a in left {
    every b in right {
      total_between(distances, a, b) == total_between(distances, b, a)
        and shared_between(distances, a, b) == shared_between(distances, b, a)
    }
  }

  sum_by_rows_or_columns(
    left,
    right,
    (a, b) => total_between(distances, a, b),
    a => right.sum(b => total_between(distances, a, b)),
    b => left.sum(a => total_between(distances, b, a)),
  )
  sum_by_rows_or_columns(
    left,
    right,
    (a, b) => shared_between(distances, a, b),
    a => right.sum(b => shared_between(distances, a, b)),
    b => left.sum(a => shared_between(distances, b, a)),
  )
}

pub proof fn gaps_add_up(distances: Distances, left: [Int], right: [Int], other: [Int]) {
  spec (a, b) = (gap_between(distances, left, other), gap_between(distances, right, other))
  claim gap_between(distances, left + right, other)
    == TrueGap { total: a.total + b.total, shared: a.shared + b.shared }
}

// So a search or a sort by `is_closer` can't go round in circles.
pub proof fn closeness_carries_over(a: TrueGap, b: TrueGap, c: TrueGap) {
  require is_possible(a) and is_possible(b) and is_possible(c)
  claim if is_closer(a, b) and is_closer(b, c) { is_closer(a, c) }
}

pub proof fn agreement_leaves_no_gap(distances: Distances, left: [Int], right: [Int]) {
  claim if are_all_zero(distances) { gap_between(distances, left, right).total == 0 } by {
    prove every mine in left {
      every theirs in right { total_between(distances, mine, theirs) == 0 }
    }
  }
}
