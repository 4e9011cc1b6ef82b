// Facts about gaps that the proofs of growing.stet rest on.
part of gaps

pub proof fn gaps_are_mutual(rows: [Row], left: [Int], right: [Int]) {
  claim gap_between(rows, left, right) == gap_between(rows, right, left)

  prove every a in left {
    every b in right {
      total_difference(rows, a, b) == total_difference(rows, b, a)
        and books_in_common(rows, a, b) == books_in_common(rows, b, a)
    }
  }

  sum_by_rows_or_columns(
    left,
    right,
    (a, b) => total_difference(rows, a, b),
    a => right.sum(b => total_difference(rows, a, b)),
    b => left.sum(a => total_difference(rows, b, a)),
  )
  sum_by_rows_or_columns(
    left,
    right,
    (a, b) => books_in_common(rows, a, b),
    a => right.sum(b => books_in_common(rows, a, b)),
    b => left.sum(a => books_in_common(rows, b, a)),
  )
}

pub proof fn gaps_add_up(rows: [Row], left: [Int], right: [Int], other: [Int]) {
  spec (a, b) = (gap_between(rows, left, other), gap_between(rows, right, other))
  claim gap_between(rows, left + right, other)
    == TrueGap { total: a.total + b.total, shared: a.shared + b.shared }
}

// So a search or a sort by `is_closer` can't go round in circles.
pub proof fn closeness_carries_over(a: TrueGap, b: TrueGap, c: TrueGap) {
  require is_possible(a) and is_possible(b) and is_possible(c)
  claim if is_closer(a, b) and is_closer(b, c) { is_closer(a, c) }
}

pub proof fn agreement_leaves_no_gap(rows: [Row], left: [Int], right: [Int]) {
  claim if everyone_agrees(rows) { gap_between(rows, left, right).total == 0 } by {
    prove every mine in left {
      every theirs in right { total_difference(rows, mine, theirs) == 0 }
    }
  }
}
