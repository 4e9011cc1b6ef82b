// Facts about gaps that the proofs of growing.stet rest on.
part of gaps

pub proof fn gaps_are_mutual(distances: Distances, left: [Int], right: [Int]) {
  claim gap_between(distances, left, right) == gap_between(distances, right, left)

  sum_by_rows_or_columns(
    left,
    right,
    (a, b) => total_between(distances, a, b),
    a => right.sum(b => total_between(distances, a, b)),
    b => left.sum(a => total_between(distances, b, a)),
  )
  sum_by_rows_or_columns(
    left,
    right,
    (a, b) => shared_between(distances, a, b),
    a => right.sum(b => shared_between(distances, a, b)),
    b => left.sum(a => shared_between(distances, b, a)),
  )
}

pub proof fn gaps_add_up(distances: Distances, left: [Int], right: [Int], other: [Int]) {
  spec (a, b) = (gap_between(distances, left, other), gap_between(distances, right, other))
  claim gap_between(distances, left + right, other)
    == TrueGap { total: a.total + b.total, shared: a.shared + b.shared }
}

// So a search or a sort by `is_closer` can't go round in circles.
pub proof fn closeness_carries_over(a: TrueGap, b: TrueGap, c: TrueGap) {
  require is_possible(a) and is_possible(b) and is_possible(c)
  claim if is_closer(a, b) and is_closer(b, c) { is_closer(a, c) }
}

pub proof fn agreement_leaves_no_gap(distances: Distances, left: [Int], right: [Int]) {
  claim if are_all_zero(distances) { gap_between(distances, left, right).total == 0 }
}

proof fn true_gaps_are_mutual(mine: [Rating?], theirs: [Rating?], measure: Measure) {
  require mine.size == theirs.size
  claim is_possible(true_gap(mine, theirs, measure))
  claim true_gap(mine, theirs, measure) == true_gap(theirs, mine, measure)

  offsets.offsets_are_mutual(mine, theirs)
}

proof fn shifts_change_no_gap(
  before: Ratings,
  after: Ratings,
  amounts: [Int],
  mine: Int,
  theirs: Int,
) {
  require offsets.are_shifted(before.rows, after.rows, amounts)
  require 0 <= mine < before.rows.size and 0 <= theirs < before.rows.size
  claim true_gap(after.rows[mine], after.rows[theirs], :allowing)
    == true_gap(before.rows[mine], before.rows[theirs], :allowing)

  offsets.offsets_absorb_shifts(
    before.rows[mine],
    before.rows[theirs],
    after.rows[mine],
    after.rows[theirs],
    amounts[mine],
    amounts[theirs],
  )
}

pub proof fn shifts_change_no_distance(before: Ratings, after: Ratings, amounts: [Int]) {
  require offsets.are_shifted(before.rows, after.rows, amounts)
  claim if Distances(before, :allowing) returns one and Distances(after, :allowing) returns other {
    identical(one, other)
  }

  prove every mine in 0..before.rows.size {
    every theirs in 0..before.rows.size {
      true_gap(after.rows[mine], after.rows[theirs], :allowing)
        == true_gap(before.rows[mine], before.rows[theirs], :allowing)
    }
  } by {
    shifts_change_no_gap(before, after, amounts, mine, theirs)
  }
}

pub proof fn agreement_leaves_no_distance(table: Ratings, measure: Measure) {
  claim every mine in table.rows {
    every theirs in table.rows {
      if everyone_agrees(table.rows) { true_gap(mine, theirs, measure).total == 0 }
    }
  } by {
    if everyone_agrees(table.rows) { blanks_never_divide(mine, theirs, measure) }
  }
}
