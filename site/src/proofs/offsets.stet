// Facts about offsets that the proofs of gaps.stet and suggestions.stet rest on.
part of offsets

pub proof fn offsets_are_mutual(mine: [Rating?], theirs: [Rating?]) {
  require mine.size == theirs.size

  spec (total, shared) = (total_lead(mine, theirs), books_in_common(mine, theirs))
  claim books_in_common(theirs, mine) == shared and total_lead(theirs, mine) == -total
  claim total_left_over(theirs, mine, -total, shared)
    == total_left_over(mine, theirs, total, shared)
}

// The offset takes up all of a shift, so what's left of each difference stays the same.
pub proof fn offsets_absorb_shifts(
  mine: [Rating?],
  theirs: [Rating?],
  my_next: [Rating?],
  their_next: [Rating?],
  my_shift: Int,
  their_shift: Int,
) {
  require mine.size == theirs.size
  require is_shifted(mine, my_next, my_shift) and is_shifted(theirs, their_next, their_shift)

  spec (total, shared) = (total_lead(mine, theirs), books_in_common(mine, theirs))
  spec next_total = total + (my_shift - their_shift) * shared
  claim books_in_common(my_next, their_next) == shared
  claim total_lead(my_next, their_next) == next_total
  claim total_left_over(my_next, their_next, next_total, shared)
    == total_left_over(mine, theirs, total, shared)

  prove every end in 0..=mine.size {
    range_list(0, end).sum(book => lead(my_next[book], their_next[book]))
      == range_list(0, end).sum(book => lead(mine[book], theirs[book]))
        + (my_shift - their_shift) * range_list(0, end)
          .count(book => is_shared(mine[book], theirs[book]))
  }

  prove every book in 0..mine.size {
    left_over(my_next[book], their_next[book], next_total, shared)
      == left_over(mine[book], theirs[book], total, shared)
  }
}

// This is why halves go up, and not away from zero.
pub proof fn rounding_follows_a_shift(total: Int, count: Int, amount: Int) {
  require count > 0
  claim nearest(total + amount * count, count) == nearest(total, count) + amount
}
