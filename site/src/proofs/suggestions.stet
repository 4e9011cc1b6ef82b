// Why a guess moves with its member's own ratings, and with nobody else's.
part of suggestions

proof fn own_scale_follows_a_shift(own: Row, next: Row, amount: Int) {
  require offsets.is_shifted(own, next, amount)
  claim scale_of(next).width() == scale_of(own).width()
  claim if own.any(cell => cell is not none) {
    scale_of(next).highest == scale_of(own).highest + amount
  }
}

proof fn moved_ratings_follow_a_shift(
  before: Ratings,
  after: Ratings,
  amounts: [Int],
  member: Int,
  mate: Int,
  book: Int,
) {
  require offsets.are_shifted(before.rows, after.rows, amounts)
  require 0 <= member < before.rows.size and 0 <= mate < before.rows.size
  require 0 <= book < before.column_names.size

  spec (own, theirs) = (before.rows[member], before.rows[mate])
  spec (own_next, their_next) = (after.rows[member], after.rows[mate])
  claim has_a_say(own_next, their_next, book) == has_a_say(own, theirs, book)
  claim moved(own_next, their_next, book)
    == moved(own, theirs, book) + if has_a_say(own, theirs, book) { amounts[member] } else { 0 }

  offsets.offsets_absorb_shifts(own, theirs, own_next, their_next, amounts[member], amounts[mate])
  if has_a_say(own, theirs, book) {
    offsets.rounding_follows_a_shift(
      total_lead(own, theirs),
      books_in_common(own, theirs),
      amounts[member] - amounts[mate],
    )
  }
}

proof fn guesses_follow_a_shift(
  before: Ratings,
  after: Ratings,
  amounts: [Int],
  member: Int,
  basket: [Int],
  book: Int,
) {
  require offsets.are_shifted(before.rows, after.rows, amounts)
  require 0 <= member < before.rows.size and 0 <= book < before.column_names.size
  require every mate in basket { 0 <= mate < before.rows.size }

  spec (total, count) =
    (moved_total(before, member, basket, book), say_count(before, member, basket, book))
  claim say_count(after, member, basket, book) == count
  claim moved_total(after, member, basket, book) == total + amounts[member] * count
  claim if count > 0 {
    before.rows[member].any(cell => cell is not none)
      and nearest(moved_total(after, member, basket, book), count)
        == nearest(total, count) + amounts[member]
  }

  if basket.size > 0 {
    guesses_follow_a_shift(before, after, amounts, member, basket[..basket.size - 1], book)
    moved_ratings_follow_a_shift(before, after, amounts, member, basket[basket.size - 1], book)
  }

  if count > 0 {
    offsets.rounding_follows_a_shift(total, count, amounts[member])
  }
}
