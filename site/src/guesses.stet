// What a member might read next, allowing for harsh and generous raters.
import ./kinship
import ./offsets { books_in_common, nearest, total_lead }
import ./ratings { Ratings, Row, rounded, scale_of }
import ./sheet { Sheet }

part proofs/guesses

// What a member might rate a book, going by `raters` others. It can be off either end of the scale.
pub data Guess { book: Int, rating: Int, raters: Int }

// A guess, by how far it falls short of the member's own highest rating. That doesn't depend on how
// high they mark, so neither can the choice among these.
data Prospect { book: Int, shortfall: Int, raters: Int }

spec fn has_a_say(own: Row, mate: Row, book: Int) -> Bool {
  own.size == mate.size and mate.get(book) is some(some(_)) and books_in_common(own, mate) >= 3
}

// A mate's rating on the member's own scale, or 0 if they have no say.
spec fn moved(own: Row, mate: Row, book: Int) -> Int {
  opaque

  if not has_a_say(own, mate, book) { return 0 }
  Int(mate[book] else 0) + nearest(total_lead(own, mate), books_in_common(own, mate))
}

spec fn say_count(table: Ratings, member: Int, basket: [Int], book: Int) -> Int {
  basket.count(mate => has_a_say(table.rows[member], table.rows[mate], book))
}

spec fn moved_total(table: Ratings, member: Int, basket: [Int], book: Int) -> Int {
  basket.sum(mate => moved(table.rows[member], table.rows[mate], book))
}

// The books that a member hasn't rated or given up, and whose guess is in the top third of their
// own range.
pub fn best(given: Sheet, member: Int, basket: [Int]) -> List<Guess> {
  require 0 <= member < given.table.rows.size
  require every mate in basket { 0 <= mate < given.table.rows.size }
  spec own = scale_of(given.table.rows[member])
  claim result.size <= 3
  claim every found in result {
    given.table.rows[member].get(found.book) == some(none) and not given.dnf[member][found.book]
  }

  claim every found in result {
    found.raters >= 1
      and found.raters == say_count(given.table, member, basket, found.book)
      and found.rating
        == nearest(moved_total(given.table, member, basket, found.book), found.raters)
  }

  claim every found in result { 3 * found.rating >= own.lowest + 2 * own.highest }

  scale = scale_of(given.table.rows[member])
  shortlist(prospects(given, member, basket, scale.highest), scale.width()).map(found => Guess {
    book: found.book,
    rating: scale.highest - found.shortfall,
    raters: found.raters,
  })
}

// It makes no difference to the books, or to their order, how high anyone marks.
pub proof fn shifts_change_no_suggestion(
  before: Sheet,
  after: Sheet,
  amounts: [Int],
  member: Int,
  basket: [Int],
) {
  require offsets.are_shifted(before.table.rows, after.table.rows, amounts)
    and before.dnf == after.dnf
  require 0 <= member < before.table.rows.size
  require every mate in basket { 0 <= mate < before.table.rows.size }
  claim best(after, member, basket).map(found => found.book)
    == best(before, member, basket).map(found => found.book)

  spec (own, next) = (before.table.rows[member], after.table.rows[member])
  own_scale_follows_a_shift(own, next, amounts[member])
  prove every book in 0..own.size {
    prospect(after.table, member, basket, book, scale_of(next).highest)
      == prospect(before.table, member, basket, book, scale_of(own).highest)
  } by {
    guesses_follow_a_shift(before.table, after.table, amounts, member, basket, book)
  }

  prove prospects(after, member, basket, scale_of(next).highest)
    == prospects(before, member, basket, scale_of(own).highest)
}

fn prospects(given: Sheet, member: Int, basket: [Int], highest: Int) -> List<Prospect?> {
  List.filled_by(given.table.column_names.size, book => {
    is_new = given.table.rows[member][book] is none and not given.dnf[member][book]
    if is_new { prospect(given.table, member, basket, book, highest) } else { none }
  })
}

fn prospect(table: Ratings, member: Int, basket: [Int], book: Int, highest: Int) -> Prospect? {
  require 0 <= member < table.rows.size and 0 <= book < table.column_names.size
  require every mate in basket { 0 <= mate < table.rows.size }
  spec count = say_count(table, member, basket, book)
  claim (result is none) == (count == 0)
  claim if result is some(found) {
    found.book == book
      and found.raters == count
      and found.shortfall == highest - nearest(moved_total(table, member, basket, book), count)
  }

  var total = 0, raters = 0
  for at, mate in basket {
    invariant total == moved_total(table, member, basket[..at], book)

    rating = table.rows[mate][book] else continue
    offset = offsets.between(table.rows[member], table.rows[mate]) else continue
    total += rating + rounded(offset.total, offset.shared)
    raters += 1
  }

  if raters == 0 { return none }
  Prospect { book, shortfall: highest - rounded(total, raters), raters }
}

// The sort is stable, which leaves ties in the table's order.
fn shortlist(all: [Prospect?], range_width: Int) -> List<Prospect> {
  var liked = all.filter_map(found => found).filter(found => 3 * found.shortfall <= range_width)
  liked.sort_by(found => (found.shortfall, -found.raters))
  liked.truncate(kinship.most_suggestions)
  liked
}
