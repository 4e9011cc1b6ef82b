// What a member might read next: up to three books that are new to them, and whose average in their
// basket reaches the top third of a range. The switch changes just two things, which are the
// ratings that are averaged (`tally_for`) and whose range it is (`range_for`).
import ./gaps { Measure }
import ./labels { Tally, is_tally }
import ./offsets { books_in_common, nearest, total_lead }
import ./ratings { Ratings, Row, Scale, rounded, scale_of }
import ./sheet { Sheet }

part proofs/suggestions

const most_suggestions = 3

// With the allowance, the tally's average is a guess, and can be off either end of the scale.
pub data Suggestion { key book: Int, tally: Tally }

// What a book is ranked by: how far its average falls short of the top of the range. With the
// allowance, that doesn't depend on how high the member marks, so neither can the choice of books.
data Rank { book: Int, shortfall: Int, raters: Int }

spec fn has_a_say(own: Row, mate: Row, book: Int) -> Bool {
  own.size == mate.size and mate.get(book) is some(some(_)) and books_in_common(own, mate) >= 3
}

// A mate's rating on the member's own scale, or 0 if they have no say.
spec fn moved(own: Row, mate: Row, book: Int) -> Int {
  opaque

  if not has_a_say(own, mate, book) { return 0 }
  Int(mate[book] else 0) + nearest(total_lead(own, mate), books_in_common(own, mate))
}

spec fn say_count(table: Ratings, member: Int, basket: [Int], book: Int) -> Int {
  basket.count(mate => has_a_say(table.rows[member], table.rows[mate], book))
}

spec fn moved_total(table: Ratings, member: Int, basket: [Int], book: Int) -> Int {
  basket.sum(mate => moved(table.rows[member], table.rows[mate], book))
}

pub fn best(given: Sheet, member: Int, basket: [Int], measure: Measure) -> List<Suggestion> {
  require 0 <= member < given.table.rows.size
  require every mate in basket { 0 <= mate < given.table.rows.size }
  spec club = given.table.scale()
  spec own = scale_of(given.table.rows[member])
  claim result.size <= 3 and every found in result { found.tally.raters >= 1 }

  // Nobody is sent back to a book that they rated, or gave up.
  claim every found in result {
    given.table.rows[member].get(found.book) == some(none) and not given.dnf[member][found.book]
  }

  claim if measure == :as_written {
    every found in result {
      is_tally(found.tally, given.table, found.book, basket, true)
        and 3 * found.tally.average() >= club.lowest + 2 * club.highest
    }
  }

  claim if measure == :allowing {
    every found in result {
      found.tally.raters == say_count(given.table, member, basket, found.book)
        and found.tally.total == moved_total(given.table, member, basket, found.book)
        and found.tally.average() == nearest(found.tally.total, found.tally.raters)
        and 3 * found.tally.average() >= own.lowest + 2 * own.highest
    }
  }

  // The books are just the shortlist's, which is what the proof about shifts goes by.
  claim if measure == :allowing {
    result.map(found => found.book)
      == shortlist(ranks(given, member, basket, measure, own.highest), own.width())
  }

  range = range_for(given.table, member, measure)
  books = shortlist(ranks(given, member, basket, measure, range.highest), range.width())
  books.map(book => Suggestion {
    book,
    tally: tally_for(given.table, member, basket, book, measure),
  })
}

// With the allowance, it makes no difference to the books, or to their order, how high anyone
// marks.
pub proof fn shifts_change_no_suggestion(
  before: Sheet,
  after: Sheet,
  amounts: [Int],
  member: Int,
  basket: [Int],
) {
  require offsets.are_shifted(before.table.rows, after.table.rows, amounts)
    and before.dnf == after.dnf
  require 0 <= member < before.table.rows.size
  require every mate in basket { 0 <= mate < before.table.rows.size }
  claim best(after, member, basket, :allowing).map(found => found.book)
    == best(before, member, basket, :allowing).map(found => found.book)

  spec (own, next) = (before.table.rows[member], after.table.rows[member])
  own_scale_follows_a_shift(own, next, amounts[member])
  prove every book in 0..own.size {
    count = say_count(before.table, member, basket, book)
    was = moved_total(before.table, member, basket, book)
    now = moved_total(after.table, member, basket, book)
    say_count(after.table, member, basket, book) == count
      and (count == 0
        or scale_of(next).highest - nearest(now, count)
          == scale_of(own).highest - nearest(was, count))
  } by {
    guesses_follow_a_shift(before.table, after.table, amounts, member, basket, book)
  }

  prove ranks(after, member, basket, :allowing, scale_of(next).highest)
    == ranks(before, member, basket, :allowing, scale_of(own).highest)
}

fn range_for(table: Ratings, member: Int, measure: Measure) -> Scale {
  match measure {
    :as_written => table.scale()
    :allowing => scale_of(table.rows[member])
  }
}

fn tally_for(table: Ratings, member: Int, basket: [Int], book: Int, measure: Measure) -> Tally {
  match measure {
    :as_written => labels.trait_of(table, basket, book).inside
    :allowing => moved_tally(table, member, basket, book)
  }
}

// The ratings of those in the basket who have an offset, each moved onto the member's own scale.
fn moved_tally(table: Ratings, member: Int, basket: [Int], book: Int) -> Tally {
  require 0 <= member < table.rows.size and 0 <= book < table.column_names.size
  require every mate in basket { 0 <= mate < table.rows.size }
  claim result.raters == say_count(table, member, basket, book)
  claim result.total == moved_total(table, member, basket, book)

  var total = 0, raters = 0
  for at, mate in basket {
    invariant total == moved_total(table, member, basket[..at], book)

    rating = table.rows[mate][book] else continue
    offset = offsets.between(table.rows[member], table.rows[mate]) else continue
    total += rating + rounded(offset.total, offset.shared)
    raters += 1
  }

  Tally { total, raters }
}

// A book has no rank if the member has rated it or given it up.
fn ranks(given: Sheet, member: Int, basket: [Int], measure: Measure, highest: Int) -> List<Rank?> {
  require 0 <= member < given.table.rows.size
  require every mate in basket { 0 <= mate < given.table.rows.size }

  List.filled_by(given.table.column_names.size, book => {
    is_new = given.table.rows[member][book] is none and not given.dnf[member][book]
    if not is_new { return none }
    rank_of(book, tally_for(given.table, member, basket, book, measure), highest)
  })
}

fn rank_of(book: Int, tally: Tally, highest: Int) -> Rank? {
  claim (result is none) == (tally.raters < 1)
  claim if result is some(rank) {
    rank.book == book
      and rank.raters == tally.raters
      and rank.shortfall == highest - nearest(tally.total, tally.raters)
  }

  if tally.raters < 1 { return none }
  Rank { book, shortfall: highest - tally.average(), raters: tally.raters }
}

// The sort is stable, which leaves ties in the table's order.
fn shortlist(all: [Rank?], range_width: Int) -> List<Int> {
  claim result.size <= 3
  claim every book in result {
    any entry in all {
      entry is some(rank) and rank.book == book and 3 * rank.shortfall <= range_width
    }
  }

  var liked = all.filter_map(rank => rank).filter(rank => 3 * rank.shortfall <= range_width)
  liked.sort_by(rank => (rank.shortfall, -rank.raters))
  liked.truncate(most_suggestions)
  liked.map(rank => rank.book)
}
