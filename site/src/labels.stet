// A basket's favorite, and the books that set it apart from everyone else.
import ./ratings { Ratings, Scale, rounded }

const most_higher = 3
const most_lower = 2

// The ratings that some people gave one book.
pub data Tally { total: Int = 0, raters: Int = 0 }

fn Tally.add(edit self, rating: Int) {
  @total += rating
  @raters += 1
}

spec fn is_below(a: Tally, b: Tally) -> Bool { a.total * b.raters < b.total * a.raters }

pub fn Tally.average(self) -> Int { rounded(@total, @raters) }

// What the claims mean by a tally. It goes through the club's members, so none can count twice.
pub spec fn is_tally(
  counted: Tally,
  table: Ratings,
  book: Int,
  members: [Int],
  is_inside: Bool,
) -> Bool {
  everyone = range_list(0, table.rows.size)
  counted.raters == everyone.count(
    member => members.has(member) == is_inside and table.rows[member][book] is not none
  )
    and counted.total == everyone.sum(member => if members.has(member) == is_inside {
      Int(table.rows[member][book] else 0)
    } else {
      0
    })
}

// How a basket rated a book, and how everyone else did.
pub data Trait { book: Int, inside: Tally, outside: Tally }

// The basket's average less the others', multiplied by both counts so that it's exact.
fn Trait.lean(self) -> Int {
  @inside.total * @outside.raters - @outside.total * @inside.raters
}

// A difference counts for more when more people on each side stand behind it.
fn Trait.strength(self) -> Int {
  claim result == weight(self)

  1000 * @lean().abs() / ((@inside.raters + 1) * (@outside.raters + 1))
}

// A book stands out if the averages differ by an eighth of the scale, which is half a star in five.
fn Trait.stands_out(self, scale_width: Int) -> Bool {
  @inside.raters >= 2
    and @outside.raters >= 1
    and 8 * @lean().abs() >= scale_width * @inside.raters * @outside.raters
}

// Whether these ratings have the higher average, compared exactly, or the same from more people.
fn Tally.beats(self, other: Tally) -> Bool {
  (@total * other.raters, @raters) > (other.total * @raters, other.raters)
}

// The book that a basket liked best, and those that it rated higher and lower than the rest did,
// with the strongest first.
pub data Label { favorite: Trait?, higher: List<Trait>, lower: List<Trait> }

pub fn Label.sets_apart(self) -> Bool { not (@higher.is_empty() and @lower.is_empty()) }

// Whether a trait's figures are those of the ratings that were given, with no blank among them.
spec fn is_true_to(found: Trait, table: Ratings, members: [Int]) -> Bool {
  0 <= found.book < table.column_names.size
    and is_tally(found.inside, table, found.book, members, true)
    and is_tally(found.outside, table, found.book, members, false)
}

pub fn trait_of(table: Ratings, members: [Int], book: Int) -> Trait {
  require 0 <= book < table.column_names.size
  claim result.book == book and is_true_to(result, table, members)

  var inside = Tally {}, outside = Tally {}
  for member in 0..table.rows.size {
    rating = table.rows[member][book] else continue
    if members.has(member) { inside.add(rating) } else { outside.add(rating) }
  }

  Trait { book, inside, outside }
}

// Whether a label may use a trait: two of the basket rated the book, and so did someone else.
spec fn is_fair(found: Trait, table: Ratings, members: [Int]) -> Bool {
  is_true_to(found, table, members) and found.inside.raters >= 2 and found.outside.raters >= 1
}

// Whether the average of `a` is above that of `b` by an eighth of the scale or more.
spec fn is_well_above(a: Tally, b: Tally, scale: Scale) -> Bool {
  is_below(b, a)
    and 8 * (a.total * b.raters - b.total * a.raters)
      >= (scale.highest - scale.lowest) * a.raters * b.raters
}

// The difference between the averages, scaled down by n / (n + 1) for the n raters on each side.
spec fn weight(found: Trait) -> Int {
  opaque
  (a, b) = (found.inside, found.outside)
  1000 * (a.total * b.raters - b.total * a.raters).abs() / ((a.raters + 1) * (b.raters + 1))
}

// A tie goes to the book that comes first in the table.
spec fn outranks(a: Trait, b: Trait) -> Bool {
  weight(a) > weight(b) or (weight(a) == weight(b) and a.book < b.book)
}

// Whether these books have the strongest first, with none repeated.
spec fn is_ranked(shown: [Trait]) -> Bool {
  every later in 0..shown.size {
    every earlier in 0..later { outranks(shown[earlier], shown[later]) }
  }
}

// Whether a book is shown, or else all `most` places went to books that outrank it.
spec fn has_its_due(other: Trait, shown: [Trait], most: Int) -> Bool {
  shown.has(other) or (shown.size == most and every found in shown { outranks(found, other) })
}

// Whether a book may be the favorite. Like any on a label, it needs two of the basket's ratings.
spec fn is_in_the_running(found: Trait, table: Ratings, members: [Int]) -> Bool {
  is_true_to(found, table, members) and found.inside.raters >= 2
}

// The higher average wins. A tie goes to more ratings in the basket, and then to the table's order.
spec fn is_liked_as_well(a: Trait, b: Trait) -> Bool {
  if is_below(b.inside, a.inside) { return true }
  if is_below(a.inside, b.inside) { return false }
  a.inside.raters > b.inside.raters or (a.inside.raters == b.inside.raters and a.book <= b.book)
}

pub fn label(table: Ratings, members: [Int], scale: Scale) -> Label {
  claim if result.favorite is some(best) { is_in_the_running(best, table, members) }

  // There's a favorite whenever any book is in the running, and none of those is liked better.
  claim every other: Trait {
    if is_in_the_running(other, table, members) {
      result.favorite is some(best) and is_liked_as_well(best, other)
    }
  }

  // A card never shows a book with a better average than the one that it calls the favorite.
  claim every found in result.higher + result.lower {
    result.favorite is some(best) and not is_below(best.inside, found.inside)
  }

  claim every found in result.higher { is_fair(found, table, members) }
  claim every found in result.lower { is_fair(found, table, members) }

  claim result.higher.size <= 3 and is_ranked(result.higher)
  claim result.lower.size <= 2 and is_ranked(result.lower)

  // No basket is said to dislike a book that it rated as well as the others did, or the reverse.
  claim every found in result.higher { is_well_above(found.inside, found.outside, scale) }
  claim every found in result.lower { is_well_above(found.outside, found.inside, scale) }

  // A book that sets the basket apart is only left out for lack of room.
  claim every other: Trait {
    if is_fair(other, table, members) and is_well_above(other.inside, other.outside, scale) {
      has_its_due(other, result.higher, 3)
    }
  }

  claim every other: Trait {
    if is_fair(other, table, members) and is_well_above(other.outside, other.inside, scale) {
      has_its_due(other, result.lower, 2)
    }
  }

  books = List.filled_by(table.column_names.size, book => trait_of(table, members, book))

  // A book has only one true set of figures, so the claims' `other` is always one of these.
  prove every other: Trait {
    if is_true_to(other, table, members) { books[other.book] == other and books.has(other) }
  }

  var traits = List<Trait>()
  for book, found in books {
    invariant every kept in traits { is_fair(kept, table, members) }
    invariant every kept in traits { kept.book < book and kept.stands_out(scale.width()) }
    invariant is_in_table_order(traits)
    invariant every other: Trait {
      if is_fair(other, table, members) and other.book < book and is_far_apart(other, scale) {
        traits.has(other)
      }
    }

    if found.stands_out(scale.width()) { traits.push(found) }
  }

  Label {
    favorite: favorite_among(books),
    higher: strongest(traits.filter(found => found.lean() > 0), most_higher),
    lower: strongest(traits.filter(found => found.lean() < 0), most_lower),
  }
}

fn favorite_among(books: [Trait]) -> Trait? {
  proved require is_in_table_order(books)
  claim if result is some(best) { books.has(best) and best.inside.raters >= 2 }
  claim every other in books {
    if other.inside.raters >= 2 { result is some(best) and is_liked_as_well(best, other) }
  }

  var favorite: Trait? = none
  for place, found in books {
    invariant if favorite is some(best) { books[..place].has(best) and best.inside.raters >= 2 }

    // Averages are ordered, so a book that beats the best so far beats all that came before it.
    invariant every other in books[..place] {
      if other.inside.raters >= 2 { favorite is some(best) and is_liked_as_well(best, other) }
    }

    if found.inside.raters < 2 { continue }
    if favorite is some(best) and not found.inside.beats(best.inside) { continue }
    favorite = found
  }

  favorite
}

spec fn is_far_apart(found: Trait, scale: Scale) -> Bool {
  is_well_above(found.inside, found.outside, scale)
    or is_well_above(found.outside, found.inside, scale)
}

spec fn is_in_table_order(traits: [Trait]) -> Bool {
  every later in 0..traits.size {
    every earlier in 0..later { traits[earlier].book < traits[later].book }
  }
}

// Returns the `most` strongest. The sort is stable, which leaves ties in the table's order.
fn strongest(traits: [Trait], most: Size) -> List<Trait> {
  proved require is_in_table_order(traits)
  claim result.size <= most and is_ranked(result)
  claim every found in result { traits.has(found) }
  claim every other in traits { has_its_due(other, result, most) }

  var ranked = traits.sorted_by(found => -found.strength())
  prove is_ranked(ranked)
  ranked.truncate(most)
  ranked
}

// Returns the strongest of a label's higher books, or of its lower ones, that isn't the favorite.
pub fn strongest_besides(shown: [Trait], favorite: Trait) -> Trait? {
  claim if result is some(found) { shown.has(found) and found.book != favorite.book }
  claim if shown.all(found => found.inside.raters >= 2 and found.outside.raters >= 1)
      and is_ranked(shown) {
    every other in shown {
      other.book == favorite.book
        or (result is some(found) and (found == other or outranks(found, other)))
    }
  }

  shown.first_where(found => found.book != favorite.book)
}
