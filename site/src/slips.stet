// What in a table looks like a slip of the keys. The preview warns of it, and changes nothing.
import ./ratings { Rating, Ratings }

spec fn holds_most(top: Int, given: [Rating]) -> Bool {
  5 * given.count(rating => rating <= top) >= 4 * given.size
}

// What a club seems to rate out of: the smallest of 5, 10 and 100 that holds four ratings in five.
pub fn usual_top(table: Ratings) -> Rating {
  claim result is 500 | 1000 | 10_000 and holds_most(result, table.given())
  claim every lower in [500, 1000] { lower >= result or not holds_most(lower, table.given()) }

  given = table.given()
  tops: [Rating; 2] = [500, 1000]
  tops.first_where(top => 5 * given.count(rating => rating <= top) >= 4 * given.size) else 10_000
}

pub data Stray { member: Int, book: Int, rating: Rating }

// The ratings that are above `top`, member by member.
pub fn strays(table: Ratings, top: Rating) -> List<Stray> {
  var found = List<Stray>()
  for member, row in table.rows {
    for book, cell in row {
      if cell is some(rating) and rating > top { found.push(Stray { member, book, rating }) }
    }
  }

  found
}

pub fn names_without_ratings(table: Ratings) -> List<Text> {
  var found = List<Text>()
  for member, row in table.rows {
    if row.all(cell => cell is none) { found.push(table.row_names[member]) }
  }

  found
}
