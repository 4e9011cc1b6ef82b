// How much higher one member marks than another, and how far apart they are once that's allowed
// for.
import ./ratings { Rating, Row, rounded }

part proofs/offsets

// With fewer books in common, an offset would explain away nearly any disagreement.
const fewest_in_common = 3

// `total` is how much higher one marked than the other in all, over `shared` books. It isn't
// divided, so that it stays exact.
pub data Offset { total: Int, shared: Int } where shared > 0

pub spec fn is_shared(mine: Rating?, theirs: Rating?) -> Bool {
  mine is not none and theirs is not none
}

spec fn lead(mine: Rating?, theirs: Rating?) -> Int {
  if mine is some(a) and theirs is some(b) { Int(a) - b } else { 0 }
}

pub spec fn books_in_common(mine: [Rating?], theirs: [Rating?]) -> Int {
  range_list(0, mine.size).count(book => is_shared(mine[book], theirs[book]))
}

pub spec fn total_lead(mine: [Rating?], theirs: [Rating?]) -> Int {
  range_list(0, mine.size).sum(book => lead(mine[book], theirs[book]))
}

// What's left of one book's difference without the offset, times the number of books.
spec fn left_over(mine: Rating?, theirs: Rating?, total: Int, shared: Int) -> Int {
  if is_shared(mine, theirs) { (shared * lead(mine, theirs) - total).abs() } else { 0 }
}

pub spec fn total_left_over(mine: [Rating?], theirs: [Rating?], total: Int, shared: Int) -> Int {
  range_list(0, mine.size).sum(book => left_over(mine[book], theirs[book], total, shared))
}

// Whether `after` has the same blanks as `before`, with `amount` added to each of its ratings.
pub spec fn is_shifted(before: [Rating?], after: [Rating?], amount: Int) -> Bool {
  before.size == after.size and every book in 0..before.size {
    if before[book] is some(a) {
      after[book] is some(b) and b == a + amount
    } else {
      after[book] is none
    }
  }
}

// Whether each member's ratings have been moved by an amount of their own, which may be 0.
pub spec fn are_shifted(before: [Row], after: [Row], amounts: [Int]) -> Bool {
  before.size == after.size
    and before.size == amounts.size
    and every member, row in before { is_shifted(row, after[member], amounts[member]) }
}

// What the claims mean by a quotient that's rounded, with halves up.
pub spec fn nearest(total: Int, count: Int) -> Int { (2 * total + count).floor_div(2 * count) }

pub fn count_in_common(mine: [Rating?], theirs: [Rating?]) -> Int {
  require mine.size == theirs.size
  claim result == books_in_common(mine, theirs)

  var count = 0
  for book in 0..mine.size {
    if mine[book] is not none and theirs[book] is not none { count += 1 }
  }

  count
}

// How much higher I mark than you do, or none if we have too few books in common.
pub fn between(mine: [Rating?], theirs: [Rating?]) -> Offset? {
  require mine.size == theirs.size
  claim (result is none) == (books_in_common(mine, theirs) < 3)
  claim if result is some(offset) {
    offset.total == total_lead(mine, theirs) and offset.shared == books_in_common(mine, theirs)
  }

  var total = 0, shared = 0
  for book in 0..mine.size {
    if mine[book] is some(a) and theirs[book] is some(b) {
      total += a - b
      shared += 1
    }
  }

  if shared >= fewest_in_common { Offset { total, shared } } else { none }
}

// Takes this offset out of each shared book's difference, and adds up what's left.
pub fn Offset.remainder(self, mine: [Rating?], theirs: [Rating?]) -> Int {
  require mine.size == theirs.size
  claim result == nearest(total_left_over(mine, theirs, @total, @shared), @shared)

  var left = 0
  for book in 0..mine.size {
    if mine[book] is some(a) and theirs[book] is some(b) {
      left += (@shared * (a - b) - @total).abs()
    }
  }

  rounded(left, @shared)
}
