// How far apart two tastes are. Only the books that both sides rated are compared.
import ./ratings { Rating, Row, rounded }

part proofs/gaps

// `total` adds up the differences between `shared` pairs of ratings.
pub data Gap { total: Int = 0, shared: Int = 0 }

spec fn is_shared(mine: Rating?, theirs: Rating?) -> Bool {
  mine is not none and theirs is not none
}

spec fn difference(mine: Rating?, theirs: Rating?) -> Int {
  if mine is some(a) and theirs is some(b) { max(a, b) - min(a, b) } else { 0 }
}

// What the claims mean by a gap. Its sums have no limit.
pub spec data TrueGap { total: Int, shared: Int }

pub spec fn exactly(gap: Gap) -> TrueGap { TrueGap { total: gap.total, shared: gap.shared } }

// Adds up every pair of ratings that someone on the left and someone on the right gave one book.
pub spec fn gap_between(rows: [Row], left: [Int], right: [Int]) -> TrueGap {
  opaque

  claim is_possible(result)

  TrueGap {
    total: left.sum(mine => right.sum(theirs => total_difference(rows, mine, theirs))),
    shared: left.sum(mine => right.sum(theirs => books_in_common(rows, mine, theirs))),
  }
}

// How much two members' ratings differ in all. A book that either left blank adds nothing.
pub spec fn total_difference(rows: [Row], mine: Int, theirs: Int) -> Int {
  opaque

  claim result >= 0
  claim if books_in_common(rows, mine, theirs) == 0 { result == 0 }

  if not are_comparable(rows, mine, theirs) { return 0 }
  range_list(0, rows[mine].size).sum(book => difference(rows[mine][book], rows[theirs][book]))
}

pub spec fn books_in_common(rows: [Row], mine: Int, theirs: Int) -> Int {
  opaque

  claim result >= 0

  if not are_comparable(rows, mine, theirs) { return 0 }
  range_list(0, rows[mine].size).count(book => is_shared(rows[mine][book], rows[theirs][book]))
}

spec fn are_comparable(rows: [Row], mine: Int, theirs: Int) -> Bool {
  0 <= mine < rows.size and 0 <= theirs < rows.size and rows[mine].size == rows[theirs].size
}

// Anything in common is closer than nothing. Then the lower average is, and then the more evidence.
pub spec fn is_closer(a: TrueGap, b: TrueGap) -> Bool {
  if a.shared == 0 or b.shared == 0 { return a.shared > 0 }
  if a.total * b.shared == b.total * a.shared { return a.shared > b.shared }
  a.total * b.shared < b.total * a.shared
}

// Whether this is the gap's average, to the nearest hundredth of a star.
pub spec fn rounds_to(gap: TrueGap, average: Int) -> Bool {
  -gap.shared < 2 * (average * gap.shared - gap.total) <= gap.shared
}

// Whether any two who both rated a book gave it the same rating.
pub spec fn everyone_agrees(rows: [Row]) -> Bool {
  every mine in rows {
    every theirs in rows {
      every book in 0..min(mine.size, theirs.size) {
        mine[book] is none or theirs[book] is none or mine[book] == theirs[book]
      }
    }
  }
}

// Whether ratings could add up to this.
pub spec fn is_possible(gap: TrueGap) -> Bool {
  gap.total >= 0 and gap.shared >= 0 and (gap.shared > 0 or gap.total == 0)
}

pub fn between(mine: [Rating?], theirs: [Rating?]) -> Gap {
  require mine.size == theirs.size
  spec books = range_list(0, mine.size)
  claim result.shared == books.count(book => is_shared(mine[book], theirs[book]))
  claim result.total == books.sum(book => difference(mine[book], theirs[book]))

  var gap = Gap {}
  for book in 0..mine.size {
    if mine[book] is some(a) and theirs[book] is some(b) {
      gap.add(Gap { total: (a - b).abs(), shared: 1 })
    }
  }

  gap
}

// Where I left a blank, nothing that you say about that book moves us closer or further apart.
pub proof fn blanks_take_no_side(mine: [Rating?], theirs: [Rating?], changed: [Rating?]) {
  require mine.size == theirs.size and mine.size == changed.size
  require every book in 0..mine.size { mine[book] is none or theirs[book] == changed[book] }
  claim between(mine, theirs) == between(mine, changed)
  claim between(theirs, mine) == between(changed, mine)
}

// Two people who agree on all that they both read are no distance apart, whatever else they read.
pub proof fn blanks_never_divide(mine: [Rating?], theirs: [Rating?]) {
  require mine.size == theirs.size
  require every book in 0..mine.size {
    mine[book] is none or theirs[book] is none or mine[book] == theirs[book]
  }

  claim between(mine, theirs).total == 0
}

pub fn Gap.add(edit self, other: Gap) {
  @total += other.total
  @shared += other.shared
}

// The average difference, or none if there was nothing to compare.
pub fn Gap.average(self) -> Int? {
  claim (result is none) == (@shared <= 0)
  claim if result is some(average) and @total >= 0 { rounds_to(exactly(self), average) }

  if @shared > 0 { rounded(@total, @shared) } else { none }
}

// Compares the exact averages. A tie goes to the gap with more evidence, and a gap with none is the
// widest of all.
pub fn Gap.is_closer_than(self, other: Gap) -> Bool {
  claim if is_possible(exactly(self)) and is_possible(exactly(other)) {
    result == is_closer(exactly(self), exactly(other))
  }

  (mine, theirs) = (@total * other.shared, other.total * @shared)
  mine < theirs or (mine == theirs and @shared > other.shared)
}
