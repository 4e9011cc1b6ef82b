// How far apart two tastes are. Only the books that both sides rated are compared.
import ./ratings { Rating, rounded }

// `total` adds up the differences between `shared` pairs of ratings.
pub data Gap { total: Int = 0, shared: Int = 0 }

spec fn is_shared(mine: Rating?, theirs: Rating?) -> Bool {
  mine is not none and theirs is not none
}

spec fn difference(mine: Rating?, theirs: Rating?) -> Int {
  if mine is some(a) and theirs is some(b) { max(a, b) - min(a, b) } else { 0 }
}

pub fn between(mine: [Rating?], theirs: [Rating?]) -> Gap {
  require mine.size == theirs.size
  spec books = range_list(0, mine.size)
  claim result.shared == books.count(book => is_shared(mine[book], theirs[book]))
  claim result.total == books.sum(book => difference(mine[book], theirs[book]))

  var gap = Gap {}
  for book in 0..mine.size {
    if mine[book] is some(a) and theirs[book] is some(b) {
      gap.add(Gap { total: (a - b).abs(), shared: 1 })
    }
  }

  gap
}

// Where I left a blank, nothing that you say about that book moves us closer or further apart.
pub proof fn blanks_take_no_side(mine: [Rating?], theirs: [Rating?], changed: [Rating?]) {
  require mine.size == theirs.size and mine.size == changed.size
  require every book in 0..mine.size { mine[book] is none or theirs[book] == changed[book] }
  claim between(mine, theirs) == between(mine, changed)
  claim between(theirs, mine) == between(changed, mine)
}

// Two people who agree on all that they both read are no distance apart, whatever else they read.
pub proof fn blanks_never_divide(mine: [Rating?], theirs: [Rating?]) {
  require mine.size == theirs.size
  require every book in 0..mine.size {
    mine[book] is none or theirs[book] is none or mine[book] == theirs[book]
  }

  claim between(mine, theirs).total == 0
}

pub fn Gap.add(edit self, other: Gap) {
  @total += other.total
  @shared += other.shared
}

// The average difference, or none if there was nothing to compare.
pub fn Gap.average(self) -> Int? {
  if @shared > 0 { rounded(@total, @shared) } else { none }
}

// Compares the exact averages. A tie goes to the gap with more evidence, and a gap with none is the
// widest of all.
pub fn Gap.is_closer_than(self, other: Gap) -> Bool {
  (mine, theirs) = (@total * other.shared, other.total * @shared)
  mine < theirs or (mine == theirs and @shared > other.shared)
}
