// How far apart two tastes are. Only the books that both sides rated are compared.
import ./offsets { books_in_common }
import ./ratings { Rating, Ratings, Row, rounded }

part proofs/gaps

// `total` adds up the differences between `shared` pairs of ratings.
pub data Gap { total: Int = 0, shared: Int = 0 }

// Whether ratings are compared as they stand, or allowing for harsh and generous raters.
pub type Measure = as_written | allowing

spec fn difference(mine: Rating?, theirs: Rating?) -> Int {
  if mine is some(a) and theirs is some(b) { max(a, b) - min(a, b) } else { 0 }
}

// What the claims mean by a gap. Its sums have no limit.
pub spec data TrueGap { total: Int, shared: Int }

pub spec fn exactly(gap: Gap) -> TrueGap { TrueGap { total: gap.total, shared: gap.shared } }

// What the claims mean by two members' gap. A book that either left blank adds nothing.
pub spec fn true_gap(mine: [Rating?], theirs: [Rating?], measure: Measure) -> TrueGap {
  shared = books_in_common(mine, theirs)
  if measure == :as_written {
    total = range_list(0, mine.size).sum(book => difference(mine[book], theirs[book]))
    return TrueGap { total, shared }
  }

  if shared < 3 { return TrueGap { total: 0, shared: 0 } }
  left_over = offsets.total_left_over(mine, theirs, offsets.total_lead(mine, theirs), shared)
  TrueGap { total: offsets.nearest(left_over, shared), shared }
}

// Adds up the gaps between each member on the left and each on the right.
pub spec fn gap_between(distances: Distances, left: [Int], right: [Int]) -> TrueGap {
  opaque

  claim is_possible(result)

  TrueGap {
    total: left.sum(mine => right.sum(theirs => total_between(distances, mine, theirs))),
    shared: left.sum(mine => right.sum(theirs => shared_between(distances, mine, theirs))),
  }
}

spec fn total_between(distances: Distances, mine: Int, theirs: Int) -> Int {
  opaque

  claim result >= 0
  claim if shared_between(distances, mine, theirs) == 0 { result == 0 }

  if are_members(distances, mine, theirs) { distances.gaps[mine][theirs].total } else { 0 }
}

spec fn shared_between(distances: Distances, mine: Int, theirs: Int) -> Int {
  opaque

  claim result >= 0

  if are_members(distances, mine, theirs) { distances.gaps[mine][theirs].shared } else { 0 }
}

spec fn are_members(distances: Distances, mine: Int, theirs: Int) -> Bool {
  0 <= mine < distances.gaps.size and 0 <= theirs < distances.gaps.size
}

// Anything in common is closer than nothing. Then the lower average is, and then the more evidence.
pub spec fn is_closer(a: TrueGap, b: TrueGap) -> Bool {
  if a.shared == 0 or b.shared == 0 { return a.shared > 0 }
  if a.total * b.shared == b.total * a.shared { return a.shared > b.shared }
  a.total * b.shared < b.total * a.shared
}

// Whether this is the gap's average, to the nearest hundredth of a star.
pub spec fn rounds_to(gap: TrueGap, average: Int) -> Bool {
  -gap.shared < 2 * (average * gap.shared - gap.total) <= gap.shared
}

// Whether any two who both rated a book gave it the same rating.
pub spec fn everyone_agrees(rows: [Row]) -> Bool {
  every mine in rows {
    every theirs in rows {
      every book in 0..min(mine.size, theirs.size) {
        mine[book] is none or theirs[book] is none or mine[book] == theirs[book]
      }
    }
  }
}

pub spec fn are_all_zero(distances: Distances) -> Bool {
  every row in distances.gaps {
    every gap in row { gap.total == 0 }
  }
}

// Whether ratings could add up to this.
pub spec fn is_possible(gap: TrueGap) -> Bool {
  gap.total >= 0 and gap.shared >= 0 and (gap.shared > 0 or gap.total == 0)
}

pub fn between(mine: [Rating?], theirs: [Rating?], measure: Measure) -> Gap {
  require mine.size == theirs.size
  claim exactly(result) == true_gap(mine, theirs, measure)

  if measure == :allowing {
    offset = offsets.between(mine, theirs) else return Gap {}
    return Gap { total: offset.remainder(mine, theirs), shared: offset.shared }
  }

  var gap = Gap {}
  for book in 0..mine.size {
    if mine[book] is some(a) and theirs[book] is some(b) {
      gap.add(Gap { total: (a - b).abs(), shared: 1 })
    }
  }

  gap
}

// Where I left a blank, nothing that you say about that book moves us closer or further apart, or
// changes our offset.
pub proof fn blanks_take_no_side(
  mine: [Rating?],
  theirs: [Rating?],
  changed: [Rating?],
  measure: Measure,
) {
  require mine.size == theirs.size and mine.size == changed.size
  require every book in 0..mine.size { mine[book] is none or theirs[book] == changed[book] }
  claim between(mine, theirs, measure) == between(mine, changed, measure)
  claim between(theirs, mine, measure) == between(changed, mine, measure)
  claim offsets.between(mine, theirs) == offsets.between(mine, changed)
  claim offsets.between(theirs, mine) == offsets.between(changed, mine)
}

// Two people who agree on all that they both read are no distance apart, whatever else they read.
pub proof fn blanks_never_divide(mine: [Rating?], theirs: [Rating?], measure: Measure) {
  require mine.size == theirs.size
  require every book in 0..mine.size {
    mine[book] is none or theirs[book] is none or mine[book] == theirs[book]
  }

  claim between(mine, theirs, measure).total == 0
}

// The gap between each two members, which is all that a tree is grown from.
pub type Distances { pub readonly gaps: List<List<Gap>> }
  claim every row in @gaps { row.size == @gaps.size }
  claim every mine, row in @gaps {
    every theirs, gap in row { is_possible(exactly(gap)) and gap == @gaps[theirs][mine] }
  }

pub fn Distances.new(table: Ratings, measure: Measure) -> Distances {
  claim result.gaps.size == table.rows.size
  claim every mine, row in result.gaps {
    every theirs, gap in row {
      exactly(gap) == true_gap(table.rows[mine], table.rows[theirs], measure)
    }
  }

  prove every mine in table.rows {
    every theirs in table.rows {
      is_possible(true_gap(mine, theirs, measure))
        and true_gap(mine, theirs, measure) == true_gap(theirs, mine, measure)
    }
  } by {
    true_gaps_are_mutual(mine, theirs, measure)
  }

  Distances {
    gaps: table.rows.map(mine => table.rows.map(theirs => between(mine, theirs, measure))),
  }
}

// Pools every comparison between the members of two branches, so two people who share twelve books
// count for more than two who share one.
pub fn Distances.pooled(self, left: [Int], right: [Int]) -> Gap {
  claim exactly(result) == gap_between(self, left, right)

  var gap = Gap {}
  for mine in left {
    for theirs in right { gap.add(@gaps[mine][theirs]) }
  }

  gap
}

pub fn Gap.add(edit self, other: Gap) {
  @total += other.total
  @shared += other.shared
}

// The average difference, or none if there was nothing to compare.
pub fn Gap.average(self) -> Int? {
  claim (result is none) == (@shared <= 0)
  claim if result is some(average) and @total >= 0 { rounds_to(exactly(self), average) }

  if @shared > 0 { rounded(@total, @shared) } else { none }
}

// Compares the exact averages. A tie goes to the gap with more evidence, and a gap with none is the
// widest of all.
pub fn Gap.is_closer_than(self, other: Gap) -> Bool {
  claim if is_possible(exactly(self)) and is_possible(exactly(other)) {
    result == is_closer(exactly(self), exactly(other))
  }

  (mine, theirs) = (@total * other.shared, other.total * @shared)
  mine < theirs or (mine == theirs and @shared > other.shared)
}
