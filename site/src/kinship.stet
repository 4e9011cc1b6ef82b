// Who is like one member, and who can't be compared with them.
import ./gaps { Gap, Measure }
import ./offsets { Offset, books_in_common }
import ./ratings { Ratings }

// `offset` is how much higher the neighbor marks. `in_common` counts even the books that were too
// few for a gap.
pub data Neighbor { member: Int, gap: Gap, offset: Offset?, in_common: Int }

// Everyone else, from the closest to the furthest. Those who can't be compared come last.
pub fn neighbors(table: Ratings, member: Int, measure: Measure = :as_written) -> List<Neighbor> {
  require 0 <= member < table.rows.size
  claim every other in 0..table.rows.size {
    result.count(near => near.member == other) == if other == member { 0 } else { 1 }
  }

  claim every near in result {
    0 <= near.member < table.rows.size
      and near.gap == gaps.between(table.rows[member], table.rows[near.member], measure)
      and near.offset == offsets.between(table.rows[near.member], table.rows[member])
      and near.in_common == books_in_common(table.rows[member], table.rows[near.member])
  }

  var found = List<Neighbor>()
  for other, row in table.rows {
    invariant every one in 0..table.rows.size {
      found.count(near => near.member == one) == if one < other and one != member { 1 } else { 0 }
    }

    if other == member { continue }
    found.push(Neighbor {
      member: other,
      gap: gaps.between(table.rows[member], row, measure),
      offset: offsets.between(row, table.rows[member]),
      in_common: offsets.count_in_common(table.rows[member], row),
    })
  }

  found.sort_with((a, b) => a.gap.is_closer_than(b.gap))
  found
}

// Whether a member has too few books in common with everyone else.
pub fn has_no_offset(table: Ratings, member: Int) -> Bool {
  require 0 <= member < table.rows.size
  claim result == every other, row in table.rows {
    other == member or books_in_common(table.rows[member], row) < 3
  }

  for other, row in table.rows {
    if other != member and offsets.between(table.rows[member], row) is not none { return false }
  }

  true
}
