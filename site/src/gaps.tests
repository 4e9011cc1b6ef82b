import ./tables { row_of }

fn gap_of(mine: Str, theirs: Str) -> Gap { between(row_of(mine), row_of(theirs)) }

test "a gap is the average difference over the books that both rated" {
  gap = gap_of("51.4.", "342..")
  expect gap == Gap { total: 500, shared: 2 } and gap.average() == 250
}

test "people with no book in common have no average, and are further apart than any others" {
  (strangers, opposites) = (gap_of("5.", ".5"), gap_of("51", "15"))
  expect strangers.average() is none
  expect opposites.is_closer_than(strangers) and not strangers.is_closer_than(opposites)
}

test "gaps are compared by their averages, and then by their evidence" {
  expect gap_of("5555", "4444").is_closer_than(gap_of("5...", "3444"))
  expect gap_of("55", "44").is_closer_than(gap_of("5.", "44"))
  expect not gap_of("55", "44").is_closer_than(gap_of("55", "44"))
}
