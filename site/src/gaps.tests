import ./tables { row_of }

fn gap_of(mine: Str, theirs: Str) -> Gap { between(row_of(mine), row_of(theirs), :as_written) }

test "a gap is the average difference over the books that both rated" {
  gap = gap_of("51.4.", "342..")
  expect gap == Gap { total: 500, shared: 2 } and gap.average() == 250
}

test "people with no book in common have no average, and are further apart than any others" {
  (strangers, opposites) = (gap_of("5.", ".5"), gap_of("51", "15"))
  expect strangers.average() is none
  expect opposites.is_closer_than(strangers) and not strangers.is_closer_than(opposites)
}

test "gaps are compared by their averages, and then by their evidence" {
  expect gap_of("5555", "4444").is_closer_than(gap_of("5...", "3444"))
  expect gap_of("55", "44").is_closer_than(gap_of("5.", "44"))
  expect not gap_of("55", "44").is_closer_than(gap_of("55", "44"))
}

fn allowed_gap(mine: Str, theirs: Str) -> Gap { between(row_of(mine), row_of(theirs), :allowing) }

test "the allowance takes out the exact offset, and rounds only the sum" {
  expect allowed_gap("5454", "3232") == Gap { total: 0, shared: 4 }
  expect allowed_gap("4545", "1323") == Gap { total: 150, shared: 4 }

  // With the offset rounded to 0.33 first, the sum would be 2.66.
  expect allowed_gap("554444", "444444") == Gap { total: 267, shared: 6 }
  gap = allowed_gap("544", "333")
  expect gap == Gap { total: 133, shared: 3 } and gap.average() == 44
}

test "the offset comes from just the books that both rated" {
  expect allowed_gap("5451.", "323.5") == Gap { total: 0, shared: 3 }
}

test "with the allowance, fewer than three books in common count as none" {
  expect allowed_gap("5454", each("54..", "1...", "....")) == Gap {}
}
