import ./tables { table_of }

test "turning the table swaps its rows and columns, blanks and all" {
  turned = table_of(["51.", "2.4"]).turned()
  expect turned.rows == table_of(["52", "1.", ".4"]).rows
  expect turned.row_names == ["1", "2", "3"] and turned.column_names == ["A", "B"]
}

test "a blank isn't the bottom of the scale" {
  scale = table_of(["5.", "23"]).scale()
  expect scale == Scale { lowest: 200, highest: 500 }
  expect scale.fraction(350) == 0.5 and scale.unit() == "stars"
  expect table_of(["9", "2"]).scale().unit() == "points"
}

expect [400, 450, 325, 7, 0].map(show) == ["4", "4.5", "3.25", "0.07", "0"]
expect rounded(100, 3) == 33 and rounded(200, 3) == 67

test "a half is rounded up, on both sides of zero" {
  expect [-7, -6, -5, -2, -1, 1, 2, 5, 6].map(quarters => rounded(quarters, 4))
    == [-2, -1, -1, 0, 0, 0, 1, 1, 2]
}
