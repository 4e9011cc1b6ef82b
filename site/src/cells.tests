test "every half step up to 100 is read, in each way that it can be written, and none above" {
  unit = each("", "★", " ★", "star", " star", "stars", " stars", " Star", "STARS")
  for whole in 0..=101 {
    spellings: List<(Text, Int)> = [
      ("{whole}", 0),
      ("{whole}.5", 50),
      ("{whole},5", 50),
      ("{whole}½", 50),
      ("{whole} ½", 50),
    ]
    for spelling in spellings {
      due = Rating.of(100 * whole + spelling.1).map(rating => Cell.rated(rating)) else :unreadable
      expect read_cell(spelling.0 + unit) == due
    }
  }
}

// Past 16 places or so a float can't tell these from 100, and past 324 it can't tell them from 0.
test "however near a number is to an end of the scale, it's a rating just if it isn't beyond it" {
  (point, unit) = (each(".", ","), each("", " stars"))
  for places in 3..400 {
    (zeros, nines) = ("0".repeat(places), "9".repeat(places))
    numbers: List<(List<Text>, Cell)> = [
      (["-0.{zeros}1", "-.{zeros}9", "-1e-{places}"], :unreadable),
      (
        ["100.{zeros}1", "+0100.{zeros}10", "1.00{zeros}1E2", "1{zeros}1e-{places - 1}"],
        :unreadable,
      ),
      (["0.{zeros}1", "-0.{zeros}", "1e-{places}", "-0e{places}"], :rated(0)),
      (["99.{nines}", "100.{zeros}", "0.99{nines}e2", "1{zeros}e-{places - 2}"], :rated(10_000)),
    ]

    for (spellings, due) in numbers {
      for number in spellings { expect read_cell(number.replace(".", point) + unit) == due }
    }
  }
}

test "asterisks are stars from two up" {
  count = each(1..=10)
  expect read_cell("*".repeat(count)) == if count == 1 { :unreadable } else { :rated(100 * count) }
}

test "what only looks like a rating is reported" {
  text = each(
    "4*",
    "*4",
    "4.5½",
    "-0½",
    "4½½",
    "4★★",
    "★4",
    "-1 stars",
    "stars",
    "4 starts",
    "4 stars★",
    "4/5 stars",
  )
  expect read_cell(text) == :unreadable
}
