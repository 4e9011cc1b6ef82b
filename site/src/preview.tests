import random
import test_tabs { BrowserTab, css, wait }
import ./pastes { potter_club, potters }
import ./tables
import ./visits { baskets, start_typing }

with test_tabs

const books_in_rows = "My rows are books, and my columns are members"

fn warnings(tab: BrowserTab) -> List<Text> { tab.texts(css(".editor .warning")) }

// Pasting is quicker than typing.
fn replace_text(tab: BrowserTab, text: Str) {
  tab.press_in("Ratings", "ctrl+a")
  tab.paste("Ratings", text)
}

test "a 45 that was typed for 4.5 is questioned, and still counts" {
  text = "Name,Dune,Emma,Circe\nAda,5,1,4\nBea,45,1,4\nCy,1,5,2\nDev,2,5,2"
  tab = start_typing(text.replace("45", "4.5"))
  expect warnings(tab).is_empty()
  tab.type("Ratings", text)
  expect warnings(tab) == ["Counted as written: 1 rating above 5, unlike most. Bea gave Dune 45."]
  expect tab.has_text(css(".summary"), "with 12 ratings from 1 to 45 and")
  tab.click(books_in_rows)
  expect warnings(tab) == ["Counted as written: 1 rating above 5, unlike most. Dune gave Bea 45."]
  tab.click(books_in_rows)
  tab.click("Grow the tree")
  expect baskets(tab).sorted() == ["Ada Cy Dev", "Bea"]
}

test "the top of the scale is the smallest that four in five ratings don't exceed" {
  tab = start_typing("Name,A,B,C,D,E\nAda,1,2,3,4,6")
  expect warnings(tab) == ["Counted as written: 1 rating above 5, unlike most. Ada gave E 6."]
  tab.type("Ratings", "Name,A,B,C,D,E\nAda,1,2,3,7,6")
  expect warnings(tab).is_empty()
  tab.type("Ratings", "Name,A,B,C,D,E\nAda,8,9,7,10,85")
  expect warnings(tab) == ["Counted as written: 1 rating above 10, unlike most. Ada gave E 85."]
}

// The preview needs Chromium, where a tab is slow to open. So this draws its tables in one.
test "whatever a club rates out of, just the ratings above that are questioned" {
  set_time_limit(2m)
  tab = start_typing("")
  var dice = random.new(1)
  for _ in 0..40 {
    usual = [5, 10, 100][dice.below(3)]
    var text = "Name,a,b,c,d,e,f", given = List<(Int, Text)>()
    for name in ["Ada", "Bea", "Cy", "Dev", "Eve"] {
      text += "\n{name}"
      for title in ["a", "b", "c", "d", "e", "f"] {
        text += ","
        if title != "a" and dice.below(4) == 0 { continue }
        rating = dice.below(1 + if dice.below(5) == 0 { min(3 * usual, 100) } else { usual })
        text += "{rating}"
        given.push((rating, "{name} gave {title} {rating}"))
      }
    }

    sorted = given.map(cell => cell.0).sorted()
    fourth_fifth = sorted[(4 * sorted.size).ceil_div(5) - 1]
    top = if fourth_fifth <= 5 { 5 } else if fourth_fifth <= 10 { 10 } else { 100 }
    above = given.filter(cell => cell.0 > top).map(cell => cell.1)
    warning = "Counted as written: {above.size.with_noun("rating", "ratings")} above {top}, "
      + "unlike most. {above[..min(above.size, 3)].join("; ")}."
    replace_text(tab, text)
    expect warnings(tab).join("\n") == if above.is_empty() { "" } else { warning }
  }
}

const needs_tabs = " looks like a line parted by commas. The line needs tabs, like the others."

test "a line that's typed with commas under a paste with tabs is warned of, and not guessed at" {
  tab = start_typing("Name\tDune\tEmma\nAda\t5\t3\nBea\t4\t4\nCy, 2, 5")
  expect warnings(tab) == ["1 member has no ratings: “Cy, 2, 5”. “Cy, 2, 5”{needs_tabs}"]
  tab.click("Grow the tree")
  expect baskets(tab) == ["Ada Bea", "Cy, 2, 5"]
}

test "a member with no ratings is warned of, with no word of tabs" {
  tab = start_typing("Name,Dune,Emma\nAda,5,3\nCy")
  expect warnings(tab) == ["1 member has no ratings: “Cy”."]
}

const in_link = " A link will hold its title."

test "a note in the top line is warned of, as a book with no ratings" {
  tab = start_typing("")
  replace_text(tab, "Name\tDune\tEmma\tZoom password: owl42\nAda\t5\t3\t\nBea\t4\t3\t")
  expect warnings(tab) == ["1 book has no ratings: “Zoom password: owl42”.{in_link}"]
  expect tab.is_enabled("Grow the tree")
}

test "a line that's typed with commas needs tabs, whether it's a book or a member" {
  tab = start_typing("Book\tAda\tBea\tCy\nDune\t5\t4\t1\nEmma\t2\t2\t5\nCirce,4,4,2")
  advice = " “Circe,4,4,2”{needs_tabs}"
  tab.click(books_in_rows)
  expect warnings(tab) == ["1 book has no ratings: “Circe,4,4,2”.{in_link}{advice}"]
  tab.click(books_in_rows)
  expect warnings(tab) == ["1 member has no ratings: “Circe,4,4,2”.{advice}"]
}

// Lines that have no rating, where → is the separator.
table Unrated | line: Str        | who: Str     | has_commas: Bool {
  bare        | "Bo"             | "Bo"         | false
  surname     | "\"Smith, Jo\""  | "Smith, Jo"  | false
  dashes      | "Di→-→-"         | "Di"         | false
  gave_up     | "Ed→DNF→on loan" | "Ed"         | false
  zeros       | "Flo→0→0"        | "Flo"        | false
  spaced      | "\"Gus, , 4.5\"" | "Gus, , 4.5" | true
  tight       | "\"Hal,2,5\""    | "Hal,2,5"    | true
  marked      | "\"Ivy, dnf\""   | "Ivy, dnf"   | true
}

// The warning of two or more.
fn have_none(names: [Str], are_books: Bool) -> Text {
  first = names[..min(names.size, 3)].map(name => "“{name}”").join(", ")
  "{names.size} {if are_books { "books" } else { "members" }} have no ratings"
    + "{if names.size > 3 { ", such as" } else { ":" }} {first}."
    + if are_books { " A link will hold their titles." } else { "" }
}

test "however members or books come to have no ratings, they're counted and the first three named" {
  set_time_limit(2m)
  tab = start_typing("Name,a,b\nAda,0,4")
  tab.click("A 0 means that they haven't rated it")
  has_books_in_rows = each(false, true)
  if has_books_in_rows { tab.click(books_in_rows) }
  var dice = random.new(1)
  for round in 0..30 {
    separator = ["\t", ",", "\t", ";"][round % 4]
    var lines = Unrated.all.list()
    dice.shuffle(edit lines)
    lines.truncate(2 + dice.below(4))

    // A heading isn't a line, so its comma calls for no tabs.
    notes: [Str] = ["Catch, 22", "Notes", "Email"][..1 + dice.below(3)]
    text = "Name→a→b→\"{notes.join("\"→\"")}\"\nAda→0→4{"→".repeat(notes.size)}\n"
      + lines.map(unrated => unrated.line).join("\n")
    var down = have_none(lines.map(unrated => unrated.who), has_books_in_rows)
    if separator == "\t" and lines.first_where(unrated => unrated.has_commas) is some(typed) {
      down += " “{typed.who}”{needs_tabs}"
    }

    across = have_none(["a"] + notes, not has_books_in_rows)
    replace_text(tab, text.replace("→", separator))
    expect warnings(tab).filter(shown => not shown.starts_with("Counted as blank"))
      == if has_books_in_rows { [across, down] } else { [down, across] }
  }
}

const wrong_headings = "Ratings may be under the wrong headings, since no other line has the same "
  + "number of cells as the top line. Is a heading missing, or does a title need quotation marks?"

test "a paste with no heading over the names is warned of, and not guessed at" {
  tab = start_typing("Dune,Emma,Circe\nAda,5,1,\nBea,5,2,")
  expect warnings(tab) == [wrong_headings]
    and tab.has_text(css(".summary"), "2 members and 2 books")
  expect tab.texts(css(".preview tr")) == ["Member Emma Circe", "Ada 5 1", "Bea 5 2"]
  expect tab.is_enabled("Grow the tree")
  replace_text(tab, "Name,Dune,Emma\nAda,5\nBea,4,3")
  expect warnings(tab).is_empty()
  replace_text(tab, "Dune,Emma,Circe\nAda,5,1,3\nBea,5,2,")
  expect tab.is_disabled("Grow the tree")
}

test "a title that its commas have split is warned of, and not guessed at" {
  tab = start_typing("Name,Eat, Pray, Love,Dune,Emma\nAda,1,5,2\nBea,1,5,2")
  expect warnings(tab)
    == [wrong_headings, "2 books have no ratings: “Dune”, “Emma”. A link will hold their titles."]
  tab.click("Grow the tree")
  expect tab.texts(css(".best b")) == ["Pray"]
}

// How a table's lines are set out, where → is a separator and `rule` goes under the top line.
table Layout | mark: Str | before: Str | after: Str | rule: Str {
  commas     | ","       | ""          | ""         | ""
  tabs       | "\t"      | ""          | ""         | ""
  margin     | ";"       | "→"         | ""         | ""
  markdown   | "|"       | "→"         | "→"        | "→-→-→-→-→\n"
}

test "however a paste is set out, it's warned of just when no line has the top line's cells" {
  set_time_limit(2m)
  tab = start_typing("")
  var dice = random.new(1)
  for round in 0..48 {
    layout = Layout.all[round % 4]
    inner_mark = if layout == :markdown { `\|` } else { layout.mark }
    title = if layout.mark != "\t" and dice.below(2) == 0 { "\"b{inner_mark} c\"" } else { "b" }
    var text = "{layout.before}Name→a→{title}→d{layout.after}\n{layout.rule}", has_match = false
    for name in ["Ada", "Bea"] {
      (rated, empty) = (1 + dice.below(3), dice.below(4))
      has_match = has_match or rated + empty == 3
      text += layout.before + name + "→4".repeat(rated) + "→".repeat(empty) + layout.after + "\n"
      text += ["", "\n", "{layout.before}→ →→{layout.after}\n"][dice.below(3)]
    }

    replace_text(tab, text.replace("→", layout.mark))
    expect tab.has_text(css(".summary"), "2 members and 3 books")
    expect warnings(tab).has(wrong_headings) == not has_match
  }
}

test "a paste with every kind of slip gets its five warnings in order" {
  tab = start_typing(
    "Name,Dune,Emma,Circe,Notes,Sula\nAda,5,4,3\nBea,45,2,on loan to my sister in Leeds\nCy"
  )
  expect tab.texts(css(".summary"))
    == ["3 members and 5 books, with 5 ratings from 2 to 45 and 10 blanks."]
  expect warnings(tab) == [
    wrong_headings,
    "Counted as written: 1 rating above 5, unlike most. Bea gave Dune 45.",
    "1 member has no ratings: “Cy”.",
    "2 books have no ratings: “Notes”, “Sula”. A link will hold their titles.",
    "Counted as blank: 1 cell that isn't a rating, such as “on loan to my siste…”.",
  ]
}

test "a dot, a question mark and NA are blanks that get no warning" {
  tab = start_typing("Name,A,B,C,D\nAda,.,?,NA,4\nBea,1,2,3,4")
  expect tab.texts(css(".summary"))
    == ["2 members and 4 books, with 5 ratings from 1 to 4 and 3 blanks."]
  expect warnings(tab).is_empty()
}

test "the titles of a series are whole, on a desktop and on a phone" {
  tab = start_typing("")
  replace_text(tab, potter_club)
  for width in [1280, 390] {
    tab.resize(width, 800)
    expect tab.texts(css(".preview th"))[1..] == potters
    expect not tab.overflows_horizontally(css(".preview th"))
  }
}

test "no name or title is cut off or covered, whatever its length, and the window's width" {
  set_time_limit(3m)
  tab = start_typing("")
  for phrase in tables.phrases {
    for length in [16, 50, 150] {
      names = tables.series(phrase, length, 8)
      replace_text(tab, ",{names.join(",")}\n{names.join(",4\n")},4")
      for width in [320, 1280] {
        tab.resize(width, 1600)
        expect tab.texts(css(".preview th"))[1..] == names
        expect not tab.overflows_horizontally(css(".editor, .warning, .preview :is(th, td)"))

        // Headings that stay in view have to leave room for the lines to pass under them.
        tab.scroll_by(css(".preview"), 0.0, 9000.0)
        wait(500ms)
        box = tab.bounding_box(css(".preview"))
        heading = tab.bounding_boxes(css(".preview th"))[0]
        expect tab.texts(css(".preview td:first-child")).last() == names.last()
        expect heading.y + heading.height + 40.0 <= box.y + box.height
      }
    }
  }
}
