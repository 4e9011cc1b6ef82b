// The made-up club's answers were worked out from sample.csv by a separate program.
import test_tabs { BrowserTab, css }
import ./pastes { harsh_club, patchy_club }
import ./visits { baskets, flip, link_to, open_grown, plant, start_turning, turn }

with test_tabs

const first_card = ".crop-card:first-child"

test "the cards list who is in each basket" {
  tab = open_grown()
  expect tab.texts(css(".crop-card h3"))
    == ["The Apples", "The Plums", "The Blueberries", "The Pears", "The Oranges"]
  expect baskets(tab)
    == ["Ada Ines Hugo", "Femi Maya Noor", "Bea Dot Leo", "Kenji Omar Ravi", "Tess Wren"]
  expect tab.texts(css(".crop-card header small")).last() == "2 members"
}

test "a card gives the books that set its basket apart, with both averages" {
  tab = open_grown()
  expect tab.texts(css("{first_card} .liked b")) == ["Middlemarch", "Emma", "Jane Eyre"]
  expect tab.texts(css("{first_card} .traits:not(.liked) b")) == ["The Road", "Dune"]
  expect tab.texts(css("{first_card} .traits small")) == [
    "5.0 from 3 here, 2.2 elsewhere",
    "4.7 from 3 here, 2.4 elsewhere",
    "5.0 from 3 here, 2.8 elsewhere",
    "1.3 from 3 here, 4.1 elsewhere",
    "1.7 from 3 here, 3.6 elsewhere",
  ]

  // Femi left The Hobbit blank, so the average is Maya's 2 and Noor's 1.
  expect tab.texts(css(".crop-card:nth-child(2) .traits li")).last()
    == "The Hobbit 1.5 from 2 here, 3.9 elsewhere"

  // Middlemarch's 5 is at the end of the scale, and 2.22 is 30.5% of the way along.
  expect tab.attribute(css("{first_card} .liked li:first-child .here"), "cx") == "66"
  cx = tab.attribute(css("{first_card} .liked li:first-child .elsewhere"), "cx") else ""
  expect (cx.to_float() else 0.0).is_near(24.3, 0.01)
}

test "a basket with no label says why" {
  tab = open_grown()
  tab.press_in("Saw for the members", "home")
  expect tab.is_visible("With no other basket, there's nothing to be set apart from.")
  expect tab.is_disabled("Fewer baskets of members")
  tab.press("end")
  expect tab.count(css(".crop-card p", text: "One of a kind. A label needs two members.")) == 14
  expect tab.count(css(".tag")) == 0 and tab.is_disabled("More baskets of members")
}

test "a favorite that nobody else rated sets nothing apart, and a lone book has no label" {
  tab = open_grown()
  plant(tab, "Name,Dune,Emma\nAda,5,\nBea,5,\nCy,,3")
  expect tab.texts(css("{first_card} :is(.names, .best div, p)")) == [
    "Ada Bea",
    "Dune, 5.0 from 2 here",
    "No book sets them apart. That takes two ratings here that stand out from the rest.",
  ]

  turn(tab)
  expect tab.texts(css(".caption")) == ["Every book falls alone."]
  expect tab.texts(css(".crop-card p")) == ["One of a kind. A label needs two books."; 2]
}

test "when the books' colors come round again, their baskets' titles are numbered" {
  tab = open_grown()
  plant(tab, "Name,A,B,C,D,E,F,G,H,I\nAda,1,2,3,4,5,6,7,8,9")
  turn(tab)
  tab.press_in("Saw for the books", "end")
  titles = tab.texts(css(".crop-card h3"))
  expect titles.size == 9 and Set.of(titles).size == 9
  expect titles.has("The sand basket") and titles.has("The sand basket 2")
}

test "the toolbar steps the saw, and says how far apart the baskets are" {
  tab = open_grown()
  expect tab.texts(css(".caption"))
    == ["Branches are parted if their ratings differ by more than 1.03 stars on average."]
  tab.click("Fewer baskets of members")
  expect tab.is_visible("4 baskets of members") and tab.has_text(css(".caption"), "1.34 stars")
  expect baskets(tab).last() == "Kenji Omar Ravi Tess Wren"
  tab.click("More baskets of members")
  tab.click("More baskets of members")
  expect baskets(tab)[4..] == ["Tess", "Wren"]
}

fn favorites(tab: BrowserTab) -> List<Text> { tab.texts(css(".best div")) }

fn open_in_one_basket(text: Str) -> BrowserTab {
  tab = open_grown(link_to(text))
  tab.press_in("Saw for the members", "home")
  tab
}

test "a label begins with the favorite, and still lists that book as higher or lower" {
  tab = open_grown(link_to(harsh_club))
  expect baskets(tab) == ["Ada Cy", "Bea Dev"]
  expect favorites(tab) == ["Dune, 4.5 from 2 here", "Emma, 2.5 from 2 here"]
  expect tab.texts(css(".crop-card h4"))
    == ["Favorite", "Rated higher than the rest", "Favorite", "Rated lower than the rest"]
  expect tab.texts(css("{first_card} .traits b")) == ["Dune", "Emma", "Circe"]
  expect tab.texts(css(".crop-card:last-child .traits b")) == ["Dune", "Emma"]
}

test "with the switch on, a favorite still comes from the ratings as written" {
  tab = open_grown(link_to(harsh_club))
  flip(tab)
  expect baskets(tab) == ["Ada Bea", "Cy Dev"]
  expect favorites(tab) == ["Dune, 4.0 from 2 here", "Emma, 4.0 from 2 here"]
}

test "with everyone in one basket, it has the club's favorite, and nothing sets it apart" {
  (text, favorite) = each(
    (harsh_club, "Emma, 3.5 from 4 here"),
    ("Name,Dune,Emma,Circe\nAda,5,5,4\nBea,5,5,4\nCy,DNF,5,4", "Emma, 5.0 from 3 here"),
    ("Name,Dune,Emma,Circe\nAda,5,5,4\nBea,5,5,4\nCy,DNF,4,4", "Dune, 5.0 from 2 here"),
    ("Name,Dune,Emma\nAda,4.5,4.5\nBea,4.5,4.5\nCy,4.49,4.5", "Emma, 4.5 from 3 here"),
  )
  tab = open_in_one_basket(text)
  expect favorites(tab) == [favorite]
  expect tab.is_visible("With no other basket, there's nothing to be set apart from.")
}

test "a club whose first cut is one basket opens with its favorite" {
  tab = open_grown(link_to("Name,Dune,Emma,Circe\nAda,5,5,4\nBea,5,5,4\nCy,DNF,5,4"))
  expect baskets(tab) == ["Ada Bea Cy"] and favorites(tab) == ["Emma, 5.0 from 3 here"]
}

test "a favorite needs no rating from outside, and a member who rated nothing has none" {
  tab = open_grown(link_to(patchy_club))
  expect baskets(tab) == ["Ada Bea", "Cy Dev", "Eve"]
  expect favorites(tab) == ["Circe, 5.0 from 2 here", "Emma, 4.0 from 2 here"]
  expect tab.texts(css(".crop-card:last-child > :not(header)"))
    == ["Eve", "One of a kind. A label needs two members."]
}

test "a book that only one of the basket rated isn't its favorite" {
  tab = open_in_one_basket("Name,Dune,Emma\nAda,5,4\nBea,,4")
  expect favorites(tab) == ["Emma, 4.0 from 2 here"]
  tab.press("end")
  expect favorites(tab).is_empty()
}

test "a basket of books has a biggest fan" {
  tab = open_grown(link_to(harsh_club))
  start_turning(tab)
  expect baskets(tab) == ["Dune Circe", "Emma Sula"]
  expect tab.texts(css(".best h4")) == ["Biggest fan", "Biggest fan"]
  expect favorites(tab) == ["Ada, 5.0 from 2 here", "Cy, 5.0 from 2 here"]
}
