import test_tabs { BrowserTab, css, open_tab, wait }
import ./pastes { harsh_club }
import ./visits {
  baskets, copied_baskets, flip, open_allowing, open_grown, plant, start_turning, switch, turn,
}

with test_tabs

const allowance_made = "Allowance was made for harsh and generous raters."

fn caption(tab: BrowserTab) -> Text { tab.texts(css(".caption")).join("") }

// What "Watch it grow" tells of the first `count` joins.
fn joins_told(tab: BrowserTab, count: Int) -> List<Text> {
  tab.click("Watch it grow")
  var told = List<Text>()
  for _ in 0..count {
    wait(1s)
    told.push(caption(tab).replace(" {allowance_made}", ""))
    wait(1s)
  }

  told
}

test "the switch starts off, and groups members by taste once it's on" {
  tab = open_grown()
  plant(tab, harsh_club)
  expect not tab.is_checked(switch) and baskets(tab) == ["Ada Cy", "Bea Dev"]
  expect not caption(tab).contains(allowance_made)
  flip(tab)
  expect baskets(tab) == ["Ada Bea", "Cy Dev"]
  expect caption(tab)
    == "Branches are parted if their ratings differ by more than 0.75 stars on average. {allowance_made}"
  expect tab.texts(css(".crop-card:first-child .liked li"))
    == ["Dune 4.0 from 2 here, 2.5 elsewhere", "Circe 4.0 from 2 here, 3.0 elsewhere"]
  expect tab.texts(css(".crop-card:first-child .traits:not(.liked) li"))
    == ["Emma 3.0 from 2 here, 4.0 elsewhere", "Sula 3.0 from 2 here, 4.0 elsewhere"]
}

test "the switch lasts through an edit and a reload, and a harsher Bea changes no fork" {
  tab = open_allowing(harsh_club)
  joins: List<Text> = [
    "Ada + Bea: 0.00 stars apart, over 4 pairs of ratings.",
    "Cy + Dev: 0.38 stars apart, over 4 pairs of ratings.",
    "Ada and Bea + Cy and Dev: 1.13 stars apart, over 16 pairs of ratings.",
  ]

  expect joins_told(tab, 3) == joins
  plant(tab, harsh_club.replace("Bea,3,2,3,2", "Bea,2,1,2,1"))
  expect tab.is_checked(switch) and baskets(tab) == ["Ada Bea", "Cy Dev"]
  expect joins_told(tab, 3) == joins
  tab.reload()
  expect tab.is_checked(switch) and baskets(tab) == ["Ada Bea", "Cy Dev"]
}

test "a member with too few books in common hangs by a rope, and the page says why" {
  tab = open_grown()
  plant(tab, "{harsh_club}\nEve,5,4,,")
  expect joins_told(tab, 1) == ["Ada + Eve: 0.00 stars apart, over 2 pairs of ratings."]
  flip(tab)
  expect baskets(tab) == ["Ada Bea", "Cy Dev", "Eve"] and tab.count(css(".rope")) > 0
  expect tab.has_text(css(".crop-card:last-child"), "too few books in common")
  tab.click("Fewer baskets of members")
  expect caption(tab) == "Only branches with too few books in common are parted. {allowance_made}"

  // The others are alone too now, but not for that reason.
  tab.press_in("Saw for the members", "end")
  expect tab.texts(css(".crop-card p")).map(reason => reason.contains("too few books in common"))
    == [false, false, false, false, true]
  expect joins_told(tab, 4).last()
    == "Ada, Bea and 2 more + Eve: too few books in common, so they're only tied on."
}

test "the made-up club has four baskets with the switch on" {
  tab = open_grown()
  before = baskets(tab)
  flip(tab)
  expect baskets(tab).map(names => names.split(' ').list().sorted().join(" ")).sorted()
    == ["Ada Hugo Ines Wren", "Bea Dot Leo", "Femi Maya Noor", "Kenji Omar Ravi Tess"]
  flip(tab)
  expect baskets(tab) == before and before.size == 5
}

test "a flip puts the members' saw at the first cut, in every tab that has those ratings" {
  tab = open_allowing(harsh_club)
  other = open_grown()
  tab.press_in("Saw for the members", "end")
  other.press_in("Saw for the members", "home")
  flip(tab)
  expect baskets(tab) == ["Ada Cy", "Bea Dev"] and baskets(other) == ["Ada Cy", "Bea Dev"]
  flip(other)
  expect baskets(tab) == ["Ada Bea", "Cy Dev"] and baskets(other) == ["Ada Bea", "Cy Dev"]
}

test "a flip ends the telling of the old tree's joins" {
  tab = open_grown()
  tab.click("Watch it grow")
  wait(1s)
  tab.click(switch)
  expect caption(tab) == "Joining the most alike members, again and again… {allowance_made}"
  wait(2s)
  expect tab.count(css(".basket")) == 4
}

test "with the table turned, only the members above the weave follow the switch" {
  tab = open_grown()
  plant(tab, harsh_club)
  turn(tab)
  expect baskets(tab) == ["Dune Circe", "Emma Sula"]
  tab.click("More baskets of books")
  tab.press_in("Saw for the members", "end")
  before = tab.texts(css(".caption, .crop-card"))
  tab.click(switch)
  expect baskets(tab) == ["Dune", "Circe", "Emma Sula"]
  expect tab.texts(css(".caption, .crop-card")) == before and tab.count(css(".saw")) == 2
  expect tab.texts(css(".member")) == ["Ada", "Bea", "Cy", "Dev"]
  expect tab.attribute("Saw for the members", "aria-valuetext") == "2 baskets"
  expect tab.texts(css(".cell"))[..4] == ["5", "3", "4", "1"]
}

test "the copied baskets of members say that the allowance was made, and those of books don't" {
  tab = open_allowing(harsh_club)
  text = copied_baskets(tab)
  expect text.starts_with("The Apples: Ada, Bea\n") and text.ends_with("\n\n{allowance_made}")
  start_turning(tab)
  books = copied_baskets(tab)
  expect books.contains("Dune, Circe") and not books.contains(allowance_made)
}

test "with the switch on, the tree stays still while the saw moves, in a window of any width" {
  tab = open_allowing("{harsh_club}\nEve,5,4,,")
  for width in [320, 360, 390, 600, 1100, 1280] {
    tab.resize(width, 1200)
    tab.press_in("Saw for the members", "home")
    top = tab.bounding_box(css(".picture")).y
    for _ in 0..4 {
      tab.press("down")
      expect tab.bounding_box(css(".picture")).y == top
    }

    expect not tab.overflows_horizontally(css("html"))
  }
}
