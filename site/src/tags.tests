// The made-up club's answers were worked out from sample.csv by a separate program.
import test_tabs { BrowserTab, css, wait }
import ./pastes { harsh_club, patchy_club, potters }
import ./tables
import ./visits { baskets, copied_baskets, flip, link_to, open_grown, receive }

with test_tabs

// Each tag's lines, with the marks that the styles put before them.
fn tags_on(tab: BrowserTab) -> List<Text> {
  List.filled_by(tab.count(css(".tag")), place => {
    tag = ".tag:nth-of-type({place + 1})"
    lines = List.filled_by(tab.count(css("{tag} li")), index => {
      line = css("{tag} li:nth-child({index + 1})")
      mark = match tab.attribute(line, "class") else "" {
        "favorite" => "♥"
        "higher" => "▲"
        "lower" => "▼"
        else => panic("a tag's line has no mark")
      }

      "{mark}{tab.texts(line)[0]}"
    })

    lines.join(" ")
  })
}

test "each basket's tag has its favorite, and its strongest other books" {
  tab = open_grown()
  expect tab.texts(css(".tag .favorite"))
    == ["Jane Eyre", "Beloved", "The Dry", "Dune", "The Hobbit"]
  expect tab.texts(css(".tag .higher"))
    == ["Middlemarch", "Normal People", "Gone Girl", "The Martian", "Piranesi"]
  expect tab.texts(css(".tag .lower"))
    == ["The Road", "The Martian", "Piranesi", "Jane Eyre", "In Cold Blood"]
}

test "each tag hangs in the middle of its own basket" {
  tab = open_grown()
  rims = tab.bounding_boxes(css(".basket-rim"))
  tags = tab.bounding_boxes(css(".tag"))
  expect tags.size == 5
  for i, tag in tags {
    expect (tag.x + tag.width / 2.0 - rims[i].x - rims[i].width / 2.0).abs() < 2.0
  }
}

test "a tag names the favorite just once, and has it even if nothing sets the basket apart" {
  tab = open_grown(link_to(harsh_club))
  expect tags_on(tab) == ["♥Dune ▲Emma", "♥Emma ▼Dune"]
  tab.press_in("Saw for the members", "home")
  expect tags_on(tab) == ["♥Emma"]
  flip(tab)
  expect tags_on(tab) == ["♥Dune ▲Circe ▼Emma", "♥Emma ▲Sula ▼Dune"]
}

test "a basket with no favorite has no tag" {
  expect tags_on(open_grown(link_to(patchy_club))) == ["♥Circe ▲Dune ▼Emma", "♥Emma ▼Dune"]
}

test "a tag's three lines fit inside the picture, on a desktop and on a phone" {
  // On a phone these tags are narrow, and every title wraps.
  var crowded =
    ",The Name of the Rose,The Remains of the Day,The Wind in the Willows,Of Mice and Men"
  for member in 0..12 {
    crowded += "\n{member},{["5,4,5,1", "1,5,2,5", "5,5,1,1"][member % 3]}"
  }

  tab = open_grown(link_to(each(harsh_club, crowded)))
  flip(tab)
  for width in [320, 390, 800, 1280, 1920] {
    tab.resize(width, 800)
    wait(1s)
    picture = tab.bounding_box(css(".orchard > svg"))
    tags = tab.bounding_boxes(css(".tag"))
    lines = tab.bounding_boxes(css(".tag li"))
    expect tags.size >= 2 and lines.count(line => line.height > 0.0) == 3 * tags.size
    for tag in tags {
      expect picture.x <= tag.x and tag.x + tag.width <= picture.x + picture.width
      expect tag.y + tag.height <= picture.y + picture.height
    }
  }
}

test "on a phone, tags skip to where the titles of a series differ, and the cards keep them whole" {
  titles = potters + ["Harry Potter and the Deathly Hallows"]
  lines = "Ada,5,4,1,2\nBea,5,4,1,2\nCy,1,2,5,4\nDev,1,2,5,4"
  tab = open_grown(link_to("Name,{titles.join(",")}\n{lines}"))
  tab.resize(390, 800)
  expect baskets(tab) == ["Ada Bea", "Cy Dev"]
  expect not tab.overflows_horizontally(css(".tag li"))
  words = ["Goblet", "Chamber", "Half-Blood", "Half-Blood", "Deathly", "Goblet"]
  expect tab.count(css(".tag li")) == words.size
  for i, line in tab.texts(css(".tag li")) { expect line.starts_with("…{words[i]}") }
  expect tab.texts(css(".best b")) == [titles[0], titles[2]]
  copied = copied_baskets(tab)
  expect titles.all(title => copied.contains(title))
}

test "titles that differ by their last letter read differently, on a tag of any width" {
  set_time_limit(3m)
  tab = open_grown()

  // The narrowest tags, some that are barely wide, and the widest.
  (width, members) = each((390, 14), (390, 8), (330, 4), (390, 4), (1280, 4))
  tab.resize(width, 800)
  for phrase in tables.phrases {
    for length in [4, 8, 11, 14, 19, 26, 60] {
      var text = "," + tables.series(phrase, length, 4).join(",")
      for member in 0..members {
        text += "\n{member},{if member < 2 { "5,4,1,2" } else { "1,2,5,4" }}"
      }

      receive(tab, text)
      lines = tab.texts(css(".tag li"))
      expect lines.map(line => line[line.size - 1..]) == ["A", "B", "C", "C", "D", "A"]
      expect not tab.overflows_horizontally(css(".tag li"))
      picture = tab.bounding_box(css(".orchard > svg"))
      boxes = tab.bounding_boxes(css(".tag li"))
      for i, letters in tab.bounding_boxes(css(".tag span")) {
        // A line that's hidden would be at least 12 pixels high.
        expect letters.height < boxes[i].height + 6.0
        expect letters.y + letters.height <= picture.y + picture.height
      }
    }
  }
}
