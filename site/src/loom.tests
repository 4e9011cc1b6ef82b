import test_tabs { BrowserTab, css, wait }
import ./visits { baskets, open_grown, plant, start_turning, turn }

with test_tabs

test "turning the table grows a tree of books, labeled by their readers" {
  tab = open_grown()
  start_turning(tab)
  expect tab.count(css(".saw")) == 1
  wait(2s)
  expect tab.count(css(".saw")) == 2
  expect baskets(tab) == [
    "Dune The Martian The Hobbit",
    "Gone Girl The Dry In Cold Blood",
    "The Road",
    "Emma Jane Eyre Middlemarch",
    "Rebecca",
    "Beloved Pachinko Normal People",
    "Piranesi Circe",
  ]
  expect tab.texts(css(".spine")).join(" ") == baskets(tab).join(" ")
  expect tab.texts(css(".crop-card:first-child .traits b"))
    == ["Omar", "Kenji", "Ravi", "Maya", "Noor"]
}

test "each stitch is where its member and its book cross, and a blank has none" {
  tab = open_grown()
  plant(tab, "Name,Dune,Emma,Solaris\nAl,5,1,4\nBo,1,5,2\nCy,5,,4.5")
  turn(tab)
  expect tab.texts(css(".member")) == ["Al", "Cy", "Bo"]
  expect tab.texts(css(".spine")) == ["Dune", "Solaris", "Emma"]
  expect tab.texts(css(".cell")) == ["5", "5", "1", "4", "4.5", "2", "1", "", "5"]
  expect tab.texts(css(".tone-0 + text")) == ["1", "1"]
  expect tab.texts(css(".tone-4 + text")) == ["5", "5", "4.5", "5"]
  expect tab.attribute(css(".cell:has(.bare)"), "data-tip") == "Cy hasn't rated Emma"

  expect tab.texts(css(".dyes span")) == ["1", "5"]
  expect tab.texts(css("[fill*=dye-0] + text")) == ["1", "1"]

  wait(2s)
  blank = tab.bounding_box(css(".bare"))
  (cy, emma) = (tab.bounding_boxes(css(".member"))[1], tab.bounding_boxes(css(".spine"))[2])
  expect blank.x < cy.x + cy.width / 2.0 < blank.x + blank.width
  expect blank.y < emma.y + emma.height / 2.0 < blank.y + blank.height

  // The cloth is slit after Cy and before Emma, which is along two sides of that blank.
  slits = tab.bounding_boxes(css(".slit"))
  expect (slits[0].x - blank.x - blank.width).abs() < 6.0 and (slits[1].y - blank.y).abs() < 6.0
}

test "each tree has its own saw, which stays put when the table is turned" {
  tab = open_grown()
  tab.click("Fewer baskets of members")
  turn(tab)
  expect tab.count(css(".slit")) == 3 + 6
  tab.press_in("Saw for the books", "left")
  tab.press_in("Saw for the members", "up")
  expect tab.is_visible("6 baskets of books") and tab.count(css(".slit")) == 2 + 5
  tab.click("Turn it back")
  expect tab.count(css(".basket")) == 3
  turn(tab)
  expect tab.is_visible("6 baskets of books")
}

test "the books' saw is dragged sideways" {
  tab = open_grown()
  turn(tab)
  wait(1s)
  tab.point_at("Saw for the books", 2.0, 100.0)
  tab.pointer_down()
  expect tab.is_visible("1 basket of books")
  tab.point_at("Saw for the books", 180.0, 100.0)
  expect tab.is_visible("16 baskets of books")
}

test "turning the table while the members' tree is growing finishes it" {
  tab = open_grown()
  tab.click("Watch it grow")
  turn(tab)
  expect tab.count(css(".saw")) == 2
}

test "the spines of a series read differently, on a desktop and on a phone" {
  (width, spines) = each(
    (1280, "…Goblet of Fire | …Half-Blood Prin… | Dune"),
    (390, "…Goblet of… | …Half-Bloo… | Dune"),
  )
  tab = open_grown()
  tab.resize(width, 800)
  plant(
    tab,
    "Name,Harry Potter and the Goblet of Fire,Dune,Harry Potter and the Half-Blood Prince\nAl,5,1,5",
  )
  turn(tab)
  expect tab.texts(css(".spine")).join(" | ") == spines
}
