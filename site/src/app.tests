import test_tabs { BrowserTab, becomes_true, css, open_tab, wait }
import ./visits { baskets, copied_baskets, flip, link_to, open_grown, plant, start_turning, turn }

with test_tabs

test "everyone in the sample hangs from the tree" {
  tab = open_grown()
  expect tab.texts(css(".member")).sorted().join(" ")
    == "Ada Bea Dot Femi Hugo Ines Kenji Leo Maya Noor Omar Ravi Tess Wren"
  expect tab.count(css(".basket")) == 5

  // The tree has 27 limbs, and five of them are in two pieces.
  expect tab.count(css(".limb")) == 32
}

test "the example in README.md gives the baskets, labels and suggestion that it says" {
  tab = open_grown()
  plant(tab, "Name,Dune,Emma,Circe,Sula\nAda,5,1,4,\nBea,5,2,4,5\nCy,1,5,,2\nDev,2,4,3,2")
  expect copied_baskets(tab) == """
    The Apples: Ada, Bea
    Favorite: Dune
    Rated higher than the rest: Dune; Circe
    Rated lower than the rest: Emma

    The Blueberries: Cy, Dev
    Favorite: Emma
    Rated higher than the rest: Emma
    Rated lower than the rest: Dune; Sula
    """
  tab.click(css(".member", text: "Ada"))
  expect tab.texts(css(".suggestions b")) == ["Sula"]
}

test "odd clubs can be sawn from top to bottom, and turned around" {
  text = each(",a\nAl,3", ",a,b\nAl,3,3\nBo,3,3", ",a,b\nAl,5\nBo,,1\nCy", ",a\nAl,0\nBo,100")
  tab = open_grown(link_to(text))
  if each(false, true) { flip(tab) }
  everyone = tab.texts(css(".member"))
  expect everyone.size == text.lines().size - 1
  tab.press_in("Saw for the members", "home")
  expect baskets(tab) == [everyone.join(" ")]
  tab.press("end")
  expect baskets(tab) == everyone
  start_turning(tab)
  expect tab.count(css(".cell")) == everyone.size * tab.count(css(".spine"))
}

test "members with no book in common hang by ropes, and the page says what cutting those does" {
  tab = open_grown(link_to(",a,b\nAl,5\nBo,4\nCy,,1"))
  expect baskets(tab) == ["Al Bo", "Cy"] and tab.count(css(".rope")) == 4
  expect tab.is_visible("Only branches with no book in common are parted.")
}

test "the largest club is all there" {
  set_time_limit(3m)
  var text = ",book".repeat(200)
  for member in 0..200 {
    text += "\n{member}"
    for book in 0..200 { text += ",{(member % 7 * book + member / 50) % 5 + 1}" }
  }

  tab = open_grown(link_to(text))
  expect tab.count(css(".member")) == 200 and tab.count(css(".names li")) == 200
  flip(tab)
  expect tab.count(css(".member")) == 200 and tab.count(css(".names li")) == 200
}

test "the page fits a phone, and the tree stays still while the saw moves" {
  tab = open_grown()
  tab.resize(390, 800)
  top = tab.bounding_box(css(".picture")).y
  expect not tab.overflows_horizontally(css(".picture"))
  tab.press_in("Saw for the members", "end")
  expect tab.bounding_box(css(".picture")).y == top and not tab.overflows_horizontally(css("html"))
}

test "every dialog is in the middle of the window, whatever its width" {
  opener = each(css(".masthead .primary"), css(".member", text: "Ada"), css(".spine", text: "Dune"))
  tab = open_grown()
  turn(tab)
  tab.click(opener)
  for width in [320, 390, 800, 1280, 1920] {
    tab.resize(width, 800)
    wait(1s)
    box = tab.bounding_box(css("dialog"))
    expect box.x > 0.0 and (2.0 * box.x + box.width - F64(width)).abs() <= 1.0
  }
}

test "no sequence of clicks breaks the page" {
  set_time_limit(3m)
  tab = open_tab("/")
  tab.set_frame_rate(4)
  tab.run_random_steps(80)
}

fn wide_club() -> Text {
  var text = ",book".repeat(20)
  for member in 0..70 { text += "\n{member}" + ",{member % 5}".repeat(20) }
  text
}

// Tabs through the next few controls, and tries the right arrow on each.
fn keys_scroll(tab: BrowserTab, content: Str) -> Bool {
  left = tab.bounding_box(css(content)).x
  for _ in 0..5 {
    tab.press("tab")
    tab.press("right")
    if becomes_true(1s, () => tab.bounding_box(css(content)).x < left) { return true }
  }

  false
}

test "a tree that's wider than the window can be scrolled with the keys" {
  tab = open_grown(link_to(wide_club()))
  tab.focus("Share")
  expect keys_scroll(tab, ".orchard > svg")
}

test "a wide loom or preview can be scrolled with the keys, in a small window or a large one" {
  tab = open_grown(link_to(wide_club()))
  tab.resize(each(500, 1280), 800)
  (opener, start, content) = each(
    ("Turn the table around", "Share", ".loom .cloth"),
    ("Edit these ratings", "Ratings", ".preview th:last-child"),
  )
  tab.click(opener)
  wait(2s)
  tab.focus(start)
  expect keys_scroll(tab, content)
}

test "the ruler's numbers are in view at both ends of a wide tree" {
  var text = ",a,b,c"
  for member in 0..60 { text += "\n{member},{member % 5},{member % 4},{member % 3}" }
  tab = open_grown(link_to(text))
  tab.resize(each(1280, 390), 800)
  expect tab.overflows_horizontally(css(".orchard"))
  for distance in [0.0, 100.0, 5000.0] {
    tab.scroll_by(css(".orchard"), distance, 0.0)
    wait(1s)
    picture = tab.bounding_box(css(".orchard"))
    expect (tab.bounding_box(css(".orchard > svg")).x < picture.x) == (distance > 0.0)
    numbers = tab.bounding_boxes(css(".ruler text"))
    expect numbers.size > 3
    expect numbers.all(box => picture.x <= box.x and box.x + box.width <= picture.x + picture.width)
    expect not tab.bounding_box(css(".saw-grip span")).overlaps(tab.bounding_box(css(".ruler")))
  }
}
