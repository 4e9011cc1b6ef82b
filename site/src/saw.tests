import test_tabs { BrowserTab, css, open_blank_tab, wait }
import ./visits { baskets, link_to, open_grown }

with test_tabs

const track = css(".saw-track")
const grip = css(".saw-grip")

fn basket_count(tab: BrowserTab) -> Int { tab.count(css(".basket")) }

test "the keys move the saw a fork at a time, and stop at each end" {
  tab = open_grown()
  tab.press_in("Saw for the members", "up")
  expect basket_count(tab) == 4
    and tab.attribute("Saw for the members", "aria-valuetext") == "4 baskets"
  tab.press("home")
  tab.press("up")
  expect basket_count(tab) == 1
  tab.press("down")
  expect basket_count(tab) == 2
  tab.press("end")
  tab.press("down")
  expect basket_count(tab) == 14 and tab.count(css(".member")) == 14
}

test "branches fall while the saw is dragged, and it stays where it's let go" {
  tab = open_grown()
  tab.point_at(track, 200.0, 2.0)
  expect basket_count(tab) == 5
  tab.pointer_down()
  expect basket_count(tab) == 1
  tab.point_at(track, 200.0, 400.0)
  expect basket_count(tab) == 14
  tab.pointer_up()
  tab.point_at(track, 200.0, 2.0)
  expect basket_count(tab) == 14
}

test "wherever the saw is dragged, the baskets and the caption are those of its own height" {
  // The forks are at 0.02, 0.03 and 0.08, so a drag stops on each, and a hundredth to either side.
  tab = open_grown(link_to(",a\nAl,0\nBo,0.02\nCy,0.07\nDi,0.1"))
  tab.point_at(track, 200.0, 1.0)
  tab.pointer_down()
  var heights = Set<Int>()
  for y in 1..260 by 9 {
    tab.point_at(track, 200.0, F64(y))
    height = tab.attribute("Saw for the members", "aria-valuenow")?.to_int() else panic("no height")
    heights.add(height)
    parted =
      "Branches are parted if their ratings differ by more than 0.0{height} stars on average."
    (names, caption) = match height {
      8..=12 => ("Al Bo Cy Di", "Nothing is parted, so all the members fall together.")
      3..=7 => ("Al Bo | Cy Di", parted)
      2 => ("Al Bo | Cy | Di", parted)
      else => ("Al | Bo | Cy | Di", "Every member falls alone.")
    }

    expect baskets(tab).join(" | ") == names and tab.texts(css(".caption")) == [caption]
  }

  expect heights.size == 15
}

test "taking hold of the saw doesn't move it, and Escape puts it back" {
  tab = open_grown()
  height = tab.attribute("Saw for the members", "aria-valuenow")
  tab.point_at(grip, 200.0, 44.0)
  tab.pointer_down()
  expect tab.attribute("Saw for the members", "aria-valuenow") == height
  tab.point_at(track, 200.0, 300.0)
  expect basket_count(tab) == 14
  tab.press("escape")
  tab.point_at(track, 200.0, 250.0)
  expect tab.attribute("Saw for the members", "aria-valuenow") == height
}

test "a finger has to be on the saw, and a drag that's interrupted is undone" {
  tab = open_blank_tab()
  tab.add_touch_screen()
  tab.visit("/")
  tab.click("Skip")
  tab.finger_down(track, 200.0, 250.0)
  tab.finger_up()
  expect basket_count(tab) == 5
  tab.finger_down(grip, 200.0, 20.0)
  tab.finger_move(track, 200.0, 300.0)
  expect basket_count(tab) == 14
  tab.cancel_touch()
  expect basket_count(tab) == 5
}

test "a saw that was held when the table was turned can be taken hold of again" {
  tab = open_blank_tab()
  tab.add_touch_screen()
  tab.visit("/")
  tab.click("Skip")
  tab.finger_down(grip, 200.0, 20.0)
  tab.press_in("Turn the table around", "enter")
  tab.finger_up()
  tab.press_in("Turn it back", "enter")
  tab.finger_down(grip, 200.0, 20.0)
  tab.finger_move(track, 200.0, 300.0)
  expect basket_count(tab) == 14
}

test "the saw is drawn at its height on the ruler, with the fallen fruit in their baskets" {
  tab = open_grown()
  wait(1s)

  // The saw is at 1.03 stars.
  expect tab.texts(css(".ruler text")) == ["0", "0.5", "1", "1.5", "stars", "apart"]
  marks = tab.bounding_boxes(css(".ruler path"))
  expected = marks[2].y + (marks[3].y - marks[2].y) * 0.06
  expect (tab.bounding_box(css(".blade")).y - expected).abs() < 4.0

  wicker = tab.bounding_boxes(css(".basket-rim"))
  fruit = tab.bounding_boxes(css(".member"))
  expect fruit.map(one => wicker.find_where(rim => rim.overlaps(one)) else -1)
    == [0, 0, 0, 1, 1, 1, 2, 2, 2, 3, 3, 3, 4, 4]
}
