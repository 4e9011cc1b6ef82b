import test_tabs { BrowserTab, css, open_blank_tab }
import ./visits { open_grown }

with test_tabs

const track = css(".saw-track")
const grip = css(".saw-grip")

fn baskets(tab: BrowserTab) -> Int { tab.count(css(".basket")) }

test "the keys move the saw a fork at a time, and stop at each end" {
  tab = open_grown()
  tab.press_in("Saw for the members", "up")
  expect baskets(tab) == 4 and tab.attribute("Saw for the members", "aria-valuetext") == "4 baskets"
  tab.press("home")
  tab.press("up")
  expect baskets(tab) == 1
  tab.press("down")
  expect baskets(tab) == 2
  tab.press("end")
  tab.press("down")
  expect baskets(tab) == 14 and tab.count(css(".member")) == 14
}

test "branches fall while the saw is dragged, and it stays where it's let go" {
  tab = open_grown()
  tab.point_at(track, 200.0, 2.0)
  expect baskets(tab) == 5
  tab.pointer_down()
  expect baskets(tab) == 1
  tab.point_at(track, 200.0, 400.0)
  expect baskets(tab) == 14
  tab.pointer_up()
  tab.point_at(track, 200.0, 2.0)
  expect baskets(tab) == 14
}

test "taking hold of the saw doesn't move it, and Escape puts it back" {
  tab = open_grown()
  height = tab.attribute("Saw for the members", "aria-valuenow")
  tab.point_at(grip, 200.0, 44.0)
  tab.pointer_down()
  expect tab.attribute("Saw for the members", "aria-valuenow") == height
  tab.point_at(track, 200.0, 300.0)
  expect baskets(tab) == 14
  tab.press("escape")
  tab.point_at(track, 200.0, 250.0)
  expect tab.attribute("Saw for the members", "aria-valuenow") == height
}

test "a finger has to be on the saw, and a drag that's interrupted is undone" {
  tab = open_blank_tab()
  tab.add_touch_screen()
  tab.visit("/")
  tab.click("Skip")
  tab.finger_down(track, 200.0, 250.0)
  tab.finger_up()
  expect baskets(tab) == 5
  tab.finger_down(grip, 200.0, 20.0)
  tab.finger_move(track, 200.0, 300.0)
  expect baskets(tab) == 14
  tab.cancel_touch()
  expect baskets(tab) == 5
}
