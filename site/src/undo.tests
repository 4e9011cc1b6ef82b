import random
import test_tabs { css, role, wait }
import ./pastes { two_camps }
import ./visits { baskets, open_grown, plant }

with test_tabs

// A page that only draws once a second stands for a frozen one.
test "whenever the page freezes, and for however long, Undo lasts ten seconds in which it responds" {
  set_time_limit(2m)
  tab = open_grown()
  plant(tab, two_camps)
  var dice = random.new(1)
  for _ in 0..8 {
    tab.click("Edit your ratings")
    tab.click("Forget my ratings")
    tab.hover(css("h1"))
    var left = 9_900
    for _ in 0..3 {
      tab.set_frame_rate(1)
      wait(1s * [0, 3, 30][dice.below(3)])
      tab.set_frame_rate(60)
      responsive = dice.below(left + 1)
      wait(Duration.from_ms(responsive))
      left -= responsive
    }

    wait(Duration.from_ms(left))
    tab.click("Undo")
    expect baskets(tab) == ["Al Zoë", "Bo Di"]
  }
}

test "Undo stays while it's pointed at or has the focus, and then goes by itself" {
  tab = open_grown()
  plant(tab, "Name,Dune\nFirst,5")
  plant(tab, two_camps)
  if each(false, true) { tab.focus("Undo") } else { tab.hover("Undo") }
  wait(20s)
  expect tab.is_visible("Undo")
  tab.hover(css("h1"))
  tab.focus("Share")
  wait(20s)
  expect not tab.is_visible("Undo") and baskets(tab) == ["Al Zoë", "Bo Di"]
}

test "the offers to undo don't cover the editor's buttons" {
  tab = open_grown()
  tab.resize(each(390, 1280), 800)
  for edit_number in 0..4 { plant(tab, "{two_camps}\nEd {edit_number},3") }
  expect tab.count(role(:button, "Undo")) == 3 and tab.has_text(css(".cards"), "Ed 3")
}
