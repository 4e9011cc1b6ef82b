import test_tabs { css }
import ./pastes { two_camps }
import ./visits { baskets, open_grown, plant, save_elsewhere }

with test_tabs

test "pasted ratings grow a tree with a saw of its own, and are there after a reload" {
  tab = open_grown()
  tab.press_in("Saw for the members", "end")
  plant(tab, two_camps)
  expect baskets(tab) == ["Al Zoë", "Bo Di"]

  // Only Al rated Emma, so it can't label their basket.
  expect tab.texts(css(".tag")) == ["Dune", "Emma Dune"]
  tab.reload()
  expect baskets(tab) == ["Al Zoë", "Bo Di"] and tab.is_visible("Edit your ratings")
}

test "forgetting the ratings brings back the sample, and can be undone" {
  tab = open_grown()
  plant(tab, two_camps)
  tab.click("Edit your ratings")
  tab.click("Forget my ratings")
  expect baskets(tab).size == 5
  tab.click("Undo")
  expect baskets(tab) == ["Al Zoë", "Bo Di"]
}

test "an old Undo doesn't lose newer ratings" {
  tab = open_grown()
  plant(tab, "Name,Dune\nFirst,5")
  plant(tab, "Name,Dune\nSecond,5")
  save_elsewhere(tab, "Name,Dune\nThird,5")
  tab.click("Undo")
  expect baskets(tab) == ["First"]
  tab.click("Undo")
  expect baskets(tab) == ["Third"]
}

test "the tree grows even if the ratings can't be saved" {
  tab = open_grown()
  tab.set_storage_full(true)
  plant(tab, two_camps)
  expect baskets(tab) == ["Al Zoë", "Bo Di"]
}

test "saved text that isn't a table can be brought back by Undo" {
  tab = open_grown()
  save_elsewhere(tab, "Name,Dune\nAl,5,4")
  plant(tab, two_camps)
  tab.click("Undo")
  tab.click("Paste your ratings")
  expect tab.value("Ratings") == "Name,Dune\nAl,5,4"
}
