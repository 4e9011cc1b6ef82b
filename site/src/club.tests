import test_tabs { css, wait }
import ./visits { baskets, open_grown, save_elsewhere }

with test_tabs

test "another tab's ratings arrive in the middle of growing" {
  tab = open_grown()
  tab.click("Watch it grow")
  wait(1s)
  save_elsewhere(tab, "Name,Dune\nAl,5")
  wait(2s)
  expect baskets(tab) == ["Al"] and tab.count(css(".basket")) == 1
}

test "saved ratings open with their choices, or with none" {
  (stored, due) = each(
    (`{"text":"Name,Dune\nAl,5"}`, "Al"),
    (`{"text":"Name,Dune\nAl,5","has_books_in_rows":true,"is_zero_blank":false}`, "Dune"),
  )
  tab = open_grown()
  tab.store(:local, "ratings", stored)
  expect baskets(tab) == [due]
}

test "saved text that isn't a table gives the sample" {
  tab = open_grown()
  save_elsewhere(tab, "Oops")
  expect baskets(tab).size == 5
}
