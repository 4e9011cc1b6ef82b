import test_tabs { css, open_blank_tab, open_tab, wait }
import ./visits { open_grown }

with test_tabs

test "the tree grows from its twigs, and then the saw makes a first cut" {
  tab = open_tab("/")
  expect tab.count(css(".member")) == 14 and tab.count(css(".limb")) == 14
  expect tab.count(css(".basket")) == 0 and tab.count(css(".saw-track")) == 0
  wait(2s)
  expect tab.count(css(".basket")) == 5 and tab.count(css(".saw-track")) == 1
}

test "watching it grow tells each join in turn" {
  tab = open_grown()
  tab.click("Watch it grow")
  wait(1s)
  expect tab.texts(css(".caption")) == ["Kenji + Omar: 0.18 stars apart, over 11 pairs of ratings."]
  expect tab.texts(css(".member.joining")) == ["Kenji", "Omar"]
  wait(8s)
  expect tab.texts(css(".caption"))
    == ["Ada and Ines + Hugo: 0.64 stars apart, over 22 pairs of ratings."]
  wait(16s)
  expect tab.texts(css(".caption"))
    == ["Ada, Ines and 4 more + Bea, Dot and 6 more: 1.76 stars apart, over 552 pairs of ratings."]
  wait(2s)
  expect tab.count(css(".basket")) == 5
}

test "growth can be skipped, and leaves the saw where it was" {
  tab = open_grown()
  tab.click("Fewer baskets of members")
  tab.click("Watch it grow")
  wait(3s)
  tab.click("Skip")
  expect tab.count(css(".basket")) == 4
  wait(3s)
  expect tab.count(css(".basket")) == 4 and tab.has_text(css(".caption"), "Branches are parted")
}

test "for someone who prefers less motion, the tree is there at once" {
  tab = open_blank_tab()
  tab.set_reduced_motion(true)
  tab.visit("/")
  expect tab.count(css(".basket")) == 5
}
