import test_tabs { css }
import ./visits { open_grown }

with test_tabs

test "everyone in the sample hangs from the tree" {
  tab = open_grown()
  expect tab.texts(css(".member")).sorted().join(" ")
    == "Ada Bea Dot Femi Hugo Ines Kenji Leo Maya Noor Omar Ravi Tess Wren"
  expect tab.count(css(".basket")) == 5

  // The tree has 27 limbs, and five of them are in two pieces.
  expect tab.count(css(".limb")) == 32
}
