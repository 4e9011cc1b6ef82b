import test_tabs { css, role, wait }
import ./visits { link_to, open_grown, plant }

with test_tabs

test "picking a fruit shows who is closest, and what to read next" {
  tab = open_grown()
  tab.click(css(".member", text: "Ada"))
  expect tab.texts(css(".portrait hgroup")) == ["Ada The Apples 14 ratings"]
  expect tab.texts(css(".neighbors td"))[..9]
    == ["Ines", "0.33 stars", "12", "Hugo", "0.64 stars", "11", "Wren", "1.00 stars", "11"]
  expect tab.is_visible("The rest of this basket has nothing new to suggest.")
  tab.click("Close")
  expect tab.count(role(:dialog)) == 0
}

const club = "Name,Dune,Emma,Solaris,Ulysses\nAl,5,1,,\nBo,1,5,2,\nCy,5,1,4.5,\nDi,,,,3"

test "a suggestion comes from the member's own basket, and a stranger's distance is unknown" {
  tab = open_grown()
  plant(tab, club)
  tab.click(role(:button, "Al"))
  expect tab.texts(css(".suggestions li")) == ["Solaris 4.5 from 1 rating in this basket"]
  expect tab.texts(css(".neighbors td"))
    == ["Cy", "0.00 stars", "2", "Bo", "4.00 stars", "2", "Di", "Unknown", "0"]
}

test "picking a book shows who might like it" {
  tab = open_grown()
  plant(tab, club)
  tab.click("Turn the table around")
  tab.click(css(".spine", text: "Solaris"))
  expect tab.is_visible("Who might like it")
  expect tab.texts(css(".suggestions li")) == ["Al 5.0 from 1 rating in this basket"]
}

const suggested = css(".suggestions li")

test "a book isn't suggested to whoever gave it up, and nor are they suggested for it" {
  text = "Name,Dune,Emma,Circe,Sula\nAda,5,1,dnf,\nBea,5,1,5,4\nCy,1,5,2,2\nDev,2,5,2,1"
  tab = open_grown(link_to(text.replace("dnf", "")))
  cards = tab.texts(css(".crop-card"))
  plant(tab, text)
  expect tab.texts(css(".names")) == ["Ada Bea", "Cy Dev"] and tab.texts(css(".crop-card")) == cards
  tab.click(role(:button, "Ada"))
  expect tab.texts(suggested) == ["Sula 4.0 from 1 rating in this basket"]
  tab.click("Close")
  tab.click("Turn the table around")
  expect tab.texts(css(".names")) == ["Dune Circe Sula", "Emma"]
  tab.click(css(".spine", text: "Circe"))
  expect tab.is_visible("Who might like it") and tab.count(suggested) == 0
  tab.click("Close")
  tab.click(css(".spine", text: "Sula"))
  expect tab.texts(suggested) == ["Ada 5.0 from 1 rating in this basket"]
}

test "the next best takes the place of a book that was given up" {
  tab = open_grown(link_to(",a,b,c,d,e,f\nAda,1,DNF\nBea,1,5,4.2,4.8,4.4,4"))
  tab.click(role(:button, "Ada"))
  expect tab.texts(css(".suggestions b")) == ["d", "e", "c"]
}

test "new ratings close a portrait, since its member may have gone" {
  tab = open_grown()
  tab.click(role(:button, "Wren"))
  expect tab.count(role(:dialog)) == 1
  tab.store(:local, "ratings", `{"text":"Name,Dune\nAl,5"}`)
  expect tab.count(role(:dialog)) == 0
}

test "a fruit on the loom opens its own member's portrait" {
  tab = open_grown()
  tab.click("Turn the table around")
  tab.click(css(".member", text: "Noor"))
  expect tab.texts(css(".portrait h2")) == ["Noor"]
}

test "the closer look is in the middle of the window" {
  width = each(1280, 390)
  tab = open_grown()
  tab.resize(width, 800)
  tab.click(role(:button, "Ada"))
  wait(1s)
  box = tab.bounding_box(role(:dialog))
  expect (box.x - (F64(width) - box.x - box.width)).abs() <= 1.0
}
