import test_tabs { BrowserTab, css, role, wait }
import ./pastes { harsh_club, potter_club, potters }
import ./tables
import ./visits {
  baskets, flip, link_to, open_allowing, open_grown, plant, receive, save_elsewhere, start_turning,
}

with test_tabs

test "picking a fruit shows who is closest, and what to read next" {
  tab = open_grown()
  tab.click(css(".member", text: "Ada"))
  expect tab.texts(css(".portrait hgroup")) == ["Ada The Apples 14 ratings"]
  expect tab.texts(css(".neighbors td"))[..9]
    == ["Ines", "0.33 stars", "12", "Hugo", "0.64 stars", "11", "Wren", "1.00 stars", "11"]
  expect tab.is_visible("The rest of this basket has nothing new to suggest.")
  tab.click("Close")
  expect tab.count(role(:dialog)) == 0
}

const club = "Name,Dune,Emma,Solaris,Ulysses\nAl,5,1,,\nBo,1,5,2,\nCy,5,1,4.5,\nDi,,,,3"

test "a suggestion comes from the member's own basket, and a stranger's distance is unknown" {
  tab = open_grown()
  plant(tab, club)
  tab.click(role(:button, "Al"))
  expect tab.texts(css(".suggestions li")) == ["Solaris 4.5 from 1 rating in this basket"]
  expect tab.texts(css(".neighbors td"))
    == ["Cy", "0.00 stars", "2", "Bo", "4.00 stars", "2", "Di", "Unknown", "0"]
}

test "a club that rates above 5 is measured in points, on the ruler and in a closer look" {
  tab = open_grown()
  plant(tab, "Name,Dune,Emma\nAda,9,2\nBea,8,2\nCy,2,9")
  expect tab.texts(css(".ruler text")) == ["0", "2", "4", "6", "points", "apart"]
  expect look_at(tab, "Ada", neighbors) == ["Bea 0.50 points 2", "Cy 7.00 points 2"]
}

test "picking a book shows who might like it" {
  tab = open_grown()
  plant(tab, club)
  start_turning(tab)
  tab.click(css(".spine", text: "Solaris"))
  expect tab.is_visible("Who might like it")
  expect tab.texts(css(".suggestions li")) == ["Al 5.0 from 1 rating in this basket"]
}

const suggested = css(".suggestions li")

test "a book isn't suggested to whoever gave it up, and nor are they suggested for it" {
  text = "Name,Dune,Emma,Circe,Sula\nAda,5,1,dnf,\nBea,5,1,5,4\nCy,1,5,2,2\nDev,2,5,2,1"
  tab = open_grown(link_to(text.replace("dnf", "")))
  cards = tab.texts(css(".crop-card"))
  plant(tab, text)
  expect baskets(tab) == ["Ada Bea", "Cy Dev"] and tab.texts(css(".crop-card")) == cards
  tab.click(role(:button, "Ada"))
  expect tab.texts(suggested) == ["Sula 4.0 from 1 rating in this basket"]
  tab.click("Close")
  start_turning(tab)
  expect baskets(tab) == ["Dune Circe Sula", "Emma"]
  tab.click(css(".spine", text: "Circe"))
  expect tab.is_visible("Who might like it") and tab.count(suggested) == 0
  tab.click("Close")
  tab.click(css(".spine", text: "Sula"))
  expect tab.texts(suggested) == ["Ada 5.0 from 1 rating in this basket"]
}

test "the next best takes the place of a book that was given up" {
  tab = open_grown(link_to(",a,b,c,d,e,f\nAda,1,DNF\nBea,1,5,4.2,4.8,4.4,4"))
  tab.click(role(:button, "Ada"))
  expect tab.texts(css(".suggestions b")) == ["d", "e", "c"]
}

test "new ratings close a portrait, since its member may have gone" {
  tab = open_grown()
  tab.click(role(:button, "Wren"))
  expect tab.count(role(:dialog)) == 1
  save_elsewhere(tab, "Name,Dune\nAl,5")
  expect tab.count(role(:dialog)) == 0
}

test "a fruit on the loom opens its own member's portrait" {
  tab = open_grown()
  start_turning(tab)
  tab.click(css(".member", text: "Noor"))
  expect tab.texts(css(".portrait h2")) == ["Noor"]
}

// Opens a closer look from its card, and reads some of it.
fn look_at(tab: BrowserTab, name: Str, part: Str) -> List<Text> {
  tab.click(role(:button, name))
  found = tab.texts(css(part))
  tab.click("Close")
  found
}

const neighbors = ".neighbors tbody tr"

test "with the switch on, a closer look says how each member marks, and who can't be compared" {
  tab = open_allowing("{harsh_club}\nFay,,,,1\nEve,5,4,,")
  expect look_at(tab, "Ada", neighbors) == [
    "Bea 0.00 stars 2.00 lower 4",
    "Cy 1.00 stars the same 4",
    "Dev 1.25 stars 2.25 lower 4",
    "Fay Unknown Unknown 1",
    "Eve Unknown Unknown 2",
  ]
}

test "an offset is told to a hundredth, and is the same size from both sides" {
  (text, told) = each(
    ("Name,Dune,Emma,Circe\nAda,5,4,4\nBea,3,3,3", "0.44 stars 1.33"),
    ("Name,a,b,c,d\nAda,3.5,3,3,3\nBea,3,3,3,3", "0.19 stars 0.13"),
  )
  tab = open_allowing(text)
  expect look_at(tab, "Bea", neighbors)[0].starts_with("Ada {told} higher")
  expect look_at(tab, "Ada", neighbors)[0].starts_with("Bea {told} lower")
}

test "the switch doesn't change a book's closer look" {
  tab = open_grown()
  start_turning(tab)
  before = look_at(tab, "Dune", ".portrait")
  flip(tab)
  expect look_at(tab, "Dune", ".portrait") == before and before[0].contains("Who might like it")
}

test "with the switch on, all of a closer look's columns fit a phone" {
  tab = open_grown()
  flip(tab)
  tab.resize(each(360, 390, 1280), 800)
  tab.click(role(:button, "Ada"))
  wait(1s)
  expect not tab.overflows_horizontally(css(".neighbors"))
}

test "with the switch on, what to read next is guessed on the member's own scale" {
  text = "Name,Dune,Emma,Circe,Sula,Ulysses,Beloved\nAda,5,3,4,,,\nBea,3,1,2,3,2,4"
  tab = open_grown()
  plant(tab, text)
  expect look_at(tab, "Ada", ".suggestions li") == ["Beloved 4.0 from 1 rating in this basket"]
  flip(tab)
  expect look_at(tab, "Ada", ".suggestions li") == [
    "Beloved A guess of 5.0 from 1 rating in this basket",
    "Sula A guess of 5.0 from 1 rating in this basket",
  ]

  plant(tab, text.replace("4,,,", "4,,,DNF"))
  expect look_at(tab, "Ada", ".suggestions b") == ["Sula"]
}

test "a suggestion needs the top third of the club's range, and a guess that of the member's" {
  tab = open_grown()
  plant(tab, "Name,A,B,C,D,E\nAda,2,3,4,,\nBea,1,2,3,5,3")
  expect look_at(tab, "Ada", ".suggestions li") == ["D 5.0 from 1 rating in this basket"]
  flip(tab)
  expect look_at(tab, "Ada", ".suggestions li") == [
    "D A guess of 5.0 from 1 rating in this basket",
    "E A guess of 4.0 from 1 rating in this basket",
  ]
}

test "an average of 4.445 is rounded once, and a guess is rounded to a hundredth first" {
  tab = open_grown(link_to("Name,a,b,c,d\nAda,1,3,5,\nBea,1,3,5,4.44\nCy,1,3,5,4.45"))
  expect look_at(tab, "Ada", ".suggestions li") == ["d 4.4 from 2 ratings in this basket"]
  flip(tab)
  expect look_at(tab, "Ada", ".suggestions li")
    == ["d A guess of 4.5 from 2 ratings in this basket"]
}

test "a guess is held to the club's highest rating, and not to the member's" {
  tab = open_allowing("Name,a,b,c,d\nAda,3,1,2,\nBea,4,2,3,5\nCy,4,2,3,4.5")
  tab.press_in("Saw for the members", "home")
  expect look_at(tab, "Ada", ".suggestions li")
    == ["d A guess of 3.8 from 2 ratings in this basket"]
}

test "a guess isn't rounded up past the highest rating" {
  (last, shown) = each(("4", "4.75"), ("3", "4.75"), ("2.85", "4.6"))
  tab = open_allowing("Name,A,B,C,D\nAda,4.75,4.5,4.25,\nBea,3,2.75,2.5,{last}")
  expect look_at(tab, "Ada", ".suggestions li")
    == ["D A guess of {shown} from 1 rating in this basket"]
}

test "a member with no offset is suggested nothing, even with everyone in one basket" {
  tab = open_allowing("{harsh_club}\nEve,5,4,,")
  tab.press_in("Saw for the members", "home")
  expect tab.count(css(".names")) == 1 and look_at(tab, "Eve", ".suggestions li").is_empty()
}

test "a book's closer look has the whole titles of its series" {
  tab = open_grown(link_to(potter_club))
  tab.resize(each(1280, 390), 800)
  start_turning(tab)
  tab.click(role(:button, potters[0]))
  expect tab.texts(css(neighbors)) == ["{potters[1]} 1.00 stars 2", "{potters[2]} 3.50 stars 2"]
  expect not tab.overflows_horizontally(css(".neighbors, .neighbors td"))
}

test "a member's whole name fits a phone, with the switch on or off" {
  tab = open_grown(link_to(harsh_club.replace("Bea", "Alexandra Stone")))
  tab.resize(390, 800)
  if each(false, true) { flip(tab) }
  tab.click(role(:button, "Ada"))
  expect tab.texts(css(".neighbors td")).has("Alexandra Stone")
  expect not tab.overflows_horizontally(css(".neighbors, .neighbors td"))
}

test "no part of a closer look is cut off, whatever its names and titles, and the window's width" {
  set_time_limit(3m)
  tab = open_grown()
  if each(false, true) { flip(tab) }
  for phrase in tables.phrases {
    for length in [16, 150] {
      [a, b, c, d] = tables.series(phrase, length, 4) else panic("there are four")
      receive(tab, ",{a},{b},{c},{d}\n{a},5,3,4,\n{b},5,3,4,5")
      tab.click(role(:button, a))
      expect tab.texts(css(".portrait h2, .suggestions b, .neighbors td:first-child")) == [a, d, b]
      for width in [360, 390, 1280] {
        tab.resize(width, 800)
        expect not tab.overflows_horizontally(css(".portrait, .portrait :is(h2, li, th, td)"))
        expect not tab.overflows_horizontally(css(".neighbors"))
      }

      tab.click("Close")
    }
  }
}
