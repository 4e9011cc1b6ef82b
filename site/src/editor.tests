import json
import test_tabs { BrowserTab, css, open_blank_tab, role, wait }
import ./pastes { two_camps }
import ./visits { baskets, link_to, open_grown, plant, save_elsewhere, start_typing }

with test_tabs

const warning = css(".editor .replacing")

test "the sample can be started from, and is then one's own club" {
  tab = open_grown()
  made_up = baskets(tab)
  tab.click("Paste your ratings")
  tab.click("Start from the sample")
  expect tab.texts(css(".summary"))
    == ["14 members and 16 books, with 190 ratings from 1 to 5 and 34 blanks."]
  expect not tab.is_visible("Start from the sample")
  tab.click("Grow the tree")
  expect baskets(tab) == made_up and made_up.size == 5
  expect tab.has_text(css(".masthead"), "Your book club")
}

test "the preview shows how the text was read" {
  tab = start_typing("Name,Dune,Emma\nAl,4.5,DNF\nBo,,2")
  expect tab.texts(css(".summary"))
    == ["2 members and 2 books, with 2 ratings from 2 to 4.5 and 2 blanks."]
  expect tab.is_visible("Counted as blank: 1 cell that isn't a rating, such as “DNF”.")
  expect tab.texts(css(".preview td")) == ["Al", "4.5", "", "Bo", "", "2"]
  tab.click("My rows are books, and my columns are members")
  expect tab.texts(css(".preview td")) == ["Dune", "4.5", "", "Emma", "", "2"]
}

test "a number that's only just off the scale is a reported blank" {
  tab = start_typing("Name,Dune,Emma\nAda,-0.001,3\nBea,4,100.004")
  expect tab.texts(css(".summary"))
    == ["2 members and 2 books, with 2 ratings from 3 to 4 and 2 blanks."]
  expect tab.is_visible(
    "Counted as blank: 2 cells that aren't ratings, such as “-0.001”, “100.004”."
  )
}

test "zeros can be made blanks" {
  tab = start_typing("Name,Dune,Emma\nAl,5,0\nBo,1,1\nCy,5,5")
  tab.click("A 0 means that they haven't rated it")
  tab.click("Grow the tree")
  expect baskets(tab) == ["Al Cy", "Bo"]
}

test "a table of only zeros is refused while they're blanks, and that can be unticked" {
  zeros_are_blank = "A 0 means that they haven't rated it"
  tab = start_typing("Name,Dune\nAda,0\nBea,0")
  tab.click(zeros_are_blank)
  expect tab.is_disabled("Grow the tree") and tab.has_text(role(:alert), "no ratings here yet")
  expect tab.count(css(".summary")) == 0 and tab.is_focused(zeros_are_blank)
  tab.click(zeros_are_blank)
  expect tab.has_text(css(".summary"), "with 2 ratings from 0 to 0")
  tab.click("Grow the tree")
  expect baskets(tab) == ["Ada Bea"]
}

test "text that isn't a table can't be grown, and the page says why" {
  tab = start_typing("")
  expect tab.is_disabled("Grow the tree") and tab.is_visible("Paste some ratings to begin.")
  tab.type("Ratings", "Dune,Emma\nAl,5,1")
  expect tab.is_disabled("Grow the tree") and tab.has_text(role(:alert), "The line for Al")
}

test "Escape keeps a draft, Cancel drops it, and neither changes the tree" {
  tab = start_typing(two_camps)
  tab.press("escape")
  tab.click("Paste your ratings")
  expect tab.value("Ratings") == two_camps
  tab.click("Cancel")
  tab.click("Paste your ratings")
  expect tab.value("Ratings") == "" and baskets(tab).size == 5
}

test "the browser asks before a reload loses a draft, even one that's been put away" {
  tab = start_typing(two_camps)
  if each(false, true) { tab.press("escape") }
  tab.reload()
  expect tab.browser_messages() == ["Leave site?"]
}

test "a file can be dropped, and one that isn't text leaves the draft alone" {
  tab = start_typing("")
  tab.add_file("club.csv", "text/csv", two_camps.bytes)
  tab.add_file("club.xlsx", "application/zip", [0x50, 0xff, 0xfe])
  tab.drop_files("Ratings", ["club.csv"])
  tab.drop_files("Ratings", ["club.xlsx"])
  expect tab.value("Ratings") == two_camps and tab.has_text(role(:alert), "isn't UTF-8")
}

test "editing a link's ratings warns that they would replace one's own" {
  tab = open_grown()
  plant(tab, "Name,Dune\nMine,5")
  tab.visit(link_to(two_camps))
  tab.click("Edit these ratings")
  expect tab.count(warning) == 1 and tab.has_text(warning, "will replace the ratings")
}

test "a draft that wasn't touched gives way to newer ratings" {
  tab = open_grown()
  plant(tab, "Name,Dune\nFirst,5")
  plant(tab, "Name,Dune\nSecond,5")
  tab.click("Edit your ratings")
  tab.click("Undo")
  tab.press_in("Ratings", "escape")
  tab.click("Edit your ratings")
  expect tab.value("Ratings") == "Name,Dune\nFirst,5"
}

type Step =
  | look
  | add_member
  | grow
  | escape
  | cancel
  | open_link
  | leave_link
  | add_in_another_tab
  | reload

fn saved_text(tab: BrowserTab) -> Text {
  source =
    json.try_decode<Source>(tab.stored(:local, "ratings") else "") else panic("nothing is saved")
  source.text
}

test "in any session, no typing and no saved member is dropped without a warning" (
  steps: [Step; 8],
) {
  set_time_limit(3m)
  tab = open_blank_tab()
  tab.set_reduced_motion(true)
  save_elsewhere(tab, "Name,Dune\nMine,5")
  tab.visit("/")
  var is_editing = false, is_on_link = false
  var typed: Text? = none
  for number, step in steps.list() + [:grow] {
    if step is :look | :add_member | :grow | :escape | :cancel and not is_editing {
      tab.click(css(".masthead .primary"))
      is_editing = true
      shown = if is_on_link { two_camps } else { saved_text(tab) }
      expect tab.value("Ratings") == (typed else shown)
    }

    match step {
      :look => continue
      :add_member => {
        tab.press_in("Ratings", "ctrl+end")
        tab.paste("Ratings", "\nTyped {number},3")
        typed = tab.value("Ratings")
      }
      :grow => {
        text = tab.value("Ratings")
        drops_someone = saved_text(tab).lines().any(line => not text.lines().has(line))
        expect tab.count(warning) == if drops_someone { 1 } else { 0 }
        tab.click("Grow the tree")
        expect saved_text(tab) == text
        (is_editing, is_on_link, typed) = (false, false, none)
      }
      :escape => {
        tab.press_in("Ratings", "escape")
        is_editing = false
      }
      :cancel => {
        tab.click("Cancel")
        (is_editing, typed) = (false, none)
      }
      :open_link => {
        tab.visit(link_to(two_camps))
        is_on_link = true
      }
      :leave_link => {
        tab.visit("/#")
        is_on_link = false
      }
      :add_in_another_tab => save_elsewhere(tab, "{saved_text(tab)}\nElsewhere {number},1")
      :reload => {
        asked = tab.browser_messages().size
        tab.reload()
        expect tab.browser_messages().size - asked == if typed is none { 0 } else { 1 }
        (is_editing, typed) = (false, none)
      }
    }
  }
}
