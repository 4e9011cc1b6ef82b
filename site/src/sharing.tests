import codec
import json
import test_tabs { BrowserTab, css, open_tab, role }
import ./pastes { harsh_club, patchy_club, two_camps }
import ./reading { Source }
import ./tables { Club, lines_of, text_of }
import ./visits {
  baskets, copied_baskets, finish_growing, flip, link_to, open_allowing, open_grown, open_table,
  plant, start_turning, switch,
}

with test_tabs

test "the baskets are copied with their labels" {
  tab = open_grown()
  plant(tab, two_camps)
  expect copied_baskets(tab) == """
    The Apples: Al, Zoë
    Favorite: Dune
    Rated higher than the rest: Dune

    The Blueberries: Bo, Di
    Favorite: Emma
    Rated higher than the rest: Emma
    Rated lower than the rest: Dune
    """
}

test "the favorite is copied just under the names, with the switch on too" {
  expect copied_baskets(open_allowing(harsh_club)).lines()[..4] == [
    "The Apples: Ada, Bea",
    "Favorite: Dune",
    "Rated higher than the rest: Dune; Circe",
    "Rated lower than the rest: Emma; Sula",
  ]
}

test "a basket of books is copied with its biggest fan" {
  tab = open_grown(link_to(harsh_club))
  start_turning(tab)
  expect copied_baskets(tab).lines()[..4] == [
    "The sand basket: Dune, Circe",
    "Biggest fan: Ada",
    "Their fans: Ada; Bea",
    "Their critics: Dev; Cy",
  ]
}

test "a basket with no favorite is copied as just its names" {
  expect copied_baskets(open_grown(link_to(patchy_club))).ends_with("\n\nThe Blueberries: Eve")
}

fn copy_link_on(tab: BrowserTab) {
  tab.click("Share")
  tab.click("Copy a link to these ratings")
}

fn copied_address(tab: BrowserTab) -> Text {
  copy_link_on(tab)
  link = tab.copied() else ""
  expect link.starts_with("http")
  "/#{link.cut('#').1 else ""}"
}

// Copies the page's link, and opens it in another browser.
fn send_link(tab: BrowserTab) -> BrowserTab { open_tab(copied_address(tab), browser: "phone") }

test "the made-up club's link is just the page's address" {
  tab = open_grown()
  copy_link_on(tab)
  link = tab.copied() else ""
  expect link.starts_with("http") and link.ends_with("/") and not link.has('#')
  expect tab.is_visible("Copied a link to this page.")
}

test "a copied link grows the same tree in another browser" {
  tab = open_grown()
  plant(tab, two_camps)
  expect baskets(send_link(tab)) == ["Al Zoë", "Bo Di"]
}

const with_notes =
  "Name,Dune,Emma,Circe,Sula\nAda,5,1,dnf,on loan\nBea,5,1,5,4\nCy,1,5,2,2\nDev,2,5,2,1"

test "a link carries DNF marks but no other note, and the page says so" {
  tab = open_grown()
  plant(tab, with_notes)
  friend = send_link(tab)
  expect tab.is_visible("Copied. Anyone with the link can see the names, ratings and DNF marks.")
  expect not copied_source(tab).text.contains("loan")
  friend.click("Skip")
  friend.click(role(:button, "Ada"))
  expect friend.texts(css(".suggestions b")) == ["Sula"]
}

test "a book with no ratings stays in the table and in its link" {
  tab = open_grown()
  plant(tab, "Name\tDune\tEmma\tZoom password: owl42\nAda\t5\t3\t\nBea\t4\t3\t")
  start_turning(tab)
  expect tab.texts(css(".names li")) == ["Dune", "Emma", "Zoom password: owl42"]
  expect baskets(send_link(tab)) == baskets(tab)
}

test "a link opens with the baskets that were sawn" {
  tab = open_grown()
  plant(tab, with_notes)
  tab.click("More baskets of members")
  friend = send_link(tab)
  expect baskets(friend) == ["Ada Bea", "Cy", "Dev"]
  friend.click("Fewer baskets of members")
  expect baskets(friend) == ["Ada Bea", "Cy Dev"]
}

test "a link that's copied while the table is turned opens turned" {
  tab = open_grown()
  plant(tab, with_notes)
  start_turning(tab)
  tab.click("More baskets of books")
  friend = send_link(tab)
  expect baskets(friend) == ["Dune Circe", "Sula", "Emma"]
  friend.click("Turn it back")
  expect baskets(friend) == ["Ada Bea", "Cy Dev"]
}

test "a link from before they held the saws opens on the members' first cut" {
  tab = open_grown(
    "/#club=eyJ0ZXh0IjoiTmFtZSxEdW5lLEVtbWFcbkFsLDUsMVxuQm8sMSw1XG5DeSw1LFxuRGksMiw1XG4"
      + "iLCJoYXNfYm9va3NfaW5fcm93cyI6ZmFsc2UsImlzX3plcm9fYmxhbmsiOmZhbHNlfQ"
  )
  expect baskets(tab) == ["Al Cy", "Bo Di"]
}

test "a link that holds both saws and the switch opens as it was sent, and is copied the same" {
  address = "/#club=eyJ0ZXh0IjoiTmFtZSxBLEIsQ1xuQWRhLDUsNCw1XG5CZWEsMywyLDNcbkN5LDQsNSw0XG4iLCJo"
    + "YXNfYm9va3NfaW5fcm93cyI6ZmFsc2UsImlzX3plcm9fYmxhbmsiOmZhbHNlLCJjdXRzIjp7ImlzX3R1cm5lZCI6dHJ1"
    + "ZSwibWVtYmVycyI6NDQsImJvb2tzIjotMiwiaXNfYWxsb3dpbmciOnRydWV9fQ"
  tab = open_grown(address)
  expect tab.is_checked(switch) and baskets(tab) == ["A", "C", "B"]
  expect copied_address(tab) == address
  tab.click("Turn it back")
  expect baskets(tab) == ["Ada Bea", "Cy"]
  expect tab.has_text(css(".caption"), "more than 0.44 stars")
}

test "leaving a link for the same ratings only moves the members' saw if it moves the switch" {
  (is_allowing, after) = each((false, "4 baskets of members"), (true, "2 baskets of members"))
  tab = open_grown()
  plant(tab, harsh_club)
  settings = Settings { is_turned: false, members: -1, books: none, is_allowing }
  tab.visit("/#{links.pack(Source { text: harsh_club }, settings)}")
  expect tab.is_visible("4 baskets of members")
  tab.click("Leave the link")
  expect tab.is_visible(after)
}

test "a link's saws aren't applied to one's own ratings" {
  tab = open_grown()
  plant(tab, two_camps)
  tab.visit(
    "/#{links.pack(Source { text: with_notes }, Settings { is_turned: false, members: -1, books: none })}"
  )
  tab.click("Skip")
  expect tab.count(css(".names")) == 4 and tab.is_visible("↕ Drag the saw")
  tab.click("Leave the link")
  expect baskets(tab) == ["Al Zoë", "Bo Di"]
  tab.back()
  expect tab.count(css(".names")) == 4
}

test "a height that no saw could reach leaves it at the nearest end" {
  (height, end) = each((Int.max_value(), "aria-valuemax"), (Int.min_value(), "aria-valuemin"))
  settings = Settings { is_turned: false, members: height, books: height }
  tab = open_grown("/#{links.pack(Source { text: two_camps }, settings)}")
  saw = "Saw for the members"
  expect tab.attribute(saw, "aria-valuenow") == tab.attribute(saw, end)
}

test "a link carries the switch, and a flip there leaves one's own choice alone" {
  tab = open_allowing(harsh_club)
  tab.click("More baskets of members")
  friend = open_tab("/", browser: "phone")
  plant(friend, each(two_camps, harsh_club))
  own = baskets(friend)
  friend.visit(copied_address(tab))
  expect baskets(friend) == ["Ada Bea", "Cy", "Dev"] and friend.is_checked(switch)
  flip(friend)
  expect baskets(friend) == ["Ada Cy", "Bea Dev"]
  flip(friend)
  expect baskets(friend) == ["Ada Bea", "Cy Dev"]
  friend.click("Leave the link")
  expect baskets(friend) == own and not friend.is_checked(switch)
  friend.reload()
  expect not friend.is_checked(switch)
}

test "a link that was flipped and left opens as it was sent again" {
  tab = open_allowing(harsh_club)
  tab.click("More baskets of members")
  tab.visit(copied_address(tab))
  flip(tab)
  tab.click("Leave the link")
  expect tab.is_checked(switch)
  tab.back()
  expect baskets(tab) == ["Ada Bea", "Cy", "Dev"] and tab.is_checked(switch)
}

test "a link from before the switch opens with it off, whatever one's own choice" {
  tab = open_allowing(harsh_club)
  tab.reload()
  expect tab.is_checked(switch)
  cuts = each("", `,"cuts":{"is_turned":false,"members":null,"books":null}`)
  tab.visit("/#club={codec.base64_url(`{"text":` + json.encode(harsh_club) + cuts + "}")}")
  expect tab.is_visible("Leave the link") and not tab.is_checked(switch)
  expect baskets(tab) == ["Ada Cy", "Bea Dev"]
  tab.click("Leave the link")
  expect tab.is_checked(switch) and baskets(tab) == ["Ada Bea", "Cy Dev"]
}

test "a link's ratings that are made one's own keep their switch, and Undo brings back both" {
  tab = open_grown()
  plant(tab, two_camps)
  tab.visit(link_to(harsh_club))
  flip(tab)
  plant(tab, "{harsh_club}\nEve,5,4,,")
  expect tab.is_checked(switch) and baskets(tab) == ["Ada Bea", "Cy Dev", "Eve"]
  tab.click("Undo")
  expect not tab.is_checked(switch) and baskets(tab) == ["Al Zoë", "Bo Di"]
}

type Move =
  | turn
  | flip_the_switch
  | lower_the_members_saw
  | raise_the_members_saw
  | more_baskets
  | fewer_baskets

fn make(tab: BrowserTab, move: Move) {
  is_turned = tab.is_visible("Turn it back")
  saw = if is_turned { "Saw for the books" } else { "Saw for the members" }
  match move {
    :turn => tab.click(if is_turned { "Turn it back" } else { "Turn the table around" })
    :flip_the_switch => tab.click(switch)
    :lower_the_members_saw => tab.press_in("Saw for the members", "down")
    :raise_the_members_saw => tab.press_in("Saw for the members", "up")
    :more_baskets => tab.press_in(saw, "down")
    :fewer_baskets => tab.press_in(saw, "up")
  }

  finish_growing(tab)
}

// The members' saw is there even when the cards are the books'.
fn cuts_on(tab: BrowserTab) -> (List<Text>, Text?, Bool) {
  finish_growing(tab)
  (
    tab.texts(css(".toolbar h2, .caption, .crop-card")),
    tab.attribute("Saw for the members", "aria-valuetext"),
    tab.is_checked(switch),
  )
}

test "however the trees were sawn, a link shows the sender's baskets, in a new tab or a used one" (
  members: Club,
  before: [Move; 3],
  after: [Move; 2],
) {
  set_time_limit(6m)
  table = Club { ..members, others: members.others[..min(members.others.size, 5)] }.table()
  if table.given().is_empty() { return }
  tab = open_table(table)
  for move in before { make(tab, move) }
  sent = cuts_on(tab)
  friend = send_link(tab)
  expect cuts_on(friend) == sent

  // The friend passes it back, to a tab that has moved on.
  for move in after { make(tab, move) }
  tab.visit(copied_address(friend))
  expect cuts_on(tab) == sent
}

// What someone who is sent the page's link can get out of it.
fn copied_source(tab: BrowserTab) -> Source {
  links.unpack(copied_address(tab)[2..])?.source.value else panic("no link was copied")
}

test "a link leaves out the addresses and notes that were pasted beside the ratings" {
  tab = open_grown(link_to("Name,Email,Dune,Notes\nAl,al@example.com,5,owes dues\nBo,,3"))
  text = copied_source(tab).text
  expect text.contains("Al") and not text.contains("example.com") and not text.contains("dues")
}

test "a link has the same table, and nothing that would be missing from the preview" (
  members: Club,
  has_books_in_rows: Bool,
  is_zero_blank: Bool,
) {
  table = members.table()
  if table.given().all(rating => is_zero_blank and rating == 0) { return }
  text = text_of(lines_of(table, corner: "secret", blank: "secret"))
  pasted = Source { text, has_books_in_rows, is_zero_blank }
  shared = copied_source(open_grown("/#{links.pack(pasted)}"))
  expect reading.read(shared).sheet.table == reading.read(pasted).sheet.table
  expect not shared.text.contains("secret")
}

test "names that a link would garble aren't shared" {
  tab = open_grown(link_to("\t\t|\n;\t4,5\tDNF\n|4|\t\t"))
  copy_link_on(tab)
  expect tab.copied() is none and tab.has_text(css(".toast"), "would garble")
}

test "opening a link leaves one's own ratings alone" {
  tab = open_grown()
  plant(tab, "Name,Dune\nMine,5")
  tab.visit(link_to("Name,Dune\nTheirs,5"))
  expect baskets(tab) == ["Theirs"]
  tab.click("Leave the link")
  expect baskets(tab) == ["Mine"] and tab.count(css(".link-notice")) == 0
}

test "shared ratings that are edited become one's own" {
  tab = open_grown(link_to(two_camps))
  tab.click("Edit these ratings")
  expect tab.value("Ratings") == two_camps
  tab.type("Ratings", "Name,Dune\nMine,5")
  tab.click("Grow the tree")
  tab.reload()
  expect baskets(tab) == ["Mine"]
}

test "a link that was cut short says so" {
  tab = open_grown(link_to(two_camps)[..40])
  expect tab.has_text(css(".link-notice"), "can't be read") and tab.count(css(".basket")) == 5
}
