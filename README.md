# Saw the Taste Tree

A web page that grows a book club's ratings into a tree of similar tastes. Saw it at any height, and
the branches drop into baskets of like-minded members, each labeled with its favorite and the
books that set it apart.

It's written in Stet, whose pages are experimental. It has only been tried in Chromium.

    stet run --watch    # serves it at http://127.0.0.1:8080
    stet test           # runs the tests, some of which need Chromium
    stet test --scripts # also runs test/undo.mjs on the built site
    stet prove          # proves the claims
    stet release        # writes the site to site/dist

## Using it

- **Drag the saw,** or use the arrow keys or the − and + buttons. Escape undoes a drag.
  To scroll a wide tree with the arrows, tab to the picture itself.
- **Paste your ratings** from a spreadsheet, or open a CSV file. The page shows a made-up club until
  you do, and keeps yours in the browser. It keeps one table, so the editor warns you if what you're
  editing, such as a link's ratings, would replace another. Undo is offered for at least ten seconds
  in which the page responds. Changes aren't saved until you grow them, so the browser asks before you
  leave with any. Opening a file replaces the draft, with no Undo.
- **Turn the table around** to grow a tree of books, with the ratings woven between the two trees.
- **Allow for harsh and generous raters** groups members by which books they prefer, however high
  or low they mark. Flipping it regrows the members' tree, and puts its saw at the first cut. It
  starts off, and the browser keeps your choice, for your own ratings and the made-up club.
- **Watch it grow** plays the joins one at a time.
- **Pick a name** to see who is closest, and what their basket suggests that they read next.
- **Share** copies the baskets as text, or a link. The link holds all the names, titles, ratings
  and DNF marks, but no other cell, such as a note among the ratings. Any heading is a title, so a note
  in the top line does go into it. It opens on the tree that you were looking at, with both saws and
  the switch where you left them. An older link opens with the switch off, and at the first cut if it
  holds no saws. The made-up club has no link of its own, so there it copies the page's address.
- **In a link,** a flip of the switch lasts until you leave or reload it, and your own choice is left
  alone. If you edit its ratings and grow them, they become yours with the switch as it's showing.
  Undo brings back both.

## How it decides

- Cells are parted by tabs, if the top line has one and they set a rating apart. Otherwise it's
  whichever of semicolons, bars and commas is in the top line, and sets the most ratings apart in
  one line. A tie goes to the earlier, so a title or a decimal can have a comma in it.
- A paste is refused if a quotation mark isn't closed, or if two ditto marks would make one cell of
  several. With tabs, so is any other pair of quotation marks round several cells.
- Columns at the left that are empty in every line are skipped. The last of them stays if skipping
  it would make a rating, or a DNF, into a name. A Markdown table is read without its line of dashes,
  and its opening bars count as such a column. In it, `\|` is a bar inside a cell.
- A rating is a number from 0 to 100, such as 4.5 or 4½. It may be followed by ★, "star" or "stars",
  in capitals or not. Or it's drawn, as ★★★½ or two or more asterisks. A 0 is a rating unless you say
  it isn't. A table with no ratings is refused, and so is one of only zeros that you said are blanks.
- An empty cell, a dash, ".", "?", "NA" and "N/A", in capitals or not, are blanks that the preview
  doesn't report. Anything else is a blank that it does report. That includes a number that's below 0
  or above 100, however slightly, a lone *, which marks a footnote, and "4/5", which may be a date or
  another scale.
- DNF, in capitals or not and alone in its cell, says that a member gave a book up. It's a blank for
  the trees, the labels and the weave. But that book is never suggested to that member, nor that
  member under the book's "Who might like it". The next best takes the place.
- If no other line has the same number of cells as the top line, the preview warns that ratings may
  be under the wrong headings. Empty cells count, but empty lines and Markdown's dashes don't.
- The preview warns of ratings above the smallest of 5, 10 and 100 that four ratings in five don't
  exceed. It counts them, and gives the first three, member by member. They still count as written.
- Any heading after the first is a title, even a note. If your rows are books, it's a member's name.
- The preview warns of members, and of books, that have no ratings, with their number and the first
  three. They stay in the table and in links, and it says that a link will hold those titles.
- In a paste with tabs, a line with commas is all one name or title. If a rating, a DNF or a blank
  follows one of its commas, that warning adds that the line needs tabs.
- No warning changes how a paste is read, or stops it from being grown.
- Two members are as far apart as their ratings differ, on average, over the books that both rated.
  Two groups pool all such pairs of ratings. One shared book is enough, so the page shows how many
  ratings each distance rests on.
- The closest two join first, and a tie goes to the pair with more in common. Branches with no book
  in common join last, by a rope. Forks at the same height, to a hundredth, are sawn together, so
  some numbers of baskets can't be had.
- The first cut parts every rope. Of the stretches of bare wood between one height of forks and the
  next, it tries the upper half, and goes through the middle of the one that's longest for its height.
  If the forks are all at one height, it parts only the ropes.
- With the switch off, up to three books that a member hasn't rated are suggested, if their average
  in the basket reaches the top third of the club's range. One rating is enough. The highest average
  is first, to a hundredth, then the one from more ratings, then the table's order.
- A label begins with the basket's favorite. Of the books that at least two of its members rated,
  that's the one with the highest average there. Averages are compared exactly, from the ratings as
  written, with the switch on or off. A tie goes to the book with more ratings in the basket, and then
  to the table's order. It needn't stand out, or have been rated outside the basket.
- A book that only one of a basket's members rated can't be its favorite, so a lone 5 loses to two
  4s. A basket in which no two members rated the same book has no favorite, and no tag. A basket of
  books has a "Biggest fan", who has to have rated two of them, by the same rules.
- A book sets a basket apart if the basket's average differs from everyone else's by an eighth of
  the range of ratings. A label has up to three that are higher and two that are lower, and favors
  those that more people rated. The favorite may be among them.
- A basket's tag has its favorite with a heart, and then the strongest higher book and the strongest
  lower one, each other than the favorite. On a narrow tag, each of the three may wrap.
- A title that's too long for its spine is cut short. If two would then read the same, their spines
  skip to where they differ, as in "…Goblet of Fire". Any that still match are numbered.
- A tag does the same, for a title that could read like any other in the table. If its titles then
  wrap too far for the picture, it moves up its basket.
- The closer look and the preview wrap names and titles, and never cut them. A wide preview scrolls.
  Its headings stay in view, unless a title has over 48 letters and might cover the lines.

### With the allowance for harsh and generous raters

- Two members' offset is how much higher one marks than the other, on average, over the books that
  both rated. The exact offset is taken out of each of those books' differences. What's left is added
  up without its signs, and rounded to a hundredth. Groups pool these sums and their counts of books.
- A pair with fewer than three books in common has no offset, and counts as having none in common.
  If a member has three in common with nobody and is alone in a basket, its card says so.
- The closer look says how much higher or lower each other member marks. Those with no offset come
  last, in the table's order, with their true number in common.
- Each rating from a basket-mate who has an offset is moved onto the member's own scale, and rounded
  to a hundredth. Their average, to a hundredth, is the guess. Up to three books are suggested whose
  guess reaches the top third of the member's own range. The highest guess is first, then the one from
  more ratings, then the table's order.
- A guess is shown to a tenth. If that would be above the club's highest rating, it's shown as that
  rating, such as 4.75.
- Halves round up. For a guess it's the moved rating that's rounded, so 4 less an offset of 0.125 is
  3.88. In the closer look it's the offset's size, so one marks 0.13 higher and the other 0.13 lower.
- The labels, the weave and the preview have the ratings as written. The books' tree, its labels and
  its closer looks make no allowance.

## Its limits

- There's room for 200 members and 200 books. At that size, turning the table takes several seconds,
  and so does flipping the switch while it's turned.
- Ratings are rounded to a hundredth as they're read, with no warning. That can decide a favorite
  when two averages are within a hundredth. An average is shown to a tenth, so two 4.75s read as 4.8.
- The top line is always headings. If it's left out, the first member's ratings become titles.
- Ratings that have shifted get no warning if another line has as many cells as the top one. That can
  happen with a heading that's missing or split in two, or with one line that has lost a cell.
- A name that's there twice makes two members or books, such as "Ada" and "Ada (2)". A sheet's own
  sums, such as a line of averages or a column of books read, count as members or books too.
- Only a lone DNF is a mark. A cell such as "DNF at p. 50" or "2/5" is a plain blank, so that book may
  still be suggested.
- If a table has a margin, as Markdown does, and one name reads as a rating, all its names are taken
  for ratings. The lines are then called "Row 2" and so on.
- A table in which nobody rated two books can be split at a stray semicolon, in place of its real
  separator. Tabs that come before the commas are taken as the separator, which makes ",5" a half.
- With commas, a title whose quotation mark isn't closed can pair with a later one on its line. The
  titles between them are then read as one. Stray marks can pair across lines too, and make one line
  of several. Curly quotation marks don't hold a title together.
- A right-to-left title can swap sides with its figure.
- A million empty lines take many seconds to read, and may be too much to save.
- Saved ratings and links are kept as text, and are read by the rules above each time that they open.

## Its rules

These are proved for every table as it was read, which is what the preview shows. So check the
preview and the limits above, since reading a paste is mostly only tested. The rules, even the exact
averages, use the ratings as they were rounded.

Unless a rule names the switch, it holds with the switch on or off. It then holds for the books' tree
too, with the words swapped, since turning the table is proved to keep each cell with its member and
book.

**Every cut puts each member in exactly one basket** (growing, tree, harvest, reading)

- A grown tree has each member once, and a cut at any height puts each in one basket.
- A card's names are those of its basket's members. No two members of a pasted table have the same
  name, so each name is on exactly one card.

**Whole branches fall, and cutting nearer the twigs only divides groups** (tree, notches)

- A fork, where two branches join, is at least as high as every fork that grew before it. So a cut
  undoes the last joins, and each basket is a whole branch.
- Each basket of a lower cut comes entirely out of one basket of a higher cut.
- Wherever the saw is left, it parts just the forks that are above it.

**The most alike join first, and blanks never count as dislikes** (reading, offsets, gaps, growing,
joins)

- Once a paste is split into cells, an empty, missing or dashed one is a blank. Each cell that's
  read as a rating is kept in its place, under its own name and title, unless it's a 0 that you
  said was a blank.
- Two members are compared on just the books that both rated. Where one left a blank, the other's
  rating can't change how far apart they are, or their offset (how much higher one marks).
- With the switch on, their exact offset is taken out first. With fewer than three books in common
  they have no offset, and aren't compared.
- A fork's height is the average difference between the ratings that were compared across its two
  branches, to a hundredth. If none were, it's a rope, which is above every other kind of fork.
- Each step joins two branches that are as close as any, and a tie goes to those with more in
  common. "Watch it grow" is given each join's real branches and distance.
- If everyone agrees on the books that they share, no blanks can raise a fork, other than a rope.

**A label uses only books that two of its members rated** (labels, ratings, harvest)

- Each book on a label, the favorite included, was rated by at least two different members of that
  basket. Its total and count there come from just the ratings that those members gave.
- A basket has a favorite whenever two of its members rated the same book. No other such book has a
  higher exact average, and a tie goes to more ratings and then to the table's order. So no book that's
  marked higher or lower has a better average in the basket than its favorite.
- One that's marked higher or lower was also rated by someone outside the basket, and its figures for
  them are true too. Its average is higher or lower by an eighth of the range or more. That range runs
  from the lowest rating that was given to the highest.
- Of those, the strongest come first, and none is repeated. A book is stronger if the difference is
  larger, and if more people rated it on each side. A book that qualifies is only left out if three
  higher ones, or two lower ones, rank ahead of it.
- The higher or lower book that's picked for a tag is the strongest of them that isn't the favorite.

**A book is never suggested to someone who rated it or marked it DNF** (reading, sheet, kinship,
guesses)

- Once a paste is split into cells, just those that say DNF and nothing else are marked, and each is
  a blank in the table.
- Every suggestion is one of the member's blanks, and has no mark.
- The trees and labels are made from the table alone, which has no marks. So to them a DNF is a blank
  like any other.

**With the switch on, how high a member marks changes no basket of members** (growing, guesses)

- Adding the same amount to all of a member's ratings leaves the members' tree just as it was, and so
  its baskets too. It can still change the labels, the favorites and the books' tree.
- It doesn't change which books are suggested to any member, or their order.
- At most three books are suggested. Each one's guess is the average of the moved ratings from just
  those in the basket who have an offset, and reaches the top third of the member's own range.

Four smaller things are proved too (reading, kinship, slips):

- A paste is only accepted if its table has a rating. That's checked on every reading.
- The closer look at a member lists everyone else once, with the true distance, offset and number of
  books in common.
- The check for whether a member has three books in common with anyone is right.
- The preview takes a club to rate out of the smallest of 5, 10 and 100 that four ratings in five
  don't exceed.

### Where the proofs stop

A cut is proved never to crash. For reading, growing, labeling and guessing, it's proved that any
answer follows the rules, but only tested that there always is one.

The rest is only tested:

- Splitting a paste into cells, which cells are ratings and what numbers they stand for, and which
  pastes are refused. Generated tables are written out with several separators, margins, line ends,
  decimal marks, blanks and stray marks, and in Markdown, and read back.
- Which headings, ratings, members, books and cells the preview warns of.
- Where the first cut is, and that a step of the saw skips no cut.
- The baskets' titles, and the order of the members in a closer look.
- That the best of the unread books are the ones suggested, or that any are. The suggestions are
  compared with a plain model, with the switch on and off.
- How an average, an offset or a guess is worded, that the spines all differ, that the tags fit in
  the picture, and that the ruler stays in view.
- That the closer look and the preview cut nothing off, and that a tag tells a series apart. These are
  measured in Chromium, with names of many lengths, in windows of several widths.
- That Undo outlasts a freeze. One test draws the freezes, and test/undo.mjs causes a real one with
  200 members by 200 books.
- That the page passes the right table, switch, tree and height to the proved functions, and all
  that it draws and says. For generated clubs, page tests go through every cut of both trees, and
  check the names, labels and weave against the ratings. The sample's answers came from a separate
  program.
- Dragging, saving and links. Generated sessions edit, reload and follow links beside a second tab,
  and check that nothing is dropped without a warning. Links from generated clubs have to open with
  the sender's baskets and switch, and hold no cell but names, titles, ratings and DNF marks.

The generated clubs have up to 30 members and 12 books, with zeros beside blanks, half stars, and
scales up to 100. Their trees are also compared with a slow, plain model, and have to stay the same
when every rating is turned upside down.

## The code

It's all in site/src, and the styles are in site/styles.

| Part | Files |
|-|-|
| The rules, with no vars or views | ratings, sheet, reading, slips, offsets, gaps, growing, tree, labels, harvest, notches, joins, kinship, guesses, links, words |
| Lemmas for their claims | proofs/offsets, proofs/gaps, proofs/growing, proofs/guesses |
| Shapes and layout | frame, limbs, scene, cloth, lettering, spines |
| State | club, undo, sawyer, growth, screen |
| Views | app, toolbar, orchard, scenery, branches, saw, cards, loom, weave, editor, preview, portrait, sharing |

It uses Stet's look, icons, dialog, menus, toasts, tooltips, uploads and extra/data_table. It leaves
extra/tree_view, which draws an outline whose branches have no heights to saw at, and extra/zoomable,
whose drag would fight the saw's. The weave isn't a data table, since its rows and columns have to
line up with the twigs of two drawings. There are no tabs, since one button turns the table.
