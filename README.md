# Saw the Taste Tree

This web page helps a book club to find out whose tastes are alike. You paste the members' ratings,
blanks and all, and it grows them into a tree. Saw the tree at any height, and its branches drop into
baskets of like-minded members. Each basket is labeled with its favorite and the books that set it
apart.

The page is written in Stet, whose pages are experimental, and has only been tried in Chromium. To
start it, run the first of these commands in this folder, and open the address that it prints.

    stet run --watch    # serves the page
    stet test           # runs the tests, some of which need Chromium
    stet test --scripts # also runs test/undo.mjs on the built site
    stet prove          # proves the claims
    stet release        # writes the site to site/dist

## An example

The page opens on a made-up club. Press "Paste your ratings", paste this table, and press "Grow the
tree".

    Name,Dune,Emma,Circe,Sula
    Ada,5,1,4,
    Bea,5,2,4,5
    Cy,1,5,,2
    Dev,2,4,3,2

Two baskets fall, with these labels.

| Basket | Members | Favorite | Rated higher than the rest | Rated lower than the rest |
|-|-|-|-|-|
| The Apples | Ada, Bea | Dune | Dune, Circe | Emma |
| The Blueberries | Cy, Dev | Emma | Emma | Dune, Sula |

Bea loved Sula, but it isn't on the Apples' label, since she's the only one there who rated it. Pick
Ada's name for a closer look, which shows who is most like her and suggests that she read Sula next.

Drag the saw down to divide the baskets, or press "Watch it grow" to see the joins one at a time.
"Turn the table around" grows a tree of books, with the ratings woven between the two trees. The
switch, "Allow for harsh and generous raters", groups members by which books they prefer, however high
or low they mark.

## What is proved

The proofs cover every table as it was read, which is what the editor's preview shows. Unless a rule
names the switch, it holds with the switch on or off. It then holds for the books' tree too, since
turning the table is proved to keep each cell with its member and book.

- **Every cut puts each member in exactly one basket.** A card has its basket's names, and no two
  members have the same name, so each name is on exactly one card.
- **Whole branches fall, and cutting nearer the twigs only divides groups.** A fork, where two branches
  join, is at least as high as all that grew before it. The saw parts just the forks that are above it.
- **Blanks never count as dislikes.** Where one member left a blank, another's rating can't change how
  far apart they are, or their offset, which is how much higher one marks. If everyone agrees on the
  books that they share, no blanks can raise a fork between members who can be compared.
- **A label uses only books that two different members of its basket rated.** That includes the
  favorite. Its figures, for the basket and for everyone else, come from just the ratings given.
- **A book is never suggested to someone who rated it, or who marked it DNF** to say that they gave it
  up. The trees and the labels aren't given those marks, so to them a DNF is a plain blank.
- **With the switch on, how high a member marks changes no basket of members.** Adding the same amount
  to all of their ratings leaves the members' tree as it was, and the books that are suggested to any
  member, in the same order. It can still change the labels and the books' tree.

The rules below that are marked **Proved** are proved too. A cut is proved never to crash. For reading,
growing, labeling and suggesting, it's proved that any answer follows the rules, but only tested that
there always is one.

## What is only tested

Every rule that isn't marked is only tested. Above all, that's most of reading a paste, so check the
preview and the limits below. It's also only tested that the page passes the right table, switch, tree
and height to the proved functions, and that it shows their answers truly.

- Generated tables are written out in many styles, and read back.
- The trees, favorites and suggestions of generated clubs are compared with slow, plain models. Those
  clubs have up to 30 members and 12 books, with zeros beside blanks, half stars and scales up to 100.
  Their trees have to stay the same when every rating is turned upside down.
- Page tests go through every cut of those clubs' two trees, and check the names, labels and weave
  against the ratings. The made-up club's answers came from a separate program.
- Generated sessions edit, reload and follow links beside a second tab, and nothing may be dropped
  without a warning. Generated links have to open as they were sent, and hold no notes.
- Names of many lengths are measured in Chromium, in windows of several widths.
- Undo is tried with drawn freezes, and test/undo.mjs causes a real one with the largest table.

## The rules

### Splitting a paste

- Cells are parted by tabs, if the top line has one and they set a rating apart. Otherwise they're
  parted by whichever of semicolons, bars and commas is in the top line, and sets the most ratings apart
  in one line. A tie goes to the earlier, so a title or a decimal can have a comma in it.
- A paste is refused if a quotation mark isn't closed, or if two ditto marks would make one cell of
  several. With tabs, so is any other pair of quotation marks round several cells.
- Columns at the left that are empty in every line are skipped. The last of them stays if skipping it
  would make a rating, or a DNF, into a name.
- A Markdown table is read without its line of dashes, and its opening bars count as an empty column.
  In it, `\|` is a bar inside a cell.
- Any heading after the first is a title, even a note. If your rows are books, it's a member's name.

### Reading the cells

The proofs here begin once a paste is split into cells, and don't say which number a cell stands for.

- A rating is a number from 0 to 100, such as 4.5 or 4½. It may be followed by ★, "star" or "stars", in
  capitals or not. It may also be drawn, as ★★★½ or as two or more asterisks.
- **Proved.** Each cell that's read as a rating is kept in its place, under its own name and title,
  unless it's a 0 and you said that zeros are blanks. An empty, missing or dashed cell is a blank.
- The cells ".", "?", "NA" and "N/A", in capitals or not, are blanks too. The preview reports none of
  these blanks.
- Anything else is a blank that the preview does report. That includes a DNF, a number that's off the
  scale however slightly, a lone *, which marks a footnote, and "4/5", which may be a date.
- **Proved.** Just the cells that say DNF and nothing else, in capitals or not, are marked as given up.
  Each is a blank in the table.
- **Proved.** A table with no ratings is refused, and so is one of only zeros that are blanks. That's
  checked on every reading.

### The preview's warnings

No warning changes how a paste is read, or stops it from being grown.

- If no other line has as many cells as the top line, it warns that ratings may be under the wrong
  headings. Empty cells count, but empty lines and Markdown's dashes don't.
- **Proved.** It takes a club to rate out of the smallest of 5, 10 and 100 that four ratings in five
  don't exceed.
- It counts the ratings above that, and gives the first three, member by member.
- It counts the members, and the books, that have no ratings, and gives the first three. They stay in
  the table and in links, and it says that a link will hold those titles.
- In a paste with tabs, a line with commas is all one name or title. If a rating, a DNF or a blank
  follows one of its commas, that warning adds that the line needs tabs.

### Growing the tree

- **Proved.** Two members are as far apart as their ratings differ, on average, over the books that both
  rated. One such book is enough. Two groups pool all such pairs of ratings.
- **Proved.** Each step joins two branches that are as close as any, and a tie goes to those with more in
  common. A fork's height is their distance, to a hundredth. "Watch it grow" is given each join's real
  branches and distance.
- **Proved.** Branches that can't be compared join last, by a rope, which is above every other fork.
- The page shows how many ratings each distance rests on.

### Allowing for harsh and generous raters

- **Proved.** Two members' offset is an average over the books that both rated. With the switch on, the
  exact offset is taken out of each of those books' differences. What's left is added up without its
  signs, and rounded to a hundredth. Groups pool these sums and their counts of books.
- **Proved.** A pair with fewer than three books in common has no offset, so with the switch on they
  can't be compared.
- If a member has no offset with anyone and is alone in a basket, its card says so. The check for that
  is proved, and the card is tested.
- The switch starts off. Flipping it regrows the members' tree, and puts its saw at the first cut.
- The labels, the weave and the preview have the ratings as written. The books' tree and its closer
  looks make no allowance.

### Sawing

- The saw moves by a drag, the arrow keys, or the − and + buttons, and a step skips no cut. Escape
  undoes a drag. To scroll a wide tree with the arrows, tab to the picture itself. Its ruler stays in
  view.
- The first cut parts every rope. It then looks at the stretches of bare wood between one height of
  forks and the next, and takes the upper half of them, counting a middle one. It goes halfway through
  the one that's longest for its height, or the higher of two that tie. If there's no such stretch, it
  parts only the ropes.
- Forks at the same height are sawn together, so some numbers of baskets can't be had.

### Labels

- **Proved.** A basket has a favorite whenever two of its members rated the same book. It's the one of
  those with the highest exact average there, so a lone 5 loses to two 4s. A tie goes to more ratings in
  the basket, and then to the table's order. It needn't stand out, or have been rated by anyone else.
- **Proved.** A book sets a basket apart if someone outside also rated it, and the two averages differ by
  an eighth of the club's range or more. That range runs from the lowest rating given to the highest.
- **Proved.** A label has the strongest three such books that are higher, and the strongest two that are
  lower, or as many as there are. A book is stronger if the difference is larger, and if more people
  rated it on each side. The favorite may be among them, and none beats its average in the basket.
- **Proved.** The higher and the lower book that are picked for a basket's tag are the strongest that
  aren't the favorite.
- A tag shows those two under the favorite, which has a heart. A basket with no favorite has no tag.
- A basket of books has a "Biggest fan" in place of a favorite.

### The closer look

- **Proved.** It lists everyone else once, with the true distance, offset and number of books in common.
- The closest come first. With the switch on, it says how much higher or lower each one marks, and those
  with no offset come last, in the table's order.
- **Proved.** It suggests at most three books. With the switch off, each has an average in the member's
  basket that reaches the top third of the club's range, to a hundredth.
- **Proved.** With the switch on, each has a guess that reaches the top third of the member's own range.
  Each rating from a basket-mate who has an offset is moved onto the member's scale, and rounded to a
  hundredth. The guess is their average, to a hundredth.
- One rating is enough for a book to qualify, and the highest averages or guesses come first. A tie
  goes to more ratings, and then to the table's order. The next best takes the place of a DNF.
- A book's closer look suggests members in the same way, under "Who might like it".
- A guess is shown to a tenth. If that would be above the club's highest rating, it's shown as that
  rating, such as 4.75.
- Halves round up. For a guess it's the moved rating that's rounded, so 4 less an offset of 0.125 is
  3.88. For an offset that's shown it's the size, so one marks 0.13 higher and the other 0.13 lower.

### Long names and titles

- A title that's too long for its spine is cut short. If two would then read the same, their spines
  skip to where they differ, as in "…Goblet of Fire". Any that still match are numbered.
- A tag does the same, for a title that could read like any other in the table. On a narrow tag, each
  title may wrap. If they wrap too far for the picture, the tag moves up its basket.
- The closer look and the preview wrap names and titles, and never cut them. A wide preview scrolls.
  Its headings stay in view, unless a title has over 48 letters and might cover the lines.

### Saving and sharing

- The browser keeps one table, and your choice of the switch, which also applies to the made-up club.
  The editor warns you if what you're editing, such as a link's ratings, would replace another table.
- Undo is offered for at least ten seconds in which the page responds.
- Changes aren't saved until you grow them, so the browser asks before you leave with any. Opening a
  CSV file replaces the draft, with no Undo.
- "Share" copies the baskets as text, or a link. The made-up club's link is just the page's address.
- A link holds all the names, titles, ratings and DNF marks, but no other cell, such as a note among
  the ratings. A note in the top line is a title, so it does go in.
- A link opens on the tree that you were looking at, with both saws and the switch where you left them.
  An older link opens with the switch off, and at the first cut if it holds no saws.
- In a link, a flip of the switch lasts until you leave or reload it, and your own choice is left alone.
  If you edit its ratings and grow them, they become yours with the switch as it's showing. Undo brings
  back both.

## The limits

- There's room for 200 members and 200 books. At that size, turning the table takes several seconds,
  and so does flipping the switch while it's turned.
- Ratings are rounded to a hundredth as they're read, with no warning, and even the exact averages use
  them so. That can decide a favorite when two averages are within a hundredth.
- An average is shown to a tenth, so two 4.75s read as 4.8.
- The top line is always headings. If it's left out, the first member's ratings become titles.
- Ratings that have shifted get no warning if another line has as many cells as the top one. That can
  happen with a heading that's missing or split in two, or with one line that has lost a cell.
- A name that's there twice makes two members or books, such as "Ada" and "Ada (2)". A sheet's own
  sums, such as a line of averages or a column of books read, count as members or books too.
- Only a lone DNF is a mark. A cell such as "DNF at p. 50" or "2/5" is a plain blank, so that book may
  still be suggested.
- If a table has a margin, as Markdown does, and one name reads as a rating, all its names are taken
  for ratings. The lines are then called "Row 2" and so on.
- A table in which nobody rated two books can be split at a stray semicolon, in place of its real
  separator. Tabs that come before the commas are taken as the separator, which makes ",5" a half.
- With commas, a title whose quotation mark isn't closed can pair with a later one on its line. The
  titles between them are then read as one. Stray marks can pair across lines too, and make one line
  of several. Curly quotation marks don't hold a title together.
- A right-to-left title can swap sides with its figure.
- A million empty lines take many seconds to read, and may be too much to save.
- Saved ratings and links are kept as text, and are read by the rules above each time that they open.

## The code

The code is in site/src, and the styles are in site/styles. A file's tests are beside it. What the page
and this file call the closer look is the "portrait" in the code.

| Part | Files |
|-|-|
| Reading a paste | splitting finds its cells, cells reads one, reading builds the sheet, and slips decides the warnings. |
| The other rules, with no vars or views | ratings, sheet, offsets, gaps, growing, tree, joins, notches, labels, harvest, kinship, suggestions, links, words, sample |
| Lemmas for their claims | proofs/offsets, proofs/gaps, proofs/growing, proofs/suggestions |
| Shapes and layout | frame, limbs, scene, cloth, lettering (names on fruit), fitting (titles on spines and tags) |
| State | club (which ratings), allowance (the switch), saving, undo, sawyer (a tree and its saw), growth, screen |
| Views | app, toolbar, orchard, scenery, branches, saw, tags, cards, loom, weave, editor, preview, portrait, sharing |
| Helpers for tests | tables.tests builds tables, pastes.tests has clubs to paste, and visits.tests has steps on the page. |

The page uses Stet's look, icons, dialog, menus, toasts, tooltips, uploads and extra/data_table. It
leaves extra/tree_view, which draws an outline whose branches have no heights to saw at, and
extra/zoomable, whose drag would fight the saw's. The weave isn't a data table, since its rows and
columns have to line up with the twigs of two drawings. There are no tabs, since one button turns the
table.
