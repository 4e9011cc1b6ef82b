# Reviews

## 2027-01-09, at 7a52fa7

Two small bugs were found, and no panic, lost ratings or wrong basket. Below, a slash with a space on
each side stands for a new line, and → for a tab.

### What was tried

All of it was in Chromium, on the page that `stet run` serves.

- About 80 random clubs, against a separate model, at every cut of both trees and with the switch on
  and off. That compared the baskets, cards and tags, and a sample of the closer looks and links.
  All 2,997 comparisons agreed.
- Some 60 odd pastes: stray quotation marks, margins, Markdown, byte order marks, repeated and odd
  names, odd numbers, and the same table twice. Files that were empty, cut short or not UTF-8.
- Replacing, forgetting and undoing, with links, Back, a waiting draft and a second tab. With storage
  full or blocked, the page says that it couldn't save.
- Dragging and Escape. Flipping, turning and pasting while a tree grows. Pictures of a desktop and a
  phone.
- 200 members by 200 books, out of 5 and out of 100. Growing took about 2 s, turning up to 6.5 s, and
  a step of the books' saw about 2 s.

### Bugs, worst first

1. **A rating with three decimals can give the wrong favorite.**
   - Input: grow `Name,Emma,Dune / Ada,4.25,4.125 / Bea,4.25,4.375`.
   - Right answer: Emma. Both books average exactly 4.25 from two ratings, and Emma is first in the
     table. TICKET.md and README.md say that exact averages of the ratings as written are compared.
   - What it did: "Favorite: Dune, 4.3 from 2 here". The preview shows 4.13 and 4.38, with no
     warning. It only matters when two averages are within a hundredth.
2. **A guess can be shown above the club's highest rating.**
   - Input: grow `Name,A,B,C,D / Ada,4.75,4.5,4.25, / Bea,3,2.75,2.5,4`, switch on, and pick Ada.
   - Right answer: 4.75. README.md says that a guess above the club's highest rating is shown as that
     rating.
   - What it did: "A guess of 4.8".

### For the owner to decide

1. **Should the preview warn when every line is shorter than the titles?** In
   `Name,“Eat, Pray, Love”,Dune,Emma / Ada,1,5,2 / Bea,1,5,2`, one title becomes three books. The
   ratings move to the wrong titles, Dune and Emma get none, and the favorite is "Pray". That's with
   curly quotation marks or none. The preview's table shows it, but nothing warns.
2. **Should it warn of a repeated name, or of a sheet's own sums?** In
   `Name,Dune,Emma,Circe / Ada,4,3,5 / Bea,4,3, / Ada,4,3,5`, the last line becomes "Ada (2)". The
   favorite is then "Circe, 5.0 from 2 here", which one person rated. A last line called "Average"
   does the same, and a column called "Books read" can be the favorite. None gets a warning.
3. **Should it warn when the titles look like ratings?** `Ada,5,4 / Bea,3,2 / Cy,3,2` was copied
   without its top line. Ada is in no basket, and the favorite is a book called "5".
4. **Should a note that begins with DNF count as one?** In
   `Name,Dune,Emma,Circe / Ada,1,DNF at p. 50,2/5 / Bea,1,5,5`, Ada is told to read Emma and Circe
   next. The preview does say that both cells count as blank.
5. **Should tags tell a series apart, as spines do?** On a phone, a two-member basket's tag can read
   "Harry Potter and the…" three times, as its favorite, its higher book and its lower one. That takes
   six lines, where the ticket says three. The card has the whole titles.
6. **Should one title that's a number cost a table all its names?** With books in the rows,
   `| Book | Ada | Bo | / |---|---|---| / | Dune | 4 | 5 | / | 14 | 3 | 2 |` gives books called "Row 2"
   and "Row 3". That follows README.md's rule for margins, and the preview warns of the cells.

README.md's question about a favorite that only one member rated is still open.

The ticket at fa337c9 accepted these, and they're unchanged: one shared book is enough to join,
Undo lasts ten seconds, a file replaces the draft, and a stray semicolon or an unclosed title can be
misread. Two more misreadings of that kind aren't in README.md, and get no warning:

- Stray quotation marks can pair across lines too.
  `Book,Ada,Bo / "Dune,5,4 / Emma,3,2 / Circe",1,2 / Sula,3,3` makes one row of three, and loses four
  ratings.
- Tabs that come before the commas make tenths. `Name→,Dune→,Emma / Ada→,5→,4` gives 0.5 and 0.4.

## 2027-01-09, a second look, at e47dd21

The code is the same as above, and so is the way that inputs are written. Three small bugs were found,
and no panic, wrong basket or wrong figure.

### What was tried

All of it was in Chromium, and in places that the first review didn't look. The page was the one that
`stet run` serves, except where the release is named.

- The pictures and "Watch it grow", for 24 random clubs. At every cut, each fruit and tag was at its
  own basket. Each join was told as a separate model has it. In the eight that were turned, each
  stitch had the rating of the member and book that it lines up with.
- Two proved rules, on those clubs: writing DNF in blanks, and raising a member's marks with the
  switch on, changed no cut.
- About 2,300 random actions in two tabs, with the animations on.
- The keyboard alone, two fingers on the saw, and a resize or a right click during a drag. Dark mode,
  forced colors, and a window 320 wide.
- Links to the same ratings with different saws, Back through them, and links with something added at
  the end. A link to 200 by 200 has 118,000 characters, and opens with the sender's baskets.
- Sheets of other shapes: a form's answers, one rating to a line, two tables in one, and a `sep=` line.
  Each is refused or warned of. Names in other scripts, with HTML, or with invisible characters.
- At 200 by 200, typing in the editor (under half a second a key), and clubs that are one long chain,
  all alike, or all ropes. Files with 50,000 members, a million empty lines or 16,300 empty columns.
- `stet release` passes, and the site that it writes works from a plain file server.

### Bugs, worst first

1. **The closer look cuts names short, so it can't say which is closest.**
   - Input: grow `Name,Harry Potter and the Goblet of Fire,Harry Potter and the Chamber of Secrets,Harry
     Potter and the Half-Blood Prince / Ada,5,4,1 / Bea,5,4,2`, turn the table, and pick the Goblet of
     Fire.
   - Right answer: a list that shows the Chamber of Secrets to be closest. The page says "Pick any
     name to see who is closest".
   - What it did: "Harry Potter … 1.00 stars" and "Harry Potter … 3.50 stars", even on a desktop, where
     much of each row is empty. Neither hovering nor a long press shows the rest. Members are cut
     too, with the switch off: on a phone, Alexandra Smith and Alexandra Stone are both "Alexandra …".
2. **Undo's ten seconds run out while a large table is growing.**
   - Input: in the release, grow any club and turn the table. Then replace it with 200 members by 200
     books, each rated from 1 to 5.
   - Right answer: Undo is offered for ten seconds, as README.md says. It's the only way back to the
     earlier ratings.
   - What it did: the page froze for 2.6 s, and Undo was then there for 7.4 s. With Chromium's
     processor slowed four times, to stand for a phone, it froze for 10.7 s. Undo was there for one
     frame, and the earlier ratings were gone.
3. **A favorite with a Hebrew title has its average on the wrong side.**
   - Input: grow `Name,חולית / Ada,5 / Bea,4`.
   - Right answer: the title and then ", 4.5 from 2 here", as in TICKET.md.
   - What it did: from the left, the card has "4.5", a comma, the title, and "from 2 here". The
     figures are right.

### For the owner to decide

1. **Should a link leave out a heading that has no ratings under it?** In
   `Name→Dune→Emma→→Zoom password: owl42 / Ada→5→3 / Bea→4→3`, the note in the top line becomes a book,
   and goes into the link. README.md says that a link holds no note, but also that an unrated book gets
   no warning. The preview lists it as a title, and the members' tree and its cards never show it.
2. **Should a line be refused if it's only too long by a blank?** `Dune,Emma,Circe / Ada,5,1, / Bea,5,2,`
   has no heading over the names, and nobody has read Circe yet. Dune's ratings go to Emma and Emma's
   to Circe, so the favorite is "Emma, 5.0 from 2 here", with no warning. A rating for Circe would
   have the paste refused.
3. **Should the preview show whole titles?** README.md says to check it, but with six long titles, four
   columns were headed "Harry Potter and th", and hovering showed no more. The members' names also
   scroll out of view in a wide table.
4. **Should empty lines be dropped before a table is saved?** A spreadsheet can write them down to its
   last row. Ten members followed by 1,048,565 lines of bare commas froze the release for 19 s as the
   file opened. It then grew, and the page said that it couldn't be saved. With 65,525 such lines, it
   took under 2 s and was saved.
