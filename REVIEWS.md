# Reviews

## 2027-01-09, at 7a52fa7

Two small bugs were found, and no panic, lost ratings or wrong basket. Below, a slash with a space on
each side stands for a new line, and → for a tab.

### What was tried

All of it was in Chromium, on the page that `stet run` serves.

- About 80 random clubs, against a separate model, at every cut of both trees and with the switch on
  and off. That compared the baskets, cards and tags, and a sample of the closer looks and links.
  All 2,997 comparisons agreed.
- Some 60 odd pastes: stray quotation marks, margins, Markdown, byte order marks, repeated and odd
  names, odd numbers, and the same table twice. Files that were empty, cut short or not UTF-8.
- Replacing, forgetting and undoing, with links, Back, a waiting draft and a second tab. With storage
  full or blocked, the page says that it couldn't save.
- Dragging and Escape. Flipping, turning and pasting while a tree grows. Pictures of a desktop and a
  phone.
- 200 members by 200 books, out of 5 and out of 100. Growing took about 2 s, turning up to 6.5 s, and
  a step of the books' saw about 2 s.

### Bugs, worst first

1. **A rating with three decimals can give the wrong favorite.**
   - Input: grow `Name,Emma,Dune / Ada,4.25,4.125 / Bea,4.25,4.375`.
   - Right answer: Emma. Both books average exactly 4.25 from two ratings, and Emma is first in the
     table. TICKET.md and README.md say that exact averages of the ratings as written are compared.
   - What it did: "Favorite: Dune, 4.3 from 2 here". The preview shows 4.13 and 4.38, with no
     warning. It only matters when two averages are within a hundredth.
2. **A guess can be shown above the club's highest rating.**
   - Input: grow `Name,A,B,C,D / Ada,4.75,4.5,4.25, / Bea,3,2.75,2.5,4`, switch on, and pick Ada.
   - Right answer: 4.75. README.md says that a guess above the club's highest rating is shown as that
     rating.
   - What it did: "A guess of 4.8".

### For the owner to decide

1. **Should the preview warn when every line is shorter than the titles?** In
   `Name,“Eat, Pray, Love”,Dune,Emma / Ada,1,5,2 / Bea,1,5,2`, one title becomes three books. The
   ratings move to the wrong titles, Dune and Emma get none, and the favorite is "Pray". That's with
   curly quotation marks or none. The preview's table shows it, but nothing warns.
2. **Should it warn of a repeated name, or of a sheet's own sums?** In
   `Name,Dune,Emma,Circe / Ada,4,3,5 / Bea,4,3, / Ada,4,3,5`, the last line becomes "Ada (2)". The
   favorite is then "Circe, 5.0 from 2 here", which one person rated. A last line called "Average"
   does the same, and a column called "Books read" can be the favorite. None gets a warning.
3. **Should it warn when the titles look like ratings?** `Ada,5,4 / Bea,3,2 / Cy,3,2` was copied
   without its top line. Ada is in no basket, and the favorite is a book called "5".
4. **Should a note that begins with DNF count as one?** In
   `Name,Dune,Emma,Circe / Ada,1,DNF at p. 50,2/5 / Bea,1,5,5`, Ada is told to read Emma and Circe
   next. The preview does say that both cells count as blank.
5. **Should tags tell a series apart, as spines do?** On a phone, a two-member basket's tag can read
   "Harry Potter and the…" three times, as its favorite, its higher book and its lower one. That takes
   six lines, where the ticket says three. The card has the whole titles.
6. **Should one title that's a number cost a table all its names?** With books in the rows,
   `| Book | Ada | Bo | / |---|---|---| / | Dune | 4 | 5 | / | 14 | 3 | 2 |` gives books called "Row 2"
   and "Row 3". That follows README.md's rule for margins, and the preview warns of the cells.

README.md's question about a favorite that only one member rated is still open.

The ticket at fa337c9 accepted these, and they're unchanged: one shared book is enough to join,
Undo lasts ten seconds, a file replaces the draft, and a stray semicolon or an unclosed title can be
misread. Two more misreadings of that kind aren't in README.md, and get no warning:

- Stray quotation marks can pair across lines too.
  `Book,Ada,Bo / "Dune,5,4 / Emma,3,2 / Circe",1,2 / Sula,3,3` makes one row of three, and loses four
  ratings.
- Tabs that come before the commas make tenths. `Name→,Dune→,Emma / Ada→,5→,4` gives 0.5 and 0.4.
