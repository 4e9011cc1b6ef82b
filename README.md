# Saw the Taste Tree

A web page that grows a book club's ratings into a tree of similar tastes. Saw it at any height, and
the branches drop into baskets of like-minded members, each labeled with the books that set it apart.

It's written in Stet, whose pages are experimental. It has only been tried in Chromium.

    stet run --watch    # serves it at http://127.0.0.1:8080
    stet test           # runs the tests, some of which need Chromium
    stet prove          # proves the claims
    stet release        # writes the site to site/dist

## Using it

- **Drag the saw,** or use the arrow keys or the − and + buttons. Escape undoes a drag.
- **Paste your ratings** from a spreadsheet, or open a CSV file. The page shows a made-up club until
  you do, and keeps yours in the browser.
- **Turn the table around** to grow a tree of books, with the ratings woven between the two trees.
- **Watch it grow** plays the joins one at a time.
- **Pick a name** to see who is closest, and what their basket suggests that they read next.
- **Share** copies the baskets as text, or a link. The link holds all the ratings, but not the saw's
  height.

## How it decides

- A rating is a number from 0 to 100, or stars such as ★★★½. An empty cell or a dash is a blank. So
  is anything else, such as "DNF", and the preview says so. A 0 is a rating unless you say it isn't.
- Two members are as far apart as their ratings differ, on average, over the books that both rated.
  Two groups pool all such pairs of ratings. One shared book is enough, so the page shows how many
  ratings each distance rests on.
- The closest two join first, and a tie goes to the pair with more in common. Branches with no book
  in common join last, by a rope. Forks at the same height, to a hundredth, are sawn together, so
  some numbers of baskets can't be had.
- A book sets a basket apart if the basket's average differs from everyone else's by an eighth of
  the range of ratings. A label has up to three that are higher and two that are lower, and favors
  those that more people rated.
- There's room for 200 members and 200 books. At that size, turning the table takes several seconds.

## Its rules

These are proved for every table, of each call that returns. They hold for the books' tree too, with
the words swapped.

| Rule | What's proved | Where |
|-|-|-|
| Every cut puts each member in exactly one basket | A grown tree has each member once, and a cut at any height puts each in one basket. | growing.stet, tree.stet |
| Cutting nearer the twigs only divides groups | Each basket of a lower cut comes entirely out of one basket of a higher cut. | tree.stet |
| Blanks never count as dislikes | The gap between two members adds up just the books that both rated. Where one left a blank, the other's rating can't change it. A label's totals and counts are those of the ratings that were given. | gaps.stet, labels.stet |
| A label uses only books that two of its members rated | Each book on a basket's label was rated by at least two different members of that basket, and by someone outside it. One that's marked higher or lower does have a higher or lower average. | labels.stet, harvest.stet |

It's also proved that turning the table moves every rating and blank to its mirrored place, and that
a member is never suggested a book that they've rated.

The rest is only tested:

- Pooling the gaps of groups, and joining the closest. That's compared with a slow, plain model on
  generated tables.
- Which of the eligible books a label picks, and whether it picks any.
- Reading pasted text, including which cells are blanks.
- All that the page draws and says, and its dragging, saving and links. Page tests read back the
  baskets, figures and weave. The sample's answers came from a separate program.

## The code

It's all in site/src, and the styles are in site/styles.

| Part | Files |
|-|-|
| The rules, with no vars or views | ratings, reading, gaps, growing, tree, labels, harvest, notches, joins, kinship, links, words |
| Shapes and layout | frame, limbs, scene, cloth, lettering |
| State | club, sawyer, growth, screen |
| Views | app, toolbar, orchard, scenery, branches, saw, cards, loom, weave, editor, preview, portrait, sharing |

It uses Stet's look, icons, dialog, menus, toasts, tooltips, uploads and extra/data_table. It leaves
extra/tree_view, which draws an outline whose branches have no heights to saw at, and extra/zoomable,
whose drag would fight the saw's. The weave isn't a data table, since its rows and columns have to
line up with the twigs of two drawings. There are no tabs, since one button turns the table.
