import icons { Icon }
import widgets/toasts
import widgets/tooltips
import ./allowance
import ./cards { Cards }
import ./club
import ./editor { Editor }
import ./links { Settings }
import ./loom { Loom }
import ./orchard { Orchard }
import ./portrait { Portrait }
import ./sawyer { sawyer }
import ./sharing { LinkNotice }
import ./sheet { Sheet }
import ./toolbar { Toolbar }

var is_turned = false

view Page() {
  <main>
    <header class="masthead">
      <hgroup>
        <h1>"Saw the Taste Tree"</h1>
        <p>
          match club.origin {
            :made_up => "A made-up book club"
            :own => "Your book club"
            :shared => "A book club"
          }
          ", grown into a tree. Similar tastes share a branch."
        </p>
      </hgroup>
      <div class="row">
        <label>
          <input
            type="checkbox"
            role="switch"
            checked={allowance.is_on}
            on.change={allowance.flip_to(checked)}
          />
          "Allow for harsh and generous raters"
        </label>
        <button on.click={@is_turned = not @is_turned}>
          <Icon name={icons.rotate_cw_square}/>
          if @is_turned { "Turn it back" } else { "Turn the table around" }
        </button>
        <Editor/>
      </div>
    </header>
    <LinkNotice/>
    // New ratings get new trees and saws.
    <Trees key={club.source} pasted={club.sheet}/>
    <Explanation/>
  </main>
  <toasts.ToastList/>
  <tooltips.Tooltips/>
}

view Trees(pasted: Sheet) {
  live members = sawyer(pasted, :members, allowance.measure)
  live books = sawyer(pasted.turned(), :books, :as_written)
  live settings = Settings {
    is_turned: @is_turned,
    members: @members.placed,
    books: @books.placed,
    is_allowing: allowance.is_on,
  }

  task follow_link {
    restart on club.sent_settings

    sent = club.sent_settings else return
    @is_turned = sent.is_turned
    @members.start_at(sent.members)
    @books.start_at(sent.books)
  }

  // The switch gives the members a new tree, which starts at its first cut. If a link moved the
  // switch, the saw is left to `follow_link`, so the two never both place it.
  task follow_switch {
    restart on allowance.measure

    if not allowance.is_as_sent { @members.start_at(none) }
  }

  task sprout_members {
    restart on allowance.measure

    if @is_turned { @members.growth.finish() } else { @members.growth.play(false) }
  }

  task sprout_books {
    run while @is_turned

    @members.growth.finish()
    @books.growth.play(false)
  }

  if @is_turned {
    <Toolbar work={@books} settings={@settings}/>
    <Loom members={@members} books={@books}/>
    <Cards work={@books}/>
  } else {
    <Toolbar work={@members} settings={@settings}/>
    <Orchard work={@members}/>
    <Cards work={@members}/>
  }
  <Portrait work={@members}/>
  <Portrait work={@books}/>
}

view Explanation() {
  <footer class="explanation">
    <p>
      <b>"How it grows. "</b>
      "The two most alike members or groups are joined, again and again. Each fork's height is how "
      "much the two sides' ratings differ on average. Pick any name to see who is closest."
    </p>
    <p>
      <b>"Blanks aren't dislikes. "</b>
      "Two people are only compared on books that they both rated. Branches with "
      {if allowance.is_on { "too few books" } else { "none" }}
      " in common are tied on at the very top, with dotted rope."
    </p>
    <p>
      <b>"Some mark harder than others. "</b>
      "The switch allows for harsh and generous raters. It takes out how much higher one member "
      "marks than another, which needs three books in common, and guesses what to read next on each "
      "member's own scale. The labels, the weave and the books' tree keep the ratings as written."
    </p>
    <p>
      <b>"It takes two to make a label. "</b>
      "A book can only label a basket if at least two of its members rated it. Of those books, the "
      "favorite has the highest average in the basket, and a tie goes to the one with more ratings "
      "there, and then to the table's order. A book is marked higher or lower if its average stands "
      "well apart from everyone else's. A basket of books gets its biggest fan in the same way."
    </p>
  </footer>
}
