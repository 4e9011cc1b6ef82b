import widgets/toasts
import ./cards { Cards }
import ./club
import ./editor { Editor }
import ./orchard { Orchard }
import ./ratings { Ratings }
import ./sawyer { sawyer }
import ./toolbar { Toolbar }

view Page() {
  <main>
    <header class="masthead">
      <hgroup>
        <h1>"Saw the Taste Tree"</h1>
        <p>
          if club.is_sample { "A made-up book club" } else { "Your book club" }
          ", grown into a tree. The lower two branches meet, the closer their tastes."
        </p>
      </hgroup>
      <div class="row"><Editor/></div>
    </header>
    // New ratings get new trees and saws.
    <Trees key={club.source} table={club.table}/>
  </main>
  <toasts.ToastList/>
}

view Trees(table: Ratings) {
  live members = sawyer(table, :members)

  task sprout { @members.growth.play(false) }

  <Toolbar work={@members}/>
  <Orchard work={@members}/>
  <Cards work={@members}/>
}
