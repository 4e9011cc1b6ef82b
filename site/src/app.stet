import ./cards { Cards }
import ./club
import ./orchard { Orchard }
import ./sawyer { sawyer }
import ./toolbar { Toolbar }

view Page() {
  live members = sawyer(club.table, :members)

  task sprout { @members.growth.play(false) }

  <main>
    <header class="masthead">
      <hgroup>
        <h1>"Saw the Taste Tree"</h1>
        <p>"Your book club, grown into a tree. The nearer two twigs, the closer the tastes."</p>
      </hgroup>
    </header>
    <Toolbar work={@members}/>
    <Orchard work={@members}/>
    <Cards work={@members}/>
  </main>
}
