import ./club
import ./orchard { Orchard }
import ./sawyer { sawyer }

view Page() {
  live members = sawyer(club.table)

  <main>
    <header class="masthead">
      <hgroup>
        <h1>"Saw the Taste Tree"</h1>
        <p>"Your book club, grown into a tree. The nearer two twigs, the closer the tastes."</p>
      </hgroup>
    </header>
    <Orchard work={@members}/>
  </main>
}
