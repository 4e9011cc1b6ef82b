// A closer look at one member, or at one book.
import fields
import icons { Icon }
import extra/data_table
import widgets/dialog
import ./harvest { Crop }
import ./kinship
import ./sawyer { sawyer }
import ./suggestions
import ./words

pub view Portrait(work: sawyer) {
  member = work.picked else return
  crop = work.crops.first_where(crop => crop.basket.members.has(member))
    else panic("every member is in a basket")
  name = work.table.row_names[member]
  rated = work.table.rows[member].count(cell => cell is not none)

  <dialog.Dialog class="portrait" aria-label={name} on.close={work.pick(none)}>
    <div class="stack" style.--fruit={crop.color()}>
      <header>
        <hgroup>
          <h2>{name}</h2>
          <p><span class="chip">{crop.title()}</span>" {rated.with_noun("rating", "ratings")}"</p>
        </hgroup>
        <button class="icon ghost" aria-label="Close" on.click={work.pick(none)}>
          <Icon name={icons.x}/>
        </button>
      </header>
      <Suggestions work={work} member={member} crop={crop}/>
      if work.table.rows.size > 1 { <Neighbors work={work} member={member}/> }
    </div>
  </dialog.Dialog>
}

view Suggestions(work: sawyer, member: Int, crop: Crop) {
  live liked = suggestions.best(work.sheet, member, crop.basket.members, work.measure)

  <h3>
    {if work.subject == :members { "What to read next" } else { "Who might like it" }}
  </h3>
  if @liked.is_empty() {
    <p class="muted">"The rest of this basket has nothing new to suggest."</p>
  } else {
    <ul class="suggestions" class.guessed={work.measure == :allowing}>
      for found in @liked {
        figure = match work.measure {
          :as_written => words.average(found.tally.total, found.tally.raters)
          :allowing => words.guess(found.tally.average(), work.scale)
        }

        <li>
          <b>{work.table.column_names[found.book]}</b>
          <small>
            "{figure} from {found.tally.raters.with_noun("rating", "ratings")} in this basket"
          </small>
        </li>
      }
    </ul>
  }
}

data Line { name: Text, apart: Text, marks: Text, shared: Int }
Line is fields.Fields

view Neighbors(work: sawyer, member: Int) {
  live lines = kinship.neighbors(work.table, member, work.measure).map(neighbor => Line {
    name: work.table.row_names[neighbor.member],
    apart: neighbor.gap.average().map(gap => words.distance(gap, work.scale)) else "Unknown",
    marks: neighbor.offset.map(offset => words.describe_offset(offset)) else "Unknown",
    shared: neighbor.in_common,
  })

  live columns: List<data_table.Column> = [
    data_table.column("name", "Name", sortable: false),
    data_table.column("apart", "Apart by", sortable: false, numeric: true),
    data_table.column(
      "marks",
      "Marks",
      sortable: false,
      hidden: work.measure == :as_written,
      numeric: true,
    ),
    data_table.column("shared", "In common", sortable: false, numeric: true),
  ]

  live table = data_table.table(@lines, line => line.name, @columns, is_paged: false)

  <h3>"From most to least alike"</h3>
  <data_table.Table
    table={@table}
    label="From most to least alike"
    cards={false}
    class="neighbors"
    class.crowded={work.measure == :allowing}
  />
}
