// The ratings as a cloth. Each member is a thread that runs down, and each book one that runs
// across. A rating is a stitch where they cross, and a blank leaves the threads bare.
import ./cloth { Cloth }
import ./ratings { Ratings, Scale, show }
import ./sawyer { sawyer }

// Moving a cloth with more cells than this makes the page stutter.
const most_sliding_cells = 1200

pub view Weave(members: sawyer, books: sawyer, layout: Cloth) {
  live across = layout.members
  live down = layout.books

  <Dyes/>
  for crop in members.crops {
    <g style.--fruit={crop.color()}>
      for place in crop.basket.start..crop.basket.end() {
        <path
          class="warp"
          d="M {@across.middle(place)} {@down.left - 16.0} V {@down.right() + 16.0}"
        />
      }
    </g>
  }
  for place, book in books.tree.order key place {
    // A row slides in from where it was in the pasted table.
    <g
      class.sliding={@across.count * @down.count <= most_sliding_cells}
      style.--from="{F64(book - place) * @down.slot}px"
    >
      <path
        class="weft"
        d="M {@across.left - 10.0} {@down.middle(place)} H {@across.right() + 14.0}"
      />
      <Stitches members={members} book={book} place={place} layout={layout}/>
    </g>
  }
}

// The cloth is cut wherever a saw has parted two neighbors.
pub view Slits(members: sawyer, books: sawyer, layout: Cloth) {
  live across = layout.members
  live down = layout.books

  for crop in members.crops[1..] {
    <path class="slit" d="M {@across.edge(crop.basket.start)} {@down.left} V {@down.right()}"/>
  }
  if books.is_grown {
    for crop in books.crops[1..] {
      <path class="slit" d="M {@across.left} {@down.edge(crop.basket.start)} H {@across.right()}"/>
    }
  }
}

// One book's ratings. Stitches lie along one thread and then the other, as they do in a plain
// weave.
view Stitches(members: sawyer, book: Int, place: Int, layout: Cloth) {
  live table = members.table

  for column, member in members.tree.order key column {
    is_upright = (column + place) % 2 == 0
    width = layout.members.slot - if is_upright { layout.members.slot * 0.1 } else { -1.0 }
    height = layout.books.slot - if is_upright { -1.0 } else { 3.0 }
    <g
      class="cell"
      transform="translate({layout.members.middle(column)} {layout.books.middle(place)})"
      data-tip={describe(@table, member, book)}
    >
      if @table.rows[member][book] is some(rating) {
        tone = cloth.tone(rating, members.scale)
        <rect
          class="stitch tone-{tone}"
          fill="url(#dye-{tone}-{is_upright})"
          x={-width / 2.0}
          y={-height / 2.0}
          width={width}
          height={height}
          rx="3"
        />
        <text class.long={rating % 50 != 0}>{show(rating)}</text>
      } else {
        <rect class="bare" x={-width / 2.0} y={-height / 2.0} width={width} height={height}/>
      }
    </g>
  }
}

// A stitch darkens toward its ends, where it dips under the next thread.
view Dyes() {
  <defs>
    for tone in 0..cloth.tones {
      for is_upright in [true, false] {
        <linearGradient
          id="dye-{tone}-{is_upright}"
          class="tone-{tone}"
          x2={if is_upright { 0 } else { 1 }}
          y2={if is_upright { 1 } else { 0 }}
        >
          <stop class="dipped" offset="0"/>
          <stop offset="0.3"/>
          <stop offset="0.7"/>
          <stop class="dipped" offset="1"/>
        </linearGradient>
      }
    }
  </defs>
}

fn describe(table: Ratings, member: Int, book: Int) -> Text {
  (name, title) = (table.row_names[member], table.column_names[book])
  rating = table.rows[member][book] else return "{name} hasn't rated {title}"
  "{name} rated {title} {show(rating)}"
}

pub view Legend(scale: Scale, width: F64) {
  <div class="legend" style.width="{width}px">
    <p>"Each stitch is a rating. A bare thread is a blank, which counts neither way."</p>
    <p class="dyes">
      <span>{show(scale.lowest)}</span>
      for tone in 0..cloth.tones { <i class="tone-{tone}"></i> }
      <span>{show(scale.highest)}</span>
    </p>
  </div>
}
