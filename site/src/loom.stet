// The table turned around: two trees, with the ratings woven between them.
import ./branches { Member, Wood }
import ./cloth { Cloth }
import ./fitting
import ./frame { Frame }
import ./limbs
import ./saw { Saw, SawControl }
import ./sawyer { sawyer }
import ./screen
import ./weave { Legend, Slits, Weave }

// Mirrors a drawing in its diagonal, which lays a hanging tree on its side.
const sideways = "matrix(0 1 1 0 0 0)"

pub view Loom(members: sawyer, books: sawyer) {
  live layout = Cloth(members.tree, books.tree, screen.room)

  // It takes the focus so that the arrows can scroll it. On a saw, they move the saw.
  <div class="picture loom" role="group" aria-label="The loom" tabindex="0">
    // The cloth is a layer of its own, so that it isn't painted again whenever a tree changes.
    <svg
      class="cloth"
      width={@layout.width}
      height={@layout.height()}
      role="img"
      aria-label="The ratings, woven between the two trees"
    >
      <Weave members={members} books={books} layout={@layout}/>
    </svg>
    <svg
      class="trees"
      width={@layout.width}
      height={@layout.height()}
      role="img"
      aria-label="The members' tree and the books' tree"
    >
      <Slits members={members} books={books} layout={@layout}/>
      <Boughs work={members} frame={@layout.members}/>
      <g transform={sideways}><Boughs work={books} frame={@layout.books}/></g>
      <g transform="translate(0 {cloth.drop})">
        for crop in members.crops {
          for i, name in crop.names key i {
            <Member
              name={name}
              fruit={crop.fruit()}
              frame={@layout.members}
              place={crop.basket.start + i}
              on.click={members.pick(crop.basket.members[i])}
            />
          }
        }
      </g>
      <Spines books={books} layout={@layout}/>
    </svg>
    <Legend scale={members.scale} width={@layout.members.left - 24.0}/>
    <SawControl work={members} frame={@layout.members}/>
    if books.is_grown {
      <SawControl work={books} frame={@layout.books} is_sideways={true}/>
    }
  </div>
}

// A tree's wood and its saw. What's been sawn off is set a little apart.
view Boughs(work: sawyer, frame: Frame) {
  live all_limbs = limbs.limbs_of(work.tree, frame)
  live saw_y = frame.y_of(work.height)
  live baskets = work.crops.map(crop => crop.basket)
  live loose = match work.growth.level {
    some(level) => limbs.grown(@all_limbs, frame.y_at(level))
    none => @baskets.flat_map(basket => limbs.fallen(@all_limbs, basket, @saw_y))
  }

  <g transform="translate(0 {cloth.drop})"><Wood pieces={@loose} frame={frame}/></g>
  if work.is_grown {
    <Wood pieces={limbs.standing(@all_limbs, @baskets, @saw_y)} frame={frame}/>
    <Saw frame={frame} work={work}/>
  }
}

// The books lie in a pile at the tips of their twigs, each bound in its basket's color.
view Spines(books: sawyer, layout: Cloth) {
  live left = layout.books.bottom + cloth.drop
  live length = layout.members.left - 8.0 - @left
  live thickness = layout.books.slot - 3.0
  live letters = fitting.letters_on_spine(@length)
  live labels = fitting.shorten(books.table.row_names, @letters)

  for crop in books.crops {
    for i, title in crop.names key i {
      <g
        class="spine"
        class.joining={books.growth.is_joining(crop.basket.members[i])}
        style.--fruit={if books.is_grown { some(crop.color()) } else { none }}
        transform="translate({@left} {layout.books.middle(crop.basket.start + i)})"
        role="presentation"
        data-tip={title}
        on.click={books.pick(crop.basket.members[i])}
      >
        <rect y={-@thickness / 2.0} width={@length} height={@thickness} rx="3"/>
        <path d="M 5 {-@thickness / 2.0} v {@thickness} M {@length - 5.0} {-@thickness / 2.0} v {@thickness}"/>
        <text x={@length / 2.0}>{@labels[crop.basket.members[i]]}</text>
      </g>
    }
  }
}
