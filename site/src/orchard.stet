// The members' tree, where it stands in the orchard.
import ./branches { Member, Sapling, Wood }
import ./harvest { Crop }
import ./limbs { Limb }
import ./notches
import ./ratings
import ./saw { Saw, SawControl }
import ./sawyer { sawyer }
import ./scene { Scene }
import ./scenery
import ./screen
import ./tags { Tag }

pub view Orchard(work: sawyer) {
  live layout = Scene(work.tree, screen.room)
  live frame = @layout.frame
  live all_limbs = limbs.limbs_of(work.tree, @frame)
  live saw_y = @frame.y_of(work.height)
  live baskets = work.crops.map(crop => crop.basket)

  // It takes the focus so that the arrows can scroll it. On a saw, they move the saw.
  <div class="picture orchard" role="group" aria-label="The orchard" tabindex="0">
    <svg width={@layout.width} height={@layout.height()} role="img" aria-label="The members' tree">
      <scenery.Landscape scene={@layout}/>
      <scenery.Trunk scene={@layout} root={@all_limbs[0]}/>
      if work.is_grown {
        <Wood pieces={limbs.standing(@all_limbs, @baskets, @saw_y)} frame={@frame}/>
        // A branch is drawn anew when its members change, which makes it fall again.
        for crop in work.crops key "{crop.basket.start}-{crop.basket.end()}" {
          <Fallen
            crop={crop}
            layout={@layout}
            all_limbs={@all_limbs}
            saw_y={@saw_y}
            on.pick={work.pick(value)}
          />
        }
      } else {
        <Sapling work={work} frame={@frame} all_limbs={@all_limbs}/>
      }
      <scenery.Canopy scene={@layout}/>
      if work.is_grown { <Saw frame={@frame} work={work}/> }
    </svg>
    <Ruler work={work} layout={@layout}/>
    if work.is_grown {
      for crop in work.crops {
        if crop.label.favorite is some(best) {
          <Tag crop={crop} best={best} work={work} layout={@layout}/>
        }
      }
      <SawControl work={work} frame={@frame}/>
    }
  </div>
}

// A sawn branch, in its basket.
view Fallen(crop: Crop, layout: Scene, all_limbs: [Limb], saw_y: F64, on.pick: Int) {
  live frame = layout.frame
  live left = @frame.edge(crop.basket.start) + 1.5
  live width = @frame.edge(crop.basket.end()) - 1.5 - @left

  <g class="crop" style.--fruit={crop.color()}>
    <g class="falling" style.--drop="{scene.drop}px">
      <Wood pieces={limbs.fallen(all_limbs, crop.basket, saw_y)} frame={@frame}/>
      for i, name in crop.names key i {
        <Member
          name={name}
          fruit={crop.fruit()}
          frame={@frame}
          place={crop.basket.start + i}
          on.click={on.pick(crop.basket.members[i])}
        />
      }
    </g>
    <g transform="translate({@left} {layout.rim()})"><scenery.Wicker width={@width}/></g>
  </g>
}

const ruler_width = 40.0

// Marks how far apart the tastes are that meet at each height. It slides along a rail, so that it
// stays in view as a wide tree scrolls under it.
view Ruler(work: sawyer, layout: Scene) {
  live frame = layout.frame

  <div class="ruler-rail" style.width="{layout.width}px" aria-hidden="true">
    <svg class="ruler" width={ruler_width} height={layout.height()}>
      if layout.width > screen.room {
        <rect
          y={@frame.top - 4.0}
          width={ruler_width + 8.0}
          height={@frame.bottom - @frame.top + 42.0}
          rx="8"
        />
      }
      for height in notches.ruler_marks(work.tree) {
        <path d="M {ruler_width} {@frame.y_of(height)} h -6"/>
        <text x={ruler_width - 9.0} y={@frame.y_of(height)}>{ratings.show(height)}</text>
      }
      <text x={ruler_width - 5.0} y={@frame.bottom + 14.0}>{work.scale.unit()}</text>
      <text x={ruler_width - 5.0} y={@frame.bottom + 27.0}>"apart"</text>
    </svg>
  </div>
}
