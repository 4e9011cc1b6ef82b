// Draws limbs, and the members who hang from them.
import ./frame { Frame }
import ./harvest { Fruit }
import ./lettering
import ./limbs { Limb, Piece }
import ./sawyer { sawyer }
import ./scene

pub view Wood(pieces: [Piece], frame: Frame) {
  live leaf_size = (frame.slot * 0.3).clamp(11.0, 20.0)

  for i, piece in pieces key i {
    <path class="leaves shade-{piece.limb.end % 3}" d={piece.leaves(@leaf_size)}/>
  }
  for i, piece in pieces key i {
    <path class="limb" class.rope={piece.limb.is_rope} d={piece.outline()}/>
  }
}

// A fruit that's 100 across, and hangs from the origin.
fn outline_of(fruit: Fruit?) -> Str {
  match fruit {
    some(:apple | :cherry) => "M 0 10 C 28 -8 54 16 48 54 C 44 88 20 104 0 95 C -20 104 -44 88 -48 54 C -54 16 -28 -8 0 10 Z"
    some(:pear | :fig) => "M 0 -4 C 22 -4 20 18 34 32 C 62 60 46 100 0 100 C -46 100 -62 60 -34 32 C -20 18 -22 -4 0 -4 Z"
    some(:lemon | :lime | :plum) => "M 0 -2 C 8 -2 8 4 16 8 C 58 24 58 80 14 94 Q 0 106 -14 94 C -58 80 -58 24 -16 8 C -8 4 -8 -2 0 -2 Z"
    some(:blueberry | :orange | :sloe) | none => "M 0 2 a 48 48 0 0 1 0 96 a 48 48 0 0 1 0 -96 Z"
  }
}

// A member, at the tip of their twig. They aren't any kind of fruit until they're in a basket. A
// click on them is only a shortcut, since their card has a button that the keys can reach.
pub view Member(name: Str, fruit: Fruit?, frame: Frame, place: Int, ...g) {
  live size = scene.hang_for(frame.slot)
  live girth = min(frame.slot - 3.0, 28.0)

  <g
    class="member"
    style.--fruit={fruit?.color}
    transform="translate({frame.middle(place)} {frame.bottom})"
    role="presentation"
    data-tip={name}
    ...
  >
    if scene.is_round(frame.slot) {
      <g transform="scale({@size / 100.0})">
        <path class="skin" d={outline_of(fruit)}/>
        <path class="shine" d="M -27 36 q 4 -9 12 -14"/>
      </g>
      <Name words={lettering.fit(name, @size - 8.0, true)} placement="translate(0 {@size * 0.54})"/>
    } else {
      <rect class="skin" x={-@girth / 2.0} width={@girth} height={@size} rx={@girth / 2.0}/>
      <Name
        words={lettering.fit(name, @size - 12.0, false)}
        placement="translate(0 {@size * 0.48}) rotate(-90)"
      />
    }
  </g>
}

view Name(words: lettering.Lettering, placement: Str) {
  for i, line in words.lines key i {
    <text
      transform={placement}
      y={(F64(i) - F64(words.lines.size - 1) / 2.0) * words.font_size}
      font-size={words.font_size}
    >
      {line}
    </text>
  }
}

// Draws a tree that's still growing, with the two branches that are being joined picked out.
pub view Sapling(work: sawyer, frame: Frame, all_limbs: [Limb]) {
  level = work.growth.level else return

  <Wood pieces={limbs.grown(all_limbs, frame.y_at(level))} frame={frame}/>
  for place, member in work.tree.order key place {
    <Member
      name={work.table.row_names[member]}
      fruit={none}
      frame={frame}
      place={place}
      on.click={work.pick(member)}
      class.joining={work.growth.is_joining(member)}
    />
  }
}
