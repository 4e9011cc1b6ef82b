// Draws limbs, and the members who hang from them.
import unicode
import ./frame { Frame }
import ./limbs { Piece }
import ./scene

pub view Wood(pieces: [Piece], frame: Frame) {
  live leaf_size = (frame.slot * 0.3).clamp(11.0, 20.0)

  for i, piece in pieces key i {
    <path class="leaves shade-{piece.limb.end % 3}" d={piece.leaves(@leaf_size)}/>
  }
  for i, piece in pieces key i {
    <path class="limb" class.rope={piece.limb.is_rope} d={piece.outline()}/>
  }
}

// A member, at the tip of their twig.
pub view Member(name: Str, frame: Frame, place: Int) {
  live size = scene.hang_for(frame.slot)
  live girth = min(frame.slot - 3.0, 28.0)

  <g class="member" transform="translate({frame.middle(place)} {frame.bottom})">
    if scene.is_round(frame.slot) {
      <g transform="scale({@size / 100.0})">
        <circle class="skin" cy="50" r="48"/>
        <path class="shine" d="M -32 34 q 4 -12 15 -16"/>
      </g>
      <text y={@size * 0.54}>{unicode.truncate(name, 7)}</text>
    } else {
      <rect class="skin" x={-@girth / 2.0} width={@girth} height={@size} rx={@girth / 2.0}/>
      <text class="pod" transform="translate(0 {@size * 0.46}) rotate(-90)">
        {unicode.truncate(name, 9)}
      </text>
    }
  </g>
}
