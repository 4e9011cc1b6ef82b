// The members' tree, where it stands in the orchard.
import ./branches { Member, Wood }
import ./club
import ./limbs { Piece }
import ./scene { Scene }
import ./scenery
import ./screen

pub view Orchard() {
  live layout = Scene(club.member_tree, screen.room)
  live frame = @layout.frame
  live all_limbs = limbs.limbs_of(club.member_tree, @frame)

  <div class="picture orchard">
    <svg width={@layout.width} height={@layout.height()} role="img" aria-label="The members' tree">
      <scenery.Landscape scene={@layout}/>
      <scenery.Trunk scene={@layout} root={@all_limbs[0]}/>
      <scenery.Canopy scene={@layout}/>
      <Wood pieces={@all_limbs.map(limb => Piece { limb })} frame={@frame}/>
      for place, member in club.member_tree.order key place {
        <Member name={club.table.row_names[member]} frame={@frame} place={place}/>
      }
    </svg>
  </div>
}
