// The parts of the orchard that don't depend on the ratings.
import ./limbs { Limb, Point }
import ./scene { Scene }

// A number from 0 to 1 that looks random, but is the same on every visit.
fn scatter(seed: Int) -> F64 { F64((seed * seed * 31 + seed * 577) % 101) / 100.0 }

// The outline of a row of hills, or of the lawn, across the whole scene.
fn slope(scene: Scene, y: F64, swell: F64, stride: F64) -> Text {
  var path = "M {-stride / 3.0} {y} q {stride / 2.0} {-swell} {stride} 0"
  for _ in 0..(scene.width / stride).to_int_clamped(0, 100) + 1 { path += " t {stride} 0" }
  "{path} V {scene.height()} H 0 Z"
}

pub view Landscape(scene: Scene) {
  <defs>
    <pattern id="wicker" width="24" height="12" patternUnits="userSpaceOnUse">
      <rect class="wicker-shadow" width="24" height="12"/>
      for i, middle in [(12, 3), (0, 9), (24, 9)] key i {
        <ellipse class="wicker-strand" cx={middle.0} cy={middle.1} rx="12.5" ry="3"/>
      }
    </pattern>
  </defs>
  <path class="far-hills" d={slope(scene, scene.rim() - 70.0, 70.0, 460.0)}/>
  <path class="near-hills" d={slope(scene, scene.rim() - 12.0, -44.0, 370.0)}/>
  <path class="lawn" d={slope(scene, scene.ground() - 20.0, 10.0, 290.0)}/>
}

// The trunk stands to one side, and leans over to hold the tree by its `root` limb.
pub view Trunk(scene: Scene, root: Limb) {
  live x = (scene.frame.left - 22.0).clamp(5.0, 58.0)
  live girth = root.width * 1.44

  <path
    class="bough"
    stroke-width={@girth}
    d="M {@x} 230 C {@x} 20 {root.from.x} -10 {root.from.x} {root.from.y}"
  />
  <path
    class="trunk"
    transform="translate({@x} 0) scale({@girth / 32.0} 1)"
    d={trunk_outline(scene.ground() + 14.0)}
  />
  <path
    class="grain"
    transform="translate({@x} 0) scale({@girth / 32.0} 1)"
    d="M -6 220 q 3 40 -2 80 M 6 290 q -2 50 4 96 M -8 360 q 0 50 -10 90 M 4 420 q 0 30 10 56"
  />
}

fn trunk_outline(foot: F64) -> Text {
  "M -16 230 C -16 160 -30 90 -50 20 H -22 L 2 130 L 16 230 C 14 340 20 {foot - 50.0} 50 {foot}"
    + " q -22 4 -36 -8 q -8 14 -22 2 q -20 10 -46 4 C -18 {foot - 60.0} -18 340 -16 230 Z"
}

pub view Canopy(scene: Scene) {
  live clumps = (scene.width / 44.0).to_int_clamped(0, 400) + 2

  for layer in 0..3 {
    <path class="canopy shade-{layer}" d={foliage(@clumps, layer)}/>
  }
}

// One layer of the canopy: a row of round clumps, each with a fringe of leaves.
fn foliage(clumps: Int, layer: Int) -> Text {
  var path = ""
  for clump in 0..clumps {
    seed = clump * 3 + layer
    x = F64(clump) * 44.0 - 20.0 * scatter(seed + 5)
    y = 22.0 * scatter(seed) + 10.0 - F64(layer) * 22.0 + max(34.0 - x / 5.0, 0.0)
    radius = 28.0 + 10.0 * scatter(seed + 11)
    path += "M {x - radius} {y} a 1 1 0 0 1 {2.0 * radius} 0 a 1 1 0 0 1 {-2.0 * radius} 0 "
    path += "M {x - radius} {y} V 0 h {2.0 * radius} V {y} Z "
    for i in 0..5 {
      angle = 0.35 + 0.55 * F64(i) + 0.3 * scatter(seed + i)
      base = Point { x: x + (radius - 7.0) * angle.cos(), y: y + (radius - 7.0) * angle.sin() }
      path += limbs.leaf(base, angle + scatter(seed * 2 + i) - 0.5, 22.0)
    }
  }

  path
}

// A basket, whose rim has the color of its fruit. Its top left corner is at the origin.
pub view Wicker(width: F64) {
  live taper = min(width / 6.0, 14.0)
  live base = width - 4.0 * @taper

  <g class="basket">
    <ellipse class="basket-shadow" cx={width / 2.0} cy="48" rx={width / 2.0} ry="6"/>
    <path
      class="basket-body"
      fill="url(#wicker)"
      d="M 2 4 Q {@taper / 2.0} 48 {2.0 * @taper} 48 h {@base} Q {width - @taper / 2.0} 48 {width - 2.0} 4 Z"
    />
    <rect class="basket-rim" width={width} height="10" rx="5"/>
  </g>
}
