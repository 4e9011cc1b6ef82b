// The layout of the orchard, from its canopy down to the grass.
import ./frame { Frame }
import ./tree { Tree }

// How far a sawn branch falls.
pub const drop = 44.0

// `hang` is how far a fruit reaches below its twig.
pub data Scene { width: F64, frame: Frame, hang: F64 }

// Fits a tree into `room` pixels if it can. A wider one has to be scrolled.
pub fn Scene.new(tree: Tree, room: F64) -> Scene {
  count = tree.order.size
  (trunk, ruler) = if room < 700.0 { (22.0, 28.0) } else { (112.0, 84.0) }
  slot = ((room - trunk - ruler) / F64(count)).clamp(22.0, 130.0)
  width = max(room, trunk + slot * F64(count) + ruler)
  left = trunk + (width - trunk - ruler - slot * F64(count)) / 2.0
  frame = Frame { reach: frame.reach_of(tree), left, slot, count, top: 104.0, bottom: 364.0 }
  Scene { width, frame, hang: hang_for(slot) }
}

// A round fruit needs room for a name across it. Otherwise it's a pod, with the name along it.
pub fn is_round(slot: F64) -> Bool { slot >= 56.0 }

pub fn hang_for(slot: F64) -> F64 {
  if is_round(slot) { min(slot - 4.0, 62.0) } else { 80.0 }
}

// The top of the baskets, which hides the bottom of a fallen fruit.
pub fn Scene.rim(self) -> F64 { @frame.bottom + drop + @hang - 8.0 }

pub fn Scene.ground(self) -> F64 { @rim() + 44.0 }

pub fn Scene.height(self) -> F64 { @rim() + 112.0 }
