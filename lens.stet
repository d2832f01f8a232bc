// The settings that a user gives for magnifying.

import ./falloff { Falloff }

pub type Positive = F64 where it > 0.0 and it.is_finite()
pub type Fraction = F64 where 0.0 <= it <= 1.0

// How to magnify around each focus.
pub data Lens {
  // Pixels for each unit of base size at a focus, so 1.0 draws an item there at its base size. A
  // lens never shrinks anything: at or below the resting scale, it magnifies nothing.
  scale: Positive,
  // How far the magnification reaches on each side of a focus, in the units of the base sizes.
  radius: Positive,
  falloff: Falloff = Falloff.smooth(),
  // Distant items keep at least this fraction of their resting size. Where the lens needs more room
  // than that leaves, its radius narrows, so that the focus keeps its scale.
  min_context: Fraction = 0.25,
}
