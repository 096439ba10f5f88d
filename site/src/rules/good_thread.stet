// The rules for a thread's sizes, for the claims. This is never run, and calls none of the check's
// helpers. Diameters here are in hundredths.
import ./shape { Ring }
import ./thread { Thread }

pub spec fn root_of(size: Thread) -> Int {
  (size.diameter.units * 100 - size.pitch.units * 125).floor_div(100)
}

// For strength, an outside thread counts as its root, and a tapped hole as the tap's diameter.
pub spec fn solid_outside(ring: Ring) -> Int {
  size = ring.thread else return ring.diameter.units
  root_of(size)
}

pub spec fn solid_inside(ring: Ring) -> Int {
  size = ring.tapped else return ring.bore.units
  size.diameter.units
}
