// The rules for a thread's sizes, for the claims. This is never run, and calls none of the check's
// helpers. Diameters here are in hundredths.
import ./measure { Mm }
import ./shape { Ring, Side }
import ./thread { Thread }

pub spec fn root_of(size: Thread) -> Int {
  (size.diameter.units * 100 - size.pitch.units * 125).floor_div(100)
}

// For strength, an outside thread counts as its root, and a tapped hole as the tap's diameter.
pub spec fn solid_outside(ring: Ring) -> Int {
  size = ring.thread else return ring.diameter.units
  root_of(size)
}

pub spec fn solid_inside(ring: Ring) -> Int {
  size = ring.tapped else return ring.bore.units
  size.diameter.units
}

pub spec fn thread_of(ring: Ring, side: Side) -> Thread? {
  if side == :outside { ring.thread } else { ring.tapped }
}

// Whether the metal at this diameter is part of a thread's teeth.
pub spec fn is_in_teeth(diameter: Mm, side: Side, size: Thread) -> Bool {
  if side == :outside { diameter.units >= root_of(size) } else { diameter < size.diameter }
}

pub spec fn has_good_pitch(size: Thread) -> Bool { size.pitch.units * 4 <= size.diameter.units }

// How much wider a bore is than the tap's diameter less its pitch.
spec fn oversize(ring: Ring, tap: Thread) -> Int {
  ring.bore.units - (tap.diameter.units - tap.pitch.units)
}

pub spec fn takes_thread(ring: Ring, side: Side, size: Thread) -> Bool {
  match side {
    :outside => ring.diameter == size.diameter
    :inside => -size.pitch.units <= oversize(ring, size) * 4 <= size.pitch.units
  }
}

// Along its length, the tool threads a ring that has no other thread, or doesn't touch it.
pub spec fn suits_thread(ring: Ring, side: Side, size: Thread) -> Bool {
  if takes_thread(ring, side, size) {
    return thread_of(ring, side) is none or thread_of(ring, side) == size
  }

  if side == :outside { ring.diameter.units <= root_of(size) } else { ring.bore >= size.diameter }
}

pub spec fn suits_run_out(ring: Ring, side: Side, size: Thread) -> Bool {
  match side {
    :outside => ring.diameter <= size.diameter
    :inside => ring.bore > 0 and oversize(ring, size) * 4 >= -size.pitch.units
  }
}

pub spec fn is_newly_threaded(ring: Ring, side: Side, size: Thread) -> Bool {
  has_good_pitch(size) and takes_thread(ring, side, size) and thread_of(ring, side) is none
}
