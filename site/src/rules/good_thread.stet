// The rules for a thread's sizes, for the claims. This is never run, and calls none of the check's
// helpers. Diameters here are in hundredths.
import ./thread { Thread }

pub spec fn root_of(size: Thread) -> Int {
  (size.diameter.units * 100 - size.pitch.units * 125).floor_div(100)
}
