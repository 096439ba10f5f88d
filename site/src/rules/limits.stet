// The shop's own limits, which every check goes by. The defaults suit a small bench lathe.
import json { Json }
import ./measure { Allowance, Dimension, Mm }

// A length, counted in diameters.
pub type Ratio = Decimal(1) where 0.5 <= it <= 50, "Use 0.5 to 50 diameters."

pub type Pitches = Int where 0 <= it <= 5, "Use 0 to 5 whole pitches."

pub data Limits {
  smallest_grip: Dimension = 4,
  largest_grip: Dimension = 80,
  jaw_length: Dimension = 25,
  least_contact: Dimension = 8,
  least_gripped_wall: Dimension = 2,
  jaw_clearance: Allowance = 3,
  spindle_bore: Dimension = 38,
  spindle_length: Dimension = 350,
  overhang_ratio: Ratio = 3,
  tailstock_ratio: Ratio = 10,
  smallest_center_hole: Dimension = 2,
  largest_center_hole: Dimension = 12,
  least_wall: Dimension = 1,
  blade_width: Dimension = 2,
  thread_run_out: Pitches = 2,
}

pub Limits is Json

pub fn Limits.ratio(self, has_tailstock: Bool) -> Ratio {
  if has_tailstock { @tailstock_ratio } else { @overhang_ratio }
}

// How much bar may hang from a place that has this diameter.
pub fn Limits.overhang(self, diameter: Mm, has_tailstock: Bool) -> Mm {
  spec tenths = if has_tailstock { @tailstock_ratio.units } else { @overhang_ratio.units }

  // It's rounded down, so it's never more than the ratio allows.
  claim if diameter >= 0 { 0 <= diameter.units * tenths - result.units * 10 < 10 }

  Mm.units(diameter.units * @ratio(has_tailstock).units / 10)
}

expect Limits {}.overhang(12, false) == 36
expect Limits {}.overhang(12, true) == 120
expect Limits { overhang_ratio: 2.5 }.overhang(6.35, false) == 15.87
