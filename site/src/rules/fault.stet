// The things that can be wrong with a step, each with the sizes that show it.
import ./measure { Mm, Span }
import ./shape { Cut, Side }
import ./thread { Thread }

// A `fin` or a `run_out` is the reason for a fault that the sizes alone wouldn't explain. The fin
// is the length of a ridge that gave the jaws no contact, and the run-out is one that counts as
// cut.
pub type Fault =
  | empty_jaws
  | too_thin_to_grip(diameter: Mm)
  | too_wide_to_grip(diameter: Mm)
  | short_contact(contact: Mm, diameter: Mm, fin: Mm?)
  | jaws_on_thread(size: Thread, length: Mm)
  | crushed_wall(wall: Mm)
  | too_wide_for_spindle(diameter: Mm)
  | too_long_for_spindle(length: Mm)
  | overhang(span: Span, diameter: Mm, fin: Mm?)
  | no_center_hole
  | tapped_center_hole(size: Thread, plain: Mm)
  | not_held
  | near_jaws(gap: Mm)
  | tailstock_in_way
  | cuts_air
  | already_too_short(length: Mm, wanted: Mm)
  | drill_too_wide(drill: Mm, outside: Mm)
  | drill_hits_spindle(drill: Mm)
  | pitch_too_coarse(size: Thread)
  | wrong_surface(side: Side, size: Thread, found: Mm)
  | other_thread(size: Thread, found: Thread)
  | nothing_to_thread(side: Side, size: Thread, length: Mm)
  | run_out_blocked(side: Side, run_out: Mm, room: Mm, found: Mm)
  | spoiled_thread(side: Side, size: Thread, cut: Mm)
  | severed(at: Mm, run_out: Cut?)
  | thin_wall(at: Mm, wall: Mm, run_out: Cut?)

// A fault may be one step's alone, or go on until the next grip, or stay in the metal for good.
type Lifetime = step | grip | always

table lifetime(fault: Fault) -> Lifetime {
  :empty_jaws or :not_held                                 => :grip
  :too_thin_to_grip(_) or :too_wide_to_grip(_)             => :grip
  :short_contact(_, _, _) or :overhang(_, _, _)            => :grip
  :jaws_on_thread(_, _) or :crushed_wall(_)                => :grip
  :too_wide_for_spindle(_) or :too_long_for_spindle(_)     => :grip
  :no_center_hole or :tapped_center_hole(_, _)             => :grip
  :near_jaws(_) or :tailstock_in_way                       => :step
  :cuts_air or :already_too_short(_, _)                    => :step
  :drill_too_wide(_, _) or :drill_hits_spindle(_)          => :step
  :pitch_too_coarse(_) or :wrong_surface(_, _, _)          => :step
  :other_thread(_, _) or :nothing_to_thread(_, _, _)       => :step
  :run_out_blocked(_, _, _, _) or :spoiled_thread(_, _, _) => :step
  :severed(_, _) or :thin_wall(_, _, _)                    => :always
}

// Whether one of these is the same fault, whatever its sizes and its reason. Missing the chuck's
// range counts as one fault, on either side of it.
pub fn Fault.is_among(self, faults: [Fault]) -> Bool {
  faults.any(other => other.name == @name or (other.is_out_of_range() and @is_out_of_range()))
}

fn Fault.is_out_of_range(self) -> Bool { self is :too_thin_to_grip(_) | :too_wide_to_grip(_) }

// Whether this is only a fault of the step before, which still applies.
pub fn Fault.is_left_over(self, earlier: [Fault], is_new_grip: Bool) -> Bool {
  lasts = lifetime(self) == :always or (lifetime(self) == :grip and not is_new_grip)
  lasts and @is_among(earlier)
}
