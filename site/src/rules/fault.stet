// The things that can be wrong with a step, each with the sizes that show it.
import ./measure { Mm, Span }
import ./shape { Cut, Side }
import ./thread { Thread }

pub type Fault =
  | empty_jaws
  | too_thin_to_grip(diameter: Mm)
  | too_wide_to_grip(diameter: Mm)
  | short_contact(contact: Mm, diameter: Mm)
  | held_by_fins(contact: Mm, diameter: Mm, fin: Mm)
  | jaws_on_thread(size: Thread, length: Mm)
  | crushed_wall(wall: Mm)
  | too_wide_for_spindle(diameter: Mm)
  | too_long_for_spindle(length: Mm)
  | overhang(span: Span, diameter: Mm)
  | neck_behind_fins(span: Span, diameter: Mm, fin: Mm)
  | no_center_hole
  | tapped_center_hole(size: Thread, plain: Mm)
  | not_held
  | near_jaws(gap: Mm)
  | tailstock_in_way
  | cuts_air
  | already_too_short(length: Mm, wanted: Mm)
  | drill_too_wide(drill: Mm, outside: Mm)
  | drill_hits_spindle(drill: Mm)
  | pitch_too_coarse(size: Thread)
  | wrong_surface(side: Side, size: Thread, found: Mm)
  | other_thread(size: Thread, found: Thread)
  | nothing_to_thread(side: Side, size: Thread, length: Mm)
  | run_out_blocked(side: Side, run_out: Mm, room: Mm, found: Mm)
  | spoiled_thread(side: Side, size: Thread, cut: Mm)
  | severed(at: Mm)
  | thin_wall(at: Mm, wall: Mm)
  | severed_by_run_out(at: Mm, run_out: Cut)
  | thinned_by_run_out(at: Mm, wall: Mm, run_out: Cut)

// A fault may be one step's alone, or go on until the next grip, or stay in the metal for good.
type Lifetime = step | grip | always

table Kind         | lifetime: Lifetime {
  empty_jaws       | :grip
  chuck_range      | :grip
  short_contact    | :grip
  jaws_on_thread   | :grip
  crushed_wall     | :grip
  spindle_width    | :grip
  spindle_length   | :grip
  overhang         | :grip
  no_center_hole   | :grip
  tapped_center    | :grip
  not_held         | :grip
  near_jaws        | :step
  tailstock_in_way | :step
  cuts_air         | :step
  drill_too_wide   | :step
  drill_in_spindle | :step
  pitch            | :step
  wrong_surface    | :step
  other_thread     | :step
  run_out          | :step
  spoiled_thread   | :step
  severed          | :always
  thin_wall        | :always
}

table kind(fault: Fault) -> Kind {
  :empty_jaws                                      => :empty_jaws
  :too_thin_to_grip(_) or :too_wide_to_grip(_)     => :chuck_range
  :short_contact(_, _) or :held_by_fins(_, _, _)   => :short_contact
  :jaws_on_thread(_, _)                            => :jaws_on_thread
  :crushed_wall(_)                                 => :crushed_wall
  :too_wide_for_spindle(_)                         => :spindle_width
  :too_long_for_spindle(_)                         => :spindle_length
  :overhang(_, _) or :neck_behind_fins(_, _, _)    => :overhang
  :no_center_hole                                  => :no_center_hole
  :tapped_center_hole(_, _)                        => :tapped_center
  :not_held                                        => :not_held
  :near_jaws(_)                                    => :near_jaws
  :tailstock_in_way                                => :tailstock_in_way
  :cuts_air or :nothing_to_thread(_, _, _)         => :cuts_air
  :already_too_short(_, _)                         => :cuts_air
  :drill_too_wide(_, _)                            => :drill_too_wide
  :drill_hits_spindle(_)                           => :drill_in_spindle
  :pitch_too_coarse(_)                             => :pitch
  :wrong_surface(_, _, _)                          => :wrong_surface
  :other_thread(_, _)                              => :other_thread
  :run_out_blocked(_, _, _, _)                     => :run_out
  :spoiled_thread(_, _, _)                         => :spoiled_thread
  :severed(_) or :severed_by_run_out(_, _)         => :severed
  :thin_wall(_, _) or :thinned_by_run_out(_, _, _) => :thin_wall
}

// Whether one of these is the same kind of fault, whatever its sizes.
pub fn Fault.is_among(self, faults: [Fault]) -> Bool {
  faults.any(other => kind(other) == kind(self))
}

// Whether this is only a fault of the step before, which still applies.
pub fn Fault.is_left_over(self, earlier: [Fault], is_new_grip: Bool) -> Bool {
  lasts = kind(self).lifetime == :always or (kind(self).lifetime == :grip and not is_new_grip)
  lasts and @is_among(earlier)
}
