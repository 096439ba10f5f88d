// The things that can be wrong with a step, each with the sizes that show it.
import ./measure { Mm, Span }

pub type Fault =
  | empty_jaws
  | too_thin_to_grip(diameter: Mm)
  | too_wide_to_grip(diameter: Mm)
  | short_contact(contact: Mm, diameter: Mm)
  | crushed_wall(wall: Mm)
  | too_wide_for_spindle(diameter: Mm)
  | too_long_for_spindle(length: Mm)
  | overhang(span: Span, diameter: Mm)
  | no_center_hole
  | not_held
  | near_jaws(gap: Mm)
  | tailstock_in_way
  | cuts_air
  | severed(at: Mm)
  | thin_wall(at: Mm, wall: Mm)
