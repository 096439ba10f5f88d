// Checks a tool's pass against the lathe, and against the metal that it meets.
import ./approach { Approach }
import ./fault { Fault }
import ./good_step { can_cut, is_in_path, is_path_of, suits_metal }
import ./good_thread { solid_outside }
import ./limits { Limits }
import ./measure { Mm }
import ./motion { Motion, Pass }
import ./plan { Step }
import ./shape { Cut, Shape }
import ./threading { threading_faults }
import ./work { Work }

// `left` is the shape that the pass leaves.
pub fn tool_faults(
  before: Work,
  left: Shape,
  step: Step,
  pass: Pass,
  limits: Limits,
) -> List<Fault> {
  proved require is_path_of(step, before.shape, pass.path, limits)
  proved require Motion.of(step, before.shape, limits) returns _
  proved require Motion.of(step, before.shape, limits) == :cut(pass)
  claim result.is_empty() == can_cut(step, before, left, limits)

  cut = pass.path

  // The path includes both ends of the tool's travel, and one of those is the nearest to the jaws.
  spec edge = if cut.side == :outside { cut.diameter } else { Mm(0) }
  spec is_empty = cut.span.from == cut.span.to
  prove is_empty or is_in_path(step, before.shape, limits, cut.span.from, edge)
  prove is_empty or is_in_path(step, before.shape, limits, cut.span.to - 0.01, edge)

  hold = before.hold else return [:not_held]
  var faults = List<Fault>()
  if Approach.of(step, cut, hold, limits).fault(limits) is some(fault) { faults.push(fault) }

  // Turning or grooving down to the center hole takes the end off, just as facing does.
  shortens = hold.outward(left.span()).to != hold.outward(before.shape.span()).to
  needs_free_end =
    shortens or step.action is :face(_) | :face_to(_) | :drill(_, _) | :tap(_, _) | :part_off(_)
  if hold.has_tailstock and needs_free_end { faults.push(:tailstock_in_way) }
  faults += metal_faults(before.shape, step, pass, limits)
  if cut.side == :inside { faults += drill_faults(before.shape, cut) }

  faults
}

fn metal_faults(shape: Shape, step: Step, pass: Pass, limits: Limits) -> List<Fault> {
  proved require is_path_of(step, shape, pass.path, limits)
  proved require Motion.of(step, shape, limits) returns _
  proved require Motion.of(step, shape, limits) == :cut(pass)
  claim result.is_empty() == suits_metal(step, shape, limits)

  cut = pass.path
  if pass.effect is :threads(threading, _) { return threading_faults(shape, threading, cut.span) }

  if step.action is :face_to(length) and shape.span().length() < length {
    return [:already_too_short(shape.span().length(), length)]
  }

  if not shape.is_touched_by(cut) { return [:cuts_air] }
  spoiled = shape.spoiled_by(cut) else return []

  // This is the first place where the tool is over each ring.
  prove every ring in shape.rings {
    at = max(ring.span.from, cut.span.from)
    edge = if cut.side == :outside { cut.diameter } else { Mm(0) }
    if ring.span.overlap(cut.span) > 0 {
      ring.span.has(at) and is_in_path(step, shape, limits, at, edge)
    }
  }

  [:spoiled_thread(cut.side, spoiled, cut.diameter)]
}

fn drill_faults(shape: Shape, drill: Cut) -> List<Fault> {
  claim result.is_empty() == every ring in shape.rings {
    every at: Mm {
      if ring.span.has(at) and drill.span.has(at) { drill.diameter.units < solid_outside(ring) }
    }
  }

  narrowest = shape.along(drill.span).min_by(ring => ring.core_diameter()) else return []
  if drill.diameter < narrowest.core_diameter() { return [] }
  [:drill_too_wide(drill.diameter, narrowest.core_diameter())]
}
