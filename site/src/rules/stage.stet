// Carries out one step on paper. A faulty step is still carried out, so that it can be drawn.
import ./fault { Fault }
import ./good_step {
  can_cut, is_good, is_held_after, is_in_path, is_path_of, is_run_out_by, is_shaped_by,
  is_threaded_by, suits_metal,
}
import ./good_thread { solid_outside }
import ./harmless_step { adds_nothing, drill_stays_between_jaws, is_harmless }
import ./hold { Hold }
import ./limits { Limits }
import ./measure { Mm }
import ./plan { Step }
import ./shape { Cut, Shape, Side, Threading }
import ./threading { threading_faults }
import ./walls { weak_place }

// The workpiece between two steps. It isn't held before the first grip, or once it's parted off.
// `run_outs` are those of every thread so far, which count for the joining wall but change no
// shape.
pub data Work { shape: Shape, hold: Hold? = none, run_outs: List<Cut> = [] }

// What came of one step. `tool` is the path of the tool, and is none for a grip. A threading
// tool or a tap doesn't clear its path, but cuts `threading` along the first part of it.
pub data Stage { before: Work, after: Work, tool: Cut?, threading: Threading?, faults: List<Fault> }

pub fn perform(before: Work, step: Step, limits: Limits) -> Stage {
  claim result.before == before
  claim adds_nothing(before.shape, result.after.shape)
  claim if result.faults.is_empty() { is_harmless(result, limits) }

  // The tool's path, the shape, its threads, the run-outs and the grip are those that the step's
  // own sizes give.
  claim is_path_of(step, before.shape, result.tool, limits)
  claim is_shaped_by(step, before.shape, result.after.shape, limits)
  claim is_threaded_by(step, before.shape, result.after.shape, limits)
  claim is_run_out_by(step, before, result.after, limits)
  claim is_held_after(step, before, result.after.hold)

  // A grip changes no metal, so it's judged on the shape that it finds.
  claim if step.action is :grip(_, _) { result.after.shape == before.shape }

  // A bad step is always refused, and a good one never is.
  claim result.faults.is_empty() == is_good(step, before, result.after, limits)

  tool = tool_path(before.shape, step, limits)
  threading = threading_of(before.shape, step)
  after = outcome(before, step, tool, threading)

  // Parting off spares the very end of the piece that's kept.
  prove every ring in before.shape.rings {
    whole = before.shape.span()
    tip = if step.end == :a { whole.from } else { Mm.units(whole.to.units - 1) }
    if step.action is :part_off(_) and ring.span.has(tip) { after.shape.has_metal(tip, ring.bore) }
  }

  var faults = if tool is some(cut) {
    tool_faults(before, after.shape, step, cut, limits)
  } else {
    []
  }

  if after.hold is some(hold) { faults += hold.faults(after.shape, limits) }
  if weak_place(after.shape, after.run_outs, limits.least_wall) is some(fault) {
    faults.push(fault)
  }

  if faults.is_empty()
      and tool is some(cut)
      and before.hold is some(hold)
      and may_pass_jaws(step, hold) {
    // A drill that passes leaves metal around the mouth of its hole.
    prove every ring in before.shape.rings {
      mouth = if step.end == :b { Mm.units(cut.span.to.units - 1) } else { cut.span.from }
      if ring.span.has(mouth) { after.shape.has_metal(mouth, ring.diameter - 0.01) }
    }

    proof drill_stays_between_jaws(before.shape, after.shape, hold, cut, limits)
  }

  Stage { before, after, tool, threading, faults }
}

fn tool_path(shape: Shape, step: Step, limits: Limits) -> Cut? {
  (whole, end) = (shape.span(), step.end)
  match step.action {
    :grip(_, _) => none
    :face(amount) => Cut.through(whole.measured_from(end, 0, amount))
    // If the bar is no longer than that already, the tool comes down in the air and sweeps nothing.
    :face_to(length) =>
      Cut.through(whole.measured_from(end.other(), length, max(Mm(length), whole.length())))
    :turn(diameter, length) => Cut {
      span: whole.measured_from(end, 0, length),
      side: :outside,
      diameter,
    }
    :groove(diameter, offset, width) => Cut {
      span: whole.measured_from(end, offset, offset + width),
      side: :outside,
      diameter,
    }
    :drill(diameter, depth) => Cut {
      span: whole.measured_from(end, 0, depth),
      side: :inside,
      diameter,
    }
    :part_off(kept) => Cut.through(whole.measured_from(end, kept, kept + limits.blade_width))
    :thread(size, length) => Cut {
      span: whole.measured_from(end, 0, length + size.pitch * limits.thread_run_out),
      side: :outside,
      diameter: size.root(),
    }
    :tap(size, length) => Cut {
      span: whole.measured_from(end, 0, length + size.pitch * limits.thread_run_out),
      side: :inside,
      diameter: size.diameter,
    }
  }
}

fn threading_of(shape: Shape, step: Step) -> Threading? {
  :thread(size, length) | :tap(size, length) = step.action else return none
  side: Side = if step.action is :tap(_, _) { :inside } else { :outside }
  Threading { span: shape.span().measured_from(step.end, 0, length), side, size }
}

fn outcome(before: Work, step: Step, tool: Cut?, threading: Threading?) -> Work {
  Work { shape, hold, run_outs } = before
  match step.action {
    :grip(depth, has_tailstock) => Work {
      ..before,
      hold: Hold.on(shape, step.end, depth, has_tailstock),
    }
    :part_off(kept) => {
      // From here on only the piece that's kept is followed, and it may have left the chuck.
      whole = shape.span()
      rest = Cut.through(whole.measured_from(step.end, kept, whole.length()))
      Work {
        shape: shape.without(rest),
        hold: if hold?.end == step.end { hold } else { none },
        run_outs,
      }
    }
    :thread(size, length) | :tap(size, length) => {
      path = tool else panic("every cut has a tool")
      run_out = Cut {
        ..path,
        span: shape.span().measured_from(step.end, length, path.span.length()),
      }

      Work {
        shape: shape.threaded(threading else panic("these cut a thread")),
        hold,
        run_outs: if size.is_too_coarse() { run_outs } else { run_outs + [run_out] },
      }
    }
    else => Work { shape: shape.without(tool else panic("every cut has a tool")), hold, run_outs }
  }
}

fn tool_faults(before: Work, left: Shape, step: Step, cut: Cut, limits: Limits) -> List<Fault> {
  proved require is_path_of(step, before.shape, cut, limits)
  proved require tool_path(before.shape, step, limits) == cut
  claim result.is_empty() == can_cut(step, before, left, limits)

  // The path includes both ends of the tool's travel, and one of those is the nearest to the jaws.
  spec edge = if cut.side == :outside { cut.diameter } else { Mm(0) }
  spec is_empty = cut.span.from == cut.span.to
  prove is_empty or is_in_path(step, before.shape, limits, cut.span.from, edge)
  prove is_empty or is_in_path(step, before.shape, limits, cut.span.to - 0.01, edge)

  hold = before.hold else return [:not_held]
  var faults = List<Fault>()
  gap = hold.outward(cut.span).from
  if not may_pass_jaws(step, hold) {
    if gap < limits.jaw_clearance { faults.push(:near_jaws(gap)) }
  } else if -gap > limits.jaw_length and cut.diameter > limits.spindle_bore {
    faults.push(:drill_hits_spindle(cut.diameter))
  }

  // Turning or grooving down to the center hole takes the end off, just as facing does.
  shortens = hold.outward(left.span()).to != hold.outward(before.shape.span()).to
  needs_free_end =
    shortens or step.action is :face(_) | :face_to(_) | :drill(_, _) | :tap(_, _) | :part_off(_)
  if hold.has_tailstock and needs_free_end { faults.push(:tailstock_in_way) }
  faults += metal_faults(before.shape, step, cut, limits)
  if cut.side == :inside { faults += drill_faults(before.shape, cut) }

  faults
}

// A drill or a tap from the free end is inside the bar, so it needs no clearance from the jaws.
pub fn may_pass_jaws(step: Step, hold: Hold) -> Bool {
  step.action is :drill(_, _) | :tap(_, _) and step.end != hold.end and not hold.has_tailstock
}

fn metal_faults(shape: Shape, step: Step, cut: Cut, limits: Limits) -> List<Fault> {
  proved require is_path_of(step, shape, cut, limits)
  proved require tool_path(shape, step, limits) == cut
  claim result.is_empty() == suits_metal(step, shape, limits)

  if threading_of(shape, step) is some(threading) {
    return threading_faults(shape, threading, cut.span)
  }

  if step.action is :face_to(length) and shape.span().length() < length {
    return [:already_too_short(shape.span().length(), length)]
  }

  if not shape.is_touched_by(cut) { return [:cuts_air] }
  spoiled = shape.spoiled_by(cut) else return []

  // This is the first place where the tool is over each ring.
  prove every ring in shape.rings {
    at = max(ring.span.from, cut.span.from)
    edge = if cut.side == :outside { cut.diameter } else { Mm(0) }
    if ring.span.overlap(cut.span) > 0 {
      ring.span.has(at) and is_in_path(step, shape, limits, at, edge)
    }
  }

  [:spoiled_thread(cut.side, spoiled, cut.diameter)]
}

fn drill_faults(shape: Shape, drill: Cut) -> List<Fault> {
  claim result.is_empty() == every ring in shape.rings {
    every at: Mm {
      if ring.span.has(at) and drill.span.has(at) { drill.diameter.units < solid_outside(ring) }
    }
  }

  narrowest = shape.along(drill.span).min_by(ring => ring.core_diameter()) else return []
  if drill.diameter < narrowest.core_diameter() { return [] }
  [:drill_too_wide(drill.diameter, narrowest.core_diameter())]
}
