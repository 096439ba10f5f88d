// Carries out one step on paper. A faulty step is still carried out, so that it can be drawn.
import ./approach { Approach }
import ./cutting { tool_faults }
import ./fault { Fault }
import ./good_step {
  is_good, is_held_after, is_path_of, is_run_out_by, is_shaped_by, is_threaded_by,
}
import ./harmless_step { adds_nothing, drill_stays_between_jaws, is_harmless }
import ./limits { Limits }
import ./measure { Mm }
import ./motion { Motion }
import ./plan { Step }
import ./shape { Cut, Threading }
import ./walls { weak_place }
import ./work { Work, outcome }

// What came of one step. `tool` is the path of the tool, and is none for a grip. A threading
// tool or a tap doesn't clear its path, but cuts `threading` along the first part of it.
pub data Stage { before: Work, after: Work, tool: Cut?, threading: Threading?, faults: List<Fault> }

// The work as the chuck last had it. That's after the step, unless the piece was parted off.
pub fn Stage.last_held(self) -> read Work {
  if @after.hold is none { @before } else { @after }
}

// A grip has none, and nor has a cut on a bar that isn't held.
pub fn Stage.approach(self, step: Step, limits: Limits) -> Approach? {
  Approach.of(step, try @tool, try @before.hold, limits)
}

pub fn perform(before: Work, step: Step, limits: Limits) -> Stage {
  claim result.before == before
  claim adds_nothing(before.shape, result.after.shape)
  claim if result.faults.is_empty() { is_harmless(result, limits) }

  // The tool's path, the shape, its threads, the run-outs and the grip are those that the step's
  // own sizes give.
  claim is_path_of(step, before.shape, result.tool, limits)
  claim is_shaped_by(step, before.shape, result.after.shape, limits)
  claim is_threaded_by(step, before.shape, result.after.shape, limits)
  claim is_run_out_by(step, before, result.after, limits)
  claim is_held_after(step, before, result.after.hold)

  // A grip changes no metal, so it's judged on the shape that it finds.
  claim if step.action is :grip(_, _) { result.after.shape == before.shape }

  // A bad step is always refused, and a good one never is.
  claim result.faults.is_empty() == is_good(step, before, result.after, limits)

  motion = Motion.of(step, before.shape, limits)
  after = outcome(before, step.end, motion)

  // Parting off spares the very end of the piece that's kept.
  prove every ring in before.shape.rings {
    whole = before.shape.span()
    tip = if step.end == :a { whole.from } else { Mm.units(whole.to.units - 1) }
    if step.action is :part_off(_) and ring.span.has(tip) { after.shape.has_metal(tip, ring.bore) }
  }

  var faults = if motion is :cut(pass) {
    tool_faults(before, after.shape, step, pass, limits)
  } else {
    []
  }

  if after.hold is some(hold) { faults += hold.faults(after.shape, limits) }
  if weak_place(after.shape, after.run_outs, limits.least_wall) is some(fault) {
    faults.push(fault)
  }

  if faults.is_empty()
      and motion is :cut(pass)
      and before.hold is some(hold)
      and Approach.of(step, pass.path, hold, limits) is not :must_clear_jaws(_) {
    spec cut = pass.path

    prove step.action is :drill(_, _) | :tap(_, _) and cut.side == :inside
    prove every ring in before.shape.rings {
      every at: Mm {
        if ring.span.has(at) and cut.span.has(at) { cut.diameter < ring.diameter }
      }
    }

    // A drill that passes leaves the outside whole, and so leaves metal around the mouth of its
    // hole.
    prove every ring in before.shape.rings {
      every at: Mm {
        if ring.span.has(at) { after.shape.has_metal(at, ring.diameter - 0.01) }
      }
    }

    prove every ring in before.shape.rings {
      mouth = if step.end == :b { Mm.units(cut.span.to.units - 1) } else { cut.span.from }
      if ring.span.has(mouth) { after.shape.has_metal(mouth, ring.diameter - 0.01) }
    }

    proof drill_stays_between_jaws(before.shape, after.shape, hold, cut, limits)
  }

  Stage { before, after, tool: motion.pass()?.path, threading: motion.pass()?.threading(), faults }
}
