// Turns a step's sizes into places on the bar as it stands.
import ./hold { Hold }
import ./limits { Limits }
import ./measure { Dimension, End, Mm, Span }
import ./plan { Step }
import ./shape { Cut, Shape, Side, Threading }
import ./thread { Thread }

pub type Motion = grip(Hold) | cut(Pass)

// One pass of a tool. `path` is all that it travels through.
pub data Pass { path: Cut, effect: Effect = :clears_path }

// A threading tool or a tap doesn't clear its path. It threads the first part, and the rest is its
// run-out.
pub type Effect = clears_path | parts_off(lost: Cut) | threads(threading: Threading, run_out: Cut)

pub fn Motion.of(step: Step, shape: Shape, limits: Limits) -> Motion {
  (whole, end) = (shape.span(), step.end)
  pass = match step.action {
    :grip(depth, has_tailstock) => return :grip(Hold.on(shape, end, depth, has_tailstock))
    :face(amount) => Pass { path: Cut.through(whole.measured_from(end, 0, amount)) }
    // If the bar is no longer than that already, the tool comes down in the air and sweeps nothing.
    :face_to(length) => Pass {
      path: Cut.through(whole.measured_from(end.other(), length, length + excess(shape, length))),
    }
    :turn(diameter, length) => clearing(whole.measured_from(end, 0, length), :outside, diameter)
    :groove(diameter, offset, width) =>
      clearing(whole.measured_from(end, offset, offset + width), :outside, diameter)
    :drill(diameter, depth) => clearing(whole.measured_from(end, 0, depth), :inside, diameter)
    :part_off(kept) => Pass {
      path: Cut.through(whole.measured_from(end, kept, kept + limits.blade_width)),
      effect: :parts_off(Cut.through(whole.measured_from(end, kept, whole.length()))),
    }
    :thread(size, length) => threading_pass(whole, end, :outside, size, length, limits)
    :tap(size, length) => threading_pass(whole, end, :inside, size, length, limits)
  }

  :cut(pass)
}

pub fn Motion.pass(self) -> Pass? {
  if self is :cut(pass) { pass } else { none }
}

pub fn Pass.threading(self) -> Threading? {
  if @effect is :threads(threading, _) { threading } else { none }
}

// How much facing to this length takes off.
pub fn excess(shape: Shape, length: Dimension) -> Mm { max(shape.span().length() - length, 0) }

fn clearing(span: Span, side: Side, diameter: Mm) -> Pass {
  Pass { path: Cut { span, side, diameter } }
}

// The tool is at its full depth all the way, through the thread and then the run-out.
fn threading_pass(
  whole: Span,
  end: End,
  side: Side,
  size: Thread,
  length: Mm,
  limits: Limits,
) -> Pass {
  travel = length + size.pitch * limits.thread_run_out
  diameter = if side == :outside { size.root() } else { size.diameter }
  threading = Threading { span: whole.measured_from(end, 0, length), side, size }
  run_out = Cut { span: whole.measured_from(end, length, travel), side, diameter }
  Pass {
    path: Cut { span: whole.measured_from(end, 0, travel), side, diameter },
    effect: :threads(threading, run_out),
  }
}
