// How near a tool comes to the chuck, and which of the shop's limits that answers to. The check,
// the gauges and the drawing all go by this.
import ./fault { Fault }
import ./hold { Hold }
import ./limits { Limits }
import ./measure { Mm }
import ./plan { Step }
import ./shape { Cut }

// `gap` is how far the tool stays in front of the jaws, and is negative if it goes in between them.
pub type Approach =
  | must_clear_jaws(gap: Mm)
  | may_pass_jaws(gap: Mm)
  | must_fit_spindle(diameter: Mm)

pub fn Approach.of(step: Step, path: Cut, hold: Hold, limits: Limits) -> Approach {
  gap = hold.outward(path.span).from

  // A drill or a tap from the free end is inside the bar, so it needs no clearance from the jaws.
  is_inside_bar =
    step.action is :drill(_, _) | :tap(_, _) and step.end != hold.end and not hold.has_tailstock
  if not is_inside_bar { return :must_clear_jaws(gap) }
  if -gap > limits.jaw_length { :must_fit_spindle(path.diameter) } else { :may_pass_jaws(gap) }
}

pub fn Approach.fault(self, limits: Limits) -> Fault? {
  match self {
    :must_clear_jaws(gap) if gap < limits.jaw_clearance => :near_jaws(gap)
    :must_fit_spindle(diameter) if diameter > limits.spindle_bore => :drill_hits_spindle(diameter)
    else => none
  }
}
