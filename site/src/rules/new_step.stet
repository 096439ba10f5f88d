// A new step starts with sizes that suit the bar as it stands, so there's little to retype.
import ./measure { Dimension, End, Mm }
import ./plan { Action, Step }
import ./review { Review }
import ./thread { Thread, usual_pitch, usual_tap }

pub table Operation | label: Str {
  face              | "Face"
  turn              | "Turn"
  groove            | "Groove"
  drill             | "Drill"
  thread            | "Thread"
  tap               | "Tap"
  part_off          | "Part off"
  grip              | "Grip"
}

// Makes a step to go after all the others. A cut works on the free end, and a grip takes that end.
pub fn new_step(operation: Operation, review: Review) -> Step {
  last_grip = review.steps.last_where(step => step.action is :grip(_, _))
  end = last_grip?.end.other() else if operation == :grip { End.a } else { End.b }
  rings = review.final_shape().rings
  tip = if end == :a { rings.first() } else { rings.last() }
  thinner = size((tip?.diameter else 0) - 2)
  action: Action = match operation {
    :face => :face(0.5)
    :turn => :turn(thinner, 10)
    :groove => :groove(thinner, 4, 2)
    :drill => :drill(size((tip?.bore else 0) + 4), 10)
    :thread => {
      diameter = size(tip?.diameter else 0)
      :thread(Thread { diameter, pitch: usual_pitch(diameter) }, 10)
    }
    :tap => :tap(usual_tap(tip?.bore else 0), 5)
    :part_off => :part_off(20)
    :grip => :grip(review.limits.jaw_length, false)
  }

  Step { id: (review.steps.map(step => step.id).max() else 0) + 1, end, action }
}

fn size(wanted: Mm) -> Dimension { Dimension.of(wanted) else 1 }
