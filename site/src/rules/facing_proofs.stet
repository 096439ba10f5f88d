// Proves that both ways to give a Face step's size make the same cut, and that "To length" leaves
// that length. None of this is ever run.
import ./facing { switched }
import ./limits { Limits }
import ./measure { Dimension }
import ./plan { Action, Plan, Step }
import ./problems { is_clean }
import ./review { Review }
import ./shape { Shape, rings_cover_every_place }
import ./sound_walls { is_sound }
import ./stage { perform }
import ./work { Work }

// The shape, the grip, the tool's path and every fault are those of taking off the same amount.
pub proof fn is_like_taking_off(before: Work, step: Step, amount: Dimension, limits: Limits) {
  spec whole = before.shape.span()

  require step.action is :face_to(length)
    and length.units + amount.units == whole.to.units - whole.from.units

  claim perform(before, step, limits)
    == perform(before, Step { ..step, action: :face(amount) }, limits)
}

pub proof fn switching_keeps_the_cut(before: Work, step: Step, action: Action, limits: Limits) {
  require switched(step.action, before.shape) == action
  claim perform(before, Step { ..step, action }, limits) == perform(before, step, limits)
}

// A card's plan was clean when it was submitted. Its lengths hold whatever the limits are now.
pub proof fn leaves_its_length(plan: Plan, submitted: Limits, present: Limits, index: Size) {
  require Review(plan.bar, plan.steps, submitted) returns _ and is_clean(plan, submitted)
  require Review(plan.bar, plan.steps, present) returns _ and index < plan.steps.size

  spec checked = Review(plan.bar, plan.steps, submitted)
  spec shown = Review(plan.bar, plan.steps, present)
  claim if plan.steps[index].action is :face_to(length) {
    is_as_long_as(shown.shape_after(index + 1), length)
  }

  limits_change_no_work(checked, shown, index)
  if plan.steps[index].action is :face_to(length) {
    // A cut can't come first, since nothing holds the bar. So the step before left it in one piece.
    prove index > 0
    prove is_sound(checked.stages[index].before.shape, submitted.least_wall)
    faces_one_piece(checked.stages[index].before, plan.steps[index], length, submitted)
  }
}

spec fn is_as_long_as(shape: Shape, length: Dimension) -> Bool {
  shape.span().to.units - shape.span().from.units == length.units
}

proof fn limits_change_no_work(one: Review, other: Review, index: Size) {
  require one.stock == other.stock and one.steps == other.steps and index < one.steps.size
  claim one.stages[index].after.shape == other.stages[index].after.shape
  claim one.stages[index].after.hold == other.stages[index].after.hold

  if index > 0 { limits_change_no_work(one, other, index - 1) }
}

proof fn faces_one_piece(before: Work, step: Step, length: Dimension, limits: Limits) {
  spec stage = perform(before, step, limits)

  require step.action == :face_to(length) and stage.faults.is_empty()
  require is_sound(before.shape, limits.least_wall)

  claim is_as_long_as(stage.after.shape, length)

  // There's metal at the first and the last place of what's kept, and none outside them.
  spec (shape, left) = (before.shape, stage.after.shape)
  spec kept = shape.span().measured_from(step.end.other(), 0, length)
  prove length < shape.span().length()
  rings_cover_every_place(shape, shape.rings.size)
  prove every ring in shape.rings {
    (if ring.span.has(kept.from) { left.has_metal(kept.from, ring.bore) })
      and (if ring.span.has(kept.to - 0.01) { left.has_metal(kept.to - 0.01, ring.bore) })
  }

  prove every ring in left.rings {
    left.has_metal(ring.span.from, ring.bore) and left.has_metal(ring.span.to - 0.01, ring.bore)
  }

  prove left.span() == kept
}
