// The two ways to give the size of a Face step, and the proofs that they make the same cut.
import ./limits { Limits }
import ./measure { Dimension }
import ./plan { Action, Plan, Step }
import ./problems { is_clean }
import ./review { Review }
import ./shape { Shape }
import ./stage { Work, perform }
import ./walls { has_no_gap, is_sound }

pub table Facing | label: Str {
  take_off       | "Take off"
  to_length      | "To length"
}

pub table facing_of(action: Action) -> Facing? {
  :face(_)    => :take_off
  :face_to(_) => :to_length
  else        => none
}

// The same cut on this shape, given the other way. There's none if that figure would be 0 or less.
pub fn switched(action: Action, shape: Shape) -> Action? {
  claim if result is some(other) {
    facing_of(other) is not none and facing_of(other) != facing_of(action)
  }

  claim if action is :face(size) | :face_to(size) and shape.span().length() <= 2000 {
    (result is not none) == (size < shape.span().length())
  }

  whole = shape.span().length()
  match action {
    :face(amount) => :face_to(try Dimension.of(whole - amount))
    :face_to(length) => :face(try Dimension.of(whole - length))
    else => none
  }
}

expect switched(:face(0.5), Shape.bar(30.5, 20, 0)) == :face_to(30)
expect switched(:face_to(60), Shape.bar(60.01, 20, 0)) == :face(0.01)
expect switched(:face(each(60, 61)), Shape.bar(60, 20, 0)) is none
expect switched(:face_to(each(60, 61)), Shape.bar(60, 20, 0)) is none

// The shape, the grip, the tool's path and every fault are those of taking off the same amount.
pub proof fn is_like_taking_off(before: Work, step: Step, amount: Dimension, limits: Limits) {
  spec whole = before.shape.span()

  require step.action is :face_to(length)
    and length.units + amount.units == whole.to.units - whole.from.units

  claim perform(before, step, limits)
    == perform(before, Step { ..step, action: :face(amount) }, limits)
}

pub proof fn switching_keeps_the_cut(before: Work, step: Step, action: Action, limits: Limits) {
  require switched(step.action, before.shape) == action
  claim perform(before, Step { ..step, action }, limits) == perform(before, step, limits)
}

// A card's plan was clean when it was submitted. Its lengths hold whatever the limits are now.
pub proof fn leaves_its_length(plan: Plan, submitted: Limits, present: Limits, index: Size) {
  require Review(plan.bar, plan.steps, submitted) returns _ and is_clean(plan, submitted)
  require Review(plan.bar, plan.steps, present) returns _ and index < plan.steps.size

  spec checked = Review(plan.bar, plan.steps, submitted)
  spec shown = Review(plan.bar, plan.steps, present)
  claim if plan.steps[index].action is :face_to(length) {
    is_as_long_as(shown.shape_after(index + 1), length)
  }

  limits_change_no_work(checked, shown, index)
  if plan.steps[index].action is :face_to(length) {
    // A cut can't come first, since nothing holds the bar. So the step before left it in one piece.
    prove index > 0
    prove is_sound(checked.stages[index].before.shape, submitted.least_wall)
    faces_one_piece(checked.stages[index].before, plan.steps[index], length, submitted)
  }
}

spec fn is_as_long_as(shape: Shape, length: Dimension) -> Bool {
  shape.span().to.units - shape.span().from.units == length.units
}

proof fn limits_change_no_work(one: Review, other: Review, index: Size) {
  require one.stock == other.stock and one.steps == other.steps and index < one.steps.size
  claim one.stages[index].after.shape == other.stages[index].after.shape
  claim one.stages[index].after.hold == other.stages[index].after.hold

  if index > 0 { limits_change_no_work(one, other, index - 1) }
}

proof fn faces_one_piece(before: Work, step: Step, length: Dimension, limits: Limits) {
  spec stage = perform(before, step, limits)

  require step.action == :face_to(length) and stage.faults.is_empty()
  require is_sound(before.shape, limits.least_wall)

  claim is_as_long_as(stage.after.shape, length)

  // There's metal at the first and the last place of what's kept, and none outside them.
  spec (shape, left) = (before.shape, stage.after.shape)
  spec kept = shape.span().measured_from(step.end.other(), 0, length)
  prove length < shape.span().length()
  has_no_gap(shape, limits.least_wall, shape.rings.size)
  prove every ring in shape.rings {
    (if ring.span.has(kept.from) { left.has_metal(kept.from, ring.bore) })
      and (if ring.span.has(kept.to - 0.01) { left.has_metal(kept.to - 0.01, ring.bore) })
  }

  prove every ring in left.rings {
    left.has_metal(ring.span.from, ring.bore) and left.has_metal(ring.span.to - 0.01, ring.bore)
  }

  prove left.span() == kept
}
