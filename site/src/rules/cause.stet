// Traces a problem back to the earlier step that took the metal it needed. This only explains a
// problem, and never decides whether there is one.
import ./facing { facing_of }
import ./fault { Fault }
import ./finish { Mismatch }
import ./hold { Hold, has_center_hole, is_on_fin }
import ./measure { Mm, Span }
import ./plan { Plan }
import ./review { Review }
import ./shape { Cut, Shape }

// The last step before which the step at `index` wouldn't have had this fault, if there's one.
pub fn of_fault(review: Review, index: Size, fault: Fault) -> Size? {
  (stage, limits) = (review.stages[index], review.limits)
  earlier = review.stages[..index]
  if fault is :already_too_short(_, wanted) {
    return earlier.find_last_where(it => it.before.shape.span().length() >= wanted)
  }

  if spoiling_face(review, index, fault) is some(face) { return face }

  // An earlier shape is cut down to today's length, so that facing and parting aren't blamed for
  // a grip that was never meant for the longer bar.
  span = stage.before.shape.span()
  if fault == :cuts_air {
    cut = try stage.tool
    return earlier.find_last_where(it => trimmed(it.before.shape, span).is_touched_by(cut))
  }

  if stage.tool is not none or fault is :severed(_, _) | :thin_wall(_, _, _) { return none }
  hold = try stage.after.hold
  if fault == :no_center_hole {
    return earlier.find_last_where(it => has_center_hole(it.before.shape, hold.end.other(), limits))
  }

  found = earlier.map(it => hold.faults(trimmed(it.before.shape, span), limits))
  last_without = found.find_last_where(faults => not fault.is_among(faults))
  suspects = [last_without, fin_maker(review, index, fault), thread_exposer(review, index, fault)]
  cause = try suspects.filter_map(it => it).max()

  // Metal that wouldn't have gone in the chuck wasn't removed too early.
  was_too_wide = found[cause].any(it => it is :too_wide_to_grip(_) | :too_wide_for_spindle(_))
  if was_too_wide { none } else { cause }
}

// The Face until which a grip would have had enough contact. Its depth is measured from the end as
// that then stood, since facing moves the jaws along the bar.
fn spoiling_face(review: Review, index: Size, fault: Fault) -> Size? {
  if fault is not :short_contact(_, _, _) | :empty_jaws { return none }
  (step, limits) = (review.steps[index], review.limits)
  :grip(depth, has_tailstock) = step.action else return none
  spoiler = try review.stages[..index].find_last_where(stage => {
    hold = Hold.on(stage.before.shape, step.end, depth, has_tailstock)
    hold.seat(stage.before.shape, limits) is some(seat) and seat.contact >= limits.least_contact
  })

  if facing_of(review.steps[spoiler].action) is none { none } else { spoiler }
}

// The last step before which the metal that's now in the jaws would have given enough contact. This
// finds the facing or parting that made a fin of a ridge, which a trimmed shape hides.
fn fin_maker(review: Review, index: Size, fault: Fault) -> Size? {
  (work, limits) = (review.stages[index].after, review.limits)
  hold = try work.hold
  seat = try hold.seat(work.shape, limits)
  touched = seat.held + seat.fins
  needed = match fault {
    :short_contact(_, _, some(_)) => touched
    :overhang(span, _, some(_)) => touched.filter(it => hold.outward(it.span).from > span.from)
    else => return none
  }

  review.stages[..index].find_last_where(stage => {
    held = needed.filter(ring => not is_on_fin(ring, stage.before.shape, limits))
    held.sum(ring => hold.in_jaws(ring, limits)) >= limits.least_contact
  })
}

// The last step before which the center hole was plain for long enough. This finds the facing or
// parting that brought a tapped thread near the end, which a trimmed shape also hides.
fn thread_exposer(review: Review, index: Size, fault: Fault) -> Size? {
  if fault is not :tapped_center_hole(_, _) { return none }
  hold = try review.stages[index].after.hold
  review.stages[..index].find_last_where(stage => {
    has_center_hole(stage.before.shape, hold.end.other(), review.limits)
      and not fault.is_among(hold.faults(stage.before.shape, review.limits))
  })
}

fn trimmed(shape: Shape, span: Span) -> Shape {
  whole = shape.span()
  shape
    .without(Cut.through(Span { from: whole.from, to: span.from }))
    .without(Cut.through(Span { from: span.to, to: whole.to }))
}

// The step that cut into the finished part, if that's what is wrong.
pub fn of_mismatch(plan: Plan, review: Review, mismatch: Mismatch) -> Size? {
  match mismatch {
    :diameter(section, place, actual) if actual < plan.sections[section].diameter =>
      remover(review, place.from, actual)
    :bore(section, place, actual) if actual > plan.sections[section].bore =>
      remover(review, place.from, actual - 0.01)
    else => none
  }
}

fn remover(review: Review, at: Mm, diameter: Mm) -> Size? {
  review.stages.find_last_where(stage => stage.before.shape.has_metal(at, diameter))
}
