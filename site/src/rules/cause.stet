// Traces a problem back to the earlier step that took the metal it needed. This only explains a
// problem, and never decides whether there is one.
import ./facing { facing_of }
import ./fault { Fault }
import ./finish { Mismatch }
import ./hold { Hold, has_center_hole, is_on_fin }
import ./limits { Limits }
import ./measure { Mm, Span }
import ./plan { Plan, Step }
import ./review { Review }
import ./shape { Cut, Shape }
import ./stage { Stage }

// The earlier step that's to blame for a fault of the step at `index`, if there's one. Each search
// goes back to the last step before which the bar still had what this one needs.
pub fn of_fault(review: Review, index: Size, fault: Fault) -> Size? {
  trace = Trace.back_from(review, index, fault)
  match fault {
    // A cut can find that its metal has gone. Whatever else goes wrong is its own doing.
    :cuts_air => trace.metal_taker()
    :already_too_short(_, wanted) => trace.shortener(wanted)
    _ if trace.step.action is not :grip(_, _) => none

    // The rest are a grip's faults. A grip changes no metal, so a weak place, with or without a
    // run-out, has already been listed at the cut that made it.
    :severed(_, _) | :thin_wall(_, _, _) => none

    // A center hole is at the very end, so facing or parting takes it as any other cut does.
    :no_center_hole => trace.center_hole_taker()

    // From here on the usual answer is `reshaper`, which blames no step just for shortening the
    // bar. But a Face can take a grip's contact, and is then named whatever else was cut.
    :empty_jaws | :short_contact(_, _, none) =>
      trace.spoiling_face() else trace.latest_of([trace.reshaper()])

    // Facing or parting can also make a fin of a ridge, or bring a tapped thread near the end.
    :short_contact(_, _, some(_)) =>
      trace.spoiling_face() else trace.latest_of([trace.reshaper(), trace.fin_maker()])
    :overhang(hanging, _, some(_)) =>
      trace.latest_of([trace.reshaper(), trace.fin_maker(neck: hanging.from)])
    :tapped_center_hole(_, _) => trace.latest_of([trace.reshaper(), trace.thread_exposer()])

    else => trace.latest_of([trace.reshaper()])
  }
}

// What the searches go by: a fault, the step that has it, and the steps before that one.
type Trace {
  fault: Fault,
  step: Step,
  stage: read Stage,
  earlier_steps: [Step],
  earlier: [Stage],
  limits: Limits,
}

fn Trace.back_from(review: Review, index: Size, fault: Fault) -> Trace {
  Trace {
    fault,
    step: review.steps[index],
    stage: review.stages[index],
    earlier_steps: review.steps[..index],
    earlier: review.stages[..index],
    limits: review.limits,
  }
}

// The last step before which the bar had a shape that passes this test.
fn Trace.last_before(self, is_good: fn(Shape) -> Bool) -> Size? {
  @earlier.find_last_where(stage => is_good(stage.before.shape))
}

fn Trace.metal_taker(self) -> Size? {
  cut = try @stage.tool
  @last_before(shape => @trimmed(shape).is_touched_by(cut))
}

fn Trace.shortener(self, wanted: Mm) -> Size? {
  @last_before(shape => shape.span().length() >= wanted)
}

fn Trace.center_hole_taker(self) -> Size? {
  @last_before(shape => has_center_hole(shape, @step.end.other(), @limits))
}

// The last step before which the jaws, in the same place, wouldn't have found this fault. Each
// shape is trimmed, since the grip was never meant for a longer bar.
fn Trace.reshaper(self) -> Size? {
  hold = try @stage.after.hold
  @last_before(shape => not @fault.is_among(hold.faults(@trimmed(shape), @limits)))
}

// The step until which the grip would have had enough contact, if that's a Face. The grip's depth
// is measured from the end as that then stood, since facing moves the jaws along the bar.
fn Trace.spoiling_face(self) -> Size? {
  :grip(depth, has_tailstock) = @step.action else return none
  spoiler = try @last_before(shape => {
    hold = Hold.on(shape, @step.end, depth, has_tailstock)
    hold.seat(shape, @limits) is some(seat) and seat.contact >= @limits.least_contact
  })

  if facing_of(@earlier_steps[spoiler].action) is none { none } else { spoiler }
}

// The last step before which the metal that the jaws now touch would have given enough contact. If
// there's a `neck`, which is a distance out from the jaws, only the metal in front of it counts.
fn Trace.fin_maker(self, neck: Mm? = none) -> Size? {
  hold = try @stage.after.hold
  seat = try hold.seat(@stage.after.shape, @limits)
  var needed = seat.held + seat.fins
  if neck is some(place) { needed.retain(ring => hold.outward(ring.span).from > place) }

  @last_before(shape => {
    held = needed.filter(ring => not is_on_fin(ring, shape, @limits))
    held.sum(ring => hold.in_jaws(ring, @limits)) >= @limits.least_contact
  })
}

// The last step before which the center hole was plain for long enough.
fn Trace.thread_exposer(self) -> Size? {
  hold = try @stage.after.hold
  @last_before(shape => {
    has_center_hole(shape, hold.end.other(), @limits)
      and not @fault.is_among(hold.faults(shape, @limits))
  })
}

// The latest of the steps that some searches found, since the grip has failed ever since that one.
// But metal that wouldn't have gone in the chuck wasn't removed too early.
fn Trace.latest_of(self, suspects: [Size?]) -> Size? {
  (hold, cause) = (try @stage.after.hold, try suspects.filter_map(it => it).max())
  found = hold.faults(@trimmed(@earlier[cause].before.shape), @limits)
  was_too_wide = found.any(it => it is :too_wide_to_grip(_) | :too_wide_for_spindle(_))
  if was_too_wide { none } else { cause }
}

// An earlier shape, cut down to the length that the bar has now. That hides any facing and parting.
fn Trace.trimmed(self, shape: Shape) -> Shape {
  (whole, span) = (shape.span(), @stage.before.shape.span())
  shape
    .without(Cut.through(Span { from: whole.from, to: span.from }))
    .without(Cut.through(Span { from: span.to, to: whole.to }))
}

// The step that cut into the finished part, if that's what is wrong.
pub fn of_mismatch(plan: Plan, review: Review, mismatch: Mismatch) -> Size? {
  match mismatch {
    :diameter(section, place, actual) if actual < plan.sections[section].diameter =>
      remover(review, place.from, actual)
    :bore(section, place, actual) if actual > plan.sections[section].bore =>
      remover(review, place.from, actual - 0.01)
    else => none
  }
}

fn remover(review: Review, at: Mm, diameter: Mm) -> Size? {
  review.stages.find_last_where(stage => stage.before.shape.has_metal(at, diameter))
}
