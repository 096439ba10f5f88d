// Compares the shape that a plan leaves with the finished dimensions that the member asked for.
import ./measure { End, Mm, Span }
import ./plan { Plan, Section }
import ./shape { Ring, Shape, Side }
import ./thread { Thread }

// `place` is where the section is wrong, and `actual` is the size that the steps leave there.
pub type Mismatch =
  | length(actual: Mm)
  | gap(place: Span)
  | diameter(section: Size, place: Span, actual: Mm)
  | bore(section: Size, place: Span, actual: Mm)
  | thread(section: Size, place: Span, side: Side, actual: Thread?)

pub fn Mismatch.section(self) -> Size? {
  if self is :diameter(section, _, _) | :bore(section, _, _) | :thread(section, _, _, _) {
    section
  } else {
    none
  }
}

pub fn Mismatch.place(self) -> Span? {
  if self is :gap(place) | :diameter(_, place, _) | :bore(_, place, _) | :thread(_, place, _, _) {
    place
  } else {
    none
  }
}

pub fn total_length(sections: [Section]) -> Mm { sections.sum(section => Mm(section.length)) }

// The sections as rings, laid end to end from `start`.
pub fn lay_out(sections: [Section], start: Mm) -> List<Ring> {
  claim result.size == sections.size
  claim every i, section in sections {
    from = start + total_length(sections[..i])
    Ring { span, diameter, bore, thread, tapped } = result[i]
    span.from == from
      and span.to == from + section.length
      and diameter == section.diameter
      and bore == section.bore
      and thread == section.pitch.map(pitch => Thread { diameter: section.diameter, pitch })
      and tapped == section.tapped
  }

  var rings = List<Ring>(), from = start
  for section in sections {
    span = Span { from, to: from + section.length }
    rings.push(Ring {
      span,
      diameter: section.diameter,
      bore: section.bore,
      thread: section.thread(),
      tapped: section.tapped,
    })

    from = span.to
  }

  rings
}

// Where the finished part lies in the shape that the plan leaves. If their lengths differ, they're
// lined up at the end that's worked first, since the other is the one that's cut to length.
pub fn wanted_rings(plan: Plan, shape: Shape) -> List<Ring> {
  claim if shape.span().length() == total_length(plan.sections) {
    result == lay_out(plan.sections, shape.span().from)
  }

  first_grip = plan.steps.first_where(step => step.action is :grip(_, _))
  worked_end = first_grip?.end.other() else End.b
  place = shape.span().measured_from(worked_end, 0, total_length(plan.sections))
  lay_out(plan.sections, place.from)
}

pub fn mismatches(plan: Plan, shape: Shape) -> List<Mismatch> {
  claim result.is_empty() == is_as_drawn(shape, plan.sections)

  var found = List<Mismatch>()
  rings = wanted_rings(plan, shape)
  for section, wanted in rings {
    invariant found.is_empty()
      == every earlier in rings[..section] { shape.rings.all(ring => agrees(ring, earlier)) }

    found += section_mismatches(section, wanted, shape)
  }

  if first_gap(shape) is some(place) { found.insert(0, :gap(place)) }

  length = shape.span().length()
  if length != total_length(plan.sections) { found.insert(0, :length(length)) }

  found
}

fn first_gap(shape: Shape) -> Span? {
  claim (result is none) == has_no_gap(shape)

  for i in 1..shape.rings.size {
    between = Span { from: shape.rings[i - 1].span.to, to: shape.rings[i].span.from }
    if between.from < between.to { return between }
  }

  none
}

// A section may be both too wide and too narrow, and metal that's missing is the worse news.
fn section_mismatches(section: Size, wanted: Ring, shape: Shape) -> List<Mismatch> {
  proved require wanted.span.from < wanted.span.to
  claim result.is_empty() == shape.rings.all(ring => agrees(ring, wanted))

  var found = List<Mismatch>()
  rings = shape.along(wanted.span)
  if rings.filter(it => it.diameter != wanted.diameter).min_by(it => it.diameter) is some(ring) {
    found.push(:diameter(section, ring.span.within(wanted.span), ring.diameter))
  }

  if rings.filter(it => it.bore != wanted.bore).max_by(it => it.bore) is some(ring) {
    found.push(:bore(section, ring.span.within(wanted.span), ring.bore))
  }

  if rings.first_where(it => it.thread != wanted.thread) is some(ring) {
    found.push(:thread(section, ring.span.within(wanted.span), :outside, ring.thread))
  }

  if rings.first_where(it => it.tapped != wanted.tapped) is some(ring) {
    found.push(:thread(section, ring.span.within(wanted.span), :inside, ring.tapped))
  }

  found
}

spec fn has_no_gap(shape: Shape) -> Bool {
  every i in 1..shape.rings.size { shape.rings[i - 1].span.to == shape.rings[i].span.from }
}

spec fn agrees(ring: Ring, wanted: Ring) -> Bool {
  ring.span.to <= wanted.span.from
    or wanted.span.to <= ring.span.from
    or (ring.diameter == wanted.diameter
      and ring.bore == wanted.bore
      and ring.thread == wanted.thread
      and ring.tapped == wanted.tapped)
}

// The shape is as long as the sections, has no gap, and all along each section has that diameter,
// that bore and just those threads.
pub spec fn is_as_drawn(shape: Shape, sections: [Section]) -> Bool {
  shape.span().length() == total_length(sections)
    and has_no_gap(shape)
    and every wanted in lay_out(sections, shape.span().from) {
      shape.rings.all(ring => agrees(ring, wanted))
    }
}
