// How the chuck holds the bar, and whether that's safe for the shape that the bar has now.
import ./fault { Fault }
import ./limits { Limits }
import ./measure { End, Mm, Span }
import ./safe_hold {
  closes_on, fits_spindle, is_centered, is_clamped, is_gripped, is_on_long_ridge, is_safe, is_stiff,
  length_held, length_in_jaws, length_touched, length_touched_beyond,
}
import ./shape { Ring, Shape }

// `end` is in the chuck, and `face` is the position along the bar of the front of the jaws.
pub data Hold { end: End, face: Mm, has_tailstock: Bool }

// Pushes one end of a shape `depth` into the chuck.
pub fn Hold.on(shape: Shape, end: End, depth: Mm, has_tailstock: Bool) -> Hold {
  claim is_gripped(result, shape, end, depth, has_tailstock)

  span = shape.span()
  Hold { end, face: if end == :a { span.from + depth } else { span.to - depth }, has_tailstock }
}

// A span as distances out from the front of the jaws, which are negative inside the chuck.
pub fn Hold.outward(self, span: Span) -> Span {
  match @end {
    :a => Span { from: span.from - @face, to: span.to - @face }
    :b => Span { from: @face - span.to, to: @face - span.from }
  }
}

// How much of a ring's length is between the jaws.
pub fn Hold.in_jaws(self, ring: Ring, limits: Limits) -> Mm {
  claim if ring.span.from <= ring.span.to { result.units == length_in_jaws(self, ring, limits) }

  @outward(ring.span).overlap(Span { from: -Mm(limits.jaw_length), to: 0 })
}

// A fin is a ridge so short that the jaws would fold it.
pub fn is_on_fin(ring: Ring, shape: Shape, limits: Limits) -> Bool {
  claim if shape.rings.has(ring) and ring.thread is none {
    result == not is_on_long_ridge(shape, limits, ring)
  }

  ridge = shape.ridge(ring)

  // No stretch of that diameter can start before the ridge does.
  prove every from: Mm {
    if from < ridge.from { not shape.has_outside(ridge.from - 0.01, ring.diameter) }
  }

  ridge.length() < limits.least_gripped_wall
}

// The jaws stop at the widest metal between them, and touch nothing that's narrower. Of the rings
// that they touch, those that are `held` give the contact, and fins and threads give none.
pub data Seat { diameter: Mm, contact: Mm, held: List<Ring>, fins: List<Ring> }

pub fn Hold.seat(self, shape: Shape, limits: Limits) -> Seat? {
  claim match result {
    none => shape.rings.all(ring => length_in_jaws(self, ring, limits) == 0)
    some(seat) => closes_on(self, shape, limits, seat.diameter)
      and seat.contact.units == length_touched(self, shape, limits, seat.diameter)
      and seat.held == held_rings(self, shape, limits, seat.diameter, shape.rings)
  }

  between = shape.rings.filter(ring => @in_jaws(ring, limits) > 0)
  diameter = (try between.max_by(ring => ring.diameter)).diameter
  var seat = Seat { diameter, contact: 0, held: [], fins: [] }
  for done, ring in shape.rings {
    invariant seat.diameter == diameter
    invariant seat.held == held_rings(self, shape, limits, diameter, shape.rings[..done])
    invariant seat.contact.units
      == shape.rings[..done].sum(it => length_held(self, shape, limits, diameter, it))

    if not @touches(ring, seat, limits) or ring.thread is not none { continue }
    if is_on_fin(ring, shape, limits) {
      seat.fins.push(ring)
    } else {
      seat.held.push(ring)
      seat.contact += @in_jaws(ring, limits)
    }
  }

  seat
}

spec fn held_rings(hold: Hold, shape: Shape, limits: Limits, seat: Mm, rings: [Ring]) -> [Ring] {
  rings.filter(ring => length_held(hold, shape, limits, seat, ring) > 0)
}

pub fn Hold.faults(self, shape: Shape, limits: Limits) -> List<Fault> {
  // An unsafe hold is always refused, and a safe one never is.
  claim result.is_empty() == is_safe(self, shape, limits)

  seat = @seat(shape, limits) else return [:empty_jaws]
  @jaw_faults(shape, seat, limits)
    + @spindle_faults(shape, limits)
    + @overhang_faults(shape, seat, limits)
    + @tailstock_faults(shape, limits)
}

fn Hold.jaw_faults(self, shape: Shape, seat: Seat, limits: Limits) -> List<Fault> {
  proved require seat.contact.units == length_touched(self, shape, limits, seat.diameter)
  claim result.is_empty() == is_clamped(self, shape, limits, seat.diameter)

  var faults = List<Fault>()
  if seat.diameter < limits.smallest_grip { faults.push(:too_thin_to_grip(seat.diameter)) }
  if seat.diameter > limits.largest_grip { faults.push(:too_wide_to_grip(seat.diameter)) }

  // A thread gives no contact, so a grip on one isn't also called short.
  threaded = shape.rings.filter(ring => @touches(ring, seat, limits) and ring.thread is not none)
  if threaded.first()?.thread is some(size) {
    length = threaded.filter(ring => ring.thread == size).sum(ring => @in_jaws(ring, limits))
    faults.push(:jaws_on_thread(size, length))
  } else if seat.contact < limits.least_contact {
    fin = seat.fins.first().map(ring => shape.ridge(ring).length())
    faults.push(:short_contact(seat.contact, seat.diameter, fin))
  }

  crushed = shape.rings.first_where(ring => @crushes(ring, seat, limits))
  if crushed is some(ring) { faults.push(:crushed_wall(ring.wall())) }

  faults
}

fn Hold.touches(self, ring: Ring, seat: Seat, limits: Limits) -> Bool {
  ring.diameter == seat.diameter and @in_jaws(ring, limits) > 0
}

fn Hold.crushes(self, ring: Ring, seat: Seat, limits: Limits) -> Bool {
  @touches(ring, seat, limits) and ring.bore > 0 and ring.wall() < limits.least_gripped_wall
}

// Whatever is pushed in past the jaws has to go inside the spindle.
fn Hold.spindle_faults(self, shape: Shape, limits: Limits) -> List<Fault> {
  claim shape.rings.is_empty() or result.is_empty() == fits_spindle(self, shape, limits)

  var faults = List<Fault>()
  jammed = shape.rings.first_where(ring => {
    -@outward(ring.span).from > limits.jaw_length and ring.diameter > limits.spindle_bore
  })

  if jammed is some(ring) { faults.push(:too_wide_for_spindle(ring.diameter)) }

  behind = -@outward(shape.span()).from - limits.jaw_length
  if behind > limits.spindle_length { faults.push(:too_long_for_spindle(behind)) }

  faults
}

// The bar can bend at the jaws, and also at any neck, even one that's between them. The first such
// place is reported.
fn Hold.overhang_faults(self, shape: Shape, seat: Seat, limits: Limits) -> List<Fault> {
  proved require closes_on(self, shape, limits, seat.diameter)
  proved require seat.held == held_rings(self, shape, limits, seat.diameter, shape.rings)
  claim if seat.contact >= limits.least_contact {
    result.is_empty() == is_stiff(self, shape, limits, seat.diameter)
  }

  tip = @outward(shape.span()).to
  if tip > limits.overhang(seat.diameter, @has_tailstock) {
    return [:overhang(Span { from: 0, to: tip }, seat.diameter, none)]
  }

  neck = shape.rings.first_where(ring => @bends(ring, shape, seat, limits)) else return []
  hanging = Span { from: @outward(neck.span).from, to: tip }

  // Fins are only blamed if the neck would have been supported, had they counted.
  if seat.fins.first_where(ring => @is_in_front(ring, neck)) is some(fin)
      and @length_in_front(seat.held + seat.fins, neck, limits) >= limits.least_contact {
    return [:overhang(hanging, neck.core_diameter(), shape.ridge(fin).length())]
  }

  [:overhang(hanging, neck.core_diameter(), none)]
}

// A neck carries no load if the jaws have a sound grip in front of it. If all that they touch is in
// front of it, a grip that's too short is the only fault.
fn Hold.bends(self, ring: Ring, shape: Shape, seat: Seat, limits: Limits) -> Bool {
  proved require seat.held == held_rings(self, shape, limits, seat.diameter, shape.rings)

  hanging = @outward(shape.span()).to - @outward(ring.span).from
  hanging > limits.overhang(ring.core_diameter(), @has_tailstock)
    and not @touches(ring, seat, limits)
    and @contact_in_front(ring, shape, seat, limits) < min(Mm(limits.least_contact), seat.contact)
}

fn Hold.contact_in_front(self, neck: Ring, shape: Shape, seat: Seat, limits: Limits) -> Mm {
  proved require seat.held == held_rings(self, shape, limits, seat.diameter, shape.rings)
  claim result.units == length_touched_beyond(self, shape, limits, seat.diameter, neck)

  @length_in_front(seat.held, neck, limits)
}

// How much of these rings is between the jaws, and farther out than the neck.
fn Hold.length_in_front(self, rings: [Ring], neck: Ring, limits: Limits) -> Mm {
  rings.sum(ring => if @is_in_front(ring, neck) { @in_jaws(ring, limits) } else { 0 })
}

fn Hold.is_in_front(self, ring: Ring, neck: Ring) -> Bool {
  @outward(ring.span).from >= @outward(neck.span).to
}

fn Hold.tailstock_faults(self, shape: Shape, limits: Limits) -> List<Fault> {
  claim result.is_empty() == (not @has_tailstock or is_centered(self, shape, limits))

  if not @has_tailstock { return [] }
  if not has_center_hole(shape, @end.other(), limits) { return [:no_center_hole] }

  point = shape.span().measured_from(@end.other(), 0, limits.smallest_center_hole)
  tapped = shape.along(point).filter(ring => ring.tapped is not none)
  if tapped.max_by(ring => @outward(ring.span).to) is some(first) and first.tapped is some(size) {
    return [:tapped_center_hole(size, @outward(shape.span()).to - @outward(first.span).to)]
  }

  []
}

// Whether the tailstock's point has a hole of the right size to sit in, at this end.
pub fn has_center_hole(shape: Shape, end: End, limits: Limits) -> Bool {
  last = if end == :a { shape.rings.first() } else { shape.rings.last() }
  mouth = last else return false
  (whole, smallest) = (shape.span(), limits.smallest_center_hole)
  point = whole.measured_from(end, 0, smallest)
  mouth.bore <= limits.largest_center_hole
    and whole.length() >= smallest
    and shape.rings.all(ring => ring.span.overlap(point) == 0 or ring.bore >= smallest)
}
