// How the chuck holds the bar, and whether that's safe for the shape that the bar has now.
import ./fault { Fault }
import ./limits { Limits }
import ./measure { End, Mm, Span }
import ./safe_hold {
  closes_on, fits_spindle, is_centered, is_clamped, is_gripped, is_safe, is_stiff, length_in_jaws,
  length_touched,
}
import ./shape { Ring, Shape }

// `end` is in the chuck, and `face` is the position along the bar of the front of the jaws.
pub data Hold { end: End, face: Mm, has_tailstock: Bool }

// Pushes one end of a shape `depth` into the chuck.
pub fn Hold.on(shape: Shape, end: End, depth: Mm, has_tailstock: Bool) -> Hold {
  claim is_gripped(result, shape, end, depth, has_tailstock)

  span = shape.span()
  Hold { end, face: if end == :a { span.from + depth } else { span.to - depth }, has_tailstock }
}

// A span as distances out from the front of the jaws, which are negative inside the chuck.
pub fn Hold.outward(self, span: Span) -> Span {
  match @end {
    :a => Span { from: span.from - @face, to: span.to - @face }
    :b => Span { from: @face - span.to, to: @face - span.from }
  }
}

// How much of a ring's length is between the jaws.
fn Hold.in_jaws(self, ring: Ring, limits: Limits) -> Mm {
  claim if ring.span.from <= ring.span.to { result.units == length_in_jaws(self, ring, limits) }

  @outward(ring.span).overlap(Span { from: -Mm(limits.jaw_length), to: 0 })
}

// The jaws stop at the widest metal between them, and touch nothing that's narrower.
pub data Seat { diameter: Mm, contact: Mm }

pub fn Hold.seat(self, shape: Shape, limits: Limits) -> Seat? {
  claim match result {
    none => shape.rings.all(ring => length_in_jaws(self, ring, limits) == 0)
    some(seat) => closes_on(self, shape, limits, seat.diameter)
      and seat.contact.units == length_touched(self, shape, limits, seat.diameter)
  }

  between = shape.rings.filter(ring => @in_jaws(ring, limits) > 0)
  diameter = (try between.max_by(ring => ring.diameter)).diameter
  Seat { diameter, contact: @contact(shape, diameter, limits) }
}

fn Hold.contact(self, shape: Shape, diameter: Mm, limits: Limits) -> Mm {
  shape.rings.sum(ring => if ring.diameter == diameter { @in_jaws(ring, limits) } else { 0 })
}

pub fn Hold.faults(self, shape: Shape, limits: Limits) -> List<Fault> {
  // An unsafe hold is always refused, and a safe one never is.
  claim result.is_empty() == is_safe(self, shape, limits)

  seat = @seat(shape, limits) else return [:empty_jaws]
  @jaw_faults(shape, seat, limits)
    + @spindle_faults(shape, limits)
    + @overhang_faults(shape, seat, limits)
    + @tailstock_faults(shape, limits)
}

fn Hold.jaw_faults(self, shape: Shape, seat: Seat, limits: Limits) -> List<Fault> {
  proved require seat.contact.units == length_touched(self, shape, limits, seat.diameter)
  claim result.is_empty() == is_clamped(self, shape, limits, seat.diameter)

  var faults = List<Fault>()
  if seat.diameter < limits.smallest_grip { faults.push(:too_thin_to_grip(seat.diameter)) }
  if seat.diameter > limits.largest_grip { faults.push(:too_wide_to_grip(seat.diameter)) }
  if seat.contact < limits.least_contact {
    faults.push(:short_contact(seat.contact, seat.diameter))
  }

  crushed = shape.rings.first_where(ring => @crushes(ring, seat, limits))
  if crushed is some(ring) { faults.push(:crushed_wall(ring.wall())) }

  faults
}

fn Hold.touches(self, ring: Ring, seat: Seat, limits: Limits) -> Bool {
  ring.diameter == seat.diameter and @in_jaws(ring, limits) > 0
}

fn Hold.crushes(self, ring: Ring, seat: Seat, limits: Limits) -> Bool {
  @touches(ring, seat, limits) and ring.bore > 0 and ring.wall() < limits.least_gripped_wall
}

// Whatever is pushed in past the jaws has to go inside the spindle.
fn Hold.spindle_faults(self, shape: Shape, limits: Limits) -> List<Fault> {
  claim shape.rings.is_empty() or result.is_empty() == fits_spindle(self, shape, limits)

  var faults = List<Fault>()
  jammed = shape.rings.first_where(ring => {
    -@outward(ring.span).from > limits.jaw_length and ring.diameter > limits.spindle_bore
  })

  if jammed is some(ring) { faults.push(:too_wide_for_spindle(ring.diameter)) }

  behind = -@outward(shape.span()).from - limits.jaw_length
  if behind > limits.spindle_length { faults.push(:too_long_for_spindle(behind)) }

  faults
}

// The bar can bend at the jaws, and also at any neck beyond the last metal that they touch, even a
// neck that's between them. The first such place is reported.
fn Hold.overhang_faults(self, shape: Shape, seat: Seat, limits: Limits) -> List<Fault> {
  proved require closes_on(self, shape, limits, seat.diameter)
  claim result.is_empty() == is_stiff(self, shape, limits, seat.diameter)

  tip = @outward(shape.span()).to
  if tip > limits.overhang(seat.diameter, @has_tailstock) {
    return [:overhang(Span { from: 0, to: tip }, seat.diameter)]
  }

  touched = shape.rings.filter(ring => @touches(ring, seat, limits))

  // So the panic below is never reached.
  prove not touched.is_empty()
  foremost = touched.max_by(ring => @outward(ring.span).to) else panic("a seat is touched")
  free = Span { from: min(@outward(foremost.span).to, 0), to: tip }
  neck = shape.rings.first_where(ring => @bends(ring, free, limits)) else return []
  [:overhang(Span { from: max(@outward(neck.span).from, free.from), to: tip }, neck.diameter)]
}

// `free` is the stretch that nothing supports, as distances out from the jaws.
fn Hold.bends(self, ring: Ring, free: Span, limits: Limits) -> Bool {
  place = @outward(ring.span)
  hanging = free.to - max(place.from, free.from)
  place.to > free.from and hanging > limits.overhang(ring.diameter, @has_tailstock)
}

fn Hold.tailstock_faults(self, shape: Shape, limits: Limits) -> List<Fault> {
  claim result.is_empty() == (not @has_tailstock or is_centered(self, shape, limits))

  if not @has_tailstock or has_center_hole(shape, @end.other(), limits) { return [] }
  [:no_center_hole]
}

// Whether the tailstock's point has a hole to sit in, at this end.
pub fn has_center_hole(shape: Shape, end: End, limits: Limits) -> Bool {
  last = if end == :a { shape.rings.first() } else { shape.rings.last() }
  last is some(ring) and 0 < ring.bore <= limits.largest_center_hole
}
