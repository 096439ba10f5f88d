// The shape of a turned bar. A lathe only makes round things, so a shape is a row of rings, and a
// point in it is a position along the bar and a diameter.
import ./good_thread { is_newly_threaded, root_of, thread_of }
import ./measure { Mm, Span }
import ./thread { Thread }

// A stretch of the bar that has one outside diameter and one bore, which is 0 where it's solid.
// Those are measured over the crests of its outside `thread` and its `tapped` one.
pub data Ring { span: Span, diameter: Mm, bore: Mm, thread: Thread? = none, tapped: Thread? = none }

pub fn Ring.surface(self, side: Side) -> Mm {
  if side == :outside { @diameter } else { @bore }
}

pub fn Ring.thread_on(self, side: Side) -> Thread? {
  if side == :outside { @thread } else { @tapped }
}

pub fn Ring.has_metal(self, at: Mm, diameter: Mm) -> Bool {
  @span.has(at) and @bore <= diameter < @diameter
}

// A ring's core is the metal that no thread cuts into, which is all that gives it strength.
pub fn Ring.core_diameter(self) -> Mm {
  if @thread is some(size) { size.root() } else { @diameter }
}

pub fn Ring.core_bore(self) -> Mm {
  if @tapped is some(size) { size.diameter } else { @bore }
}

// The thickness of the core, rounded down. A thread that breaks through leaves none.
pub fn Ring.wall(self) -> Mm {
  Mm.units(max((@core_diameter() - @core_bore()).units, 0) / 2)
}

fn Ring.is_real(self) -> Bool { @span.from < @span.to and 0 <= @bore < @diameter }

// A tool on the outside takes everything beyond its diameter, and a drill everything within it.
pub type Side = outside | inside
pub data Cut { span: Span, side: Side, diameter: Mm }

// A cut right through the bar, as in facing or parting off.
pub fn Cut.through(span: Span) -> Cut { Cut { span, side: :outside, diameter: 0 } }

pub fn Cut.reaches(self, at: Mm, diameter: Mm) -> Bool {
  @span.has(at) and if @side == :outside { diameter >= @diameter } else { diameter < @diameter }
}

// Whether a cut takes the whole depth of a thread that's on its own side of the metal.
fn Cut.clears(self, size: Thread) -> Bool {
  if @side == :outside { @diameter <= size.root() } else { @diameter >= size.diameter }
}

// A thread to cut along a span, on the outside or with a tap.
pub data Threading { span: Span, side: Side, size: Thread }

// Whether a ring has the right diameter, or the right bore, to take this thread.
pub fn Threading.fits(self, ring: Ring) -> Bool {
  match @side {
    :outside => ring.diameter == @size.diameter
    :inside => @size.narrowest_bore() <= ring.bore <= @size.widest_bore()
  }
}

// A surface keeps the thread that it has, since a finer one would put metal back.
pub fn Threading.cuts(self, ring: Ring) -> Bool {
  not @size.is_too_coarse()
    and ring.span.overlap(@span) > 0
    and @fits(ring)
    and ring.thread_on(@side) is none
}

// The rings run from end A to end B. There's a gap between two if the bar has been cut in two.
pub type Shape { pub readonly rings: List<Ring> }
  claim are_in_a_row(@rings)
  claim @rings.all(ring => has_teeth(ring))

// A ring only counts as threaded while some of the thread's depth is left.
spec fn has_teeth(ring: Ring) -> Bool {
  (if ring.thread is some(size) { 0 <= root_of(size) < ring.diameter.units })
    and (if ring.tapped is some(size) { 0 < ring.bore < size.diameter })
}

spec fn are_in_a_row(rings: [Ring]) -> Bool {
  rings.all(ring => ring.is_real()) and every later in 0..rings.size {
    every earlier in 0..later { rings[earlier].span.to <= rings[later].span.from }
  }
}

// A bar whose bore is as wide as the bar itself has no metal at all.
pub fn Shape.bar(length: Mm, diameter: Mm, bore: Mm) -> Shape {
  claim every at: Mm, across: Mm {
    result.has_metal(at, across) == (0 <= at < length and 0 <= bore <= across < diameter)
  }

  claim result.rings.all(it => it.thread is none and it.tapped is none)

  ring = Ring { span: Span { from: 0, to: length }, diameter, bore }
  Shape { rings: if ring.is_real() { [ring] } else { [] } }
}

pub fn Shape.has_metal(self, at: Mm, diameter: Mm) -> Bool {
  @rings.any(ring => ring.has_metal(at, diameter))
}

// There's metal at this point, and that place on the bar has this thread.
pub spec fn Shape.has_thread(self, at: Mm, diameter: Mm, side: Side, size: Thread) -> Bool {
  any_has_thread(@rings, at, diameter, side, size)
}

spec fn any_has_thread(rings: [Ring], at: Mm, diameter: Mm, side: Side, size: Thread) -> Bool {
  rings.any(ring => ring.has_metal(at, diameter) and thread_of(ring, side) == size)
}

// From the first metal to the last.
pub fn Shape.span(self) -> Span {
  claim every ring in @rings { result.from <= ring.span.from and ring.span.to <= result.to }
  claim @rings.is_empty() or @rings.any(ring => ring.span.from == result.from)
  claim @rings.is_empty() or @rings.any(ring => ring.span.to == result.to)

  Span { from: @rings.first()?.span.from else 0, to: @rings.last()?.span.to else 0 }
}

// If each ring starts where the one before it ends, the first `count` of them leave out no place.
pub proof fn rings_cover_every_place(shape: Shape, count: Size) {
  require every i in 1..shape.rings.size { shape.rings[i - 1].span.to == shape.rings[i].span.from }
  require 1 <= count <= shape.rings.size
  claim every at: Mm {
    if shape.rings[0].span.from <= at < shape.rings[count - 1].span.to {
      shape.rings.any(ring => ring.span.has(at))
    }
  }

  if count > 1 { rings_cover_every_place(shape, count - 1) }
}

// The rings that have some of their length in a span.
pub fn Shape.along(self, span: Span) -> List<Ring> {
  @rings.filter(ring => ring.span.overlap(span) > 0)
}

pub fn Shape.widest(self) -> Mm { @rings.map(ring => ring.diameter).max() else 0 }

// The unbroken stretch of one plain outside diameter that a ring lies in, whatever its bores. The
// ring may be just a part of one of this shape's.
pub fn Shape.ridge(self, ring: Ring) -> Span {
  claim result.from <= ring.span.from and ring.span.to <= result.to
  claim every at: Mm {
    if result.has(at) { ring.span.has(at) or @has_outside(at, ring.diameter) }
  }

  claim not @has_outside(result.to, ring.diameter)
  claim every other in @rings {
    not (other.diameter == ring.diameter
      and other.thread is none
      and other.span.from < result.from <= other.span.to)
  }

  var from = ring.span.from, to = ring.span.to
  for next in @rings {
    if next.is_plain(ring.diameter) and next.span.from <= to < next.span.to { to = next.span.to }
  }

  for next in reverse @rings {
    if next.is_plain(ring.diameter) and next.span.from < from <= next.span.to {
      from = next.span.from
    }
  }

  Span { from, to }
}

fn Ring.is_plain(self, diameter: Mm) -> Bool { @diameter == diameter and @thread is none }

// The bar has this outside diameter here, with no thread on it.
pub spec fn Shape.has_outside(self, at: Mm, diameter: Mm) -> Bool {
  @rings.any(ring => ring.span.has(at) and ring.diameter == diameter and ring.thread is none)
}

// This and `threaded` are the only ways to change a shape.
pub fn Shape.without(self, cut: Cut) -> Shape {
  // A cut takes all the metal that it reaches, takes no other, and adds none.
  claim every at: Mm, diameter: Mm {
    result.has_metal(at, diameter) == (@has_metal(at, diameter) and not cut.reaches(at, diameter))
  }

  claim every at: Mm, diameter: Mm, side: Side, size: Thread {
    result.has_thread(at, diameter, side, size)
      == (@has_thread(at, diameter, side, size) and spares(cut, at, diameter, side, size))
  }

  var rings = List<Ring>()
  for done, ring in @rings {
    invariant every at: Mm, diameter: Mm {
      rings.any(kept => kept.has_metal(at, diameter))
        == (@rings[..done].any(it => it.has_metal(at, diameter)) and not cut.reaches(at, diameter))
    }

    invariant every at: Mm, diameter: Mm, side: Side, size: Thread {
      any_has_thread(rings, at, diameter, side, size)
        == (any_has_thread(@rings[..done], at, diameter, side, size)
          and spares(cut, at, diameter, side, size))
    }

    rings.extend(ring.without(cut))
  }

  Shape { rings }
}

spec fn spares(cut: Cut, at: Mm, diameter: Mm, side: Side, size: Thread) -> Bool {
  not cut.reaches(at, diameter) and not (cut.span.has(at) and cut.side == side and cut.clears(size))
}

pub fn Shape.threaded(self, threading: Threading) -> Shape {
  claim every at: Mm, diameter: Mm { result.has_metal(at, diameter) == @has_metal(at, diameter) }
  claim every at: Mm, diameter: Mm, side: Side, size: Thread {
    result.has_thread(at, diameter, side, size)
      == @rings.any(ring => ends_with_thread(ring, threading, at, diameter, side, size))
  }

  var rings = List<Ring>()
  for done, ring in @rings {
    invariant every at: Mm, diameter: Mm {
      rings.any(kept => kept.has_metal(at, diameter))
        == @rings[..done].any(it => it.has_metal(at, diameter))
    }

    invariant every at: Mm, diameter: Mm, side: Side, size: Thread {
      any_has_thread(rings, at, diameter, side, size)
        == @rings[..done].any(it => ends_with_thread(it, threading, at, diameter, side, size))
    }

    rings.extend(ring.threaded(threading))
  }

  Shape { rings }
}

spec fn ends_with_thread(
  ring: Ring,
  threading: Threading,
  at: Mm,
  diameter: Mm,
  side: Side,
  size: Thread,
) -> Bool {
  is_cut_here = threading.span.has(at) and threading.side == side and threading.size == size
  ring.has_metal(at, diameter)
    and (thread_of(ring, side) == size or (is_cut_here and is_newly_threaded(ring, side, size)))
}

pub fn Shape.is_touched_by(self, cut: Cut) -> Bool {
  claim result
    == any at: Mm, diameter: Mm { @has_metal(at, diameter) and cut.reaches(at, diameter) }

  // A ring that's touched has a point that the cut reaches, at its outside or at its bore.
  prove every ring in @rings {
    at = max(ring.span.from, cut.span.from)
    diameter = if cut.side == :outside { max(ring.bore, cut.diameter) } else { ring.bore }
    if ring.is_touched_by(cut) { @has_metal(at, diameter) and cut.reaches(at, diameter) }
  }

  @rings.any(ring => ring.is_touched_by(cut))
}

// The metal that a cut would take.
pub fn Shape.reached_by(self, cut: Cut) -> List<Ring> {
  @rings.filter(ring => ring.is_touched_by(cut)).map(ring => {
    span = ring.span.within(cut.span)
    match cut.side {
      :outside => Ring { ..ring, span, bore: max(ring.bore, cut.diameter) }
      :inside => Ring { ..ring, span, diameter: min(ring.diameter, cut.diameter) }
    }
  })
}

// The stretches that would be newly threaded.
pub fn Shape.threaded_by(self, threading: Threading) -> List<Ring> {
  @rings.filter(ring => threading.cuts(ring)).map(ring => ring.part_threaded(threading))
}

// A thread that a cut would take only a part of the depth of.
pub fn Shape.spoiled_by(self, cut: Cut) -> Thread? {
  ring = try @rings.first_where(it => it.is_touched_by(cut) and it.thread_left_by(cut) is not none)
  ring.thread_on(cut.side)
}

fn Ring.is_touched_by(self, cut: Cut) -> Bool {
  @span.overlap(cut.span) > 0
    and if cut.side == :outside { cut.diameter < @diameter } else { cut.diameter > @bore }
}

fn Ring.without(self, cut: Cut) -> List<Ring> {
  if not @is_touched_by(cut) { return [self] }
  span = @span.within(cut.span)
  under = match cut.side {
    :outside => Ring { ..self, span, diameter: cut.diameter, thread: @thread_left_by(cut) }
    :inside => Ring { ..self, span, bore: cut.diameter, tapped: @thread_left_by(cut) }
  }

  @around(under)
}

// A thread stays until its whole depth has been cut away.
fn Ring.thread_left_by(self, cut: Cut) -> Thread? {
  size = try @thread_on(cut.side)
  if cut.clears(size) { none } else { size }
}

fn Ring.threaded(self, threading: Threading) -> List<Ring> {
  if threading.cuts(self) { @around(@part_threaded(threading)) } else { [self] }
}

fn Ring.part_threaded(self, threading: Threading) -> Ring {
  span = @span.within(threading.span)
  match threading.side {
    :outside => Ring { ..self, span, thread: threading.size }
    :inside => Ring { ..self, span, tapped: threading.size }
  }
}

// The part of a ring before a tool, what the tool leaves under it, and the part after it.
fn Ring.around(self, under: Ring) -> List<Ring> {
  before = Ring { ..self, span: Span { from: @span.from, to: under.span.from } }
  after = Ring { ..self, span: Span { from: under.span.to, to: @span.to } }
  [before, under, after].filter(ring => ring.is_real())
}

// Joins neighbors that are alike, which two different cuts may have left.
pub fn merged(rings: [Ring]) -> List<Ring> {
  var joined = List<Ring>()
  for ring in rings {
    if edit joined.last() is some(last) and continues(last, ring) {
      last.span.to = ring.span.to
    } else {
      joined.push(ring)
    }
  }

  joined
}

fn continues(a: Ring, b: Ring) -> Bool {
  a.span.to == b.span.from and Ring { ..a, span: b.span } == b
}
