// Checks the metal that a threading tool or a tap meets.
import ./fault { Fault }
import ./good_thread { is_newly_threaded, suits_run_out, suits_thread }
import ./measure { Mm, Span }
import ./shape { Ring, Shape, Threading }

// `path` is all that the tool travels, which is the thread's length and then its run-out.
pub fn threading_faults(shape: Shape, threading: Threading, path: Span) -> List<Fault> {
  claim result.is_empty() == is_well_cut(shape, threading, path)

  Threading { span, side, size } = threading
  if size.is_too_coarse() { return [:pitch_too_coarse(size)] }

  misfit = shape.along(span)
    .first_where(ring => not (threading.fits(ring) or passes_over(threading, ring)))
  if misfit is some(ring) { return [:wrong_surface(side, size, ring.surface(side))] }

  rethreading_faults(shape, threading) + run_out_faults(shape, threading, path)
}

spec fn is_well_cut(shape: Shape, threading: Threading, path: Span) -> Bool {
  Threading { span, side, size } = threading
  shape.rings.any(ring => ring.span.overlap(span) > 0 and is_newly_threaded(ring, side, size))
    and shape.rings.all(ring => ring.span.overlap(span) == 0 or suits_thread(ring, side, size))
    and shape.rings.all(ring => ring.span.overlap(path) == 0 or suits_run_out(ring, side, size))
}

fn passes_over(threading: Threading, ring: Ring) -> Bool {
  match threading.side {
    :outside => ring.diameter <= threading.size.root()
    :inside => ring.bore >= threading.size.diameter
  }
}

fn rethreading_faults(shape: Shape, threading: Threading) -> List<Fault> {
  Threading { span, side, size } = threading
  for ring in shape.along(span) {
    if threading.fits(ring) and ring.thread_on(side) is some(found) and found != size {
      return [:other_thread(size, found)]
    }
  }

  if shape.rings.any(ring => threading.cuts(ring)) { return [] }
  [:nothing_to_thread(side, size, span.length())]
}

// The metal that's named is the first that the tool would hit.
fn run_out_faults(shape: Shape, threading: Threading, path: Span) -> List<Fault> {
  Threading { span, side, .. } = threading
  in_the_way = shape.along(path).filter(ring => blocks(threading, ring))
  first = in_the_way.min_by(ring => gap(span, ring.span)) else return []
  run_out = path.length() - span.length()
  [:run_out_blocked(side, run_out, gap(span, first.span), first.surface(side))]
}

fn blocks(threading: Threading, ring: Ring) -> Bool {
  match threading.side {
    :outside => ring.diameter > threading.size.diameter
    :inside => ring.bore < threading.size.narrowest_bore()
  }
}

fn gap(a: Span, b: Span) -> Mm { max(a.from - b.to, b.from - a.to) }
