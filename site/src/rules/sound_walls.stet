// What it is for a bar to be in one piece with sound walls, for the claims on the check in
// walls.stet. It's never run. Keep it apart from that check, so that one slip can't change both.
import ./good_thread { solid_inside, solid_outside }
import ./measure { Mm, Span }
import ./shape { Cut, Shape }

pub spec fn is_sound(shape: Shape, least_wall: Mm) -> Bool {
  rings = shape.rings
  is_one_piece = every i in 1..rings.size { rings[i - 1].span.to == rings[i].span.from }
  is_one_piece and every later in 0..rings.size {
    every earlier in 0..=later {
      (a, b) = (rings[earlier], rings[later])
      b.span.from - a.span.to >= least_wall
        or min(solid_outside(a), solid_outside(b)) - max(solid_inside(a), solid_inside(b))
          >= least_wall.units * 2
    }
  }
}

pub spec fn is_sound_at_run_outs(run_outs: [Cut], shape: Shape, least_wall: Mm) -> Bool {
  run_outs.all(cut => spares_far_side(cut, run_outs, shape, least_wall))
}

// A run-out leaves the least wall to the far side of every ring that it's near, and to every
// run-out on that side.
pub spec fn spares_far_side(cut: Cut, run_outs: [Cut], shape: Shape, least_wall: Mm) -> Bool {
  spares_rings = every ring in shape.rings {
    far_side = if cut.side == :outside { solid_inside(ring) } else { solid_outside(ring) }
    if are_near(cut.span, ring.span, shape, least_wall) { is_clear_of(cut, far_side, least_wall) }
  }

  spares_rings and every other in run_outs {
    if other.side != cut.side and are_near(cut.span, other.span, shape, least_wall) {
      is_clear_of(cut, other.diameter.units, least_wall)
    }
  }
}

spec fn is_clear_of(cut: Cut, far_side: Int, least_wall: Mm) -> Bool {
  match cut.side {
    :outside => cut.diameter.units - far_side >= least_wall.units * 2
    :inside => far_side - cut.diameter.units >= least_wall.units * 2
  }
}

// Some of each span is on the bar, with less than the least wall between the two.
spec fn are_near(a: Span, b: Span, shape: Shape, least_wall: Mm) -> Bool {
  (start, end) = (shape.span().from.units, shape.span().to.units)
  max(a.from.units, start) < min(a.to.units, end)
    and max(b.from.units, start) < min(b.to.units, end)
    and a.from.units - b.to.units < least_wall.units
    and b.from.units - a.to.units < least_wall.units
}
