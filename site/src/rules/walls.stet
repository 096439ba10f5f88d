// Checks that a shape is in one piece, with no place so thin that it would tear.
import ./fault { Fault }
import ./good_thread { solid_inside, solid_outside }
import ./measure { Mm }
import ./shape { Ring, Shape }

// Returns the first weak place. Rings that are close together are compared too, since the bottom of
// a wide hole can come through a shoulder although neither ring is thin by itself.
pub fn weak_place(shape: Shape, least_wall: Mm) -> Fault? {
  proved require least_wall > 0
  claim (result is none) == is_sound(shape, least_wall)

  rings = shape.rings
  for i in 1..rings.size {
    if rings[i - 1].span.to != rings[i].span.from or shared_metal(rings[i - 1], rings[i]) == 0 {
      return :severed(rings[i - 1].span.to)
    }
  }

  for later in 0..rings.size {
    for earlier in 0..=later {
      is_close = rings[later].span.from - rings[earlier].span.to < least_wall
      shared = shared_metal(rings[earlier], rings[later])
      if is_close and shared < least_wall * 2 {
        return :thin_wall(rings[later].span.from, thickness(rings[earlier], rings[later]))
      }
    }
  }

  none
}

// How much of their cores two rings have in common, which is twice the wall that joins them.
fn shared_metal(a: Ring, b: Ring) -> Mm {
  max(min(a.core_diameter(), b.core_diameter()) - max(a.core_bore(), b.core_bore()), 0)
}

// Where two rings share no wall, what joins them is the web that lies between them.
fn thickness(a: Ring, b: Ring) -> Mm {
  max(Mm.units(shared_metal(a, b).units / 2), b.span.from - a.span.to)
}

pub spec fn is_sound(shape: Shape, least_wall: Mm) -> Bool {
  rings = shape.rings
  is_one_piece = every i in 1..rings.size { rings[i - 1].span.to == rings[i].span.from }
  is_one_piece and every later in 0..rings.size {
    every earlier in 0..=later {
      (a, b) = (rings[earlier], rings[later])
      b.span.from - a.span.to >= least_wall
        or min(solid_outside(a), solid_outside(b)) - max(solid_inside(a), solid_inside(b))
          >= least_wall.units * 2
    }
  }
}

// A sound shape has metal at every place from its start to the end of its first `count` rings.
pub proof fn has_no_gap(shape: Shape, least_wall: Mm, count: Size) {
  require is_sound(shape, least_wall) and 1 <= count <= shape.rings.size
  claim every at: Mm {
    if shape.rings[0].span.from <= at < shape.rings[count - 1].span.to {
      shape.rings.any(ring => ring.span.has(at))
    }
  }

  if count > 1 { has_no_gap(shape, least_wall, count - 1) }
}
