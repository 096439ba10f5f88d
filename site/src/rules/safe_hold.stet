// What a safe hold is, for the claims on the check in hold.stet. It's never run. It calls nothing
// that the check does, and has to stay that way, so that a slip in one can't change the other.
import ./good_thread { solid_inside, solid_outside }
import ./hold { Hold }
import ./limits { Limits }
import ./measure { End, Mm }
import ./shape { Ring, Shape }

// How far `to` is beyond `from`, going out of the chuck. Lengths here are in hundredths.
spec fn beyond(hold: Hold, from: Mm, to: Mm) -> Int {
  if hold.end == :a { to.units - from.units } else { from.units - to.units }
}

spec fn inner_edge(hold: Hold, ring: Ring) -> Mm {
  if hold.end == :a { ring.span.from } else { ring.span.to }
}

spec fn outer_edge(hold: Hold, ring: Ring) -> Mm {
  if hold.end == :a { ring.span.to } else { ring.span.from }
}

// How far into the chuck a place is, from the front of the jaws.
spec fn depth(hold: Hold, place: Mm) -> Int { beyond(hold, place, hold.face) }

pub spec fn length_in_jaws(hold: Hold, ring: Ring, limits: Limits) -> Int {
  jaws = limits.jaw_length.units
  depth(hold, inner_edge(hold, ring)).clamp(0, jaws)
    - depth(hold, outer_edge(hold, ring)).clamp(0, jaws)
}

// The end that's named is in the chuck, and its last metal is exactly `wanted` deep.
pub spec fn is_gripped(
  hold: Hold,
  shape: Shape,
  end: End,
  wanted: Mm,
  has_tailstock: Bool,
) -> Bool {
  hold.end == end
    and hold.has_tailstock == has_tailstock
    and shape.rings.all(ring => depth(hold, inner_edge(hold, ring)) <= wanted.units)
    and (shape.rings.is_empty()
      or shape.rings.any(ring => depth(hold, inner_edge(hold, ring)) == wanted.units))
}

// The jaws stop at the widest metal between them.
pub spec fn closes_on(hold: Hold, shape: Shape, limits: Limits, seat: Mm) -> Bool {
  shape.rings.any(ring => is_touched(hold, ring, limits, seat))
    and shape.rings.all(ring => length_in_jaws(hold, ring, limits) == 0 or ring.diameter <= seat)
}

spec fn is_touched(hold: Hold, ring: Ring, limits: Limits, seat: Mm) -> Bool {
  length_in_jaws(hold, ring, limits) > 0 and ring.diameter == seat
}

// The ring lies in an unbroken, unthreaded stretch of its outside diameter that's as long as the
// least wall in the jaws. That stretch may have any bores, and may run out of the jaws.
pub spec fn is_on_long_ridge(shape: Shape, limits: Limits, ring: Ring) -> Bool {
  any from: Mm, to: Mm {
    from <= ring.span.from
      and ring.span.to <= to
      and to.units - from.units >= limits.least_gripped_wall.units
      and every at: Mm {
        if from <= at < to { shape.has_outside(at, ring.diameter) }
      }
  }
}

// How much contact one ring gives the jaws.
pub spec fn length_held(hold: Hold, shape: Shape, limits: Limits, seat: Mm, ring: Ring) -> Int {
  is_held = ring.diameter == seat and ring.thread is none and is_on_long_ridge(shape, limits, ring)
  if is_held { length_in_jaws(hold, ring, limits) } else { 0 }
}

pub spec fn length_touched(hold: Hold, shape: Shape, limits: Limits, seat: Mm) -> Int {
  shape.rings.sum(ring => length_held(hold, shape, limits, seat, ring))
}

pub spec fn is_clamped(hold: Hold, shape: Shape, limits: Limits, seat: Mm) -> Bool {
  limits.smallest_grip <= seat <= limits.largest_grip
    and length_touched(hold, shape, limits, seat) >= limits.least_contact.units
    and every ring in shape.rings {
      is_thick = ring.bore == 0
        or solid_outside(ring) - solid_inside(ring) >= limits.least_gripped_wall.units * 2
      (is_thick and ring.thread is none) or not is_touched(hold, ring, limits, seat)
    }
}

pub spec fn fits_spindle(hold: Hold, shape: Shape, limits: Limits) -> Bool {
  every ring in shape.rings {
    behind = depth(hold, inner_edge(hold, ring)) - limits.jaw_length.units
    behind <= 0 or (ring.diameter <= limits.spindle_bore and behind <= limits.spindle_length.units)
  }
}

// No metal is farther out from `place` than the shop's ratio of this diameter.
spec fn can_carry(hold: Hold, shape: Shape, limits: Limits, place: Mm, diameter: Int) -> Bool {
  tenths = if hold.has_tailstock {
    limits.tailstock_ratio.units
  } else {
    limits.overhang_ratio.units
  }

  every ring in shape.rings {
    beyond(hold, place, outer_edge(hold, ring)) * 10 <= diameter * tenths
  }
}

// How much contact the jaws have that's farther out than this ring.
pub spec fn length_touched_beyond(
  hold: Hold,
  shape: Shape,
  limits: Limits,
  seat: Mm,
  ring: Ring,
) -> Int {
  shape.rings.sum(other => share_beyond(hold, shape, limits, seat, ring, other))
}

spec fn share_beyond(
  hold: Hold,
  shape: Shape,
  limits: Limits,
  seat: Mm,
  ring: Ring,
  other: Ring,
) -> Int {
  is_beyond = beyond(hold, outer_edge(hold, ring), inner_edge(hold, other)) >= 0
  if is_beyond { length_held(hold, shape, limits, seat, other) } else { 0 }
}

// The seat carries all that's outside the jaws. Any other ring carries itself and all that's beyond
// it, unless the jaws touch it, or have the shop's least contact farther out.
pub spec fn is_stiff(hold: Hold, shape: Shape, limits: Limits, seat: Mm) -> Bool {
  can_carry(hold, shape, limits, hold.face, seat.units) and every ring in shape.rings {
    is_touched(hold, ring, limits, seat)
      or length_touched_beyond(hold, shape, limits, seat, ring) >= limits.least_contact.units
      or can_carry(hold, shape, limits, inner_edge(hold, ring), solid_outside(ring))
  }
}

// The ring that's farthest from the chuck has a hole that the tailstock's point can sit in. From
// there the bar goes in for at least the smallest center hole, and is bored that wide, with no
// thread, all the way.
pub spec fn is_centered(hold: Hold, shape: Shape, limits: Limits) -> Bool {
  smallest = limits.smallest_center_hole
  any tip in shape.rings {
    mouth = outer_edge(hold, tip)
    tip.bore <= limits.largest_center_hole
      and shape.rings.all(ring => beyond(hold, outer_edge(hold, ring), mouth) >= 0)
      and shape.rings.any(ring => beyond(hold, inner_edge(hold, ring), mouth) >= smallest.units)
      and every ring in shape.rings {
        (ring.bore >= smallest and ring.tapped is none)
          or beyond(hold, outer_edge(hold, ring), mouth) >= smallest.units
      }
  }
}

pub spec fn is_safe(hold: Hold, shape: Shape, limits: Limits) -> Bool {
  fits_spindle(hold, shape, limits)
    and (not hold.has_tailstock or is_centered(hold, shape, limits))
    and any widest in shape.rings {
      closes_on(hold, shape, limits, widest.diameter)
        and is_clamped(hold, shape, limits, widest.diameter)
        and is_stiff(hold, shape, limits, widest.diameter)
    }
}

// The rest of this file has the harms that a safe hold rules out, in terms of places on the bar.

pub spec fn is_between_jaws(hold: Hold, limits: Limits, at: Mm) -> Bool {
  match hold.end {
    :a => hold.face - limits.jaw_length <= at < hold.face
    :b => hold.face <= at < hold.face + limits.jaw_length
  }
}

pub spec fn is_behind_jaws(hold: Hold, limits: Limits, at: Mm) -> Bool {
  match hold.end {
    :a => at < hold.face - limits.jaw_length
    :b => at >= hold.face + limits.jaw_length
  }
}

// Real metal is between the jaws, and the bar sticks out by no more than the shop's ratio of it.
pub proof fn safe_hold_has_something_solid(hold: Hold, shape: Shape, limits: Limits) {
  require is_safe(hold, shape, limits)

  spec ratio = if hold.has_tailstock { limits.tailstock_ratio } else { limits.overhang_ratio }
  claim any ring in shape.rings {
    (from, to) = (ring.span.from, ring.span.to)
    is_in_jaws = match hold.end {
      :a => from < hold.face and to > hold.face - limits.jaw_length
      :b => to > hold.face and from < hold.face + limits.jaw_length
    }

    out = if hold.end == :a { shape.span().to - hold.face } else { hold.face - shape.span().from }
    is_in_jaws
      and ring.diameter >= limits.smallest_grip
      and (ring.bore == 0
        or solid_outside(ring) - solid_inside(ring) >= limits.least_gripped_wall.units * 2)
      and out.units * 10 <= ring.diameter.units * ratio.units
  }
}

// The jaws never hold fins alone. Somewhere they're on the widest metal between them, and the bar
// keeps that diameter for at least the least wall.
pub proof fn fins_hold_nothing(hold: Hold, shape: Shape, limits: Limits) {
  require is_safe(hold, shape, limits)
  claim any ring in shape.rings {
    closes_on(hold, shape, limits, ring.diameter)
      and length_in_jaws(hold, ring, limits) > 0
      and is_on_long_ridge(shape, limits, ring)
  }
}

// Neither the jaws nor the tailstock bear on a thread. Wherever there's one between the jaws, wider
// plain metal holds them off it, and none is tapped as near the tip as the tailstock's point goes.
pub proof fn nothing_bears_on_a_thread(
  hold: Hold,
  shape: Shape,
  limits: Limits,
  ring: Ring,
  at: Mm,
) {
  require is_safe(hold, shape, limits) and shape.rings.has(ring) and ring.span.has(at)
  claim if ring.thread is not none and is_between_jaws(hold, limits, at) {
    any collar in shape.rings {
      length_in_jaws(hold, collar, limits) > 0
        and collar.thread is none
        and collar.diameter > ring.diameter
    }
  }

  spec pin = limits.smallest_center_hole
  claim if ring.tapped is not none and hold.has_tailstock {
    if hold.end == :a { at < shape.span().to - pin } else { at >= shape.span().from + pin }
  }
}

// The tailstock never sits in a pinprick, or falls into a bore. No metal is in the way of a pin
// that's as wide and as long as the smallest center hole, and some surrounds the largest.
pub proof fn tailstock_has_a_hole(hold: Hold, shape: Shape, limits: Limits) {
  require is_safe(hold, shape, limits) and hold.has_tailstock

  spec tip = if hold.end == :a { shape.span().to } else { shape.span().from }
  spec pin = limits.smallest_center_hole
  claim shape.span().to.units - shape.span().from.units >= pin.units
  claim every at: Mm, diameter: Mm {
    is_near_tip = if hold.end == :a { at >= tip - pin } else { at < tip + pin }
    if is_near_tip and diameter < pin { not shape.has_metal(at, diameter) }
  }

  claim any ring in shape.rings {
    outer_edge(hold, ring) == tip and ring.bore <= limits.largest_center_hole
  }
}

// The bar never hangs from a place that's too slender for it, whether that's outside the jaws or
// between them. Here the jaws hold nothing from `at` outward, since `collar` keeps them off it.
pub proof fn nothing_hangs_from_a_slender_neck(
  hold: Hold,
  shape: Shape,
  limits: Limits,
  collar: Ring,
  neck: Ring,
  at: Mm,
) {
  require is_safe(hold, shape, limits) and shape.rings.has(collar) and shape.rings.has(neck)
  require neck.span.has(at) and any place: Mm {
    collar.span.has(place) and is_between_jaws(hold, limits, place)
  }

  require every ring in shape.rings {
    every place: Mm {
      is_in_front = is_between_jaws(hold, limits, place) and beyond(hold, at, place) >= 0
      if is_in_front and ring.span.has(place) { ring.diameter < collar.diameter }
    }
  }

  spec ratio = if hold.has_tailstock { limits.tailstock_ratio } else { limits.overhang_ratio }
  spec hanging = if hold.end == :a { shape.span().to - at } else { at - shape.span().from }
  claim hanging.units * 10 <= solid_outside(neck) * ratio.units

  // If the jaws touch a ring that's at least as far out as the neck, they do so behind `at`.
  prove every ring in shape.rings {
    last = if hold.end == :a {
      Mm.units(min(ring.span.to, hold.face).units - 1)
    } else {
      max(ring.span.from, hold.face)
    }

    if length_in_jaws(hold, ring, limits) > 0 {
      ring.span.has(last) and is_between_jaws(hold, limits, last)
    }
  }

  prove length_in_jaws(hold, collar, limits) > 0
  prove every widest in shape.rings {
    if widest.diameter >= collar.diameter {
      shape.rings.all(other => share_beyond(hold, shape, limits, widest.diameter, neck, other) == 0)
    }
  }

  // So they have no contact in front of the neck.
  prove every widest in shape.rings {
    if widest.diameter >= collar.diameter {
      length_touched_beyond(hold, shape, limits, widest.diameter, neck) == 0
    }
  }
}

// Nor does a sliver in the jaws excuse a neck. Here the neck is narrower than some metal between
// them, and ends too near their front to leave room there for a sound grip.
pub proof fn a_sliver_holds_nothing(
  hold: Hold,
  shape: Shape,
  limits: Limits,
  collar: Ring,
  neck: Ring,
) {
  require is_safe(hold, shape, limits) and shape.rings.has(collar) and shape.rings.has(neck)
  require neck.diameter < collar.diameter and any place: Mm {
    collar.span.has(place) and is_between_jaws(hold, limits, place)
  }

  require depth(hold, outer_edge(hold, neck)) < limits.least_contact.units

  spec ratio = if hold.has_tailstock { limits.tailstock_ratio } else { limits.overhang_ratio }
  spec tip = if hold.end == :a { shape.span().to } else { shape.span().from }
  claim beyond(hold, inner_edge(hold, neck), tip) * 10 <= solid_outside(neck) * ratio.units

  prove every ring in shape.rings {
    length_touched_beyond(hold, shape, limits, ring.diameter, neck) < limits.least_contact.units
  } by {
    contact_needs_room(hold, shape, limits, ring.diameter, neck, shape.rings.size)
  }
}

// Rings don't overlap, so the first `count` of them have no more contact in front of a neck than
// there's room for between it and the front of the jaws.
proof fn contact_needs_room(
  hold: Hold,
  shape: Shape,
  limits: Limits,
  seat: Mm,
  neck: Ring,
  count: Size,
) {
  require 1 <= count <= shape.rings.size

  spec edge = outer_edge(hold, neck)
  spec room_ends = min(max(edge, hold.face), shape.rings[count - 1].span.to)
  spec room = if depth(hold, edge) > 0 { room_ends.units - min(edge, hold.face).units } else { 0 }
  claim shape.rings[..count].sum(other => share_beyond(hold, shape, limits, seat, neck, other))
    <= max(room, 0)

  if count > 1 {
    contact_needs_room(hold, shape, limits, seat, neck, count - 1)
  }
}
