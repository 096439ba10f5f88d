// Checks that a shape is in one piece, with no place so thin that it would tear.
import ./fault { Fault }
import ./measure { Mm, Span }
import ./shape { Cut, Ring, Shape }
import ./sound_walls { is_sound, is_sound_at_run_outs, spares_far_side }

// Returns the first weak place. Rings that are close together are compared too, since the bottom of
// a wide hole can come through a shoulder although neither ring is thin by itself. A break comes
// before a thin wall, and a run-out is only blamed for one that the shape wouldn't have without it.
pub fn weak_place(shape: Shape, run_outs: [Cut], least_wall: Mm) -> Fault? {
  proved require least_wall > 0
  claim (result is none)
    == (is_sound(shape, least_wall) and is_sound_at_run_outs(run_outs, shape, least_wall))

  rings = shape.rings
  for i in 1..rings.size {
    if rings[i - 1].span.to != rings[i].span.from or shared_metal(rings[i - 1], rings[i]) == 0 {
      return :severed(rings[i - 1].span.to, none)
    }
  }

  weakest = run_outs
    .flat_map(cut => thin_joints(cut, run_outs, shape, least_wall))
    .min_by(joint => joint.metal)
  if weakest is some(joint) and joint.metal == 0 { return :severed(joint.at, joint.run_out) }

  for later in 0..rings.size {
    for earlier in 0..=later {
      is_close = rings[later].span.from - rings[earlier].span.to < least_wall
      shared = shared_metal(rings[earlier], rings[later])
      if is_close and shared < least_wall * 2 {
        return :thin_wall(rings[later].span.from, thickness(rings[earlier], rings[later]), none)
      }
    }
  }

  joint = try weakest
  :thin_wall(joint.at, Mm.units(joint.metal.units / 2), joint.run_out)
}

// How much of their cores two rings have in common, which is twice the wall that joins them.
fn shared_metal(a: Ring, b: Ring) -> Mm {
  max(min(a.core_diameter(), b.core_diameter()) - max(a.core_bore(), b.core_bore()), 0)
}

// Where two rings share no wall, what joins them is the web that lies between them.
fn thickness(a: Ring, b: Ring) -> Mm {
  max(Mm.units(shared_metal(a, b).units / 2), b.span.from - a.span.to)
}

// What holds the bar together where a run-out comes near a surface on the other side of the metal.
// `metal` is twice the thickness of the wall or the web between them.
data Joint { run_out: Cut, at: Mm, metal: Mm }

// The places where this run-out leaves less than the least wall.
fn thin_joints(run_out: Cut, run_outs: [Cut], shape: Shape, least_wall: Mm) -> List<Joint> {
  proved require least_wall > 0
  claim result.is_empty() == spares_far_side(run_out, run_outs, shape, least_wall)

  whole = shape.span()
  shape.rings.filter_map(
    ring => thin_joint(run_out, core_surface(ring, run_out), whole, least_wall)
  ) + run_outs.filter_map(other => thin_joint(run_out, other, whole, least_wall))
}

// The surface of a ring's core that's across the metal from a run-out.
fn core_surface(ring: Ring, run_out: Cut) -> Cut {
  match run_out.side {
    :outside => Cut { span: ring.span, side: :inside, diameter: ring.core_bore() }
    :inside => Cut { span: ring.span, side: :outside, diameter: ring.core_diameter() }
  }
}

// A run-out only counts where there's still some bar.
fn thin_joint(run_out: Cut, other: Cut, whole: Span, least_wall: Mm) -> Joint? {
  if run_out.side == other.side { return none }
  if run_out.span.overlap(whole) == 0 or other.span.overlap(whole) == 0 { return none }
  (outer, inner) = if run_out.side == :outside { (run_out, other) } else { (other, run_out) }
  at = max(max(outer.span.from, inner.span.from), whole.from)
  web = max(at - min(outer.span.to, inner.span.to), 0)
  metal = max(outer.diameter - inner.diameter, web * 2)
  if metal < least_wall * 2 { Joint { run_out, at, metal } } else { none }
}
