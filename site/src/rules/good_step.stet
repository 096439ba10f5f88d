// What each kind of step does and when it's allowed, from the sizes that the member gave. This is
// for the claims in stage.stet and cutting.stet, and is never run. Keep it apart from that code.
import ./good_thread {
  has_good_pitch, is_newly_threaded, root_of, solid_inside, solid_outside, suits_run_out,
  suits_thread,
}
import ./hold { Hold }
import ./limits { Limits }
import ./measure { End, Mm }
import ./plan { Step }
import ./safe_hold { is_behind_jaws, is_gripped, is_safe }
import ./shape { Cut, Ring, Shape, Side }
import ./sound_walls { is_sound, is_sound_at_run_outs }
import ./thread { Thread }
import ./work { Work }

// How many hundredths of the bar lie between one of its ends and the hundredth that starts at `at`.
spec fn distance(shape: Shape, end: End, at: Mm) -> Int {
  if end == :a { at.units - shape.span().from.units } else { shape.span().to.units - at.units - 1 }
}

pub spec fn is_in_path(step: Step, shape: Shape, limits: Limits, at: Mm, diameter: Mm) -> Bool {
  along = distance(shape, step.end, at)
  match step.action {
    :grip(_, _) => false
    :face(amount) => 0 <= along < amount.units and diameter >= 0
    :face_to(length) =>
      0 <= along and distance(shape, step.end.other(), at) >= length.units and diameter >= 0
    :turn(size, length) => 0 <= along < length.units and diameter >= size
    :groove(size, offset, width) => 0 <= along - offset.units < width.units and diameter >= size
    :drill(size, depth) => 0 <= along < depth.units and diameter < size
    :part_off(kept) => 0 <= along - kept.units < limits.blade_width.units and diameter >= 0
    :thread(size, length) =>
      0 <= along < travel(size, length, limits) and diameter.units >= root_of(size)
    :tap(size, length) => 0 <= along < travel(size, length, limits) and diameter < size.diameter
  }
}

spec fn travel(size: Thread, length: Mm, limits: Limits) -> Int {
  length.units + size.pitch.units * limits.thread_run_out
}

// A path is only empty if the step faces to a length, and the bar is no longer than that.
spec fn is_in_the_air(step: Step, shape: Shape) -> Bool {
  step.action is :face_to(length)
    and shape.span().to.units - shape.span().from.units <= length.units
}

pub spec fn is_path_of(step: Step, shape: Shape, tool: Cut?, limits: Limits) -> Bool {
  cut = tool else return step.action is :grip(_, _)
  is_swept = if is_in_the_air(step, shape) {
    cut.span.from == cut.span.to
  } else {
    cut.span.from < cut.span.to
  }

  step.action is not :grip(_, _) and is_swept and every at: Mm, diameter: Mm {
    cut.reaches(at, diameter) == is_in_path(step, shape, limits, at, diameter)
  }
}

// A step takes just the metal in its path. Parting off also loses the piece that isn't kept.
// Threading changes no diameter or bore, since those are measured over the crests.
pub spec fn is_shaped_by(step: Step, before: Shape, after: Shape, limits: Limits) -> Bool {
  every at: Mm, diameter: Mm {
    is_lost = step.action is :part_off(kept) and distance(before, step.end, at) >= kept.units
    is_cut = thread_cut_by(step) is none and is_in_path(step, before, limits, at, diameter)
    is_taken = is_lost or is_cut
    after.has_metal(at, diameter) == (before.has_metal(at, diameter) and not is_taken)
  }
}

// The side, the size and the length of the thread that a step cuts.
pub spec fn thread_cut_by(step: Step) -> (Side, Thread, Mm)? {
  match step.action {
    :thread(size, length) => (Side.outside, size, Mm(length))
    :tap(size, length) => (Side.inside, size, Mm(length))
    else => none
  }
}

// Whether a step's tool passes this place beyond its thread, at a full depth of this diameter.
pub spec fn runs_out_to(
  step: Step,
  shape: Shape,
  limits: Limits,
  side: Side,
  at: Mm,
  diameter: Int,
) -> Bool {
  (its_side, size, length) = thread_cut_by(step) else return false
  its_side == side
    and length.units <= distance(shape, step.end, at) < travel(size, length, limits)
    and diameter == if side == :outside { root_of(size) } else { size.diameter.units }
}

// A step forgets no run-out, and adds only its own. A pitch that's too coarse has none.
pub spec fn is_run_out_by(step: Step, before: Work, after: Work, limits: Limits) -> Bool {
  has_one = thread_cut_by(step) is some((_, size, _)) and has_good_pitch(size)
  every side: Side, at: Mm, diameter: Int {
    is_new = has_one and runs_out_to(step, before.shape, limits, side, at, diameter)
    has_run_out(after, side, at, diameter) == (has_run_out(before, side, at, diameter) or is_new)
  }
}

pub spec fn has_run_out(work: Work, side: Side, at: Mm, diameter: Int) -> Bool {
  work.run_outs.any(cut => cut.side == side and cut.span.has(at) and cut.diameter.units == diameter)
}

// Wherever metal is left, it has the threads that it had, less any whose whole depth the step
// takes, and the one that the step cuts there.
pub spec fn is_threaded_by(step: Step, before: Shape, after: Shape, limits: Limits) -> Bool {
  every at: Mm, diameter: Mm, side: Side, size: Thread {
    is_kept = before.has_thread(at, diameter, side, size)
      and not clears_thread(step, before, limits, at, side, size)
    is_new = thread_cut_by(step) is some((its_side, its_size, length))
      and its_side == side
      and its_size == size
      and distance(before, step.end, at) < length.units
      and before.rings.any(
        ring => ring.has_metal(at, diameter) and is_newly_threaded(ring, side, size)
      )
    after.has_thread(at, diameter, side, size)
      == (after.has_metal(at, diameter) and (is_kept or is_new))
  }
}

spec fn clears_thread(
  step: Step,
  shape: Shape,
  limits: Limits,
  at: Mm,
  side: Side,
  size: Thread,
) -> Bool {
  match step.action {
    :turn(to, _) | :groove(to, _, _) =>
      side == :outside and to.units <= root_of(size) and is_in_path(step, shape, limits, at, to)
    :drill(to, _) =>
      side == :inside and to >= size.diameter and is_in_path(step, shape, limits, at, 0)
    else => false
  }
}

// A cut leaves the grip as it was, unless the free end is parted off and kept.
pub spec fn is_held_after(step: Step, before: Work, after: Hold?) -> Bool {
  match step.action {
    :grip(depth, has_tailstock) =>
      after is some(hold) and is_gripped(hold, before.shape, step.end, depth, has_tailstock)
    :part_off(_) if before.hold is some(hold) and hold.end != step.end => after is none
    else => after == before.hold
  }
}

spec fn clears_jaws(step: Step, shape: Shape, hold: Hold, limits: Limits) -> Bool {
  every at: Mm, diameter: Mm {
    if is_in_path(step, shape, limits, at, diameter) {
      match hold.end {
        :a => at >= hold.face + limits.jaw_clearance
        :b => at < hold.face - limits.jaw_clearance
      }
    }
  }
}

// A tap follows the rules for a drill of its diameter.
spec fn bored_size(step: Step) -> Mm? {
  match step.action {
    :drill(size, _) => size
    :tap(size, _) => size.diameter
    else => none
  }
}

// A drill from the free end needs no clearance, but has to fit the spindle if it goes that far.
spec fn clears_chuck(step: Step, shape: Shape, hold: Hold, limits: Limits) -> Bool {
  match bored_size(step) {
    some(size) if step.end != hold.end and not hold.has_tailstock => every at: Mm {
      is_in_spindle = is_in_path(step, shape, limits, at, 0) and is_behind_jaws(hold, limits, at)
      if is_in_spindle { size <= limits.spindle_bore }
    }
    else => clears_jaws(step, shape, hold, limits)
  }
}

spec fn meets_metal(step: Step, shape: Shape, limits: Limits) -> Bool {
  any at: Mm, diameter: Mm {
    is_in_path(step, shape, limits, at, diameter) and shape.has_metal(at, diameter)
  }
}

// A cut takes all of a thread's depth, or none of it.
spec fn spoils_no_thread(step: Step, shape: Shape, limits: Limits) -> Bool {
  every ring in shape.rings {
    every at: Mm {
      if ring.span.has(at) {
        match step.action {
          :turn(to, _) | :groove(to, _, _) if is_in_path(step, shape, limits, at, to) =>
            to >= ring.diameter or to.units <= solid_outside(ring)
          :drill(to, _) if is_in_path(step, shape, limits, at, 0) =>
            to <= ring.bore or to.units >= solid_inside(ring)
          else => true
        }
      }
    }
  }
}

// How many hundredths of the bar lie between one of its ends and a ring.
spec fn distance_to(shape: Shape, end: End, ring: Ring) -> Int {
  if end == :a {
    ring.span.from.units - shape.span().from.units
  } else {
    shape.span().to.units - ring.span.to.units
  }
}

// A threading tool or a tap threads something new, and all that it meets suits it. Any other tool
// takes some metal, and spoils no thread.
pub spec fn suits_metal(step: Step, shape: Shape, limits: Limits) -> Bool {
  (side, size, length) = thread_cut_by(step)
    else return meets_metal(step, shape, limits) and spoils_no_thread(step, shape, limits)

  threads_something = any ring in shape.rings {
    distance_to(shape, step.end, ring) < length.units and is_newly_threaded(ring, side, size)
  }

  threads_something and every ring in shape.rings {
    along = distance_to(shape, step.end, ring)
    (if along < length.units { suits_thread(ring, side, size) })
      and (if along < travel(size, length, limits) { suits_run_out(ring, side, size) })
  }
}

// A drill or a tap is narrower than the outside, or its thread's root, at every place that it
// passes.
spec fn stays_inside(step: Step, shape: Shape, limits: Limits) -> Bool {
  size = bored_size(step) else return true
  every ring in shape.rings {
    every at: Mm {
      if ring.span.has(at) and is_in_path(step, shape, limits, at, 0) {
        size.units < solid_outside(ring)
      }
    }
  }
}

// With the tailstock in, only the outside can be cut, and the end that it sits in has to stay.
spec fn spares_tailstock(step: Step, before: Shape, after: Shape, hold: Hold) -> Bool {
  (was, now) = (before.span(), after.span())
  is_end_kept = if hold.end == :a { now.to == was.to } else { now.from == was.from }
  not hold.has_tailstock
    or (is_end_kept and step.action is :turn(_, _) | :groove(_, _, _) | :thread(_, _))
}

pub spec fn can_cut(step: Step, before: Work, after: Shape, limits: Limits) -> Bool {
  hold = before.hold else return false
  clears_chuck(step, before.shape, hold, limits)
    and suits_metal(step, before.shape, limits)
    and stays_inside(step, before.shape, limits)
    and spares_tailstock(step, before.shape, after, hold)
}

pub spec fn is_good(step: Step, before: Work, after: Work, limits: Limits) -> Bool {
  (step.action is :grip(_, _) or can_cut(step, before, after.shape, limits))
    and (if after.hold is some(hold) { is_safe(hold, after.shape, limits) })
    and is_sound(after.shape, limits.least_wall)
    and is_sound_at_run_outs(after.run_outs, after.shape, limits.least_wall)
}
