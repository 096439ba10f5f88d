// What a step must never do, for the claims in stage.stet. It's never run. It's worded from the
// harm and not from the rules, so keep it apart from good_step.stet as well as from the check.
import ./good_thread { is_in_teeth }
import ./hold { Hold }
import ./limits { Limits }
import ./measure { Mm }
import ./safe_hold { is_behind_jaws, is_between_jaws, is_safe, length_in_jaws }
import ./shape { Cut, Shape, Side, rings_cover_every_place }
import ./sound_walls { is_sound, is_sound_at_run_outs }
import ./stage { Stage }
import ./thread { Thread }

pub spec fn adds_nothing(before: Shape, after: Shape) -> Bool {
  fills_no_thread(before, after) and every at: Mm, diameter: Mm {
    before.has_metal(at, diameter) or not after.has_metal(at, diameter)
  }
}

// While any metal is left of a thread's teeth, that place still has that same thread.
spec fn fills_no_thread(before: Shape, after: Shape) -> Bool {
  every at: Mm, diameter: Mm, side: Side, size: Thread {
    was_tooth = before.has_thread(at, diameter, side, size) and is_in_teeth(diameter, side, size)
    if was_tooth and after.has_metal(at, diameter) { after.has_thread(at, diameter, side, size) }
  }
}

pub spec fn is_harmless(stage: Stage, limits: Limits) -> Bool {
  not stage.after.shape.rings.is_empty()
    and is_sound(stage.after.shape, limits.least_wall)
    and is_sound_at_run_outs(stage.after.run_outs, stage.after.shape, limits.least_wall)
    and (if stage.after.hold is some(hold) { is_safe(hold, stage.after.shape, limits) })
    and (if stage.tool is some(cut) {
      match cut.side {
        :outside => stays_clear(stage, cut, limits)
        :inside => keeps_outside(stage) and misses_the_lathe(stage, cut, limits)
      }
    } else {
      stage.after.shape == stage.before.shape
    })
}

// The bar looks the same from outside, since its outermost metal is still there at every place.
spec fn keeps_outside(stage: Stage) -> Bool {
  every ring in stage.before.shape.rings {
    every at: Mm {
      if ring.span.has(at) { stage.after.shape.has_metal(at, ring.diameter - 0.01) }
    }
  }
}

// The work is in the chuck. Between the jaws the drill is narrower than metal that holds them
// apart, and behind them it fits the spindle.
spec fn misses_the_lathe(stage: Stage, drill: Cut, limits: Limits) -> Bool {
  hold = stage.before.hold else return false
  misses_jaws(stage.after.shape, hold, drill, limits) and every at: Mm {
    if drill.span.has(at) and is_behind_jaws(hold, limits, at) {
      drill.diameter <= limits.spindle_bore
    }
  }
}

spec fn misses_jaws(shape: Shape, hold: Hold, drill: Cut, limits: Limits) -> Bool {
  every at: Mm {
    if drill.span.has(at) and is_between_jaws(hold, limits, at) {
      shape.rings.any(
        ring => length_in_jaws(hold, ring, limits) > 0 and drill.diameter < ring.diameter
      )
    }
  }
}

// The work is in the chuck, and the tool keeps its distance from the jaws. Unless the piece is
// parted off, all the metal in and near the chuck is still there afterward.
spec fn stays_clear(stage: Stage, cut: Cut, limits: Limits) -> Bool {
  hold = stage.before.hold else return false
  every at: Mm, diameter: Mm {
    is_near_chuck = match hold.end {
      :a => at < hold.face + limits.jaw_clearance
      :b => at >= hold.face - limits.jaw_clearance
    }

    is_kept =
      stage.after.shape.has_metal(at, diameter) == stage.before.shape.has_metal(at, diameter)
    if is_near_chuck {
      not cut.span.has(at) and (is_kept or stage.after.hold is none)
    }
  }
}

// The bar has no gap, so a drill from its free end can only get between the jaws by way of metal
// that's there.
pub proof fn drill_stays_between_jaws(
  whole: Shape,
  left: Shape,
  hold: Hold,
  drill: Cut,
  limits: Limits,
) {
  require is_safe(hold, left, limits) and is_sound(left, limits.least_wall)
  require drill.side == :inside and every at: Mm, diameter: Mm {
    is_before_mouth = if hold.end == :a { at < drill.span.to } else { at >= drill.span.from }
    if left.has_metal(at, diameter) { is_before_mouth and whole.has_metal(at, diameter) }
  }

  require every ring in whole.rings {
    every at: Mm {
      if ring.span.has(at) and drill.span.has(at) {
        drill.diameter < ring.diameter and left.has_metal(at, ring.diameter - 0.01)
      }
    }
  }

  spec mouth = if hold.end == :a { Mm.units(drill.span.to.units - 1) } else { drill.span.from }

  require left.rings.any(ring => ring.span.has(mouth))

  claim misses_jaws(left, hold, drill, limits)

  rings_cover_every_place(left, left.rings.size)

  // This is the first place between the jaws that the drill comes to.
  spec first = if hold.end == :a {
    Mm.units(min(hold.face, left.span().to).units - 1)
  } else {
    max(hold.face, left.span().from)
  }

  prove left.span().has(first) and is_between_jaws(hold, limits, first)
  prove every ring in left.rings {
    if ring.span.has(first) {
      left.has_metal(first, ring.bore) and length_in_jaws(hold, ring, limits) > 0
    }
  }
}
