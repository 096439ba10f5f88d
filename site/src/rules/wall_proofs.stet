// Proves that the walls hold at every step of a plan that passes. None of this is ever run.
import ./good_step { has_run_out, runs_out_to }
import ./good_thread { solid_inside, solid_outside }
import ./measure { Mm }
import ./review { Review }
import ./shape { Side }
import ./sound_walls { is_sound, is_sound_at_run_outs }
import ./work { Work }

// After each step of a plan that passes, the bar has no gap. Take any two places that have less
// than the least wall between them: whatever bounds the outside at one is a wall's thickness from
// whatever bounds the inside at the other. The run-outs here come from the sizes that the member
// gave, and not from what the check remembers of them.
pub proof fn stays_in_one_piece(review: Review, index: Size) {
  require review.stages.all(stage => stage.faults.is_empty()) and index < review.stages.size

  spec wall = review.limits.least_wall
  claim is_sound(review.stages[index].after.shape, wall)
  claim every here: Mm, there: Mm, outside: Int, inside: Int {
    if -wall.units <= here.units - there.units <= wall.units
        and is_bounded(review, index, :outside, here, outside)
        and is_bounded(review, index, :inside, there, inside) {
      outside - inside >= wall.units * 2
    }
  }

  remembers_run_outs(review, index)
  walls_hold_everywhere(review.stages[index].after, wall)
}

spec fn has_surface(work: Work, side: Side, at: Mm, diameter: Int) -> Bool {
  work.shape.rings.any(ring => {
    surface = if side == :outside { solid_outside(ring) } else { solid_inside(ring) }
    ring.span.has(at) and (surface == diameter or has_run_out(work, side, at, diameter))
  })
}

proof fn walls_hold_everywhere(work: Work, wall: Mm) {
  require wall > 0
    and is_sound(work.shape, wall)
    and is_sound_at_run_outs(work.run_outs, work.shape, wall)
  claim every here: Mm, there: Mm, outside: Int, inside: Int {
    if -wall.units <= here.units - there.units <= wall.units
        and has_surface(work, :outside, here, outside)
        and has_surface(work, :inside, there, inside) {
      outside - inside >= wall.units * 2
    }
  }
}

proof fn remembers_run_outs(review: Review, index: Size) {
  require review.stages.all(stage => stage.faults.is_empty()) and index < review.stages.size
  claim every side: Side, at: Mm, diameter: Int {
    if is_run_out(review, index, side, at, diameter) {
      has_run_out(review.stages[index].after, side, at, diameter)
    }
  }

  if index > 0 { remembers_run_outs(review, index - 1) }
}

// After this step the bar has metal here, which ends at this diameter, or has been run out to it.
spec fn is_bounded(review: Review, index: Size, side: Side, at: Mm, diameter: Int) -> Bool {
  review.stages[index].after.shape.rings.any(ring => {
    surface = if side == :outside { solid_outside(ring) } else { solid_inside(ring) }
    ring.span.has(at) and (surface == diameter or is_run_out(review, index, side, at, diameter))
  })
}

spec fn is_run_out(review: Review, index: Size, side: Side, at: Mm, diameter: Int) -> Bool {
  any i in 0..=index {
    runs_out_to(review.steps[i], review.stages[i].before.shape, review.limits, side, at, diameter)
  }
}
