// The proof that no run-out ever weakens the bar. It goes by the sizes that the member gave, and
// not by what the check remembers of them.
import ./good_step { runs_out_to }
import ./good_thread { solid_inside, solid_outside }
import ./measure { Mm }
import ./review { Review }
import ./shape { Side }
import ./walls { is_sound }

// After each step, the bar has no gap. Take any two places that have less than the least wall
// between them: whatever bounds the outside at one is a wall's thickness from whatever bounds the
// inside at the other.
pub proof fn stays_in_one_piece(review: Review, index: Size) {
  require review.stages.all(stage => stage.faults.is_empty()) and index < review.stages.size

  spec wall = review.limits.least_wall
  claim is_sound(review.stages[index].after.shape, wall)
  claim every here: Mm, there: Mm, outside: Int, inside: Int {
    if -wall.units <= here.units - there.units <= wall.units
        and is_bounded(review, index, :outside, here, outside)
        and is_bounded(review, index, :inside, there, inside) {
      outside - inside >= wall.units * 2
    }
  }
}

// After this step the bar has metal here, which ends at this diameter, or has been run out to it.
spec fn is_bounded(review: Review, index: Size, side: Side, at: Mm, diameter: Int) -> Bool {
  is_run_out = any i in 0..=index {
    runs_out_to(review.steps[i], review.stages[i].before.shape, review.limits, side, at, diameter)
  }

  review.stages[index].after.shape.rings.any(ring => {
    surface = if side == :outside { solid_outside(ring) } else { solid_inside(ring) }
    ring.span.has(at) and (surface == diameter or is_run_out)
  })
}
