// Looks for one step to move that would put every step right.
import ./finish { mismatches }
import ./plan { Plan }
import ./problems { Problem }
import ./review { Review }
import ./shape { Shape, merged }

// `to` is the index that the step has afterward.
pub data Move { from: Size, to: Size }

// Only the faulty step and its cause are tried, and the shortest move is preferred.
pub fn suggest_move(plan: Plan, review: Review, problem: Problem) -> Move? {
  :step(index, _, cause) = problem else return none
  var moves = List<Move>()
  for to in 0..plan.steps.size {
    if cause is some(earlier) and to > earlier { moves.push(Move { from: earlier, to }) }
    if to != index { moves.push(Move { from: index, to }) }
  }

  moves.sort_by(move => (move.to - move.from).abs())
  moves.first_where(move => cures(move, plan, review))
}

// Cuts are measured from the ends as they stand, so a move can change the part that's made. That's
// only accepted if the part then comes out right.
fn cures(move: Move, plan: Plan, review: Review) -> Bool {
  var moved = copy plan, trial = copy review
  moved.move_step(move.from, move.to)
  _ = trial.update(moved.bar, moved.steps, review.limits)
  shape = trial.final_shape()
  trial.passes() and (mismatches(moved, shape).is_empty() or is_same(shape, review.final_shape()))
}

fn is_same(a: Shape, b: Shape) -> Bool { merged(a.rings) == merged(b.rings) }
