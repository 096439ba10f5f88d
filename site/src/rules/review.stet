// A plan's steps, each with what came of it. After a change, the steps that come before the first
// difference keep their results, and every later one is checked again.
import ./good_step { has_run_out, is_good, runs_out_to }
import ./good_thread { solid_inside, solid_outside }
import ./limits { Limits }
import ./measure { Mm }
import ./plan { Bar, Step }
import ./shape { Shape, Side }
import ./stage { Stage, Work, adds_nothing, is_harmless, perform }
import ./walls { is_sound, leave_walls }

pub type Review {
  pub readonly stock: Shape,
  pub readonly limits: Limits,
  pub readonly steps: List<Step>,
  pub readonly stages: List<Stage>,
}
  // No result is ever stale. Each is that of its step, on the work as the step before left it.
  claim @stages.size == @steps.size
  claim every i in 0..@stages.size {
    @stages[i] == perform(work_before(@stock, @stages, i), @steps[i], @limits)
  }
  claim every i in 0..@stages.size { @stages[i].before == work_before(@stock, @stages, i) }
  claim every stage in @stages { adds_nothing(stage.before.shape, stage.after.shape) }
  claim every stage in @stages { not stage.faults.is_empty() or is_harmless(stage, @limits) }
  claim every i, stage in @stages {
    stage.faults.is_empty() == is_good(@steps[i], stage.before, stage.after, @limits)
  }
  // Each of those calls returned, so a lemma can go by what it did.
  claim every i in 0..@stages.size { perform(@stages[i].before, @steps[i], @limits) returns _ }

fn work_before(stock: Shape, stages: [Stage], index: Size) -> Work {
  if index == 0 { Work { shape: stock } } else { stages[index - 1].after }
}

pub fn Review.new(bar: Bar, steps: [Step], limits: Limits) -> Review {
  claim result.stock == bar.shape() and result.steps == steps and result.limits == limits

  var review = Review { stock: bar.shape(), limits, steps: [], stages: [] }
  _ = review.update(bar, steps, limits)
  review
}

// Returns the index of the first step that was checked again.
pub fn Review.update(edit self, bar: Bar, steps: [Step], limits: Limits) -> Size {
  spec is_same_setup = old @stock == bar.shape() and old @limits == limits
  claim @stock == bar.shape() and @steps == steps and @limits == limits
  claim result == if is_same_setup { first_difference(old @steps, steps) } else { 0 }

  stock = bar.shape()
  first = if stock == @stock and limits == @limits { first_difference(@steps, steps) } else { 0 }
  var stages = @stages[..first].list()
  for i in first..steps.size {
    stages.push(perform(work_before(stock, stages, i), steps[i], limits))
  }

  self = Review { stock, limits, steps, stages }
  first
}

fn first_difference(before: [Step], after: [Step]) -> Size {
  spec shorter = min(before.size, after.size)
  claim result <= shorter and every i in 0..result { before[i] == after[i] }
  claim result == shorter or before[result] != after[result]

  var same = 0
  while same < min(before.size, after.size) and before[same] == after[same] { same += 1 }

  same
}

// The shape once `count` steps are done.
pub fn Review.shape_after(self, count: Size) -> Shape {
  if count == 0 { @stock } else { @stages[count - 1].after.shape }
}

pub fn Review.final_shape(self) -> Shape { @shape_after(@stages.size) }

pub fn Review.passes(self) -> Bool {
  claim result
    == every i, stage in @stages { is_good(@steps[i], stage.before, stage.after, @limits) }
  claim if result { @stages.all(stage => is_harmless(stage, @limits)) }

  @stages.all(stage => stage.faults.is_empty())
}

// Metal that's gone after one step is gone after every later one, even in a faulty plan.
pub proof fn metal_never_returns(review: Review, earlier: Size, later: Size) {
  require earlier <= later <= review.stages.size
  claim adds_nothing(review.shape_after(earlier), review.shape_after(later))

  if earlier < later { metal_never_returns(review, earlier, later - 1) }
}

// However a plan came to be in its present order, its results are those of a check from scratch.
pub proof fn history_is_irrelevant(edited: Review, fresh: Review, index: Size) {
  require edited.stock == fresh.stock and edited.limits == fresh.limits
  require edited.steps == fresh.steps and index < edited.steps.size
  claim edited.stages[index] == fresh.stages[index]

  if index > 0 { history_is_irrelevant(edited, fresh, index - 1) }
}

// After each step of a plan that passes, the bar has no gap. Take any two places that have less
// than the least wall between them: whatever bounds the outside at one is a wall's thickness from
// whatever bounds the inside at the other. The run-outs here come from the sizes that the member
// gave, and not from what the check remembers of them.
pub proof fn stays_in_one_piece(review: Review, index: Size) {
  require review.stages.all(stage => stage.faults.is_empty()) and index < review.stages.size

  spec wall = review.limits.least_wall
  claim is_sound(review.stages[index].after.shape, wall)
  claim every here: Mm, there: Mm, outside: Int, inside: Int {
    if -wall.units <= here.units - there.units <= wall.units
        and is_bounded(review, index, :outside, here, outside)
        and is_bounded(review, index, :inside, there, inside) {
      outside - inside >= wall.units * 2
    }
  }

  remembers_run_outs(review, index)
  walls_hold_everywhere(review.stages[index].after, wall)
}

spec fn has_surface(work: Work, side: Side, at: Mm, diameter: Int) -> Bool {
  work.shape.rings.any(ring => {
    surface = if side == :outside { solid_outside(ring) } else { solid_inside(ring) }
    ring.span.has(at) and (surface == diameter or has_run_out(work, side, at, diameter))
  })
}

proof fn walls_hold_everywhere(work: Work, wall: Mm) {
  require wall > 0 and is_sound(work.shape, wall) and leave_walls(work.run_outs, work.shape, wall)
  claim every here: Mm, there: Mm, outside: Int, inside: Int {
    if -wall.units <= here.units - there.units <= wall.units
        and has_surface(work, :outside, here, outside)
        and has_surface(work, :inside, there, inside) {
      outside - inside >= wall.units * 2
    }
  }
}

proof fn remembers_run_outs(review: Review, index: Size) {
  require review.stages.all(stage => stage.faults.is_empty()) and index < review.stages.size
  claim every side: Side, at: Mm, diameter: Int {
    if is_run_out(review, index, side, at, diameter) {
      has_run_out(review.stages[index].after, side, at, diameter)
    }
  }

  if index > 0 { remembers_run_outs(review, index - 1) }
}

// After this step the bar has metal here, which ends at this diameter, or has been run out to it.
spec fn is_bounded(review: Review, index: Size, side: Side, at: Mm, diameter: Int) -> Bool {
  review.stages[index].after.shape.rings.any(ring => {
    surface = if side == :outside { solid_outside(ring) } else { solid_inside(ring) }
    ring.span.has(at) and (surface == diameter or is_run_out(review, index, side, at, diameter))
  })
}

spec fn is_run_out(review: Review, index: Size, side: Side, at: Mm, diameter: Int) -> Bool {
  any i in 0..=index {
    runs_out_to(review.steps[i], review.stages[i].before.shape, review.limits, side, at, diameter)
  }
}
