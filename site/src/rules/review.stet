// A plan's steps, each with what came of it. After a change, the steps that come before the first
// difference keep their results, and every later one is checked again.
import ./good_step { is_good }
import ./harmless_step { adds_nothing, is_harmless }
import ./limits { Limits }
import ./plan { Bar, Step }
import ./shape { Shape }
import ./stage { Stage, perform }
import ./work { Work }

pub type Review {
  pub readonly stock: Shape,
  pub readonly limits: Limits,
  pub readonly steps: List<Step>,
  pub readonly stages: List<Stage>,
}
  // No result is ever stale. Each is that of its step, on the work as the step before left it.
  claim @stages.size == @steps.size
  claim every i in 0..@stages.size {
    @stages[i] == perform(work_before(@stock, @stages, i), @steps[i], @limits)
  }
  claim every i in 0..@stages.size { @stages[i].before == work_before(@stock, @stages, i) }
  claim every stage in @stages { adds_nothing(stage.before.shape, stage.after.shape) }
  claim every stage in @stages { not stage.faults.is_empty() or is_harmless(stage, @limits) }
  claim every i, stage in @stages {
    stage.faults.is_empty() == is_good(@steps[i], stage.before, stage.after, @limits)
  }
  // Each of those calls returned, so a lemma can go by what it did.
  claim every i in 0..@stages.size { perform(@stages[i].before, @steps[i], @limits) returns _ }

fn work_before(stock: Shape, stages: [Stage], index: Size) -> Work {
  if index == 0 { Work { shape: stock } } else { stages[index - 1].after }
}

pub fn Review.new(bar: Bar, steps: [Step], limits: Limits) -> Review {
  claim result.stock == bar.shape() and result.steps == steps and result.limits == limits

  var review = Review { stock: bar.shape(), limits, steps: [], stages: [] }
  _ = review.update(bar, steps, limits)
  review
}

// Returns the index of the first step that was checked again.
pub fn Review.update(edit self, bar: Bar, steps: [Step], limits: Limits) -> Size {
  spec is_same_setup = old @stock == bar.shape() and old @limits == limits
  claim @stock == bar.shape() and @steps == steps and @limits == limits
  claim result == if is_same_setup { first_difference(old @steps, steps) } else { 0 }

  stock = bar.shape()
  first = if stock == @stock and limits == @limits { first_difference(@steps, steps) } else { 0 }
  var stages = @stages[..first].list()
  for i in first..steps.size {
    stages.push(perform(work_before(stock, stages, i), steps[i], limits))
  }

  self = Review { stock, limits, steps, stages }
  first
}

fn first_difference(before: [Step], after: [Step]) -> Size {
  spec shorter = min(before.size, after.size)
  claim result <= shorter and every i in 0..result { before[i] == after[i] }
  claim result == shorter or before[result] != after[result]

  var same = 0
  while same < min(before.size, after.size) and before[same] == after[same] { same += 1 }

  same
}

// The shape once `count` steps are done.
pub fn Review.shape_after(self, count: Size) -> Shape {
  if count == 0 { @stock } else { @stages[count - 1].after.shape }
}

pub fn Review.final_shape(self) -> Shape { @shape_after(@stages.size) }

pub fn Review.passes(self) -> Bool {
  claim result
    == every i, stage in @stages { is_good(@steps[i], stage.before, stage.after, @limits) }
  claim if result { @stages.all(stage => is_harmless(stage, @limits)) }

  @stages.all(stage => stage.faults.is_empty())
}

// Metal that's gone after one step is gone after every later one, even in a faulty plan.
pub proof fn metal_never_returns(review: Review, earlier: Size, later: Size) {
  require earlier <= later <= review.stages.size
  claim adds_nothing(review.shape_after(earlier), review.shape_after(later))

  if earlier < later { metal_never_returns(review, earlier, later - 1) }
}

// However a plan came to be in its present order, its results are those of a check from scratch.
pub proof fn history_is_irrelevant(edited: Review, fresh: Review, index: Size) {
  require edited.stock == fresh.stock and edited.limits == fresh.limits
  require edited.steps == fresh.steps and index < edited.steps.size
  claim edited.stages[index] == fresh.stages[index]

  if index > 0 { history_is_irrelevant(edited, fresh, index - 1) }
}
