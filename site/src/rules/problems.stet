// Everything that keeps a plan from becoming a job card.
import unicode
import ./cause
import ./fault { Fault }
import ./finish { Mismatch, is_as_drawn, mismatches }
import ./good_step { is_good }
import ./harmless_step { is_harmless }
import ./limits { Limits }
import ./plan { Plan }
import ./review { Review }

pub type Omission = title | member | cuts | sections

// `cause` is the index of an earlier step that removed something that's needed here.
pub type Problem =
  | step(index: Size, fault: Fault, cause: Size?)
  | finish(mismatch: Mismatch, cause: Size?)
  | missing(Omission)

// The review has to be that of this plan.
pub fn problems(plan: Plan, review: Review) -> List<Problem> {
  claim result.is_empty()
    == (review.passes() and is_as_drawn(review.final_shape(), plan.sections) and is_filled_in(plan))

  step_problems(review) + finish_problems(plan, review) + omissions(plan)
}

// Checks a plan from scratch.
pub fn problems_under(plan: Plan, limits: Limits) -> List<Problem> {
  claim result.is_empty() == is_clean(plan, limits)

  problems(plan, Review(plan.bar, plan.steps, limits))
}

// A fault that lasts for several steps is listed once, at the step where it begins.
fn step_problems(review: Review) -> List<Problem> {
  claim result.is_empty() == review.passes()

  // Only a starting bar can be faulted for having no metal. Any other was cut away by a faulty
  // step.
  claim every problem in result {
    problem is :step(index, _, _) and (index == 0 or not review.shape_after(index).rings.is_empty())
  }

  var found = List<Problem>()
  for index, stage in review.stages {
    invariant found.is_empty() == review.stages[..index].all(it => it.faults.is_empty())

    if index > 0 and stage.before.shape.rings.is_empty() { break }

    earlier: List<Fault> = if index == 0 { [] } else { review.stages[index - 1].faults }
    new_faults = stage.faults.filter(fault => not fault.is_left_over(earlier, stage.tool is none))
    found += new_faults.map(fault => :step(index, fault, cause.of_fault(review, index, fault)))
  }

  found
}

fn finish_problems(plan: Plan, review: Review) -> List<Problem> {
  claim result.is_empty()
    == (plan.sections.is_empty() or is_as_drawn(review.final_shape(), plan.sections))

  if plan.sections.is_empty() { return [] }
  mismatches(plan, review.final_shape())
    .map(mismatch => :finish(mismatch, cause.of_mismatch(plan, review, mismatch)))
}

fn omissions(plan: Plan) -> List<Problem> {
  claim result.is_empty() == is_filled_in(plan)

  var found = List<Problem>()
  if plan.steps.all(step => step.action is :grip(_, _)) { found.push(:missing(:cuts)) }
  if plan.sections.is_empty() { found.push(:missing(:sections)) }
  if is_blank(plan.title) { found.push(:missing(:title)) }
  if is_blank(plan.member) { found.push(:missing(:member)) }

  found
}

pub fn is_blank(text: Str) -> Bool { unicode.trim(text).is_empty() }

spec fn is_filled_in(plan: Plan) -> Bool {
  not (is_blank(plan.title) or is_blank(plan.member) or plan.sections.is_empty())
    and plan.steps.any(step => step.action is not :grip(_, _))
}

// What a job card promises: every step is good and does no harm, and the part comes out as it's
// drawn.
pub spec fn is_clean(plan: Plan, limits: Limits) -> Bool {
  review = Review(plan.bar, plan.steps, limits)
  are_good = every i, stage in review.stages {
    is_good(plan.steps[i], stage.before, stage.after, limits)
  }

  are_good
    and review.stages.all(stage => is_harmless(stage, limits))
    and is_as_drawn(review.final_shape(), plan.sections)
    and is_filled_in(plan)
}
