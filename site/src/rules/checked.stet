// A plan together with its review, so that neither can change without the other.
import ./limits { Limits }
import ./plan { Plan }
import ./problems { Problem, is_clean, problems }
import ./review { Review, history_is_irrelevant }

pub type CheckedPlan { pub readonly plan: Plan, pub readonly review: Review }
  claim @review.stock == @plan.bar.shape() and @review.steps == @plan.steps

pub fn CheckedPlan.new(plan: Plan, limits: Limits) -> CheckedPlan {
  claim result.plan == plan and result.review.limits == limits

  CheckedPlan { plan, review: Review(plan.bar, plan.steps, limits) }
}

// Returns the index of the first step that was checked again.
pub fn CheckedPlan.update(edit self, take plan: Plan, limits: Limits) -> Size {
  claim @plan == old plan and @review.limits == limits

  first = @review.update(plan.bar, plan.steps, limits)
  @plan = plan
  first
}

// The same plan, checked against these limits.
pub fn CheckedPlan.under(self, limits: Limits) -> CheckedPlan {
  claim result.plan == @plan and result.review.limits == limits

  if limits == @review.limits { self } else { CheckedPlan(@plan, limits) }
}

pub fn CheckedPlan.problems(self) -> List<Problem> {
  // However the plan came to be as it is, it's called clean exactly when the desk would take it.
  claim result.is_empty() == is_clean(@plan, @review.limits)

  proof is_as_if_fresh(self)
  problems(@plan, @review)
}

pub proof fn is_as_if_fresh(checked: CheckedPlan) {
  spec fresh = Review(checked.plan.bar, checked.plan.steps, checked.review.limits)
  claim checked.review == fresh

  // Each step's result depends only on the steps before it.
  prove every i in 0..fresh.stages.size { checked.review.stages[i] == fresh.stages[i] } by {
    history_is_irrelevant(checked.review, fresh, i)
  }
}
