// The plan that's on the form, and its review.
import ./rules/examples
import ./rules/limits { Limits }
import ./rules/problems as checks
import ./rules/review { Review }

pub var plan = examples.nozzle
pub var review = Review(@plan.bar, @plan.steps, Limits {})
pub live problems = checks.problems(@plan, @review)

// A step stays selected as it's moved. If it has gone, the first one is.
var selected_id = 0
pub live selected: Size = @plan.steps.find_where(step => step.id == @selected_id) else 0

pub fn select(index: Size) { @selected_id = (@plan.steps.get(index) else return).id }
