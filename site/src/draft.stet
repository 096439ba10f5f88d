// The plan that's on the form, and its review.
import ./rules/examples
import ./rules/limits { Limits }
import ./rules/review { Review }

pub var plan = examples.nozzle
pub var review = Review(@plan.bar, @plan.steps, Limits {})
