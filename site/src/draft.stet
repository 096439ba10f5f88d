// The plan that's on the form, and its review. The two only ever change together.
import ./rules/examples
import ./rules/limits { Limits }
import ./rules/new_step { Operation, new_step }
import ./rules/plan { Plan, Step }
import ./rules/problems as checks
import ./rules/review { Review }

pub var plan = examples.nozzle
pub var review = Review(@plan.bar, @plan.steps, Limits {})
pub live problems = checks.problems(@plan, @review)

// Where the latest change made the check start again. `serial` tells one such change from the next.
pub data Recheck { first: Size, serial: Int }
pub var recheck: Recheck? = none

pub table Tab | label: Str {
  bar         | "Starting bar"
  steps       | "Steps"
  part        | "Finished part"
}

pub var tab = Tab.steps

pub fn open_tab(chosen: Tab) { @tab = chosen }

// A step stays selected as it's moved. If it has gone, the first one is.
var selected_id = 0
pub live selected: Size = @plan.steps.find_where(step => step.id == @selected_id) else 0

pub fn select(index: Size) {
  @selected_id = (@plan.steps.get(index) else return).id
  @tab = :steps
}

fn show(take next: Plan) {
  first = @review.update(next.bar, next.steps, Limits {})
  serial = (@recheck?.serial else 0) + 1
  @recheck = if first < next.steps.size { Recheck { first, serial } } else { none }
  @plan = next
}

pub fn change(make_change: fn(edit Plan)) {
  var next = @plan
  make_change(edit next)
  if next != @plan { show(next) }
}

pub fn add_step(operation: Operation) {
  step = new_step(operation, @review)
  change(it => it.steps.push(step))
  @selected_id = step.id
}

pub fn change_step(id: Int, make_change: fn(edit Step)) {
  change(it => if edit it.steps.first_where(step => step.id == id) is some(step) {
    make_change(edit step)
  })
}

pub fn remove_step(id: Int) {
  index = @plan.steps.find_where(step => step.id == id) else return
  change(it => _ = it.steps.remove(index))
  select(max(index - 1, 0))
}

pub fn move_step(id: Int, to: Size) {
  from = @plan.steps.find_where(step => step.id == id) else return
  change(it => it.move_step(from, to))
  @selected_id = id
}
