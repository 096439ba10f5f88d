// The plan that's on the form, and its review.
import storage
import extra/undo { History }
import widgets/toasts
import ./rules/checked { CheckedPlan }
import ./rules/examples
import ./rules/facing { Facing, facing_of, switched }
import ./rules/measure { mm }
import ./rules/new_step { Operation, new_step }
import ./rules/plan { Plan, Step }
import ./rules/review { Review }
import ./shop

live saved = storage.slot("draft", examples.nozzle, on.outside_change: follow_other_tab())

pub live is_unreadable = @saved.is_unreadable

// The form is only drawn from `shown`, so it never waits for `follow_limits` to catch up.
var latest = CheckedPlan(@saved.value, shop.limits)
live shown = @latest.under(shop.limits)

pub live plan = @shown.plan
pub live review = @shown.review
pub live problems = @shown.problems()

tested claim @review == Review(@plan.bar, @plan.steps, shop.limits)

var history = History<Plan>.new()
pub live can_undo = @history.can_undo()
pub live can_redo = @history.can_redo()

// Where the latest change made the check start again. `serial` tells one such change from the next.
pub data Recheck { first: Size, serial: Int }
pub var recheck: Recheck? = none

pub table Tab | label: Str {
  bar         | "Starting bar"
  steps       | "Steps"
  part        | "Finished part"
}

pub var tab = Tab.steps

pub fn open_tab(chosen: Tab) { @tab = chosen }

// A step stays selected as it's moved. If it has gone, the first one is.
var selected_id = step_to_show(@review)
pub live selected: Size = @plan.steps.find_where(step => step.id == @selected_id) else 0

pub fn select(index: Size) {
  @selected_id = (@plan.steps.get(index) else return).id
  @tab = :steps
}

fn show(take next: Plan) {
  first = @latest.update(next, shop.limits)
  serial = (@recheck?.serial else 0) + 1
  @recheck = if first < @plan.steps.size { Recheck { first, serial } } else { none }
}

task follow_limits {
  restart on shop.limits

  if shop.limits != @latest.review.limits { show(@plan) }
}

fn keep(take next: Plan) {
  show(next)
  @saved.set(@plan)
}

// Undo would erase the other tab's work, so the history goes.
fn follow_other_tab() {
  @history.clear()
  show(@saved.value)
}

pub fn change(make_change: fn(edit Plan)) {
  var next = @plan
  make_change(edit next)
  if next == @plan { return }
  @history.record(@plan)
  keep(next)
}

pub fn undo() {
  var next = @plan
  if @history.undo(edit next) { keep(next) }
}

pub fn redo() {
  var next = @plan
  if @history.redo(edit next) { keep(next) }
}

// Replaces the whole plan, in a way that can be undone.
pub fn open(other: Plan) {
  if other.renumbered() != @plan { toasts.show("Plan opened. Undo brings back the last one.") }
  change(it => it = other.renumbered())
  @selected_id = step_to_show(@review)
  @tab = :steps
}

// A plan opens at its first problem, or else at its last step.
fn step_to_show(opened: Review) -> Int {
  first_faulty = opened.stages.find_where(stage => not stage.faults.is_empty())
  opened.steps.get(first_faulty else (opened.steps.size - 1))?.id else 0
}

pub fn add_step(operation: Operation) {
  step = new_step(operation, @review)
  change(it => it.steps.push(step))
  @selected_id = step.id
}

pub fn change_step(id: Int, make_change: fn(edit Step)) {
  change(it => if edit it.steps.first_where(step => step.id == id) is some(step) {
    make_change(edit step)
  })
}

// Gives a Face step's size in the chosen way, and keeps its cut.
pub fn choose_facing(id: Int, chosen: Facing) {
  index = @plan.steps.find_where(step => step.id == id) else return
  (action, shape) = (@plan.steps[index].action, @review.shape_after(index))
  if facing_of(action) == chosen { return }
  other = switched(action, shape) else {
    length = mm(shape.span().length())
    notice = "The bar is {length} mm long at this step. Give a size that's less, and then switch."
    toasts.show(notice, kind: :warning, duration: 15s)
    return
  }

  change_step(id, it => it.action = other)
}

pub fn remove_step(id: Int) {
  index = @plan.steps.find_where(step => step.id == id) else return
  change(it => _ = it.steps.remove(index))
  select(max(index - 1, 0))
}

pub fn move_step(id: Int, to: Size) {
  from = @plan.steps.find_where(step => step.id == id) else return
  change(it => it.move_step(from, to))
  select(to)
}
