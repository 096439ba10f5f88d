// The form is taken through edits in two tabs, and compared with a check from scratch after each.
import json
import test_tabs { BrowserTab, css, open_tab }
import ./explain { explain }
import ./helpers { choose_file, enter, findings, findings_in_full, start_from, verdict }
import ./rules/desk { Desk }
import ./rules/examples
import ./rules/limits { Limits, Ratio }
import ./rules/plan { Plan }
import ./rules/problems { problems_under }
import ./rules/reorder { suggest_move }
import ./rules/review { Review }
import ./wording { step_detail, step_title }

with test_tabs

type Edit =
  | move_as_suggested
  | remove_second_step
  | undo
  | redo
  | open_example
  | open_file
  | lengthen_in_other_tab
  | change_ratio_in_other_tab
  | reload

// What the form should hold, kept without any of draft.stet.
data Model {
  plan: Plan,
  limits: Limits = Limits {},
  past: List<Plan> = [],
  future: List<Plan> = [],
}

fn Model.set(edit self, plan: Plan) {
  if plan == @plan { return }
  @past.push(@plan)
  (@plan, @future) = (plan, [])
}

fn apply(what: Edit, edit model: Model, tab: BrowserTab, other: BrowserTab) {
  var plan = copy model.plan
  match what {
    :move_as_suggested => {
      problem = problems_under(plan, model.limits).first() else return
      move = suggest_move(plan, Review(plan.bar, plan.steps, model.limits), problem) else return
      tab.click(css(".suggestion button"))
      plan.move_step(move.from, move.to)
      model.set(plan)
    }
    :remove_second_step => if plan.steps.size > 1 {
      tab.click("Step 2: {step_title(plan.steps[1])}")
      tab.click("Remove step")
      plan.steps.remove(1)
      model.set(plan)
    }
    :undo => if model.past.pop() is some(earlier) {
      tab.click("Undo")
      model.future.push(plan)
      model.plan = earlier
    }
    :redo => if model.future.pop() is some(later) {
      tab.click("Redo")
      model.past.push(plan)
      model.plan = later
    }
    :open_example => {
      start_from(tab, "A bushing that's parted off")
      model.set(Plan { ..examples.bushing, member: plan.member })
    }
    :open_file => {
      shaft = Plan { ..examples.shaft, member: "Grace" }
      choose_file(tab, json.encode(shaft).bytes)
      model.set(shaft)
    }
    :lengthen_in_other_tab => {
      plan.bar.length += 10
      other.visit("/")
      other.click("Starting bar")
      enter(other, "Bar length", plan.bar.length.text())
      model = Model { plan, limits: model.limits }
    }
    :change_ratio_in_other_tab => {
      ratio: Ratio = if model.limits.overhang_ratio > 2 { 1.2 } else { 4 }
      other.visit("/limits")
      enter(other, "Unsupported", ratio.text())
      model.limits.overhang_ratio = ratio
    }
    :reload => {
      tab.reload()
      model = Model { plan, limits: model.limits }
    }
  }
}

fn expect_shown(tab: BrowserTab, model: Model) {
  Model { plan, limits, .. } = model
  review = Review(plan.bar, plan.steps, limits)
  explained = problems_under(plan, limits).map(problem => explain(problem, plan, review))
  expect tab.texts(css(".step-words")) == List.filled_by(plan.steps.size, i => {
    "{step_title(plan.steps[i])} {step_detail(plan.steps[i], review.stages[i])}"
  })

  expect findings_in_full(tab) == explained.map(it => "{it.place} {it.title} {it.detail}")
  expect tab.texts(css(".passes .step-number"))
    == List
      .filled_by(plan.steps.size, i => i)
      .filter(i => review.stages[i].faults.is_empty())
      .map(i => "{i + 1}")
  expect tab.is_disabled("Undo") == model.past.is_empty()
}

// After each edit the form shows a check from scratch, and in the end Submit agrees with it.
fn follow(edits: [Edit]) {
  (tab, other) = (open_tab("/"), open_tab("/limits"))
  enter(tab, "Your name", "Ada")
  var model = Model { plan: examples.nozzle }
  model.set(Plan { ..model.plan, member: "Ada" })
  for what in edits {
    apply(what, edit model, tab, other)
    expect_shown(tab, model)
  }

  is_clean = verdict(tab) == ["The plan is clean"]
  tab.press_in("Submit to the steward", "enter")
  cards = json.try_decode<Desk>(tab.stored(:local, "desk") else "")?.cards else []
  expect cards.map(card => card.plan) == if is_clean { [model.plan.renumbered()] } else { [] }
}

test "the form follows each way of changing the plan or the limits, after each other way" {
  set_time_limit(120s)
  first = each(0..Edit.all.size)
  follow(Edit.all.flat_map(second => [Edit.all[first], second]))
}

test "a step that's moved by hand is rechecked from scratch" {
  tab = open_tab("/")
  var model = Model { plan: examples.nozzle }, moved = copy examples.nozzle
  tab.focus("Move Grip end B")
  for key in ["space", "up", "space"] { tab.press(key) }
  moved.steps.swap(3, 4)
  model.set(moved)
  expect_shown(tab, model)
}

test "a tab that missed a change to the limits can't submit under the old ones" {
  tab = open_tab("/")
  start_from(tab, "A bushing that's parted off")
  enter(tab, "Your name", "Ada")
  tab.store(:local, "desk", `{"limits": {"jaw_clearance": 11}, "cards": []}`, is_heard: false)
  expect tab.is_visible("The plan is clean")
  tab.click("Submit to the steward")
  expect tab.address() == "/" and tab.is_visible("Only a clean plan can be submitted.")
  expect findings(tab) == ["Cut too close to the jaws", "Cut too close to the jaws"]
}
