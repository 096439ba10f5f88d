// The list of steps, each with a picture of the shape that it leaves.
import icons { Icon }
import extra/sortable { Sortable }
import ../draft
import ../drawing/metal { Thumbnail }
import ../fields { finish_typing }
import ../rules/new_step { Operation }
import ../rules/plan { Step, most_rows }
import ../wording { step_detail, step_title }
import ./step_editor { StepEditor }

pub view Steps() {
  is_full = draft.plan.steps.size == most_rows

  if draft.plan.steps.is_empty() {
    <p class="empty">
      "There are no steps yet. Begin with a grip, which puts the bar in the chuck."
    </p>
  }
  <Sortable
    class="steps"
    items={draft.plan.steps}
    id={step => step.id}
    name={step => step_title(step)}
    label="Steps"
    by_handle_only
    on.move={move_step(value.id, value.to.index)}
  >
    view row(step) { <StepRow step={step}/> }
  </Sortable>
  <p class="recheck-note" role="status">
    if draft.recheck is some(recheck) { {describe_recheck(recheck.first, draft.plan.steps.size)} }
  </p>
  <div class="add-step" role="group" aria-label="Add a step">
    for operation in Operation.all {
      <button
        aria-label="Add a step: {operation.label}"
        disabled={is_full}
        on.click={draft.add_step(operation)}
      >
        <Icon name={icons.plus}/>{operation.label}
      </button>
    }
  </div>
  if is_full {
    <p class="muted">"A plan has room for {most_rows} steps."</p>
  }
}

// A finger that drags leaves the focus where it was, and the move may close that step's fields.
action move_step(id: Int, to: Size) {
  queue if running

  await finish_typing()
  draft.move_step(id, to)
}

fn describe_recheck(first: Size, count: Size) -> Text {
  if first + 1 == count {
    "Rechecked step {count}."
  } else {
    "Rechecked steps {first + 1} to {count}."
  }
}

table Standing | words: Str {
  passes       | "passes"
  faulty       | "has a problem"
  affected     | "is affected by an earlier problem"
}

fn standing(index: Size) -> Standing {
  if draft.review.stages[index].faults.is_empty() { return :passes }
  is_own = draft.problems.any(problem => problem is :step(at, _, _) and at == index)
  if is_own { :faulty } else { :affected }
}

view StepRow(step: Step) {
  index = draft.plan.steps.find_where(other => other.id == step.id) else return
  is_selected = index == draft.selected
  stage = draft.review.stages[index]
  detail = step_detail(step, stage)

  <div class="step-row {standing(index).name}" class.selected={is_selected}>
    <button
      class="step plain"
      aria-expanded={is_selected}
      aria-label="Step {index + 1}: {step_title(step)}"
      aria-description="{detail}. It {standing(index).words}."
      on.click={draft.select(index)}
    >
      <span class="step-number">{index + 1}</span>
      <span class="step-words"><b>{step_title(step)}</b>" "<small>{detail}</small></span>
      if standing(index) == :faulty { <Icon name={icons.triangle_alert}/> }
      <Thumbnail stage={stage} stock={draft.review.stock}/>
      if draft.recheck is some(recheck) and index >= recheck.first {
        <span
          class="sweep"
          key={recheck.serial}
          style.animation-delay="{(index - recheck.first) * 45}ms"
        ></span>
      }
    </button>
    if is_selected { <StepEditor step={step}/> }
  </div>
}
