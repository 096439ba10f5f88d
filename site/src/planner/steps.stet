// The list of steps, each with a picture of the shape that it leaves.
import ../draft
import ../drawing/metal { Thumbnail }
import ../rules/plan { Step }
import ../wording { step_detail, step_title }

pub view Steps() {
  <ol class="steps">
    for index, step in draft.plan.steps { <li><StepRow step={step} index={index}/></li> }
  </ol>
}

view StepRow(step: Step, index: Size) {
  stage = draft.review.stages.get(index) else return

  <button
    class="step plain"
    class.faulty={not stage.faults.is_empty()}
    aria-expanded={index == draft.selected}
    aria-label="Step {index + 1}: {step_title(step)}"
    on.click={draft.select(index)}
  >
    <span class="step-number">{index + 1}</span>
    <span class="step-words"><b>{step_title(step)}</b>" "<small>{step_detail(step)}</small></span>
    <Thumbnail stage={stage} stock={draft.review.stock}/>
  </button>
}
