// The large drawing of the step that's selected.
import icons { Icon }
import extra/zoomable { Zoomable }
import ../draft
import ../drawing/scene { StepScene }
import ../rules/finish { wanted_rings }
import ../wording { step_detail, step_title }
import ./gauges { Gauges }

pub view StepViewer(index: Size) {
  step = draft.review.steps.get(index) else return
  stage = draft.review.stages[index]
  count = draft.review.steps.size

  <section class="viewer drawing dark" aria-label="Drawing">
    <header>
      <hgroup>
        <p>"Step {index + 1} of {count}"</p>
        <h2>{step_title(step)}" "<small>{step_detail(step)}</small></h2>
      </hgroup>
      <button
        class="icon"
        aria-label="Previous step"
        disabled={index == 0}
        on.click={draft.select(index - 1)}
      >
        <Icon name={icons.chevron_left}/>
      </button>
      <button
        class="icon"
        aria-label="Next step"
        disabled={index + 1 == count}
        on.click={draft.select(index + 1)}
      >
        <Icon name={icons.chevron_right}/>
      </button>
    </header>
    <Zoomable label="Drawing to zoom">
      <StepScene
        step={step}
        stage={stage}
        stock={draft.review.stock}
        wanted={wanted_rings(draft.plan, draft.review.final_shape())}
        limits={draft.review.limits}
        label="The bar after step {index + 1}"
      />
    </Zoomable>
    <footer>
      <Gauges stage={stage} limits={draft.review.limits}/>
      <ul class="legend" aria-label="Key to the drawing">
        <li class="key-chips">"Removed by this step"</li>
        <li class="key-ghost">"Finished part"</li>
        <li class="key-keep-out">"No tools past here"</li>
      </ul>
    </footer>
  </section>
}
