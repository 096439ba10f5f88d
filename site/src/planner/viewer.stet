// The large drawing beside the form, for each of its tabs.
import icons { Icon }
import extra/zoomable { Zoomable }
import ../draft
import ../drawing/scene { PartScene, StepScene, has_keep_out }
import ../rules/finish { wanted_rings }
import ../wording { bar_summary, step_detail, step_title }
import ./gauges { Gauges }
import ./player { PlayButton }

pub view StepViewer(index: Size) {
  var percent: Int? = none

  step = draft.review.steps.get(index) else return
  stage = draft.review.stages[index]
  count = draft.review.steps.size

  <section id="drawing" class="viewer drawing dark" aria-label="Drawing">
    <header>
      <hgroup>
        <p>"Step {index + 1} of {count}"</p>
        <h2>{step_title(step)}" "<small>{step_detail(step, stage)}</small></h2>
      </hgroup>
      <PlayButton percent={edit @percent}/>
      <button
        class="icon"
        aria-label="Previous step"
        disabled={index == 0}
        on.click={draft.select(index - 1)}
      >
        <Icon name={icons.chevron_left}/>
      </button>
      <button
        class="icon"
        aria-label="Next step"
        disabled={index + 1 == count}
        on.click={draft.select(index + 1)}
      >
        <Icon name={icons.chevron_right}/>
      </button>
    </header>
    <Zoomable label="Drawing to zoom">
      <StepScene
        step={step}
        stage={stage}
        stock={draft.review.stock}
        wanted={wanted_rings(draft.plan, draft.review.final_shape())}
        limits={draft.review.limits}
        label="The bar after step {index + 1}"
        percent={@percent}
      />
    </Zoomable>
    <footer>
      <Gauges step={step} stage={stage} limits={draft.review.limits}/>
      <ul class="legend" aria-label="Key to the drawing">
        <li class="key-chips">"Removed by this step"</li>
        <li class="key-ghost">"Finished part"</li>
        if has_keep_out(stage.approach(step, draft.review.limits)) {
          <li class="key-keep-out">"No tools past here"</li>
        }
      </ul>
    </footer>
  </section>
}

pub view BarViewer() {
  <section id="drawing" class="viewer drawing dark" aria-label="Drawing">
    <header>
      <hgroup><p>"Before the first step"</p><h2>{bar_summary(draft.plan.bar)}</h2></hgroup>
    </header>
    <Zoomable label="Drawing to zoom">
      <PartScene shape={draft.review.stock} label="The starting bar"/>
    </Zoomable>
  </section>
}

pub view PartViewer() {
  shape = draft.review.final_shape()
  missed = draft.problems.filter_map(it => if it is :finish(mismatch, _) { mismatch } else { none })
  verdict = if draft.plan.sections.is_empty() {
    "What your steps leave"
  } else if missed.is_empty() {
    "Your steps make this part exactly"
  } else {
    "Your steps don't make this part yet"
  }

  <section id="drawing" class="viewer drawing dark" aria-label="Drawing">
    <header><hgroup><p>"After the last step"</p><h2>{verdict}</h2></hgroup></header>
    <Zoomable label="Drawing to zoom">
      <PartScene
        shape={shape}
        label="The part that the steps leave"
        wanted={wanted_rings(draft.plan, shape)}
        wrong={missed.filter_map(mismatch => mismatch.place())}
      />
    </Zoomable>
    <footer>
      <ul class="legend across" aria-label="Key to the drawing">
        <li class="key-metal">"What the steps leave"</li>
        <li class="key-ghost">"What you want"</li>
        <li class="key-wrong">"Where they differ"</li>
      </ul>
    </footer>
  </section>
}
