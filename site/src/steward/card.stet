// A job card, as the steward reads it and the member takes it to the lathe.
import icons { Icon }
import locale
import router
import ../draft
import ../drawing/metal { Thumbnail }
import ../drawing/scene { PartScene }
import ../explain { explain }
import ../layout { Layout }
import ../planner/gauges { Gauges }
import ../rules/desk { Card }
import ../rules/plan { Plan }
import ../rules/problems { Problem, problems }
import ../rules/review { Review }
import ../shop
import ../wording { bar_summary, section_summary, step_detail, step_title }
import ./decision { Decision }

pub view CardScreen(number: Int) at "/cards/{number}" in Layout {
  <title>"Job card {number} · Lathe Job Approval"</title>
  if shop.desk.card(number) is some(card) {
    <CardPage card={card}/>
  } else {
    <main class="flow narrow">
      <h1>"There's no job card {number} here"</h1>
      <p>"Cards are kept in the browser that they were submitted from."</p>
    </main>
  }
}

// The plan is checked afresh, since the limits may have changed after it was submitted.
view CardPage(card: Card) {
  live review = Review(card.plan.bar, card.plan.steps, shop.limits)
  live found = problems(card.plan, @review)

  <main class="card-page" data-material={card.plan.bar.material.name}>
    <article class="job-card light">
      <Heading card={card}/>
      if not @found.is_empty() {
        <Lapsed found={@found} plan={card.plan} review={@review}/>
      }
      <Part plan={card.plan} review={@review}/>
      <Operations review={@review}/>
    </article>
    <aside>
      <Decision card={card} is_clean={@found.is_empty()}/>
      <div class="row">
        <button on.click={Window.print()}><Icon name={icons.printer}/>"Print"</button>
        <button
          on.click={
            draft.open(card.plan)
            router.push("/")
          }
        >
          <Icon name={icons.pencil}/>"Copy to the form"
        </button>
      </div>
    </aside>
  </main>
}

view Heading(card: Card) {
  status = card.status(shop.limits)

  <header>
    <hgroup>
      <p>"Lathe job card {card.number}"</p>
      <h1>{card.plan.title}</h1>
    </hgroup>
    <p class="stamp {status.name}">{status.label}</p>
  </header>
  <dl class="facts">
    <div><dt>"Member"</dt><dd>{card.plan.member}</dd></div>
    <div><dt>"Starting bar"</dt><dd>{bar_summary(card.plan.bar)}</dd></div>
    <div><dt>"Submitted"</dt><dd>{locale.date_time(card.submitted)}</dd></div>
    if card.verdict is :approved(signature) | :returned(signature) {
      <div>
        <dt>
          if card.verdict is :approved(_) { "Approved by" } else { "Sent back by" }
        </dt>
        <dd>"{signature.steward}, {locale.date_time(signature.at)}"</dd>
      </div>
      if not signature.note.is_empty() {
        <div class="note"><dt>"Steward's note"</dt><dd>{signature.note}</dd></div>
      }
    }
  </dl>
}

view Lapsed(found: [Problem], plan: Plan, review: Review) {
  <div class="breaches" role="alert">
    <b>"Don't run this job. It doesn't pass the shop's present limits."</b>
    <ul>
      for i, problem in found key i {
        said = explain(problem, plan, review)
        <li>"{said.place}: {said.detail}"</li>
      }
    </ul>
  </div>
}

view Part(plan: Plan, review: Review) {
  <section class="part">
    <PartScene shape={review.final_shape()} label="The finished part"/>
    <div>
      <h2>"Finished, from end A"</h2>
      <ol>
        for i, section in plan.sections key i {
          <li>{section_summary(section)}</li>
        }
      </ol>
    </div>
  </section>
}

view Operations(review: Review) {
  <h2>"Steps"</h2>
  <ol class="operations">
    for index, step in review.steps key index {
      stage = review.stages[index]
      <li class.faulty={not stage.faults.is_empty()}>
        <span class="step-number">{index + 1}</span>
        <Thumbnail stage={stage} stock={review.stock}/>
        <span class="step-words">
          <b>{step_title(step)}</b>" "<small>{step_detail(step, stage)}</small>
        </span>
        <Gauges step={step} stage={stage} limits={review.limits}/>
      </li>
    }
  </ol>
}
