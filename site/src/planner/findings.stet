// What the check found. Pressing a problem shows the place that it's about.
import icons { Icon }
import router
import widgets/toasts
import ../draft
import ../explain { Explanation, explain, explain_invalid_size }
import ../fields { SizesForm }
import ../invalid_sizes { focus_invalid_size, page_has_invalid_size }
import ../rules/problems { Problem }
import ../rules/reorder { suggest_move }
import ../shop

pub view Findings() {
  // Text that isn't a size never reaches the plan, so the plan's own problems leave it out.
  live count = draft.problems.size + invalid_sizes.listed.size

  <SizesForm/>
  <section class="findings" class.clean={@count == 0} aria-label="Check">
    <header>
      <Icon name={if @count == 0 { icons.circle_check } else { icons.triangle_alert }}/>
      <h2 aria-live="polite">
        if @count == 0 {
          "The plan is clean"
        } else {
          "{@count.with_noun("thing", "things")} to fix"
        }
      </h2>
      // This is never disabled or replaced, since the field that's being left may change the
      // verdict.
      <button class.primary={@count == 0} on.click={submit()}>"Submit to the steward"</button>
    </header>
    <ul>
      for index, field in invalid_sizes.listed key field {
        <li><InvalidSize index={index} field={field}/></li>
      }
      for i, problem in draft.problems key i {
        <li>
          <Finding problem={problem}/>
          if i == 0 { <Suggestion problem={problem}/> }
        </li>
      }
    </ul>
    if @count == 0 { <AllClear/> }
  </section>
}

view AllClear() {
  <p class="all-clear">
    "Every grip holds, every cut clears the jaws, and the part comes out to size."
    if shop.desk.waiting_card(draft.plan.renumbered()) is some(card) {
      " " <a href="/cards/{card.number}">"It's waiting as job card {card.number}."</a>
    }
  </p>
}

fn submit() {
  if page_has_invalid_size() {
    focus_invalid_size()
    return
  }

  number = shop.submit(draft.plan.renumbered()) catch refusal {
    if refusal == :unreadable {
      toasts.show("Nothing can be submitted until the saved limits are replaced.", kind: :error)
      return
    }

    toasts.show("Only a clean plan can be submitted.", kind: :warning)
    if draft.problems.first() is some(problem) { show(problem) }
    return
  }

  router.push("/cards/{number}")
}

view InvalidSize(index: Size, field: Str) {
  said = explain_invalid_size(field)

  <FindingButton said={said} on.click={focus_invalid_size(index: index)}/>
}

view Finding(problem: Problem) {
  said = explain(problem, draft.plan, draft.review)

  <FindingButton said={said} is_omission={problem is :missing(_)} on.click={show(problem)}/>
}

view FindingButton(said: Explanation, is_omission: Bool = false, on.click) {
  <button class="finding plain" class.omission={is_omission} on.click={on.click()}>
    <span class="finding-place">{said.place}</span>
    " "
    <span class="finding-words"><b>{said.title}</b>" "<span>{said.detail}</span></span>
  </button>
}

view Suggestion(problem: Problem) {
  move = suggest_move(draft.plan, draft.review, problem) else return
  side = if move.to > move.from { "after" } else { "before" }

  <p class="suggestion">
    <Icon name={icons.lightbulb}/>
    <span>"Every step passes in another order."</span>
    <button class="small" on.click={draft.move_step(draft.plan.steps[move.from].id, move.to)}>
      "Move step {move.from + 1} {side} step {move.to + 1}"
    </button>
  </p>
}

fn show(problem: Problem) {
  match problem {
    :step(index, _, _) => draft.select(index)
    :finish(_, _) | :missing(:sections) => draft.open_tab(:part)
    :missing(:cuts) => draft.open_tab(:steps)
    :missing(:title) => Window.focus("title")
    :missing(:member) => Window.focus("member")
  }

  // On a small screen the drawing is far above the problems.
  if problem is :step(_, _, _) | :finish(_, _) | :missing(:sections) {
    Window.scroll_into_view("drawing")
  }
}
