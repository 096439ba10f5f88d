// Plays the plan from its first step, and stops at the first one that has a problem.
import icons { Icon }
import ../draft
import ../fields { is_size_being_typed }
import ../invalid_sizes { focus_invalid_size, page_has_invalid_size }
import ../rules/plan { Plan }

const step_ms = 1300.0
const pause = 450ms

// `percent` is how far the selected step has got, or none if it's at rest.
pub view PlayButton(edit percent: Int?) {
  var is_playing = false

  // Playing closes the selected step's fields, which would drop text that isn't a size.
  fn start() {
    if page_has_invalid_size() { focus_invalid_size() } else { @is_playing = true }
  }

  fn stop() { (@is_playing, @percent) = (false, none) }

  task play {
    run while @is_playing

    plan = copy draft.plan
    for index in 0..plan.steps.size {
      draft.select(index)
      @percent = 0
      began = await Window.next_frame()
      while @percent is not none and is_undisturbed(plan, index) {
        elapsed = (await Window.next_frame()) - began
        @percent = if elapsed < step_ms {
          (elapsed * 100.0 / step_ms).to_int_clamped(0, 100)
        } else {
          none
        }
      }

      if not is_undisturbed(plan, index) or not draft.review.stages[index].faults.is_empty() {
        break
      }

      await sleep(pause)
      if not is_undisturbed(plan, index) { break }
    }

    stop()
  }

  <button class="play" on.click={if @is_playing { stop() } else { start() }}>
    if @is_playing { <Icon name={icons.square}/>"Stop" } else { <Icon name={icons.play}/>"Play" }
  </button>
}

// Changing the plan, going to a size's field or choosing another step takes over from the playing.
fn is_undisturbed(plan: Plan, index: Size) -> Bool {
  draft.selected == index and draft.plan == plan and not is_size_being_typed()
}
