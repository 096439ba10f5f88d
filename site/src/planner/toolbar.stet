// Starting another plan, keeping one as a file, and Undo.
import browser
import icons { Icon }
import json
import uploads { FileButton }
import widgets/menus
import widgets/toasts
import ../draft
import ../invalid_sizes { focus_invalid_size, page_has_invalid_size }
import ../rules/examples
import ../rules/plan { Plan }

// No plan is nearly this large, so a larger file is refused without being read.
const largest_file = 100_000

pub view Toolbar() {
  <div class="toolbar">
    <menus.Menu class="ghost small">
      view label() { <Icon name={icons.file_plus}/>"New plan" }
      <menus.MenuItem on.click={open_example(examples.blank)}>"A blank plan"</menus.MenuItem>
      <menus.MenuItem on.click={open_example(examples.bushing)}>
        "A bushing that's parted off"
      </menus.MenuItem>
      <menus.MenuItem on.click={open_example(examples.shaft)}>
        "A shaft on the tailstock"
      </menus.MenuItem>
      <menus.MenuItem on.click={open_example(examples.bolt)}>"A bolt with a thread"</menus.MenuItem>
      <menus.MenuItem on.click={open_example(examples.nozzle)}>
        "A nozzle with a mistake"
      </menus.MenuItem>
    </menus.Menu>
    <FileButton
      class="ghost small"
      accept=".json,application/json"
      multiple={false}
      on.files={for file in value { open_file(file) }}
    >
      <Icon name={icons.folder_open}/>"Open"
    </FileButton>
    <button class="ghost small" on.click={download()}>
      <Icon name={icons.download}/>"Download"
    </button>
    <button
      class="ghost icon small end"
      aria-label="Undo"
      data-tip="Undo"
      disabled={not draft.can_undo}
      on.click={draft.undo()}
    >
      <Icon name={icons.undo_2}/>
    </button>
    <button
      class="ghost icon small"
      aria-label="Redo"
      data-tip="Redo"
      disabled={not draft.can_redo}
      on.click={draft.redo()}
    >
      <Icon name={icons.redo_2}/>
    </button>
  </div>
}

fn open_example(example: Plan) {
  draft.open(Plan { ..example, member: draft.plan.member })
  if example.sections.is_empty() { draft.open_tab(:bar) }
}

fn download() {
  if page_has_invalid_size() {
    focus_invalid_size()
    return
  }

  Files.download(File([json.pretty(json.encode(draft.plan))], "lathe-plan.json"))
}

action open_file(file: File) {
  queue if running

  text = if Files.size(file) <= largest_file { await Files.read_text(file) } else { none }
  if text is some(written) and json.try_decode<Plan>(written) is some(plan) {
    draft.open(plan)
  } else {
    toasts.show("That file isn't a lathe plan, so nothing was opened.", kind: :error)
  }
}
