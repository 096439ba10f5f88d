// Keeps track of text that isn't a size, so that it's never used, and never lost without a word.
//
// Such text stays in its field and never reaches the plan, so only the page knows of it. A handler
// searches the page. A view can't, so it reads `listed`, which is the one record of what was found.
import browser
import widgets/toasts

// Only the job form's fields keep such text. See `SizesForm`.
const invalid_input = ".planner .size-field input:invalid"

// The names of the fields whose text isn't a size, from the top of the page down.
fn search_page() -> List<Text> {
  Window.find(invalid_input, "aria-label").map(found => found.0)
}

// Whether a field shows something other than the size that it stands for.
pub fn page_has_invalid_size() -> Bool { not search_page().is_empty() }

pub fn focus_invalid_size(index: Size = 0) { Window.focus_match(invalid_input, index) }

// Text is only judged once it's entered or its field is left. It's then listed until it's mended,
// or is named in a notice.
pub var listed: List<Text> = []

// Each field keeps this for itself, since a new one may have the name of one that has just gone.
type Typing = not_begun | under_way | done

// Wraps one field, and follows its text. If that goes before it's taken, whatever the reason, the
// size from before still stands, so the member is told.
pub view LossGuard(name: Str, children: view()) {
  var typing = Typing.not_begun

  // Another field whose text has just gone stays listed, so that its own guard tells of it.
  fn judge() {
    found = search_page()
    @listed = found + @listed.filter(other => other != name and not found.has(other))
    if @typing == :under_way { @typing = :done }
  }

  fn tell_of_loss() {
    if @typing == :under_way {
      warn("“{name}” wasn't entered, so it keeps its old size.")
    } else if @listed.has(name) {
      add_to_notice(name)
    }

    @listed.retain(other => other != name)
  }

  // This runs until the field goes.
  task watch_for_removal {
    run while @typing != :not_begun

    on_exit(() => tell_of_loss())
    await until false
  }

  // A new size, as from Undo, takes the place of text that's invalid.
  task watch_for_new_size {
    run while @typing == :done and @listed.has(name)

    while search_page().has(name) {
      await Window.wait_for_match("{invalid_input}[aria-label='{name}']")
    }

    tell_of_loss()
  }

  <label
    class="size-field"
    on.input={@typing = :under_way}
    on.change={judge()}
    on.focusout={judge()}
  >
    children()
  </label>
}

// Fields that lose their text together get one notice between them, which waits for the next draw.
var names_for_notice: List<Text> = []

action add_to_notice(name: Text) {
  restart if running

  @names_for_notice.push("“{name}”")
  await next_draw()
  var names = replace(edit @names_for_notice, [])
  last = names.pop() else return
  if names.is_empty() {
    warn("{last} wasn't a valid size, so it keeps its old one.")
  } else {
    warn("{names.join(", ")} and {last} weren't valid sizes, so they keep their old ones.")
  }
}

fn warn(notice: Str) { toasts.show(notice, kind: :warning, duration: 15s) }
