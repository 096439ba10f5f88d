// Fields for sizes. Each reports a size once it's entered, and only if it's valid.
import browser
import widgets/toasts

const invalid_size = ".planner .size-field input:invalid"

// While this is drawn, text that isn't a size stays in its field when the field is left. Otherwise
// the old size comes back at once, and the very press that left the field would go on to use it.
pub view KeepInvalidSizes() {
  <form id="sizes" hidden on.submit={{}}></form>
}

// The name of the first field whose text isn't a size, and so differs from what it stands for.
pub fn invalid_field() -> Text? { invalid_fields().first() }

fn invalid_fields() -> List<Text> {
  Window.find(invalid_size, "aria-label").map(found => found.0)
}

pub fn focus_invalid_field(index: Size = 0) { Window.focus_match(invalid_size, index) }

// A field that's taken away while it has the focus loses what was typed in it.
pub fn is_size_being_typed() -> Bool { not Window.find(".size-field input:focus", "").is_empty() }

// Has such a field take its text, as it would if the member had left it.
pub fn finish_typing() {
  if not is_size_being_typed() { return }
  if document.active_element?.as<HTMLElement>() is some(field) { field.blur() }
  await next_draw()
}

// The same as `invalid_fields`, for views.
pub var invalid: List<Text> = []

// The invalid fields whose text has just gone, which get one notice between them.
var dropped: List<Text> = []

action tell_of_dropped() {
  restart if running

  await next_draw()
  names = @dropped.map(field => "“{field}”")
  @dropped.clear()
  last = names.last() else return
  notice = if names.size == 1 {
    "{last} wasn't a valid size, so it keeps its old one."
  } else {
    "{names[..names.size - 1].join(", ")} and {last} weren't valid sizes, so they keep their old ones."
  }

  warn(notice)
}

fn warn(notice: Str) { toasts.show(notice, kind: :warning, duration: 15s) }

// Give it a `value` and an `on.change`, as for an input. The value's type, such as Dimension or
// Allowance, decides which text is valid. Where several fields share a label, `owner` tells a
// screen reader whose each one is.
pub view SizeField(label: Str, owner: Str? = none, unit: Str = "mm", ...input) {
  name = full_name(label, owner)

  <Labeled label={label} name={name} unit={unit}>
    <input form="sizes" inputmode="decimal" aria-label={name} .../>
  </Labeled>
}

fn full_name(label: Str, owner: Str?) -> Text {
  if owner is some(name) { "{label} of {name}" } else { label }
}

// Text is only judged once it's entered, or its field is left.
type Entry = settled | typing | invalid

// Each field follows its own text. If that goes before it's taken, whatever the reason, the size
// from before still stands, so the member is told.
view Labeled(label: Str, name: Str, unit: Str, children: view()) {
  var entry = Entry.settled

  fn judge() {
    @invalid = invalid_fields()
    @entry = if @invalid.has(name) { :invalid } else { :settled }
  }

  fn drop() {
    match @entry {
      :settled => return
      :typing => warn("“{name}” wasn't entered, so it keeps its old size.")
      :invalid => {
        @dropped.push(name)
        tell_of_dropped()
      }
    }

    @invalid.retain(field => field != name)
  }

  task drop_if_removed {
    run while @entry != :settled

    on_exit(() => drop())
    await until @entry == :settled
  }

  // A new size, as from Undo, takes the place of text that's invalid.
  task drop_if_replaced {
    run while @entry == :invalid

    while invalid_fields().has(name) {
      await Window.wait_for_match("{invalid_size}[aria-label='{name}']")
    }

    drop()
    @entry = :settled
  }

  <label class="size-field" on.input={@entry = :typing} on.change={judge()} on.focusout={judge()}>
    <span class="caption">{label}</span>
    <span class="input">children() <span class="muted">{unit}</span></span>
  </label>
}

// A row of buttons, of which one is pressed. A screen reader gets a choice's `name` for its `text`.
pub view ChoiceField<T: Copy + Owned + Equal>(
  label: Str,
  choices: [T],
  chosen: T,
  text: fn(T) -> Text,
  name: fn(T) -> Text,
  on.change: T,
  ...div,
) {
  <div ...>
    <span class="caption">{label}</span>
    <div class="segmented" role="group" aria-label={label}>
      for i, choice in choices key i {
        <button
          type="button"
          aria-label={name(choice)}
          aria-pressed={choice == chosen}
          on.click={on.change(choice)}
        >
          {text(choice)}
        </button>
      }
    </div>
  </div>
}
