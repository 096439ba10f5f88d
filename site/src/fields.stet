// The fields for sizes and choices. A size is reported once it's entered, and only if it's valid.
import browser
import ./invalid_sizes { LossGuard }

// Give it a `value` and an `on.change`, as for an input. The value's type, such as Dimension or
// Allowance, decides which text is valid. Where several fields share a label, `owner` tells a
// screen reader whose each one is.
pub view SizeField(label: Str, owner: Str? = none, unit: Str = "mm", ...input) {
  name = if owner is some(whose) { "{label} of {whose}" } else { Text(label) }

  <LossGuard name={name}>
    <span class="caption">{label}</span>
    <span class="input">
      // This joins the hidden `SizesForm` below, on a screen that draws it.
      <input form="sizes" inputmode="decimal" aria-label={name} .../>
      <span class="muted">{unit}</span>
    </span>
  </LossGuard>
}

// A field that belongs to a form keeps text that isn't a size when it's left. The job form needs
// that, or else the old size would come back at once, and the very press that left the field would
// go on to use it. So `Findings`, which lists such text, draws this form. Shop limits has no such
// list and doesn't draw it, so there the limit that's in force comes back.
pub view SizesForm() {
  <form id="sizes" hidden on.submit={{}}></form>
}

// A field that's taken away while it has the focus loses what was typed in it.
pub fn is_size_being_typed() -> Bool { not Window.find(".size-field input:focus", "").is_empty() }

// Has such a field take its text, as it would if the member had left it.
pub fn finish_typing() {
  if not is_size_being_typed() { return }
  if document.active_element?.as<HTMLElement>() is some(field) { field.blur() }
  await next_draw()
}

// A row of buttons, of which one is pressed. A screen reader gets a choice's `name` for its `text`.
pub view ChoiceField<T: Copy + Owned + Equal>(
  label: Str,
  choices: [T],
  chosen: T,
  text: fn(T) -> Text,
  name: fn(T) -> Text,
  on.change: T,
  ...div,
) {
  <div ...>
    <span class="caption">{label}</span>
    <div class="segmented" role="group" aria-label={label}>
      for i, choice in choices key i {
        <button
          type="button"
          aria-label={name(choice)}
          aria-pressed={choice == chosen}
          on.click={on.change(choice)}
        >
          {text(choice)}
        </button>
      }
    </div>
  </div>
}
