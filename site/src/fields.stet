// Fields for sizes. Each reports a size once it's entered, and only if it's valid.
import widgets/toasts
import ./rules/limits { Pitches, Ratio }
import ./rules/measure { Allowance, Dimension, End }

const invalid_size = ".planner .size-field input:invalid"

// While this is drawn, text that isn't a size stays in its field when the field is left. Otherwise
// the old size comes back at once, and the very press that left the field would go on to use it.
pub view KeepInvalidSizes() {
  <form id="sizes" hidden on.submit={{}}></form>
}

// The name of the first field whose text isn't a size, and so differs from what it stands for.
pub fn invalid_field() -> Text? { invalid_fields().first() }

fn invalid_fields() -> List<Text> {
  Window.find(invalid_size, "aria-label").map(found => found.0)
}

pub fn focus_invalid_field() { Window.focus_match(invalid_size, 0) }

// A field that's taken away while it has the focus loses what was typed in it.
pub fn is_size_being_typed() -> Bool { not Window.find(".size-field input:focus", "").is_empty() }

// The same as `invalid_field`, for views.
pub var invalid: Text? = none

// If a field's text goes before it's mended, the plan still has the size from before, so the member
// is told.
task watch_fields {
  loop {
    @invalid = invalid_field()
    await Window.wait_for_match(invalid_size)
    if @invalid is some(field) and not invalid_fields().has(field) {
      notice = "“{field}” wasn't a valid size, so it keeps its old one."
      toasts.show(notice, kind: :warning, duration: 15s)
    }
  }
}

fn mark_mended(field: Str) {
  if @invalid == field { @invalid = none }
}

// Where several fields share a label, `owner` tells a screen reader whose each one is.
pub view SizeField(label: Str, size: Dimension, on.change: Dimension, owner: Str? = none) {
  <Labeled label={label} unit="mm">
    <input
      form="sizes"
      inputmode="decimal"
      aria-label={full_name(label, owner)}
      value={size}
      on.change={
        mark_mended(full_name(label, owner))
        on.change(value)
      }
    />
  </Labeled>
}

// The same, for a size that may be zero.
pub view AllowanceField(label: Str, size: Allowance, on.change: Allowance, owner: Str? = none) {
  <Labeled label={label} unit="mm">
    <input
      form="sizes"
      inputmode="decimal"
      aria-label={full_name(label, owner)}
      value={size}
      on.change={
        mark_mended(full_name(label, owner))
        on.change(value)
      }
    />
  </Labeled>
}

pub view RatioField(label: Str, ratio: Ratio, on.change: Ratio) {
  <Labeled label={label} unit="× Ø">
    <input inputmode="decimal" aria-label={label} value={ratio} on.change={on.change(value)}/>
  </Labeled>
}

pub view PitchesField(label: Str, pitches: Pitches, on.change: Pitches) {
  <Labeled label={label} unit="pitches">
    <input inputmode="numeric" aria-label={label} value={pitches} on.change={on.change(value)}/>
  </Labeled>
}

fn full_name(label: Str, owner: Str?) -> Text {
  if owner is some(name) { "{label} of {name}" } else { label }
}

view Labeled(label: Str, unit: Str, children: view()) {
  <label class="size-field">
    <span class="caption">{label}</span>
    <span class="input">children() <span class="muted">{unit}</span></span>
  </label>
}

pub view EndField(label: Str, chosen: End, on.change: End) {
  <div class="end-field">
    <span class="caption">{label}</span>
    <div class="segmented" role="group" aria-label={label}>
      for end in End.all {
        <button
          type="button"
          aria-label="End {end.letter}"
          aria-pressed={end == chosen}
          on.click={on.change(end)}
        >
          {end.letter}
        </button>
      }
    </div>
  </div>
}
