// Fields for sizes. Each reports a size once it's entered, and only if it's valid.
import ./rules/limits { Ratio }
import ./rules/measure { Allowance, Dimension, End }

// Where several fields share a label, `owner` tells a screen reader whose each one is.
pub view SizeField(label: Str, size: Dimension, on.change: Dimension, owner: Str? = none) {
  <Labeled label={label} unit="mm">
    <input
      inputmode="decimal"
      aria-label={full_name(label, owner)}
      value={size}
      on.change={on.change(value)}
    />
  </Labeled>
}

// The same, for a size that may be zero.
pub view AllowanceField(label: Str, size: Allowance, on.change: Allowance, owner: Str? = none) {
  <Labeled label={label} unit="mm">
    <input
      inputmode="decimal"
      aria-label={full_name(label, owner)}
      value={size}
      on.change={on.change(value)}
    />
  </Labeled>
}

pub view RatioField(label: Str, ratio: Ratio, on.change: Ratio) {
  <Labeled label={label} unit="× Ø">
    <input inputmode="decimal" aria-label={label} value={ratio} on.change={on.change(value)}/>
  </Labeled>
}

fn full_name(label: Str, owner: Str?) -> Text {
  if owner is some(name) { "{label} of {name}" } else { label }
}

view Labeled(label: Str, unit: Str, children: view()) {
  <label class="size-field">
    <span class="caption">{label}</span>
    <span class="input">children() <span class="muted">{unit}</span></span>
  </label>
}

pub view EndField(label: Str, chosen: End, on.change: End) {
  <div class="end-field">
    <span class="caption">{label}</span>
    <div class="segmented" role="group" aria-label={label}>
      for end in End.all {
        <button
          type="button"
          aria-label="End {end.letter}"
          aria-pressed={end == chosen}
          on.click={on.change(end)}
        >
          {end.letter}
        </button>
      }
    </div>
  </div>
}
