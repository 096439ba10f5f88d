// Fields for sizes. Each reports a size once it's entered, and only if it's valid.
import ./rules/measure { Allowance, Dimension, End }

pub view SizeField(label: Str, size: Dimension, on.change: Dimension, ...input) {
  <Labeled label={label} unit="mm">
    <input inputmode="decimal" aria-label={label} value={size} on.change={on.change(value)} .../>
  </Labeled>
}

// For a size that may be zero.
pub view AllowanceField(label: Str, size: Allowance, on.change: Allowance, ...input) {
  <Labeled label={label} unit="mm">
    <input inputmode="decimal" aria-label={label} value={size} on.change={on.change(value)} .../>
  </Labeled>
}

pub view Labeled(label: Str, unit: Str, children: view()) {
  <label class="size-field">
    <span class="caption">{label}</span>
    <span class="input">children() <span class="muted">{unit}</span></span>
  </label>
}

pub view EndField(label: Str, chosen: End, on.change: End) {
  <div class="end-field">
    <span class="caption">{label}</span>
    <div class="segmented" role="group" aria-label={label}>
      for end in End.all {
        <button
          type="button"
          aria-label="End {end.letter}"
          aria-pressed={end == chosen}
          on.click={on.change(end)}
        >
          {end.letter}
        </button>
      }
    </div>
  </div>
}
