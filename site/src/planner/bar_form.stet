// The bar that the job starts from.
import ../draft
import ../fields { SizeField }
import ../rules/plan { Material }

pub view BarForm() {
  live bar = draft.plan.bar

  <div class="stack">
    <p class="muted">"Measure the bar as it comes off the saw, and mark its ends A and B."</p>
    <fieldset class="materials">
      <legend class="caption">"Material"</legend>
      for material in Material.all {
        <label data-material={material.name}>
          <input
            type="radio"
            name="material"
            checked={material == @bar.material}
            on.change={draft.change(it => it.bar.material = material)}
          />
          {material.label}
        </label>
      }
    </fieldset>
    <div class="fields">
      <SizeField
        label="Bar diameter"
        value={@bar.diameter}
        on.change={draft.change(it => it.bar.diameter = value)}
      />
      <SizeField
        label="Bar length"
        value={@bar.length}
        on.change={draft.change(it => it.bar.length = value)}
      />
      <SizeField
        label="Bore, if a tube"
        value={@bar.bore}
        on.change={draft.change(it => it.bar.bore = value)}
      />
    </div>
    if @bar.bore >= @bar.diameter {
      <p class="alert danger" role="alert">"The bore has to be smaller than the bar."</p>
    }
  </div>
}
