// Where the steward sets the limits that every plan is checked against.
import widgets/dialog
import ../fields { SizeField }
import ../layout { Layout }
import ../rules/limits { Limits }
import ../shop

pub view ShopLimits() at "/limits" in Layout {
  <title>"Shop limits · Lathe Job Approval"</title>
  <main class="flow limits">
    <header>
      <hgroup>
        <h1>"Shop limits"</h1>
        <p>
          "These start as guesses for a small lathe, so set them for yours. A change rechecks the form and every job card."
        </p>
      </hgroup>
      <button disabled={shop.limits == Limits {}} on.click={ask_to_reset()}>"Reset"</button>
    </header>
    if shop.is_unreadable {
      <p>
        "These may not be the shop's own, and can't be changed yet. "
        <button on.click={ask_to_replace()}>"Replace what can't be read"</button>
      </p>
    }
    if shop.limits.smallest_grip > shop.limits.largest_grip
        or shop.limits.least_contact > shop.limits.jaw_length {
      <p class="alert warning" role="alert">
        "No grip can pass. Check the chuck's range, and that the jaws are long enough for the least contact."
      </p>
    }
    <Chuck/>
    <Grip/>
    <Overhang/>
    <Cutting/>
    <Threads/>
    <dialog.ConfirmDialog/>
  </main>
}

action ask_to_reset() {
  skip if running

  detail = "The shop's own limits will be replaced by those that this page came with."
  if await dialog.confirm("Reset the limits?", detail, accept: "Reset them", is_destructive: true) {
    shop.change_limits(it => it = Limits {})
  }
}

action ask_to_replace() {
  skip if running

  cards = shop.desk.cards.size.with_noun("job card", "job cards")
  detail = "The shop will be left with the limits on this page and {cards}."
  title = "Replace the saved limits and cards?"
  if await dialog.confirm(title, detail, accept: "Replace them", is_destructive: true) {
    shop.replace_unreadable()
  }
}

view Group(title: Str, about: Str, children: view()) {
  <section>
    <hgroup><h2>{title}</h2><p>{about}</p></hgroup>
    <div class="limit-fields">children()</div>
  </section>
}

view Chuck() {
  <Group
    title="The chuck"
    about="Metal that goes in past the jaws has to fit inside the spindle. A drill that goes that far has to fit its bore."
  >
    <SizeField
      label="Smallest diameter"
      value={shop.limits.smallest_grip}
      on.change={shop.change_limits(it => it.smallest_grip = value)}
    />
    <SizeField
      label="Largest diameter"
      value={shop.limits.largest_grip}
      on.change={shop.change_limits(it => it.largest_grip = value)}
    />
    <SizeField
      label="Jaw length"
      value={shop.limits.jaw_length}
      on.change={shop.change_limits(it => it.jaw_length = value)}
    />
    <SizeField
      label="Spindle bore"
      value={shop.limits.spindle_bore}
      on.change={shop.change_limits(it => it.spindle_bore = value)}
    />
    <SizeField
      label="Spindle length"
      value={shop.limits.spindle_length}
      on.change={shop.change_limits(it => it.spindle_length = value)}
    />
  </Group>
}

view Grip() {
  <Group
    title="A sound grip"
    about="The jaws stop on the widest metal between them. A ridge that's shorter than the least wall gives them no contact."
  >
    <SizeField
      label="Least contact"
      value={shop.limits.least_contact}
      on.change={shop.change_limits(it => it.least_contact = value)}
    />
    <SizeField
      label="Least wall in the jaws"
      value={shop.limits.least_gripped_wall}
      on.change={shop.change_limits(it => it.least_gripped_wall = value)}
    />
  </Group>
}

view Overhang() {
  <Group
    title="Overhang"
    about="How many diameters of bar may hang from the jaws, or from any neck, even one between them, unless they have the least contact in front of it. The smallest center hole is both a width and a depth."
  >
    <SizeField
      label="Unsupported"
      unit="× Ø"
      value={shop.limits.overhang_ratio}
      on.change={shop.change_limits(it => it.overhang_ratio = value)}
    />
    <SizeField
      label="With the tailstock"
      unit="× Ø"
      value={shop.limits.tailstock_ratio}
      on.change={shop.change_limits(it => it.tailstock_ratio = value)}
    />
    <SizeField
      label="Smallest center hole"
      value={shop.limits.smallest_center_hole}
      on.change={shop.change_limits(it => it.smallest_center_hole = value)}
    />
    <SizeField
      label="Largest center hole"
      value={shop.limits.largest_center_hole}
      on.change={shop.change_limits(it => it.largest_center_hole = value)}
    />
  </Group>
}

view Cutting() {
  <Group
    title="Cutting"
    about="Tools keep clear of the jaws, but a drill from the free end may pass between them. The joining wall links each stretch of the bar to the next. The steward judges a thin floor or washer."
  >
    <SizeField
      label="Clearance from the jaws"
      value={shop.limits.jaw_clearance}
      on.change={shop.change_limits(it => it.jaw_clearance = value)}
    />
    <SizeField
      label="Least joining wall"
      value={shop.limits.least_wall}
      on.change={shop.change_limits(it => it.least_wall = value)}
    />
    <SizeField
      label="Parting blade width"
      value={shop.limits.blade_width}
      on.change={shop.change_limits(it => it.blade_width = value)}
    />
  </Group>
}

view Threads() {
  <Group
    title="Threads"
    about="A threading tool or a tap travels this far beyond its thread, and needs room there. A tap follows the rules for a drill."
  >
    <SizeField
      label="Thread run-out"
      unit="pitches"
      inputmode="numeric"
      value={shop.limits.thread_run_out}
      on.change={shop.change_limits(it => it.thread_run_out = value)}
    />
  </Group>
}
