// The finished dimensions, which the steps are compared with.
import icons { Icon }
import ../draft
import ../fields { SizeField }
import ../rules/finish { total_length }
import ../rules/measure { Dimension, mm }
import ../rules/plan { Section, most_rows }
import ../rules/thread { Thread, usual_pitch, usual_tap }

pub view PartForm() {
  live sections = draft.plan.sections

  <div class="stack">
    <p class="muted">
      "Describe the part that you want, in millimeters, from end A to end B. Start a new section wherever the diameter, the bore or a thread changes."
    </p>
    <ol class="sections" tabindex="-1">
      for index, section in @sections key index {
        <li class.faulty={is_missed(index)}>
          <SectionSizes index={index} section={section}/>
          <SectionThreads index={index} section={section}/>
        </li>
      }
    </ol>
    <div class="row">
      <button disabled={@sections.size == most_rows} on.click={add_section()}>
        <Icon name={icons.plus}/>"Add a section"
      </button>
      <span class="total end muted">"{mm(total_length(@sections))} mm in all"</span>
    </div>
  </div>
}

fn add_section() {
  bar = draft.plan.bar
  last = draft.plan.sections.last()
    else Section { length: 10, diameter: bar.diameter, bore: bar.bore }
  draft.change(it => it.sections.push(Section { ..last, length: 10 }))
}

view SectionSizes(index: Size, section: Section) {
  name = "section {index + 1}"

  <div class="fields sizes">
    <span class="step-number">{index + 1}</span>
    <SizeField
      label="Length"
      owner={name}
      value={section.length}
      on.change={draft.change(it => it.sections[index].length = value)}
    />
    <SizeField
      label="Diameter"
      owner={name}
      value={section.diameter}
      on.change={draft.change(it => it.sections[index].diameter = value)}
    />
    <SizeField
      label="Bore"
      owner={name}
      value={section.bore}
      on.change={draft.change(it => it.sections[index].bore = value)}
    />
    <button
      class="ghost icon"
      aria-label="Remove {name}"
      on.click={draft.change(it => _ = it.sections.remove(index))}
    >
      <Icon name={icons.x}/>
    </button>
  </div>
}

view SectionThreads(index: Size, section: Section) {
  name = "section {index + 1}"

  fn set_pitch(pitch: Dimension?) { draft.change(it => it.sections[index].pitch = pitch) }

  fn set_tapped(size: Thread?) { draft.change(it => it.sections[index].tapped = size) }

  <div class="section-threads">
    <div class="thread-fields">
      <label>
        <input
          type="checkbox"
          aria-label="Outside thread on {name}"
          checked={section.pitch is not none}
          on.change={set_pitch(if checked { usual_pitch(section.diameter) } else { none })}
        />
        "Outside thread"
      </label>
      if section.pitch is some(pitch) {
        <SizeField label="Pitch" owner={name} value={pitch} on.change={set_pitch(value)}/>
      }
    </div>
    <div class="thread-fields">
      <label>
        <input
          type="checkbox"
          aria-label="Tapped hole in {name}"
          checked={section.tapped is not none}
          on.change={set_tapped(if checked { usual_tap(section.bore) } else { none })}
        />
        "Tapped hole"
      </label>
      if section.tapped is some(size) {
        <SizeField
          label="Tap diameter"
          owner={name}
          value={size.diameter}
          on.change={set_tapped(Thread { ..size, diameter: value })}
        />
        <SizeField
          label="Tap pitch"
          owner={name}
          value={size.pitch}
          on.change={set_tapped(Thread { ..size, pitch: value })}
        />
      }
    </div>
  </div>
}

fn is_missed(index: Size) -> Bool {
  draft.problems.any(problem => problem is :finish(mismatch, _) and mismatch.section() == index)
}
