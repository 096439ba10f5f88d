// The finished dimensions, which the steps are compared with.
import icons { Icon }
import ../draft
import ../fields { AllowanceField, SizeField }
import ../rules/finish { total_length }
import ../rules/measure { mm }
import ../rules/plan { Section, most_rows }

pub view PartForm() {
  live sections = draft.plan.sections

  <div class="stack">
    <p class="muted">
      "Describe the part that you want, from end A to end B. Start a new section wherever the diameter or the bore changes."
    </p>
    <ol class="sections" tabindex="-1">
      for index, section in @sections key index { <SectionRow index={index} section={section}/> }
    </ol>
    <div class="row">
      <button disabled={@sections.size == most_rows} on.click={add_section()}>
        <Icon name={icons.plus}/>"Add a section"
      </button>
      <span class="total end muted">"{mm(total_length(@sections))} mm in all"</span>
    </div>
  </div>
}

fn add_section() {
  bar = draft.plan.bar
  last = draft.plan.sections.last()
    else Section { length: 10, diameter: bar.diameter, bore: bar.bore }
  draft.change(it => it.sections.push(Section { ..last, length: 10 }))
}

view SectionRow(index: Size, section: Section) {
  name = "section {index + 1}"

  <li class="fields" class.faulty={is_missed(index)}>
    <span class="step-number">{index + 1}</span>
    <SizeField
      label="Length"
      owner={name}
      size={section.length}
      on.change={draft.change(it => it.sections[index].length = value)}
    />
    <SizeField
      label="Diameter"
      owner={name}
      size={section.diameter}
      on.change={draft.change(it => it.sections[index].diameter = value)}
    />
    <AllowanceField
      label="Bore"
      owner={name}
      size={section.bore}
      on.change={draft.change(it => it.sections[index].bore = value)}
    />
    <button
      class="ghost icon"
      aria-label="Remove {name}"
      on.click={draft.change(it => _ = it.sections.remove(index))}
    >
      <Icon name={icons.x}/>
    </button>
  </li>
}

fn is_missed(index: Size) -> Bool {
  draft.problems.any(problem => problem is :finish(mismatch, _) and mismatch.section() == index)
}
