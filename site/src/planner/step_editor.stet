// The fields of the step that's selected.
import icons { Icon }
import ../draft
import ../fields { ChoiceField, SizeField }
import ../rules/facing { Facing, facing_of }
import ../rules/measure { End }
import ../rules/plan { Action, Step }
import ../rules/thread { Thread }

pub view StepEditor(step: Step) {
  fn set(action: Action) { draft.change_step(step.id, it => it.action = action) }

  <div class="step-editor">
    <div class="fields">
      <ChoiceField
        class="end-field"
        label={end_label(step.action)}
        choices={End.all}
        chosen={step.end}
        text={end => end.letter}
        name={end => "End {end.letter}"}
        on.change={draft.change_step(step.id, it => it.end = value)}
      />
      if facing_of(step.action) is some(chosen) {
        <ChoiceField
          class="facing-field"
          label="Size as"
          choices={Facing.all}
          chosen={chosen}
          text={facing => facing.label}
          name={facing => "Size as: {facing.label}"}
          on.change={draft.choose_facing(step.id, value)}
        />
      }
      <Sizes action={step.action} on.change={set(value)}/>
    </div>
    <footer>
      if step.action is :grip(depth, has_tailstock) {
        <label>
          <input type="checkbox" checked={has_tailstock} on.change={set(:grip(depth, checked))}/>
          "Support it with the tailstock"
        </label>
      }
      <button class="ghost small end" on.click={draft.remove_step(step.id)}>
        <Icon name={icons.trash_2}/>"Remove step"
      </button>
    </footer>
  </div>
}

table end_label(action: Action) -> Str {
  :grip(_, _)  => "Grip end"
  :part_off(_) => "Keep end"
  else         => "From end"
}

view Sizes(action: Action, on.change: Action) {
  match action {
    :grip(depth, has_tailstock) => <SizeField
      label="Into the chuck"
      value={depth}
      on.change={on.change(:grip(value, has_tailstock))}
    />
    :face(amount) => <SizeField
      label="Take off"
      value={amount}
      on.change={on.change(:face(value))}
    />
    :face_to(length) => <SizeField
      label="To length"
      value={length}
      on.change={on.change(:face_to(value))}
    />
    :turn(diameter, length) => {
      <SizeField label="Diameter" value={diameter} on.change={on.change(:turn(value, length))}/>
      <SizeField label="Length" value={length} on.change={on.change(:turn(diameter, value))}/>
    }
    :groove(diameter, offset, width) => {
      <SizeField
        label="Diameter"
        value={diameter}
        on.change={on.change(:groove(value, offset, width))}
      />
      <SizeField
        label="Starts at"
        value={offset}
        on.change={on.change(:groove(diameter, value, width))}
      />
      <SizeField
        label="Width"
        value={width}
        on.change={on.change(:groove(diameter, offset, value))}
      />
    }
    :drill(diameter, depth) => {
      <SizeField label="Diameter" value={diameter} on.change={on.change(:drill(value, depth))}/>
      <SizeField label="Depth" value={depth} on.change={on.change(:drill(diameter, value))}/>
    }
    :part_off(kept) => <SizeField
      label="Length to keep"
      value={kept}
      on.change={on.change(:part_off(value))}
    />
    :thread(size, length) => {
      <ThreadSize size={size} on.change={on.change(:thread(value, length))}/>
      <SizeField label="Length" value={length} on.change={on.change(:thread(size, value))}/>
    }
    :tap(size, length) => {
      <ThreadSize size={size} on.change={on.change(:tap(value, length))}/>
      <SizeField label="Length" value={length} on.change={on.change(:tap(size, value))}/>
    }
  }
}

view ThreadSize(size: Thread, on.change: Thread) {
  <SizeField
    label="Diameter"
    value={size.diameter}
    on.change={on.change(Thread { ..size, diameter: value })}
  />
  <SizeField
    label="Pitch"
    value={size.pitch}
    on.change={on.change(Thread { ..size, pitch: value })}
  />
}
