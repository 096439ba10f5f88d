// Says what the parts of a plan are, in a machinist's words.
import ./rules/measure { mm }
import ./rules/motion { excess }
import ./rules/plan { Bar, Section, Step }
import ./rules/stage { Stage }

pub fn bar_summary(bar: Bar) -> Text {
  tube = if bar.bore > 0 { " tube with a Ø{mm(bar.bore)} bore" } else { "" }
  "{bar.material.label}{tube}, Ø{mm(bar.diameter)} × {mm(bar.length)} mm"
}

pub fn section_summary(section: Section) -> Text {
  var summary = "Ø{mm(section.diameter)} × {mm(section.length)}"
  if section.thread() is some(size) { summary += ", threaded {size.label()}" }
  if section.bore > 0 { summary += ", bore {mm(section.bore)}" }
  if section.tapped is some(size) { summary += ", tapped {size.label()}" }

  summary
}

pub fn step_title(step: Step) -> Text {
  end = step.end.letter
  match step.action {
    :grip(_, _) => "Grip end {end}"
    :face(_) | :face_to(_) => "Face end {end}"
    :turn(diameter, _) => "Turn to Ø{mm(diameter)}"
    :groove(diameter, _, _) => "Groove to Ø{mm(diameter)}"
    :drill(diameter, _) => "Drill Ø{mm(diameter)}"
    :part_off(_) => "Part off"
    :thread(size, _) => "Thread {size.label()}"
    :tap(size, _) => "Tap {size.label()}"
  }
}

pub fn step_detail(step: Step, stage: Stage) -> Text {
  end = step.end.letter
  match step.action {
    :grip(depth, false) => "{mm(depth)} mm into the chuck"
    :grip(depth, true) => "{mm(depth)} mm into the chuck, with the tailstock"
    :face(amount) => "{mm(amount)} mm off"
    :face_to(length) => "to {mm(length)} mm long, {mm(excess(stage.before.shape, length))} mm off"
    :turn(_, length) | :thread(_, length) | :tap(_, length) => "for {mm(length)} mm from end {end}"
    :groove(_, offset, width) => "{mm(width)} mm wide, {mm(offset)} mm from end {end}"
    :drill(_, depth) => "{mm(depth)} mm deep from end {end}"
    :part_off(kept) => "keeping {mm(kept)} mm of end {end}"
  }
}
