// Says what's wrong with a plan, with the figures that show it.
import ./rules/fault { Fault }
import ./rules/finish { Mismatch, total_length }
import ./rules/limits { Limits }
import ./rules/measure { Mm, mm }
import ./rules/plan { Plan, Step }
import ./rules/problems { Omission, Problem }
import ./rules/review { Review }
import ./rules/shape { Shape, Side }
import ./rules/stage { Stage }
import ./rules/thread { Thread }
import ./wording { step_title }

pub data Explanation { place: Text, title: Text, detail: Text }

pub fn explain(problem: Problem, plan: Plan, review: Review) -> Explanation {
  match problem {
    :step(index, fault, cause) => {
      (step, limits) = (review.steps[index], review.limits)
      detail = fault_detail(fault, step, review.stages[index], limits) + fault_reason(fault, limits)
      place = "Step {index + 1}"
      earlier = cause else return Explanation { place, title: fault_title(fault, step), detail }
      Explanation {
        place,
        title: "Surface removed too early",
        detail: "{name(earlier, plan)} takes away metal that this step needs. {detail}",
      }
    }
    :finish(mismatch, cause) => {
      (title, detail) = explain_mismatch(mismatch, plan, review)
      blame = if cause is some(index) { " {name(index, plan)} takes too much." } else { "" }
      Explanation { place: "Finished part", title, detail: detail + blame }
    }
    :missing(omission) => explain_omission(omission)
  }
}

pub fn explain_invalid_size(field: Str) -> Explanation {
  Explanation {
    place: field,
    title: "That isn't a valid size",
    detail: "Use up to 2000 mm, with at most two decimals. Only a bore or a groove's start may be 0.",
  }
}

fn name(index: Size, plan: Plan) -> Text { "Step {index + 1} ({step_title(plan.steps[index])})" }

fn fault_title(fault: Fault, step: Step) -> Text {
  match fault {
    :empty_jaws => "Nothing to hold it by"
    :too_thin_to_grip(_) => "Too thin to grip"
    :too_wide_to_grip(_) => "Too wide to grip"
    :short_contact(_, _, _) => "Too little to hold it by"
    :jaws_on_thread(_, _) => "The jaws would crush a thread"
    :crushed_wall(_) => "The jaws would crush it"
    :too_wide_for_spindle(_) => "It won't go in that far"
    :too_long_for_spindle(_) => "It would whip behind the spindle"
    :overhang(_, _, _) => "Too much overhang"
    :no_center_hole => "No center hole"
    :tapped_center_hole(_, _) => "The center hole is tapped"
    :not_held => "Nothing is holding it"
    :near_jaws(gap) if gap < 0 => "Cut inside the jaws"
    :near_jaws(_) => "Cut too close to the jaws"
    :tailstock_in_way => "The tailstock is in the way"
    :cuts_air | :nothing_to_thread(_, _, _) => "Nothing to cut"
    :already_too_short(_, _) => "The bar is already too short"
    :drill_too_wide(_, _) => "The {drill_or_tap(step)} is too wide for the bar"
    :drill_hits_spindle(_) => "The {drill_or_tap(step)} would hit the spindle"
    :pitch_too_coarse(_) => "The pitch is too coarse"
    :wrong_surface(:outside, _, _) => "Wrong diameter for the thread"
    :wrong_surface(:inside, _, _) => "Wrong hole for the tap"
    :other_thread(_, _) => "It already has a different thread"
    :run_out_blocked(_, _, _, _) => "No room for the run-out"
    :spoiled_thread(_, _, _) => "It would spoil a thread"
    :severed(_, _) => "The bar is cut in two"
    :thin_wall(_, _, _) => "Too thin a wall"
  }
}

fn fault_detail(fault: Fault, step: Step, stage: Stage, limits: Limits) -> Text {
  (start, tool) = (stage.after.shape.span().from, drill_or_tap(step))
  match fault {
    :empty_jaws => "There's no metal between the jaws."
    :too_thin_to_grip(diameter) => "The jaws would close on Ø{mm(diameter)}, and the smallest they hold is Ø{mm(limits.smallest_grip)}."
    :too_wide_to_grip(diameter) => "The jaws would close on Ø{mm(diameter)}, and the largest they hold is Ø{mm(limits.largest_grip)}."
    :short_contact(contact, diameter, _) => "The jaws touch {mm(contact)} mm of Ø{mm(diameter)}, and they need {mm(limits.least_contact)} mm."
    :jaws_on_thread(size, length) => "The jaws would close on {mm(length)} mm of {size.label()} thread, and they may only hold plain metal."
    :crushed_wall(wall) =>
      "The wall under them is {mm(wall)} mm thick, and it needs {mm(limits.least_gripped_wall)} mm."
    :too_wide_for_spindle(diameter) =>
      "Ø{mm(diameter)} is behind the jaws, where the spindle only takes Ø{mm(limits.spindle_bore)}."
    :too_long_for_spindle(length) =>
      "{mm(length)} mm is behind the jaws, and the spindle is {mm(limits.spindle_length)} mm long."
    :overhang(span, diameter, _) => {
      allowed = limits.overhang(diameter, stage.after.hold?.has_tailstock else false)
      "{mm(span.length())} mm hangs from Ø{mm(diameter)}, which may carry {mm(allowed)} mm.{as_root(diameter, stage.after.shape)}"
    }
    :no_center_hole => "The tailstock needs a hole of Ø{mm(limits.smallest_center_hole)} to Ø{mm(limits.largest_center_hole)} in the free end, at least {mm(limits.smallest_center_hole)} mm deep."
    :tapped_center_hole(size, plain) => "The center hole's {size.label()} thread starts {mm(plain)} mm in, and the tailstock needs {mm(limits.smallest_center_hole)} mm with no thread."
    :not_held => "Add a grip before this cut."
    :near_jaws(gap) if gap < 0 =>
      "The tool goes {mm(-gap)} mm past the front of the jaws. {clearance(limits)}"
    :near_jaws(gap) => "The tool comes to {mm(gap)} mm from the jaws. {clearance(limits)}"
    :tailstock_in_way => "Grip the bar without it to {tool}, or to take anything off the end."
    :cuts_air => "There's no metal in the tool's path."
    :already_too_short(length, wanted) =>
      "The bar is only {mm(length)} mm long, so it can't be faced to {mm(wanted)} mm."
    :drill_too_wide(drill, outside) => "The {tool} is Ø{mm(drill)}, and has to be narrower than the Ø{mm(outside)} that it goes into.{as_root(outside, stage.before.shape)}"
    :drill_hits_spindle(drill) => "The {tool} is Ø{mm(drill)}, and goes beyond the back of the jaws, where the spindle only takes Ø{mm(limits.spindle_bore)}."
    :pitch_too_coarse(size) => "The pitch is {mm(size.pitch)} mm, and Ø{mm(size.diameter)} takes at most {mm(size.coarsest_pitch())} mm."
    :wrong_surface(:outside, size, found) => "The tool meets Ø{mm(found)}. {size.label()} needs exactly Ø{mm(size.diameter)}, and passes over Ø{mm(size.root())} or less."
    :wrong_surface(:inside, size, found) => "The tap meets {hole(found)}. {size.label()} needs a bore of {bores(size)}, and passes through Ø{mm(size.diameter)} or more."
    :other_thread(size, found) => "This step cuts {size.label()} where there's {found.label()}."
    :nothing_to_thread(side, size, length) => {
      surface = if side == :outside { "Ø{mm(size.diameter)}" } else { "bore of {bores(size)}" }
      "There's no plain {surface} in the {mm(length)} mm that's to be threaded."
    }
    :run_out_blocked(side, run_out, room, found) => {
      met = if side == :outside { "Ø{mm(found)}" } else { hole(found) }
      "The tool travels {mm(run_out)} mm beyond its thread, and meets {met} after {mm(room)} mm."
    }
    :spoiled_thread(side, size, cut) => "A cut to Ø{mm(cut)} takes only part of the depth of {size.label()}. Cutting it all away takes {full_depth(side, size)}."
    :severed(at, _) => "It comes apart {mm(at - start)} mm from end A."
    :thin_wall(at, wall, _) => "Only {mm(wall)} mm is left, {mm(at - start)} mm from end A, and a wall needs {mm(limits.least_wall)} mm."
  }
}

// What follows the detail, if the fault has a reason.
fn fault_reason(fault: Fault, limits: Limits) -> Text {
  match fault {
    :short_contact(_, _, some(fin)) => " {folds(fin, limits)}"
    :overhang(_, _, some(fin)) =>
      " The jaws have too little contact in front of it. {folds(fin, limits)}"
    :severed(_, some(run_out)) | :thin_wall(_, _, some(run_out)) => {
      tool = if run_out.side == :outside { "thread" } else { "tap" }
      " That's because a {tool}'s run-out counts as cut to Ø{mm(run_out.diameter)}."
    }
    else => ""
  }
}

fn drill_or_tap(step: Step) -> Text {
  if step.action is :tap(_, _) { "tap" } else { "drill" }
}

fn full_depth(side: Side, size: Thread) -> Text {
  if side == :outside { "Ø{mm(size.root())} or less" } else { "Ø{mm(size.diameter)} or more" }
}

// A thread's root isn't a size that the member typed, so this says where it comes from.
fn as_root(diameter: Mm, shape: Shape) -> Text {
  threads = shape.rings.filter_map(ring => ring.thread)
  size = threads.first_where(it => it.root() == diameter) else return ""
  " Ø{mm(diameter)} is the root of {size.label()}."
}

fn hole(bore: Mm) -> Text {
  if bore == 0 { "solid metal" } else { "a Ø{mm(bore)} bore" }
}

fn bores(tap: Thread) -> Text { "Ø{mm(tap.narrowest_bore())} to Ø{mm(tap.widest_bore())}" }

fn folds(fin: Mm, limits: Limits) -> Text {
  "A ridge of {mm(fin)} mm doesn't count, since they would fold any that's shorter than {mm(limits.least_gripped_wall)} mm."
}

fn clearance(limits: Limits) -> Text {
  if limits.jaw_clearance == 0 { return "It has to stay outside." }
  "It has to stay {mm(limits.jaw_clearance)} mm clear."
}

fn explain_mismatch(mismatch: Mismatch, plan: Plan, review: Review) -> (Text, Text) {
  match mismatch {
    :length(actual) => {
      wanted = total_length(plan.sections)
      title = if actual > wanted { "The part is too long" } else { "The part is too short" }
      (title, "The steps leave {mm(actual)} mm, and the sections add up to {mm(wanted)} mm.")
    }
    :gap(place) => {
      start = review.final_shape().span().from
      (from, to) = (mm(place.from - start), mm(place.to - start))
      ("Some of it is missing", "The steps leave no metal between {from} and {to} mm from end A.")
    }
    :diameter(section, _, actual) => {
      wanted = plan.sections[section].diameter
      title = "Section {section + 1} is {if actual > wanted { "oversize" } else { "undersize" }}"
      (title, "The steps leave Ø{mm(actual)} where you want Ø{mm(wanted)}.")
    }
    :bore(section, _, actual) => {
      wanted = plan.sections[section].bore
      left = if actual == 0 { "no hole" } else { "a Ø{mm(actual)} hole" }
      right = if wanted == 0 { "it solid" } else { "Ø{mm(wanted)}" }
      ("Section {section + 1} has the wrong bore", "The steps leave {left} where you want {right}.")
    }
    :thread(index, _, side, actual) => {
      section = plan.sections[index]
      (kind, wanted) = if side == :outside {
        ("outside thread", section.thread())
      } else {
        ("tapped thread", section.tapped)
      }

      verdict = if actual is none {
        "is missing its"
      } else if wanted is none {
        "has an unwanted"
      } else {
        "has the wrong"
      }

      (left, right) = (actual?.label() else "no thread", wanted?.label() else "no thread")
      ("Section {index + 1} {verdict} {kind}", "The steps leave {left} where you want {right}.")
    }
  }
}

fn explain_omission(omission: Omission) -> Explanation {
  (place, title, detail) = match omission {
    :cuts => ("Steps", "There are no cuts yet", "Add each cut in the order that you'll make it.")
    :sections =>
      ("Finished part", "There are no finished dimensions", "Describe the part that you want.")
    :title => ("Job", "The job has no name", "Say what you're making.")
    :member => ("Job", "Your name is missing", "The steward needs to know whose job this is.")
  }

  Explanation { place, title, detail }
}
