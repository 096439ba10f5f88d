import test_tabs { BrowserTab, css, open_tab }
import ../helpers { enter, open_clean_bushing, open_with, step_details }
import ../rules/examples { numbered }
import ../rules/plan { Plan }
import ../rules/samples { grip_a, spacer }

with test_tabs

test "each field of each kind of step sets its own size" {
  tab = open_tab("/")
  edits: List<(Text, Text, Text)> = [
    ("Step 1: Grip end A", "Into the chuck", "22"),
    ("Step 2: Face end B", "Take off", "1.5"),
    ("Step 3: Drill Ø6", "Depth", "30"),
    ("Step 3: Drill Ø6", "Diameter", "5"),
    ("Step 9: Groove to Ø10", "Starts at", "0"),
    ("Step 9: Groove to Ø10", "Width", "4"),
    ("Step 9: Groove to Ø10", "Diameter", "9"),
  ]

  for (step, field, size) in edits {
    tab.click(step)
    enter(tab, field, size)
  }

  tab.click("Add a step: Part off")
  enter(tab, "Length to keep", "12")
  tab.click("End A")
  listed = tab.texts(css(".step-words"))
  expect listed[..3] == [
    "Grip end A 22 mm into the chuck",
    "Face end B 1.5 mm off",
    "Drill Ø5 30 mm deep from end B",
  ]
  expect listed[8..]
    == ["Groove to Ø9 4 mm wide, 0 mm from end B", "Part off keeping 12 mm of end A"]
}

test "a new thread or tap suits the end of the bar, and each of its fields sets its own size" {
  (kind, usual) = each(("Thread", "M12 × 1.75 for 10 mm"), ("Tap", "M8 × 1.25 for 5 mm"))
  tab = open_tab("/")
  tab.click("Add a step: {kind}")
  expect tab.texts(css(".viewer h2")) == ["{kind} {usual} from end B"]
  enter(tab, "Diameter", "7")
  enter(tab, "Pitch", "0.75")
  enter(tab, "Length", "4")
  expect tab.texts(css(".viewer h2")) == ["{kind} M7 × 0.75 for 4 mm from end B"]
}

fn chosen_facing(tab: BrowserTab) -> List<Text> {
  tab.texts(css(".facing-field [aria-pressed=true]"))
}

test "switching a Face step's size converts the figure, and Undo takes it back" {
  tab = open_clean_bushing()
  expect chosen_facing(tab) == ["Take off"]
  tab.click("Size as: To length")
  expect chosen_facing(tab) == ["To length"] and tab.value("To length") == "30.00"
  expect tab.is_visible("The plan is clean") and step_details(tab)[6] == "to 30 mm long, 0.5 mm off"
  tab.click("Size as: Take off")
  expect tab.value("Take off") == "0.50" and step_details(tab)[6] == "0.5 mm off"

  // Pressing the choice that's already made is no change, so there's nothing more to undo.
  tab.click("Size as: Take off")
  tab.click("Undo")
  expect chosen_facing(tab) == ["To length"] and tab.value("To length") == "30.00"
}

test "switching a Face step's size converts one that's still being typed" {
  tab = open_clean_bushing()
  tab.type("Take off", "0.75")
  tab.click("Size as: To length")
  expect step_details(tab)[6] == "to 29.75 mm long, 0.75 mm off"
}

test "a Face step's switch that can't keep the cut changes nothing, and says what to do" {
  (action, other) = each(
    (Action.face_to(62), "Take off"),
    (Action.face_to(70), "Take off"),
    (Action.face(62), "To length"),
    (Action.face(70), "To length"),
  )

  tab = open_with(Plan { ..spacer, steps: numbered([grip_a, (:b, action)]) })
  tab.click("Step 2: Face end B")
  before = step_details(tab)
  tab.click("Size as: {other}")
  expect step_details(tab) == before and chosen_facing(tab) != [other]
  expect tab.is_visible(
    "The bar is 62 mm long at this step. Give a size that's less, and then switch."
  )
}

test "a new Face step takes an amount off, even after one that gives a length" {
  tab = open_with(spacer)
  tab.click("Add a step: Face")
  expect chosen_facing(tab) == ["Take off"] and step_details(tab)[2] == "0.5 mm off"
}
