import test_tabs { BrowserTab, css, open_tab, role }
import ../helpers {
  dimensions, enter, findings, findings_in_full, open_clean_bushing, open_with, step_details, steps,
}
import ../rules/examples { numbered }
import ../rules/plan { Plan }
import ../rules/samples { grip_a, spacer }

with test_tabs

test "each step is listed with the shape that it leaves" {
  tab = open_tab("/")
  expect tab.texts(css(".step-words"))[..5] == [
    "Grip end A 25 mm into the chuck",
    "Face end B 1 mm off",
    "Drill Ø6 36 mm deep from end B",
    "Turn to Ø12 for 28 mm from end B",
    "Grip end B 24 mm into the chuck",
  ]

  expect tab.count(css(".thumbnail")) == 9
  expect tab.count(css(".steps > li:nth-child(3) .outside")) == 1
  expect tab.count(css(".steps > li:nth-child(4) .outside")) == 2
}

test "changing a size redraws the step, and rechecks it and the later ones" {
  tab = open_tab("/")
  tab.click("Step 4: Turn to Ø12")
  enter(tab, "Diameter", "16")
  enter(tab, "Length", "30.5")
  expect dimensions(tab) == ["Ø32 × 33", "Ø32 × 5.5 bore 6", "Ø16 × 30.5 bore 6"]
  expect tab.is_visible("Rechecked steps 4 to 9.")
  expect tab.count(css(".sweep")) == 6
  expect tab.count(css(".step-row.faulty")) == 0
}

test "a cut from the gripped end is inside the jaws" {
  tab = open_tab("/")
  tab.click("Step 2: Face end B")
  tab.click("End A")
  expect findings(tab)[0] == "Cut inside the jaws"
  expect tab.texts(css(".gauge.over b")) == ["25 mm inside"]
  expect tab.count(css(".chuck.faulty")) == 1
}

test "the tailstock is drawn, and gets in a drill's way" {
  tab = open_tab("/")
  tab.click("Step 1: Grip end A")
  tab.click("Support it with the tailstock")
  expect tab.count(css(".tailstock")) == 1
  expect findings(tab)[..2] == ["No center hole", "The tailstock is in the way"]
}

test "a new step works on the free end, and is selected" {
  tab = open_tab("/")
  tab.click("Add a step: Turn")
  expect tab.texts(css(".viewer h2")) == ["Turn to Ø10 for 10 mm from end B"]
  expect tab.is_visible("Rechecked step 10.")
}

test "every step can be removed, and the plan begun again" {
  tab = open_tab("/")
  for _ in 0..9 { tab.click("Remove step") }
  expect steps(tab) == [] and tab.count(css(".empty")) == 1
  tab.click("Add a step: Drill")
  expect findings(tab)[0] == "Nothing is holding it"
}

test "moving a step rechecks from the first one that moved" {
  tab = open_tab("/")
  expect tab.count(css(".step-row.faulty")) == 1 and tab.count(css(".step-row.affected")) == 2
  tab.focus("Move Turn to Ø12")
  for key in ["space", "down", "down", "down", "down", "space"] { tab.press(key) }
  expect steps(tab)[6..] == ["Grip end A", "Turn to Ø12", "Groove to Ø10"]
  expect tab.is_visible("Rechecked steps 4 to 9.")
  expect tab.count(css(".step-row.passes")) == 9
}

test "a step can be dragged up, and a move that's called off changes nothing" {
  tab = open_tab("/")
  before = steps(tab)
  tab.focus("Move Drill Ø6")
  for key in ["space", "down", "escape"] { tab.press(key) }

  expect steps(tab) == before and tab.is_disabled("Undo")
  tab.drag("Move Drill Ø6", "Move Face end B")
  expect steps(tab)[..3] == ["Grip end A", "Drill Ø6", "Face end B"]
  expect tab.is_visible("Rechecked steps 2 to 9.")
}

test "what facing to a length takes off follows an earlier step, and the card reads the same" {
  tab = open_clean_bushing()
  tab.click("Size as: To length")
  tab.click("Step 5: Part off")
  enter(tab, "Length to keep", "31.5")
  expect tab.is_visible("The plan is clean") and step_details(tab)[6] == "to 30 mm long, 1.5 mm off"
  tab.click("Submit to the steward")
  expect tab.address() == "/cards/1" and step_details(tab)[6] == "to 30 mm long, 1.5 mm off"
}

fn saw_to(tab: BrowserTab, length: Str) {
  tab.click("Starting bar")
  enter(tab, "Bar length", length)
  tab.click(role(:tab, "Steps"))
}

test "facing to a length leaves the same part from sawn stock of any greater length" {
  tab = open_with(spacer)
  tab.click("Step 2: Face end B")
  for (length, off) in [("62", "2"), ("65", "5"), ("60.01", "0.01")] {
    saw_to(tab, length)
    expect tab.is_visible("The plan is clean")
      and step_details(tab)[1] == "to 60 mm long, {off} mm off"
    expect tab.texts(css(".viewer h2")) == ["Face end B to 60 mm long, {off} mm off"]
    expect dimensions(tab) == ["Ø20 × 60"]
  }

  saw_to(tab, "60")
  expect findings_in_full(tab) == ["Step 2 Nothing to cut There's no metal in the tool's path."]
  expect step_details(tab)[1] == "to 60 mm long, 0 mm off"
  saw_to(tab, "59.99")
  expect findings(tab) == ["The bar is already too short", "The part is too short"]
  expect step_details(tab)[1] == "to 60 mm long, 0 mm off" and dimensions(tab) == ["Ø20 × 59.99"]
}

test "a step that faces to a length and is moved takes off what it then finds" {
  tab = open_with(Plan { ..spacer, steps: numbered([grip_a, (:b, :face(1)), (:b, :face_to(60))]) })
  expect tab.is_visible("The plan is clean") and step_details(tab)[2] == "to 60 mm long, 1 mm off"
  tab.focus(css(".steps > li:nth-child(3) > button"))
  for key in ["space", "up", "space"] { tab.press(key) }
  expect step_details(tab)[1..] == ["to 60 mm long, 2 mm off", "1 mm off"]
  expect tab.count(css(".step-row.passes")) == 3
  expect findings_in_full(tab) == [
    "Finished part The part is too short The steps leave 59 mm, and the sections add up to 60 mm.",
  ]
}
