import test_tabs { css, open_tab }
import ../helpers { dimensions, enter, findings, steps }

with test_tabs

test "each step is listed with the shape that it leaves" {
  tab = open_tab("/")
  expect tab.texts(css(".step-words"))[..5] == [
    "Grip end A 25 mm into the chuck",
    "Face end B 1 mm off",
    "Drill Ø6 36 mm deep from end B",
    "Turn to Ø12 for 28 mm from end B",
    "Grip end B 24 mm into the chuck",
  ]

  expect tab.count(css(".thumbnail")) == 9
  expect tab.count(css(".steps > li:nth-child(3) .outside")) == 1
  expect tab.count(css(".steps > li:nth-child(4) .outside")) == 2
}

test "changing a size redraws the step, and rechecks it and the later ones" {
  tab = open_tab("/")
  tab.click("Step 4: Turn to Ø12")
  enter(tab, "Diameter", "16")
  enter(tab, "Length", "30.5")
  expect dimensions(tab) == ["Ø32 × 33", "Ø32 × 5.5 bore 6", "Ø16 × 30.5 bore 6"]
  expect tab.is_visible("Rechecked steps 4 to 9.")
  expect tab.count(css(".sweep")) == 6
  expect tab.count(css(".step-row.faulty")) == 0
}

test "each field of each kind of step sets its own size" {
  tab = open_tab("/")
  edits: List<(Text, Text, Text)> = [
    ("Step 1: Grip end A", "Into the chuck", "22"),
    ("Step 2: Face end B", "Take off", "1.5"),
    ("Step 3: Drill Ø6", "Depth", "30"),
    ("Step 3: Drill Ø6", "Diameter", "5"),
    ("Step 9: Groove to Ø10", "Starts at", "0"),
    ("Step 9: Groove to Ø10", "Width", "4"),
    ("Step 9: Groove to Ø10", "Diameter", "9"),
  ]

  for (step, field, size) in edits {
    tab.click(step)
    enter(tab, field, size)
  }

  tab.click("Add a step: Part off")
  enter(tab, "Length to keep", "12")
  tab.click("End A")
  listed = tab.texts(css(".step-words"))
  expect listed[..3] == [
    "Grip end A 22 mm into the chuck",
    "Face end B 1.5 mm off",
    "Drill Ø5 30 mm deep from end B",
  ]
  expect listed[8..]
    == ["Groove to Ø9 4 mm wide, 0 mm from end B", "Part off keeping 12 mm of end A"]
}

test "a cut from the gripped end is inside the jaws" {
  tab = open_tab("/")
  tab.click("Step 2: Face end B")
  tab.click("End A")
  expect findings(tab)[0] == "Cut inside the jaws"
  expect tab.texts(css(".gauge.over b")) == ["25 mm inside"]
  expect tab.count(css(".chuck.faulty")) == 1
}

test "the tailstock is drawn, and gets in a drill's way" {
  tab = open_tab("/")
  tab.click("Step 1: Grip end A")
  tab.click("Support it with the tailstock")
  expect tab.count(css(".tailstock")) == 1
  expect findings(tab)[..2] == ["No center hole", "The tailstock is in the way"]
}

test "a new step works on the free end, and is selected" {
  tab = open_tab("/")
  tab.click("Add a step: Turn")
  expect tab.texts(css(".viewer h2")) == ["Turn to Ø10 for 10 mm from end B"]
  expect tab.is_visible("Rechecked step 10.")
}

test "a new thread or tap suits the end of the bar, and each of its fields sets its own size" {
  (kind, usual) = each(("Thread", "M12 × 1.75 for 10 mm"), ("Tap", "M8 × 1.25 for 5 mm"))
  tab = open_tab("/")
  tab.click("Add a step: {kind}")
  expect tab.texts(css(".viewer h2")) == ["{kind} {usual} from end B"]
  enter(tab, "Diameter", "7")
  enter(tab, "Pitch", "0.75")
  enter(tab, "Length", "4")
  expect tab.texts(css(".viewer h2")) == ["{kind} M7 × 0.75 for 4 mm from end B"]
}

test "every step can be removed, and the plan begun again" {
  tab = open_tab("/")
  for _ in 0..9 { tab.click("Remove step") }
  expect steps(tab) == [] and tab.count(css(".empty")) == 1
  tab.click("Add a step: Drill")
  expect findings(tab)[0] == "Nothing is holding it"
}

test "moving a step rechecks from the first one that moved" {
  tab = open_tab("/")
  expect tab.count(css(".step-row.faulty")) == 1 and tab.count(css(".step-row.affected")) == 2
  tab.focus("Move Turn to Ø12")
  for key in ["space", "down", "down", "down", "down", "space"] { tab.press(key) }
  expect steps(tab)[6..] == ["Grip end A", "Turn to Ø12", "Groove to Ø10"]
  expect tab.is_visible("Rechecked steps 4 to 9.")
  expect tab.count(css(".step-row.passes")) == 9
}

test "a step can be dragged up, and a move that's called off changes nothing" {
  tab = open_tab("/")
  before = steps(tab)
  tab.focus("Move Drill Ø6")
  for key in ["space", "down", "escape"] { tab.press(key) }

  expect steps(tab) == before and tab.is_disabled("Undo")
  tab.drag("Move Drill Ø6", "Move Face end B")
  expect steps(tab)[..3] == ["Grip end A", "Drill Ø6", "Face end B"]
  expect tab.is_visible("Rechecked steps 2 to 9.")
}
