// Plans that face to a length, on the page.
import test_tabs { BrowserTab, becomes_true, css, open_tab, role }
import ./helpers {
  choose_file, dimensions, enter, findings, findings_in_full, open_clean_bushing, open_window,
  open_with, start_from, step_details,
}
import ./rules/examples { numbered }
import ./rules/plan { Action, Bar, Plan, Section }
import ./rules/samples { grip_a, m12 }

with test_tabs

const spacer = Plan {
  title: "Spacer",
  member: "Ada",
  bar: Bar { material: :steel, diameter: 20, length: 62 },
  steps: numbered([grip_a, (:b, :face_to(60))]),
  sections: [Section { length: 60, diameter: 20 }],
}

fn saw_to(tab: BrowserTab, length: Str) {
  tab.click("Starting bar")
  enter(tab, "Bar length", length)
  tab.click(role(:tab, "Steps"))
}

fn choice(tab: BrowserTab) -> List<Text> { tab.texts(css(".facing-field [aria-pressed=true]")) }

test "switching converts the figure, and Undo takes it back" {
  tab = open_clean_bushing()
  expect choice(tab) == ["Take off"]
  tab.click("Size as: To length")
  expect choice(tab) == ["To length"] and tab.value("To length") == "30.00"
  expect tab.is_visible("The plan is clean") and step_details(tab)[6] == "to 30 mm long, 0.5 mm off"
  tab.click("Size as: Take off")
  expect tab.value("Take off") == "0.50" and step_details(tab)[6] == "0.5 mm off"

  // Pressing the choice that's already made is no change, so there's nothing more to undo.
  tab.click("Size as: Take off")
  tab.click("Undo")
  expect choice(tab) == ["To length"] and tab.value("To length") == "30.00"
}

test "it converts a size that's still being typed" {
  tab = open_clean_bushing()
  tab.type("Take off", "0.75")
  tab.click("Size as: To length")
  expect step_details(tab)[6] == "to 29.75 mm long, 0.75 mm off"
}

test "a switch that can't keep the cut changes nothing, and says what to do" {
  (action, other) = each(
    (Action.face_to(62), "Take off"),
    (Action.face_to(70), "Take off"),
    (Action.face(62), "To length"),
    (Action.face(70), "To length"),
  )

  tab = open_with(Plan { ..spacer, steps: numbered([grip_a, (:b, action)]) })
  tab.click("Step 2: Face end B")
  before = step_details(tab)
  tab.click("Size as: {other}")
  expect step_details(tab) == before and choice(tab) != [other]
  expect tab.is_visible(
    "The bar is 62 mm long at this step. Give a size that's less, and then switch."
  )
}

test "a new Face step takes an amount off, even after one that gives a length" {
  tab = open_with(spacer)
  tab.click("Add a step: Face")
  expect choice(tab) == ["Take off"] and step_details(tab)[2] == "0.5 mm off"
}

test "the amount follows an earlier step, and the card reads the same" {
  tab = open_clean_bushing()
  tab.click("Size as: To length")
  tab.click("Step 5: Part off")
  enter(tab, "Length to keep", "31.5")
  expect tab.is_visible("The plan is clean") and step_details(tab)[6] == "to 30 mm long, 1.5 mm off"
  tab.click("Submit to the steward")
  expect tab.address() == "/cards/1" and step_details(tab)[6] == "to 30 mm long, 1.5 mm off"
}

test "the choice and the longest length fit a phone" {
  tab = open_window(360, 760, has_touch: true)
  start_from(tab, "A bushing that's parted off")
  tab.click("Size as: To length")
  enter(tab, "To length", "1999.99")
  expect not tab.overflows_horizontally(css("html, .step-editor, .step-editor input"))
}

test "sawn stock of any greater length comes out the same" {
  tab = open_with(spacer)
  tab.click("Step 2: Face end B")
  for (length, off) in [("62", "2"), ("65", "5"), ("60.01", "0.01")] {
    saw_to(tab, length)
    expect tab.is_visible("The plan is clean")
      and step_details(tab)[1] == "to 60 mm long, {off} mm off"
    expect tab.texts(css(".viewer h2")) == ["Face end B to 60 mm long, {off} mm off"]
    expect dimensions(tab) == ["Ø20 × 60"]
  }

  saw_to(tab, "60")
  expect findings_in_full(tab) == ["Step 2 Nothing to cut There's no metal in the tool's path."]
  expect step_details(tab)[1] == "to 60 mm long, 0 mm off"
  saw_to(tab, "59.99")
  expect findings(tab) == ["The bar is already too short", "The part is too short"]
  expect step_details(tab)[1] == "to 60 mm long, 0 mm off" and dimensions(tab) == ["Ø20 × 59.99"]
}

test "the jaws and the tailstock limit it" {
  plan = Plan { ..spacer, bar: Bar { ..spacer.bar, length: 60 } }
  tab = open_with(plan)
  tab.click("Step 2: Face end B")
  enter(tab, "To length", "28")
  expect tab.count(css(".step-row.passes")) == 2
  enter(tab, "To length", "27.99")
  expect findings_in_full(tab)[0]
    == "Step 2 Cut too close to the jaws The tool comes to 2.99 mm from the jaws. It has to stay 3 mm clear."

  steps = numbered([grip_a, (:b, :drill(3, 5)), (:a, :grip(25, true)), (:b, :face_to(59))])
  supported = open_with(Plan { ..plan, steps })
  expect findings_in_full(supported)[0].starts_with("Step 4 The tailstock is in the way")
}

test "a step that's moved takes off what it then finds" {
  tab = open_with(Plan { ..spacer, steps: numbered([grip_a, (:b, :face(1)), (:b, :face_to(60))]) })
  expect tab.is_visible("The plan is clean") and step_details(tab)[2] == "to 60 mm long, 1 mm off"
  tab.focus(css(".steps > li:nth-child(3) > button"))
  for key in ["space", "up", "space"] { tab.press(key) }
  expect step_details(tab)[1..] == ["to 60 mm long, 2 mm off", "1 mm off"]
  expect tab.count(css(".step-row.passes")) == 3
  expect findings_in_full(tab) == [
    "Finished part The part is too short The steps leave 59 mm, and the sections add up to 60 mm.",
  ]
}

test "it shortens a thread" {
  tab = open_with(Plan {
    ..spacer,
    bar: Bar { material: :steel, diameter: 12, length: 60 },
    steps: numbered([grip_a, (:b, :thread(m12, 20)), (:b, :face_to(58))]),
    sections: [
      Section { length: 40, diameter: 12 },
      Section { length: 18, diameter: 12, pitch: 1.75 },
    ],
  })

  expect tab.is_visible("The plan is clean")
}

// The bar is drawn at 540 units to 62 mm from x = 220, so its last 2 mm run from 742.6 to 760.
test "the drawing shows the cut, and Play feeds it in toward the axis" {
  tab = open_with(spacer)
  tab.click("Step 2: Face end B")
  whole = "M742.6 174.0H760.0V86.9H742.6ZM742.6 174.0H760.0V261.1H742.6Z"
  expect tab.attribute(css(".scene .chips"), "d") == whole
  tab.set_frame_rate(10)
  tab.click("Play")
  expect becomes_true(5s, () => tab.count(css(".swarf")) == 1)
  begun = tab.attribute(css(".scene .chips"), "d") else panic("no chips")
  expect begun != whole and begun.contains("H760.0V86.9H742.6Z")
  expect becomes_true(5s, () => tab.attribute(css(".scene .chips"), "d") == whole)
}

test "it's kept through a reload, through Download and Open, and on its card" {
  tab = open_with(spacer)
  enter(tab, "Your name", "Grace")
  tab.reload()
  expect tab.value("To length") == "60.00"
  tab.click("Download")
  other = open_tab("/", browser: "steward")
  choose_file(other, tab.downloads()[0].body)
  expect other.value("To length") == "60.00" and other.is_visible("The plan is clean")

  tab.click("Submit to the steward")
  tab.visit("/")
  enter(tab, "To length", "50")
  tab.visit("/cards/1")
  expect step_details(tab)[1] == "to 60 mm long, 2 mm off"
  tab.click("Copy to the form")
  expect tab.value("To length") == "60.00"
}
