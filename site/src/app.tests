import test_tabs { BrowserTab, becomes_true, css, open_tab, role }
import ./helpers { dimensions, findings, findings_in_full, open_with, submit_bushing, verdict }
import ./rules/examples { numbered }
import ./rules/measure { Dimension, End, Mm }
import ./rules/plan { Action, Bar, Plan, Section }
import ./rules/thread { Thread }
import ./wording { step_title }

with test_tabs

test "each step is listed with the shape that it leaves" {
  tab = open_tab("/")
  expect tab.texts(css(".step-words"))[..5] == [
    "Grip end A 25 mm into the chuck",
    "Face end B 1 mm off",
    "Drill Ø6 36 mm deep from end B",
    "Turn to Ø12 for 28 mm from end B",
    "Grip end B 24 mm into the chuck",
  ]

  expect tab.count(css(".thumbnail")) == 9
  expect tab.count(css(".steps > li:nth-child(3) .outside")) == 1
  expect tab.count(css(".steps > li:nth-child(4) .outside")) == 2
}

test "the drawing gives the sizes at each step, starting from the chuck" {
  tab = open_tab("/")
  tab.click("Step 1: Grip end A")
  expect tab.texts(css(".dimension")) == ["Ø32 × 70"]
  expect tab.is_disabled("Previous step")

  tab.click("Step 4: Turn to Ø12")
  expect tab.texts(css(".dimension")) == ["Ø32 × 33", "Ø32 × 8 bore 6", "Ø12 × 28 bore 6"]
  expect tab.texts(css(".end-letter")) == ["A", "B"]
  expect tab.count(css(".fault-mark")) == 0

  tab.click("Next step")
  expect tab.texts(css(".dimension")) == ["Ø12 × 28 bore 6", "Ø32 × 8 bore 6", "Ø32 × 33"]
  expect tab.texts(css(".end-letter")) == ["B", "A"]
  expect tab.texts(css(".fault-mark")) == ["45 mm out, 36 allowed"]
}

test "a problem names its cause, and pressing it shows the step" {
  tab = open_tab("/")
  expect verdict(tab) == ["2 things to fix"]
  expect findings_in_full(tab)[0]
    == "Step 5 Surface removed too early Step 4 (Turn to Ø12) takes away metal that this step needs. 45 mm hangs from Ø12, which may carry 36 mm."
  tab.click("Starting bar")
  tab.click(css(".finding:not(.omission)"))
  expect tab.is_visible("Step 5 of 9")
  expect tab.texts(css(".gauge.over dd")) == ["45 mm at most 36 mm"]
}

test "the gauges give a cut's grip, overhang and clearance" {
  tab = open_tab("/")
  tab.click("Step 3: Drill Ø6")
  expect tab.texts(css(".gauge dd"))
    == ["25 mm of Ø32 at least 8 mm", "44 mm at most 96 mm", "8 mm a drill may pass"]
  expect tab.count(css(".gauge.over")) == 0
  tab.click("Step 4: Turn to Ø12")
  expect tab.texts(css(".gauge dd"))[2] == "16 mm at least 3 mm"
}

// The nozzle is drawn at 6.125 units to the millimeter, from x = 275.625, with its axis at y = 174.
test "the jaws, the chips and the finished outline are drawn where they belong" {
  tab = open_tab("/")
  tab.click("Step 6: Turn to Ø24")

  // End B has lost 1 mm and is 24 mm into the chuck, whose jaws close on Ø12.
  expect tab.attribute(css(".chuck"), "transform") == "translate(428.75 174)"
  expect tab.attribute(css(".chuck g:last-of-type .teeth"), "d") == "M0 39.75h-153.125"
  expect tab.attribute(css(".scene .chips"), "d")
    == "M581.9 100.5H704.4V76.0H581.9ZM581.9 247.5H704.4V272.0H581.9Z"
  expect (tab.attribute(css(".ghost-line"), "d") else "").starts_with(
    "M704.4 174.0V100.5H581.9V76.0"
  )
}

test "the overhang that's too much is shaded, and a thumbnail turns with the bar" {
  tab = open_tab("/")

  // Of the 45 mm beyond the jaws, the last 9 are too much.
  expect tab.attribute(css(".fault-mark rect"), "x") == "649.25"
  expect tab.attribute(css(".fault-mark rect"), "width") == "55.125"

  // A thumbnail has 2.25 units to the millimeter from x = 17.25, and the jaws reach 25 mm along it.
  expect (tab.attribute(css(".selected .grip-mark"), "d") else "").starts_with("M0 0h73.5v")
}

test "every screen fits a phone" {
  set_time_limit(120s)
  tab = open_tab("/")
  tab.resize(360, 760)
  page = css("html")
  tab.click("Step 9: Groove to Ø10")
  expect not tab.overflows_horizontally(page)
  for name in ["Starting bar", "Finished part"] {
    tab.click(role(:tab, name))
    expect not tab.overflows_horizontally(page)
  }

  submit_bushing(tab)
  for address in ["/cards/1", "/cards", "/limits"] {
    tab.visit(address)
    expect not tab.overflows_horizontally(page)
  }
}

test "a grip on fins shows no contact, and names the groove that spoiled it" {
  grooves = List.filled_by(5, i => (End.b, Action.groove(24, Mm(i * 5) + 1.6, 3.4)))
  tab = open_with(Plan {
    bar: Bar { material: :steel, diameter: 30, length: 60 },
    steps: numbered([(End.a, Action.grip(25, false))] + grooves + [(:b, :grip(25, false))]),
  })

  expect findings_in_full(tab)[0]
    == "Step 7 Surface removed too early Step 5 (Groove to Ø24) takes away metal that this step needs. The jaws touch 0 mm of Ø30, and they need 8 mm. A ridge of 1.6 mm doesn't count, since they would fold any that's shorter than 2 mm."
  tab.click("Step 7: Grip end B")
  expect tab.texts(css(".gauge.over dd")) == ["0 mm of Ø30 at least 8 mm"]
  expect tab.count(css(".chuck.faulty")) == 1
}

// Opens a Ø60 × 20 pulley with a bore of 12, at the step that drills it.
fn pulley(held: End, drilled: End, diameter: Dimension, depth: Dimension) -> BrowserTab {
  tab = open_with(Plan {
    title: "Pulley",
    member: "Ada",
    bar: Bar { material: :steel, diameter: 60, length: 20 },
    steps: numbered([(held, :grip(10, false)), (drilled, :drill(diameter, depth))]),
    sections: [Section { length: 20, diameter: 60, bore: 12 }],
  })

  tab.click("Step 2: Drill Ø{diameter.units / 100}")
  tab
}

test "a through hole is drilled in one grip, and its card shows nothing as over a limit" {
  tab = pulley(:a, :b, 12, 20)
  expect tab.is_visible("The plan is clean")
  expect tab.texts(css(".gauge dd"))[2] == "10 mm inside a drill may pass"
  expect tab.count(css(".keep-out")) == 0 and not tab.is_visible("No tools past here")
  tab.click("Submit to the steward")
  expect tab.texts(css(".job-card header")) == ["Lathe job card 1 Pulley Waiting"]
  expect tab.count(css(".gauge")) == 5 and tab.count(css(".gauge.over")) == 0
}

test "the same drill from the gripped end is shown inside the jaws" {
  tab = pulley(:a, :a, 12, 20)
  expect findings(tab) == ["Cut inside the jaws"]
  expect tab.texts(css(".gauge.over dd")) == ["10 mm inside at least 3 mm"]
  expect tab.count(css(".keep-out")) == 1 and tab.is_visible("No tools past here")
}

test "a drill that goes behind the jaws is gauged against the spindle" {
  expect pulley(:a, :b, 40, 35).texts(css(".gauge dd"))[2] == "25 mm inside a drill may pass"
  expect pulley(:a, :b, 40, 35.01).texts(css(".gauge.over dd")) == ["Ø40 at most Ø38"]
  tab = pulley(:a, :b, 38, 36)
  expect tab.texts(css(".gauge dd"))[2] == "Ø38 at most Ø38" and tab.count(css(".gauge.over")) == 0
}

// How far the drill's point is past the pulley's free end, in millimeters. That end is drawn at
// x = 522.67, with 196 units to 60 mm.
fn drill_depth(tab: BrowserTab) -> F64 {
  place = tab.attribute(css(".scene .tool"), "transform") else panic("no drill")
  x = place.strip_prefix("translate(")?.cut(' ').0.to_float() else panic("no x")
  (522.67 - x) * 60.0 / 196.0
}

test "the drill is drawn through the piece, and Play takes it in and out of the back" {
  held = each(End.a, End.b)
  tab = pulley(held, held.other(), 12, 30)
  expect drill_depth(tab).to_fixed(1) == "30.0"
  tab.set_frame_rate(10)
  tab.click("Play")
  expect becomes_true(5s, () => tab.count(css(".swarf")) == 1)
  expect 0.0 < drill_depth(tab) < 10.0
  expect becomes_true(2s, () => 20.0 < drill_depth(tab) < 29.9)
  expect dimensions(tab) == ["Ø60 × 20 bore 12"]
}

test "the smallest and the largest sizes can be drawn at every step" {
  set_time_limit(120s)
  size: Dimension = each(0.01, 2000)
  bar = Bar { material: :copper, diameter: each(0.01, 2000), length: each(0.01, 2000) }
  steps = numbered([
    (:a, :grip(size, true)),
    (:b, :thread(Thread { diameter: size, pitch: 0.01 }, size)),
    (:a, :thread(Thread { diameter: 0.01, pitch: size }, size)),
    (:b, :tap(Thread { diameter: size, pitch: size }, size)),
    (:b, :groove(size, 0, size)),
    (:a, :drill(size, size)),
    (:b, :turn(size, size)),
    (:b, :face_to(size)),
    (:b, :part_off(size)),
    (:a, :face(size)),
  ])

  tab = open_with(Plan {
    bar,
    steps,
    sections: [Section { length: size, diameter: size, bore: 5 }],
  })

  for index, step in steps {
    tab.click("Step {index + 1}: {step_title(step)}")
    expect tab.count(css(".workpiece")) == 1
  }

  for name in ["Starting bar", "Finished part"] {
    tab.click(role(:tab, name))
    expect tab.count(css(".workpiece")) == 1
  }
}

test "the longest plan is checked, and takes no more steps" {
  set_time_limit(120s)
  var actions: List<(End, Action)> = [(:a, :grip(25, false))]
  for i in 0..58 { actions.push((:b, :groove(70, Mm(i * 2 + 1), 1))) }

  actions.push((:b, :grip(10, false)))
  bar = Bar { material: :steel, diameter: 80, length: 200 }
  tab = open_with(Plan { bar, steps: numbered(actions) })
  expect findings(tab)[0] == "Surface removed too early"
  expect tab.is_disabled("Add a step: Face") and tab.is_visible("A plan has room for 60 steps.")
}

test "clicking and typing at random breaks nothing" {
  set_time_limit(120s)
  tab = open_tab("/")
  tab.set_frame_rate(4)
  tab.run_random_steps(80)
}
