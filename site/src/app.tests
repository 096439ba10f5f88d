import json
import test_tabs { BrowserTab, css, open_tab, role }
import ./helpers { findings, submit_bushing }
import ./rules/examples { numbered }
import ./rules/measure { Dimension, End, Mm }
import ./rules/plan { Action, Bar, Plan, Section }
import ./wording { step_title }

with test_tabs

test "each step is listed with the shape that it leaves" {
  tab = open_tab("/")
  expect tab.texts(css(".step-words"))[..5] == [
    "Grip end A 25 mm into the chuck",
    "Face end B 1 mm off",
    "Drill Ø6 36 mm deep from end B",
    "Turn to Ø12 for 28 mm from end B",
    "Grip end B 24 mm into the chuck",
  ]

  expect tab.count(css(".thumbnail")) == 9
  expect tab.count(css(".steps > li:nth-child(3) .outside")) == 1
  expect tab.count(css(".steps > li:nth-child(4) .outside")) == 2
}

test "the drawing gives the sizes at each step, starting from the chuck" {
  tab = open_tab("/")
  tab.click("Step 1: Grip end A")
  expect tab.texts(css(".dimension")) == ["Ø32 × 70"]
  expect tab.is_disabled("Previous step")

  tab.click("Step 4: Turn to Ø12")
  expect tab.texts(css(".dimension")) == ["Ø32 × 33", "Ø32 × 8 bore 6", "Ø12 × 28 bore 6"]
  expect tab.texts(css(".end-letter")) == ["A", "B"]
  expect tab.count(css(".fault-mark")) == 0

  tab.click("Next step")
  expect tab.texts(css(".dimension")) == ["Ø12 × 28 bore 6", "Ø32 × 8 bore 6", "Ø32 × 33"]
  expect tab.texts(css(".end-letter")) == ["B", "A"]
  expect tab.texts(css(".fault-mark")) == ["45 mm out, 36 allowed"]
}

test "a problem names its cause, and pressing it shows the step" {
  tab = open_tab("/")
  expect tab.texts(css(".findings h2")) == ["2 things to fix"]
  expect tab.texts(css(".finding"))[0]
    == "Step 5 Surface removed too early Step 4 (Turn to Ø12) takes away metal that this step needs. 45 mm hangs from Ø12, which may carry 36 mm."
  tab.click("Starting bar")
  tab.click(css(".finding:not(.omission)"))
  expect tab.is_visible("Step 5 of 9")
  expect tab.texts(css(".gauge.over dd")) == ["45 mm at most 36 mm"]
}

test "the gauges give a cut's grip, overhang and clearance" {
  tab = open_tab("/")
  tab.click("Step 3: Drill Ø6")
  expect tab.texts(css(".gauge dd"))
    == ["25 mm of Ø32 at least 8 mm", "44 mm at most 96 mm", "8 mm at least 3 mm"]
  expect tab.count(css(".gauge.over")) == 0
}

// The nozzle is drawn at 6.125 units to the millimeter, from x = 275.625, with its axis at y = 174.
test "the jaws, the chips and the finished outline are drawn where they belong" {
  tab = open_tab("/")
  tab.click("Step 6: Turn to Ø24")

  // End B has lost 1 mm and is 24 mm into the chuck, whose jaws close on Ø12.
  expect tab.attribute(css(".chuck"), "transform") == "translate(428.75 174)"
  expect tab.attribute(css(".chuck g:last-of-type .teeth"), "d") == "M0 39.75h-153.125"
  expect tab.attribute(css(".scene .chips"), "d")
    == "M581.9 100.5H704.4V76.0H581.9ZM581.9 247.5H704.4V272.0H581.9Z"
  expect (tab.attribute(css(".ghost-line"), "d") else "").starts_with(
    "M704.4 174.0V100.5H581.9V76.0"
  )
}

test "the overhang that's too much is shaded, and a thumbnail turns with the bar" {
  tab = open_tab("/")

  // Of the 45 mm beyond the jaws, the last 9 are too much.
  expect tab.attribute(css(".fault-mark rect"), "x") == "649.25"
  expect tab.attribute(css(".fault-mark rect"), "width") == "55.125"

  // A thumbnail has 2.25 units to the millimeter from x = 17.25, and the jaws reach 25 mm along it.
  expect (tab.attribute(css(".selected .grip-mark"), "d") else "").starts_with("M0 0h73.5v")
}

test "every screen fits a phone" {
  set_time_limit(120s)
  tab = open_tab("/")
  tab.resize(360, 760)
  page = css("html")
  tab.click("Step 9: Groove to Ø10")
  expect not tab.overflows_horizontally(page)
  for name in ["Starting bar", "Finished part"] {
    tab.click(role(:tab, name))
    expect not tab.overflows_horizontally(page)
  }

  submit_bushing(tab)
  for address in ["/cards/1", "/cards", "/limits"] {
    tab.visit(address)
    expect not tab.overflows_horizontally(page)
  }
}

fn open_with(plan: Plan) -> BrowserTab {
  tab = open_tab("/")
  tab.store(:local, "draft", json.encode(plan))
  tab
}

test "a grip on fins shows no contact, and names the groove that spoiled it" {
  grooves = List.filled_by(5, i => (End.b, Action.groove(24, Mm(i * 5) + 1.6, 3.4)))
  tab = open_with(Plan {
    bar: Bar { material: :steel, diameter: 30, length: 60 },
    steps: numbered([(End.a, Action.grip(25, false))] + grooves + [(:b, :grip(25, false))]),
  })

  expect tab.texts(css(".finding"))[0]
    == "Step 7 Surface removed too early Step 5 (Groove to Ø24) takes away metal that this step needs. The jaws touch 0 mm of Ø30, and they need 8 mm. A ridge of 1.6 mm doesn't count, since they would fold any that's shorter than 2 mm."
  tab.click("Step 7: Grip end B")
  expect tab.texts(css(".gauge.over dd")) == ["0 mm of Ø30 at least 8 mm"]
  expect tab.count(css(".chuck.faulty")) == 1
}

test "the smallest and the largest sizes can be drawn at every step" {
  set_time_limit(120s)
  size: Dimension = each(0.01, 2000)
  bar = Bar { material: :copper, diameter: each(0.01, 2000), length: each(0.01, 2000) }
  steps = numbered([
    (:a, :grip(size, true)),
    (:b, :groove(size, 0, size)),
    (:a, :drill(size, size)),
    (:b, :turn(size, size)),
    (:b, :part_off(size)),
    (:a, :face(size)),
  ])

  tab = open_with(Plan {
    bar,
    steps,
    sections: [Section { length: size, diameter: size, bore: 5 }],
  })

  for index, step in steps {
    tab.click("Step {index + 1}: {step_title(step)}")
    expect tab.count(css(".workpiece")) == 1
  }

  for name in ["Starting bar", "Finished part"] {
    tab.click(role(:tab, name))
    expect tab.count(css(".workpiece")) == 1
  }
}

test "the longest plan is checked, and takes no more steps" {
  set_time_limit(120s)
  var actions: List<(End, Action)> = [(:a, :grip(25, false))]
  for i in 0..58 { actions.push((:b, :groove(70, Mm(i * 2 + 1), 1))) }

  actions.push((:b, :grip(10, false)))
  bar = Bar { material: :steel, diameter: 80, length: 200 }
  tab = open_with(Plan { bar, steps: numbered(actions) })
  expect findings(tab)[0] == "Surface removed too early"
  expect tab.is_disabled("Add a step: Face") and tab.is_visible("A plan has room for 60 steps.")
}

test "clicking and typing at random breaks nothing" {
  set_time_limit(120s)
  tab = open_tab("/")
  tab.set_frame_rate(4)
  tab.run_random_steps(80)
}
