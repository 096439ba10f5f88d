import test_tabs { css, open_tab, role }
import ../helpers { dimensions, findings, open_pulley, open_with }
import ../rules/examples { bolt, numbered }
import ../rules/measure { End }
import ../rules/plan { Action, Bar, Plan }
import ../rules/samples { grip_a, hollow_stud, m16, nut, rod }

with test_tabs

test "the drawing gives the sizes at each step, starting from the chuck" {
  tab = open_tab("/")
  tab.click("Step 1: Grip end A")
  expect tab.texts(css(".dimension")) == ["Ø32 × 70"]
  expect tab.is_disabled("Previous step")

  tab.click("Step 4: Turn to Ø12")
  expect tab.texts(css(".dimension")) == ["Ø32 × 33", "Ø32 × 8 bore 6", "Ø12 × 28 bore 6"]
  expect tab.texts(css(".end-letter")) == ["A", "B"]
  expect tab.count(css(".fault-mark")) == 0

  tab.click("Next step")
  expect tab.texts(css(".dimension")) == ["Ø12 × 28 bore 6", "Ø32 × 8 bore 6", "Ø32 × 33"]
  expect tab.texts(css(".end-letter")) == ["B", "A"]
  expect tab.texts(css(".fault-mark")) == ["45 mm out, 36 allowed"]
}

// The nozzle is drawn at 6.125 units to the millimeter, from x = 275.625, with its axis at y = 174.
test "the jaws, the chips and the finished outline are drawn where they belong" {
  tab = open_tab("/")
  tab.click("Step 6: Turn to Ø24")

  // End B has lost 1 mm and is 24 mm into the chuck, whose jaws close on Ø12.
  expect tab.attribute(css(".chuck"), "transform") == "translate(428.75 174)"
  expect tab.attribute(css(".chuck g:last-of-type .teeth"), "d") == "M0 39.75h-153.125"
  expect tab.attribute(css(".scene .chips"), "d")
    == "M581.9 100.5H704.4V76.0H581.9ZM581.9 247.5H704.4V272.0H581.9Z"
  expect (tab.attribute(css(".ghost-line"), "d") else "").starts_with(
    "M704.4 174.0V100.5H581.9V76.0"
  )
}

test "the overhang that's too much is shaded, and a thumbnail turns with the bar" {
  tab = open_tab("/")

  // Of the 45 mm beyond the jaws, the last 9 are too much.
  expect tab.attribute(css(".fault-mark rect"), "x") == "649.25"
  expect tab.attribute(css(".fault-mark rect"), "width") == "55.125"

  // A thumbnail has 2.25 units to the millimeter from x = 17.25, and the jaws reach 25 mm along it.
  expect (tab.attribute(css(".selected .grip-mark"), "d") else "").starts_with("M0 0h73.5v")
}

test "a neck behind a fin is drawn as overhang, though the chuck and the gauges show no fault" {
  cuts: List<(End, Action)> = [(:b, :groove(11, 10, 3)), (:b, :groove(19, 14.5, 4))]
  tab = open_with(Plan { bar: rod, steps: numbered([grip_a] + cuts + [(:b, :grip(25, false))]) })
  tab.click("Step 4: Grip end B")
  expect tab.texts(css(".fault-mark")) == ["60 mm out, 33 allowed"]
  expect tab.texts(css(".gauge b")) == ["16.5 mm of Ø20", "45 mm"]
  expect tab.count(css(".chuck.faulty")) == 0 and tab.count(css(".gauge.over")) == 0
}

test "a drill from the gripped end is shown inside the jaws" {
  tab = open_pulley(:a, :a, 12, 20)
  expect findings(tab) == ["Cut inside the jaws"]
  expect tab.texts(css(".gauge.over dd")) == ["10 mm inside at least 3 mm"]
  expect tab.count(css(".keep-out")) == 1 and tab.is_visible("No tools past here")
}

test "a thread is drawn, with its size, from the step that cuts it" {
  tab = open_with(bolt)
  tab.click("Step 2: Turn to Ø12")
  expect dimensions(tab) == ["Ø20 × 55", "Ø12 × 25"] and tab.count(css(".workpiece .thread")) == 0
  tab.click("Next step")
  expect dimensions(tab) == ["Ø20 × 55", "Ø12 × 3.5", "Ø12 × 21.5 M12 × 1.75"]
  expect tab.count(css(".workpiece .thread")) == 1 and tab.count(css(".thumbnail .thread")) == 2
}

test "a tapped hole is drawn with its size" {
  tab = open_with(nut)
  tab.click(role(:tab, "Finished part"))
  expect dimensions(tab) == ["Ø16 × 12 bore 10.2 tap M12 × 1.75"]
  expect tab.count(css(".workpiece .tapped")) == 1 and tab.count(css(".workpiece .thread")) == 0
}

test "a run-out is no part of the shape or the finished sections" {
  tab = open_with(hollow_stud(7.81))
  tab.click("Step 5: Drill Ø7.81")
  expect tab.is_visible("The plan is clean")
  expect dimensions(tab).has("Ø12 × 9 bore 7.81")
}

test "the place where a run-out cuts through is marked, and the plan can't be submitted" {
  tab = open_with(hollow_stud(10))
  tab.click("Submit to the steward")
  expect tab.address() == "/" and tab.is_visible("Step 5 of 5")
  expect tab.count(css(".viewer .fault-mark ellipse")) == 1
}

test "a tap's run-out that cuts through is ringed at the next grip too, but listed only once" {
  tab = open_with(Plan {
    bar: Bar { ..rod, diameter: 30, length: 50 },
    steps: numbered([
      grip_a,
      (:b, :drill(14, 20)),
      (:b, :tap(m16, 10)),
      (:b, :groove(16, 11, 3)),
      (:a, :grip(20, false)),
    ]),
  })

  expect tab.texts(css(".finding:not(.omission)")) == [
    "Step 4 The bar is cut in two It comes apart 36 mm from end A. That's because a tap's run-out counts as cut to Ø16.",
  ]
  expect tab.texts(css(".faulty .step-number")) == ["4"]
  expect tab.texts(css(".affected .step-number")) == ["5"]
  for step in ["Step 4: Groove to Ø16", "Step 5: Grip end A"] {
    tab.click(step)
    expect tab.count(css(".fault-mark ellipse")) == 1 and tab.count(css(".chuck.faulty")) == 0
  }
}
