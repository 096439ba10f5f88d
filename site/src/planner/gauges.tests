import test_tabs { css, open_tab }
import ../helpers { enter, findings_in_full, open_pulley, open_with }
import ../rules/examples { numbered }
import ../rules/measure { End, Mm }
import ../rules/plan { Action, Bar, Plan }
import ../rules/samples { grip_a, rod }
import ../rules/thread { Thread }

with test_tabs

test "the gauges give a cut's grip, overhang and clearance" {
  tab = open_tab("/")
  tab.click("Step 3: Drill Ø6")
  expect tab.texts(css(".gauge dd"))
    == ["25 mm of Ø32 at least 8 mm", "44 mm at most 96 mm", "8 mm a drill may pass"]
  expect tab.count(css(".gauge.over")) == 0
  tab.click("Step 4: Turn to Ø12")
  expect tab.texts(css(".gauge dd"))[2] == "16 mm at least 3 mm"
}

test "a grip on fins shows no contact, and names the groove that spoiled it" {
  grooves = List.filled_by(5, i => (End.b, Action.groove(24, Mm(i * 5) + 1.6, 3.4)))
  tab = open_with(Plan {
    bar: Bar { material: :steel, diameter: 30, length: 60 },
    steps: numbered([(End.a, Action.grip(25, false))] + grooves + [(:b, :grip(25, false))]),
  })

  expect findings_in_full(tab)[0]
    == "Step 7 Surface removed too early Step 5 (Groove to Ø24) takes away metal that this step needs. The jaws touch 0 mm of Ø30, and they need 8 mm. A ridge of 1.6 mm doesn't count, since they would fold any that's shorter than 2 mm."
  tab.click("Step 7: Grip end B")
  expect tab.texts(css(".gauge.over dd")) == ["0 mm of Ø30 at least 8 mm"]
  expect tab.count(css(".chuck.faulty")) == 1
}

test "a through hole is drilled in one grip, and its card shows nothing as over a limit" {
  tab = open_pulley(:a, :b, 12, 20)
  expect tab.is_visible("The plan is clean")
  expect tab.texts(css(".gauge dd"))[2] == "10 mm inside a drill may pass"
  expect tab.count(css(".keep-out")) == 0 and not tab.is_visible("No tools past here")
  tab.click("Submit to the steward")
  expect tab.texts(css(".job-card header")) == ["Lathe job card 1 Pulley Waiting"]
  expect tab.count(css(".gauge")) == 5 and tab.count(css(".gauge.over")) == 0
}

test "a drill that goes behind the jaws is gauged against the spindle" {
  expect open_pulley(:a, :b, 40, 35).texts(css(".gauge dd"))[2] == "25 mm inside a drill may pass"
  expect open_pulley(:a, :b, 40, 35.01).texts(css(".gauge.over dd")) == ["Ø40 at most Ø38"]
  tab = open_pulley(:a, :b, 38, 36)
  expect tab.texts(css(".gauge dd"))[2] == "Ø38 at most Ø38" and tab.count(css(".gauge.over")) == 0
}

test "with no clearance, the gauge and the verdict both let a tool come right up to the jaws" {
  tab = open_with(Plan { bar: rod, steps: numbered([grip_a, (:b, :turn(18, 45))]) })
  tab.click("Shop limits")
  enter(tab, "Clearance from the jaws", "0")
  tab.click("Plan a job")
  tab.click("Step 2: Turn to Ø18")
  expect tab.count(css(".step-row.passes")) == 2 and tab.count(css(".gauge.over")) == 0
  expect tab.texts(css(".gauge"))[2] == "Tool to jaws 0 mm at least 0 mm"

  enter(tab, "Length", "45.01")
  expect tab.texts(css(".gauge.over")) == ["Tool to jaws 0.01 mm inside at least 0 mm"]
  expect findings_in_full(tab)[0]
    == "Step 2 Cut inside the jaws The tool goes 0.01 mm past the front of the jaws. It has to stay outside."
}

test "a tap whose run-out goes behind the jaws is gauged against the spindle" {
  tab = open_with(Plan {
    bar: Bar { ..rod, diameter: 60, length: 20, bore: 40 },
    steps: numbered([(:a, :grip(10, false)), (:b, :tap(Thread { diameter: 42, pitch: 2 }, 31))]),
  })

  tab.click("Step 2: Tap M42 × 2")
  expect tab.texts(css(".gauge"))[2] == "Tool to jaws 25 mm inside a tap may pass"
  expect tab.count(css(".gauge.over")) == 0 and tab.count(css(".chuck.faulty")) == 0
  expect not tab.is_visible("No tools past here")

  enter(tab, "Length", "31.01")
  expect tab.texts(css(".gauge.over")) == ["Tap in spindle Ø42 at most Ø38"]
  expect tab.count(css(".chuck.faulty")) == 1 and not tab.is_visible("No tools past here")
}
