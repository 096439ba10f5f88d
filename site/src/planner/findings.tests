import test_tabs { css, open_tab }
import ../helpers { enter, findings, findings_in_full, open_with, steps, verdict }
import ../rules/examples { numbered }
import ../rules/plan { Bar, Plan, Section }
import ../rules/samples { grip_a, m12, m16, spacer }

with test_tabs

test "a problem names its cause, and pressing it shows the step" {
  tab = open_tab("/")
  expect verdict(tab) == ["2 things to fix"]
  expect findings_in_full(tab)[0]
    == "Step 5 Surface removed too early Step 4 (Turn to Ø12) takes away metal that this step needs. 45 mm hangs from Ø12, which may carry 36 mm."
  tab.click("Starting bar")
  tab.click(css(".finding:not(.omission)"))
  expect tab.is_visible("Step 5 of 9")
  expect tab.texts(css(".gauge.over dd")) == ["45 mm at most 36 mm"]
}

test "a missing name leads to its field" {
  tab = open_tab("/")
  tab.click(css(".omission"))
  expect tab.is_focused("Your name")
  enter(tab, "Your name", "Ada")
  enter(tab, "What you're making", " ")
  expect findings(tab) == ["Surface removed too early", "The job has no name"]
}

test "the suggested move does what it says" {
  tab = open_tab("/")
  tab.click("Move step 4 after step 8")
  expect steps(tab)[6..8] == ["Grip end A", "Turn to Ø12"]
  expect findings(tab) == ["Your name is missing"]
  expect tab.count(css(".suggestion")) == 0 and tab.is_visible("Step 8 of 9")
}

test "the jaws and the tailstock limit facing to a length" {
  plan = Plan { ..spacer, bar: Bar { ..spacer.bar, length: 60 } }
  tab = open_with(plan)
  tab.click("Step 2: Face end B")
  enter(tab, "To length", "28")
  expect tab.count(css(".step-row.passes")) == 2
  enter(tab, "To length", "27.99")
  expect findings_in_full(tab)[0]
    == "Step 2 Cut too close to the jaws The tool comes to 2.99 mm from the jaws. It has to stay 3 mm clear."

  steps = numbered([grip_a, (:b, :drill(3, 5)), (:a, :grip(25, true)), (:b, :face_to(59))])
  supported = open_with(Plan { ..plan, steps })
  expect findings_in_full(supported)[0].starts_with("Step 4 The tailstock is in the way")
}

test "facing to a length shortens a thread" {
  tab = open_with(Plan {
    ..spacer,
    bar: Bar { material: :steel, diameter: 12, length: 60 },
    steps: numbered([grip_a, (:b, :thread(m12, 20)), (:b, :face_to(58))]),
    sections: [
      Section { length: 40, diameter: 12 },
      Section { length: 18, diameter: 12, pitch: 1.75 },
    ],
  })

  expect tab.is_visible("The plan is clean")
}

test "a grip on a thread names the step that cut it, and a move cures it" {
  tab = open_with(Plan {
    bar: Bar { material: :steel, diameter: 20, length: 60 },
    steps: numbered([
      (:a, :grip(25, false)),
      (:b, :turn(16, 25)),
      (:b, :thread(m16, 20)),
      (:b, :grip(20, false)),
      (:a, :face(1)),
      (:a, :grip(25, false)),
    ]),
  })

  expect tab.texts(css(".finding:not(.omission)")) == [
    "Step 4 Surface removed too early Step 3 (Thread M16 × 2) takes away metal that this step needs. The jaws would close on 20 mm of M16 × 2 thread, and they may only hold plain metal.",
  ]
  tab.click("Step 4: Grip end B")
  expect tab.count(css(".chuck.faulty")) == 1
  tab.click("Move step 3 after step 6")
  expect tab.count(css(".step-row.passes")) == 6
}
