// Plans with threads, on the page.
import test_tabs { css }
import ./helpers { open_with }
import ./rules/examples { numbered }
import ./rules/plan { Bar, Plan }
import ./rules/thread { Thread }

with test_tabs

test "a grip on a thread names the step that cut it, and a move cures it" {
  tab = open_with(Plan {
    bar: Bar { material: :steel, diameter: 20, length: 60 },
    steps: numbered([
      (:a, :grip(25, false)),
      (:b, :turn(16, 25)),
      (:b, :thread(Thread { diameter: 16, pitch: 2 }, 20)),
      (:b, :grip(20, false)),
      (:a, :face(1)),
      (:a, :grip(25, false)),
    ]),
  })

  expect tab.texts(css(".finding:not(.omission)")) == [
    "Step 4 Surface removed too early Step 3 (Thread M16 × 2) takes away metal that this step needs. The jaws would close on 20 mm of M16 × 2 thread, and they may only hold plain metal.",
  ]
  tab.click("Step 4: Grip end B")
  expect tab.count(css(".chuck.faulty")) == 1
  tab.click("Move step 3 after step 6")
  expect tab.count(css(".step-row.passes")) == 6
}
