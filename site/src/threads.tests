// Plans with threads, on the page.
import test_tabs { BrowserTab, becomes_true, css, open_tab, role, wait }
import ./helpers { choose_file, dimensions, enter, findings, open_with, start_from }
import ./rules/examples { bolt, numbered }
import ./rules/plan { Bar, Plan }
import ./rules/samples { m16, nut }

with test_tabs

test "a grip on a thread names the step that cut it, and a move cures it" {
  tab = open_with(Plan {
    bar: Bar { material: :steel, diameter: 20, length: 60 },
    steps: numbered([
      (:a, :grip(25, false)),
      (:b, :turn(16, 25)),
      (:b, :thread(m16, 20)),
      (:b, :grip(20, false)),
      (:a, :face(1)),
      (:a, :grip(25, false)),
    ]),
  })

  expect tab.texts(css(".finding:not(.omission)")) == [
    "Step 4 Surface removed too early Step 3 (Thread M16 × 2) takes away metal that this step needs. The jaws would close on 20 mm of M16 × 2 thread, and they may only hold plain metal.",
  ]
  tab.click("Step 4: Grip end B")
  expect tab.count(css(".chuck.faulty")) == 1
  tab.click("Move step 3 after step 6")
  expect tab.count(css(".step-row.passes")) == 6
}

test "the bolt is clean, and its card has the thread in its step and in the finished part" {
  tab = open_tab("/")
  start_from(tab, "A bolt with a thread")
  enter(tab, "Your name", "Ada")
  expect tab.is_visible("The plan is clean")
  tab.click("Submit to the steward")
  expect tab.texts(css(".step-words"))[2] == "Thread M12 × 1.75 for 21.5 mm from end B"
  expect tab.texts(css(".part li")) == ["Ø20 × 8", "Ø12 × 3.5", "Ø12 × 21.5, threaded M12 × 1.75"]

  // The tool travels 25 mm with its run-out, and 55 mm of bar is out of the jaws.
  expect tab.texts(css(".operations li:nth-child(3) .gauge b"))[2] == "30 mm"
}

test "a thread that's different, unwanted or missing is a problem that gives both" {
  tab = open_with(Plan { ..bolt, member: "Ada" })
  tab.click(role(:tab, "Finished part"))
  enter(tab, "Pitch of section 3", "1.5")
  expect tab.texts(css(".finding-words")) == [
    "Section 3 has the wrong outside thread The steps leave M12 × 1.75 where you want M12 × 1.5.",
  ]
  tab.click("Outside thread on section 3")
  tab.click("Outside thread on section 2")
  expect tab.texts(css(".finding-words")) == [
    "Section 2 is missing its outside thread The steps leave no thread where you want M12 × 1.75.",
    "Section 3 has an unwanted outside thread The steps leave M12 × 1.75 where you want no thread.",
  ]
  expect tab.texts(css(".sections .faulty .step-number")) == ["2", "3"]
  expect tab.count(css(".fault-mark")) == 2
}

test "a nut is made in one grip" {
  tab = open_with(nut)
  expect tab.is_visible("The plan is clean")
  tab.click("Submit to the steward")
  expect tab.texts(css(".part li")) == ["Ø16 × 12, bore 10.2, tapped M12 × 1.75"]
  expect tab.texts(css(".gauge dd")).last() == "13.5 mm inside a tap may pass"
  expect tab.count(css(".gauge.over")) == 0
}

test "each of a section's tap fields is compared with the steps" {
  tab = open_with(nut)
  tab.click(role(:tab, "Finished part"))
  enter(tab, "Tap diameter of section 1", "12.01")
  expect findings(tab) == ["Section 1 has the wrong tapped thread"]
  enter(tab, "Tap pitch of section 1", "1.5")
  expect tab.is_visible("The steps leave M12 × 1.75 where you want M12.01 × 1.5.")
  tab.click("Tapped hole in section 1")
  expect findings(tab) == ["Section 1 has an unwanted tapped thread"]
  tab.click("Tapped hole in section 1")
  expect tab.is_visible("The plan is clean")
}

test "a plan keeps its threads through a reload, and through Download and Open" {
  plan = each(Plan { ..bolt, member: "Ada" }, nut)
  tab = open_with(plan)
  enter(tab, "Your name", "Grace")
  listed = tab.texts(css(".step-words"))
  expect listed[2].contains("M12 × 1.75")
  tab.reload()
  tab.click("Download")
  other = open_tab("/", browser: "steward")
  choose_file(other, tab.downloads()[0].body)
  for opened in [tab, other] {
    expect opened.texts(css(".step-words")) == listed and opened.is_visible("The plan is clean")
  }
}

test "a thread is drawn, with its size, from the step that cuts it" {
  tab = open_with(bolt)
  tab.click("Step 2: Turn to Ø12")
  expect dimensions(tab) == ["Ø20 × 55", "Ø12 × 25"] and tab.count(css(".workpiece .thread")) == 0
  tab.click("Next step")
  expect dimensions(tab) == ["Ø20 × 55", "Ø12 × 3.5", "Ø12 × 21.5 M12 × 1.75"]
  expect tab.count(css(".workpiece .thread")) == 1 and tab.count(css(".thumbnail .thread")) == 2
}

test "so is a tapped hole" {
  tab = open_with(nut)
  tab.click(role(:tab, "Finished part"))
  expect dimensions(tab) == ["Ø16 × 12 bore 10.2 tap M12 × 1.75"]
  expect tab.count(css(".workpiece .tapped")) == 1 and tab.count(css(".workpiece .thread")) == 0
}

// How many turns of thread the large drawing shows.
fn turns(tab: BrowserTab) -> Int {
  if tab.count(css(".workpiece .turns")) == 0 { return 0 }
  path = tab.attribute(css(".workpiece .turns"), "d") else panic("no path")
  path.bytes.count(it => it == 'M')
}

// The bolt's 21.5 mm holds 12 turns, and its run-out would add two more. The nut's 12 mm holds 7.
test "Play cuts a thread a turn at a time, and leaves none in the run-out" {
  (plan, all) = each((bolt, 12), (nut, 7))
  tab = open_with(plan)
  tab.set_frame_rate(20)
  tab.click("Play")
  expect becomes_true(10s, () => turns(tab) > 0)
  expect turns(tab) < all / 2 and tab.count(css(".tool.tap")) == if plan == nut { 1 } else { 0 }
  always(() => turns(tab) <= all, () => wait(1400ms))
  expect turns(tab) == all
}

test "a section's tap fields can be read on a phone" {
  tab = open_with(nut)
  tab.resize(360, 760)
  tab.click(role(:tab, "Finished part"))
  expect not tab.overflows_horizontally(css("html, .thread-fields .size-field"))
}
