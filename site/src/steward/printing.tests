// The card on paper, which is what the member takes to the lathe. These run with the print styles.
import json
import test_tabs { BoundingBox, BrowserTab, css, open_blank_tab }
import ../rules/desk { Desk }
import ../rules/examples { numbered }
import ../rules/measure { End }
import ../rules/plan { Action, Bar, Plan, Section }
import ../rules/samples { m10, m16, signed, submitted }

with test_tabs

// The width in pixels of A4 paper between margins of 15 mm. Letter paper is a little wider.
const paper_width = 680

fn approved(plan: Plan, note: Str = "Run it slowly.") -> Desk {
  var desk = submitted(plan)
  desk.approve(1, signed("Sam", note: note))
  desk
}

fn printed(desk: Desk) -> BrowserTab {
  tab = open_blank_tab()
  tab.store(:local, "desk", json.encode(desk))
  tab.visit("/cards/1")
  tab.resize(paper_width, 960)
  tab.set_printing(true)
  tab
}

// It has every kind of step, cuts from both ends, and sizes with no, one and two decimals.
const grooved_spacer = Plan {
  title: "Spacer",
  member: "Ada",
  bar: Bar { material: :brass, diameter: 30, length: 100, bore: 4 },
  steps: numbered([
    (:a, :grip(40, false)),
    (:b, :face(0.75)),
    (:b, :drill(8.5, 45)),
    (:a, :grip(20, true)),
    (:b, :turn(22.25, 30)),
    (:b, :groove(18, 6, 2.5)),
    (:a, :grip(50, false)),
    (:b, :part_off(41)),
    (:b, :grip(24, false)),
    (:a, :face(1)),
  ]),
  sections: [
    Section { length: 10, diameter: 30, bore: 8.5 },
    Section { length: 21.5, diameter: 22.25, bore: 8.5 },
    Section { length: 2.5, diameter: 18, bore: 8.5 },
    Section { length: 6, diameter: 22.25, bore: 8.5 },
  ],
}

test "the printed card says whose job it is, who approved it, and what to make from what" {
  tab = printed(approved(grooved_spacer))
  expect tab.texts(css(".job-card header")) == ["Lathe job card 1 Spacer Approved"]
  expect tab.texts(css(".facts > div")) == [
    "Member Ada",
    "Starting bar Brass tube with a Ø4 bore, Ø30 × 100 mm",
    "Submitted Mar 1, 2027, 9:00 AM",
    "Approved by Sam, Mar 1, 2027, 9:00 AM",
    "Steward's note Run it slowly.",
  ]

  expect tab.texts(css(".part li")) == [
    "Ø30 × 10, bore 8.5",
    "Ø22.25 × 21.5, bore 8.5",
    "Ø18 × 2.5, bore 8.5",
    "Ø22.25 × 6, bore 8.5",
  ]
  expect tab.texts(css(".part .dimension"))
    == ["Ø30 × 10 bore 8.5", "Ø22.25 × 21.5 bore 8.5", "Ø18 × 2.5 bore 8.5", "Ø22.25 × 6 bore 8.5"]
  expect tab.is_visible("40 mm overall")
}

test "the printed card has every step in order, with its end, its sizes and its figures" {
  tab = printed(approved(grooved_spacer))
  expect tab.texts(css(".operations .step-number")) == List.filled_by(10, i => "{i + 1}")
  expect tab.texts(css(".operations .step-words")) == [
    "Grip end A 40 mm into the chuck",
    "Face end B 0.75 mm off",
    "Drill Ø8.5 45 mm deep from end B",
    "Grip end A 20 mm into the chuck, with the tailstock",
    "Turn to Ø22.25 for 30 mm from end B",
    "Groove to Ø18 2.5 mm wide, 6 mm from end B",
    "Grip end A 50 mm into the chuck",
    "Part off keeping 41 mm of end B",
    "Grip end B 24 mm into the chuck",
    "Face end A 1 mm off",
  ]

  // What's in the jaws, what's out of them, how much may be, and how near the tool comes.
  expect tab.bounding_boxes(css(".operations .thumbnail")).size == 10
  expect List.filled_by(10, i => figures(tab, i + 1)) == [
    "25 mm of Ø30; 60 mm at most 90 mm",
    "25 mm of Ø30; 59.25 mm at most 90 mm; 59.25 mm",
    "25 mm of Ø30; 59.25 mm at most 90 mm; 14.25 mm",
    "20 mm of Ø30; 79.25 mm at most 300 mm",
    "20 mm of Ø30; 79.25 mm at most 300 mm; 49.25 mm",
    "20 mm of Ø30; 79.25 mm at most 300 mm; 70.75 mm",
    "25 mm of Ø30; 49.25 mm at most 90 mm",
    "25 mm of Ø30; 49.25 mm at most 90 mm; 6.25 mm",
    "21.5 mm of Ø22.25; 17 mm at most 66.75 mm",
    "21.5 mm of Ø22.25; 16 mm at most 66.75 mm; 16 mm",
  ]
}

fn figures(tab: BrowserTab, step: Int) -> Text {
  row = ".operations > li:nth-child({step})"
  tab.texts(css("{row} .gauge:nth-child(odd) b, {row} .gauge:nth-child(2) dd")).join("; ")
}

test "a card that may not be run says so on paper" {
  expect printed(submitted(grooved_spacer)).texts(css(".stamp")) == ["Waiting"]

  var returned = submitted(grooved_spacer)
  returned.send_back(1, signed("Sam", note: "Use the collet."))
  tab = printed(returned)
  expect tab.texts(css(".stamp")) == ["Sent back"]
  expect tab.texts(css(".facts > div"))[3..]
    == ["Sent back by Sam, Mar 1, 2027, 9:00 AM", "Steward's note Use the collet."]
}

test "a card that was approved before the limits changed says on paper that it may not be run" {
  var desk = approved(grooved_spacer)
  desk.limits.jaw_clearance = 7
  tab = printed(desk)
  expect tab.texts(css(".stamp")) == ["Outside the limits"]
  expect tab.texts(css(".breaches :is(b, li)")) == [
    "Don't run this job. It doesn't pass the shop's present limits.",
    "Step 8: The tool comes to 6.25 mm from the jaws. It has to stay 7 mm clear.",
  ]
  expect tab.texts(css(".operations .faulty .step-number")) == ["8"]
  expect not tab.bounding_box(css(".stamp")).overlaps(tab.bounding_box(css(".shell > header")))
}

test "the controls are left off the paper" {
  tab = printed(submitted(grooved_spacer))
  controls = ["Approve", "Send back", "Steward's name", "Print", "Copy to the form", "Shop limits"]
  expect controls.filter(it => tab.is_visible(it)) == []
  tab.set_printing(false)
  expect controls.all(it => tab.is_visible(it))
}

fn is_inside(inner: BoundingBox, outer: BoundingBox) -> Bool {
  outer.x <= inner.x
    and inner.x + inner.width <= outer.x + outer.width + 0.5
    and outer.y <= inner.y
    and inner.y + inner.height <= outer.y + outer.height + 0.5
}

test "nothing is cut off or covered on the longest card" {
  set_time_limit(120s)
  var actions: List<(End, Action)> = [(:a, :grip(25, false))]
  for _ in 0..59 { actions.push((:b, :face(0.25))) }

  wide = "W".repeat(80)
  plan = Plan {
    title: wide,
    member: wide,
    bar: Bar { material: :stainless, diameter: 79.99, length: 134.75 },
    steps: numbered(actions),
    sections: List.filled(60, Section { length: 2, diameter: 79.99 }),
  }

  tab = printed(approved(plan, note: "W".repeat(600)))
  expect not tab.overflows_horizontally(css("html, .job-card, .job-card :is(header, li, dd)"))

  boxes = tab.bounding_boxes(css(".job-card :is(h1, .stamp, dd, .scene, .part li, .step-words)"))
  expect boxes.size > 120
  for holder in [".job-card", "main", ".shell", "html"] {
    outer = tab.bounding_box(css(holder))
    expect boxes.filter(box => not is_inside(box, outer)) == []
  }

  expect boxes.all(box => boxes.count(other => box.overlaps(other)) == 1)
}

const insert = Plan {
  title: "Threaded insert",
  member: "Ada",
  bar: Bar { material: :brass, diameter: 16, length: 60 },
  steps: numbered([
    (:a, :grip(25, false)),
    (:b, :drill(8.5, 25)),
    (:b, :tap(m10, 12)),
    (:b, :thread(m16, 22)),
    (:b, :part_off(20)),
  ]),
  sections: [
    Section { length: 8, diameter: 16, bore: 8.5, pitch: 2 },
    Section { length: 12, diameter: 16, bore: 8.5, pitch: 2, tapped: m10 },
  ],
}

test "both of a section's threads are printed, and their labels fit in the drawing" {
  tab = printed(approved(insert))
  expect tab.texts(css(".step-words"))[2..4]
    == ["Tap M10 × 1.5 for 12 mm from end B", "Thread M16 × 2 for 22 mm from end B"]
  expect tab.texts(css(".part li")) == [
    "Ø16 × 8, threaded M16 × 2, bore 8.5",
    "Ø16 × 12, threaded M16 × 2, bore 8.5, tapped M10 × 1.5",
  ]
  expect tab.texts(css(".part .dimension"))
    == ["Ø16 × 8 bore 8.5 M16 × 2", "Ø16 × 12 bore 8.5 M16 × 2 tap M10 × 1.5"]
  expect tab.count(css(".part .thread")) == 1 and tab.count(css(".part .tapped")) == 1

  labels = tab.bounding_boxes(css(".part .dimension"))
  expect labels.all(label => is_inside(label, tab.bounding_box(css(".part .scene"))))
  expect not labels[0].overlaps(labels[1])
}
