// What the tests of the page have in common. Bars, steps and threads are in rules/samples.tests.
import json
import test_tabs { BrowserTab, css, open_blank_tab, open_tab }
import ./rules/examples { numbered }
import ./rules/measure { Dimension, End }
import ./rules/plan { Bar, Plan, Section }

pub fn open_with(plan: Plan) -> BrowserTab {
  tab = open_tab("/")
  tab.store(:local, "draft", json.encode(plan))
  tab
}

// The bushing opens at step 7, which takes 0.5 mm off end A.
pub fn open_clean_bushing() -> BrowserTab {
  tab = open_tab("/")
  start_from(tab, "A bushing that's parted off")
  enter(tab, "Your name", "Ada")
  expect verdict(tab) == ["The plan is clean"]
  tab
}

// Opens a Ø60 × 20 pulley with a bore of 12, at the step that drills it.
pub fn open_pulley(held: End, drilled: End, diameter: Dimension, depth: Dimension) -> BrowserTab {
  tab = open_with(Plan {
    title: "Pulley",
    member: "Ada",
    bar: Bar { material: :steel, diameter: 60, length: 20 },
    steps: numbered([(held, :grip(10, false)), (drilled, :drill(diameter, depth))]),
    sections: [Section { length: 20, diameter: 60, bore: 12 }],
  })

  tab.click("Step 2: Drill Ø{diameter.units / 100}")
  tab
}

// A touch screen gets larger text and buttons, so it has less room than a window of the same size.
pub fn open_window(width: Int, height: Int, has_touch: Bool = false) -> BrowserTab {
  tab = open_blank_tab()
  if has_touch { tab.add_touch_screen() }
  tab.resize(width, height)
  tab.visit("/")
  tab
}

pub fn start_from(tab: BrowserTab, example: Str) {
  tab.click("New plan")
  tab.click(example)
}

// Chooses a file with Open.
pub fn choose_file(tab: BrowserTab, contents: [u8]) {
  tab.add_file("plan.json", "application/json", contents)
  tab.type(css("input[type=file]"), "plan.json")
}

// Types in a field and presses Enter.
pub fn enter(tab: BrowserTab, field: Str, text: Str) {
  tab.type(field, text)
  tab.press("enter")
}

// Submits the bushing, which leaves the tab on its job card.
pub fn submit_bushing(tab: BrowserTab, member: Str = "Ada") {
  tab.visit("/")
  start_from(tab, "A bushing that's parted off")
  tab.type("Your name", member)
  tab.click("Submit to the steward")
}

pub fn approve(tab: BrowserTab) {
  tab.type("Steward's name", "Sam")
  tab.click("Approve")
}

pub fn steps(tab: BrowserTab) -> List<Text> { tab.texts(css(".step-words b")) }

pub fn step_details(tab: BrowserTab) -> List<Text> { tab.texts(css(".step-words small")) }

pub fn dimensions(tab: BrowserTab) -> List<Text> { tab.texts(css(".viewer .dimension")) }

pub fn verdict(tab: BrowserTab) -> List<Text> { tab.texts(css(".findings h2")) }

// Each thing to fix has a place, a title and a detail. This gives all three.
pub fn findings_in_full(tab: BrowserTab) -> List<Text> { tab.texts(css(".finding")) }

pub fn finding_places(tab: BrowserTab) -> List<Text> { tab.texts(css(".finding-place")) }

// Just their titles.
pub fn findings(tab: BrowserTab) -> List<Text> { tab.texts(css(".finding-words b")) }
