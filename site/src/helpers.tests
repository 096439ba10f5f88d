import json
import test_tabs { BrowserTab, css, open_tab }
import ./rules/plan { Plan }

pub fn open_with(plan: Plan) -> BrowserTab {
  tab = open_tab("/")
  tab.store(:local, "draft", json.encode(plan))
  tab
}

// Types in a field and presses Enter.
pub fn enter(tab: BrowserTab, field: Str, text: Str) {
  tab.type(field, text)
  tab.press("enter")
}

pub fn steps(tab: BrowserTab) -> List<Text> { tab.texts(css(".step-words b")) }

pub fn findings(tab: BrowserTab) -> List<Text> { tab.texts(css(".finding-words b")) }

pub fn dimensions(tab: BrowserTab) -> List<Text> { tab.texts(css(".viewer .dimension")) }

pub fn start_from(tab: BrowserTab, example: Str) {
  tab.click("New plan")
  tab.click(example)
}

// Submits the bushing, which leaves the tab on its job card.
pub fn submit_bushing(tab: BrowserTab, member: Str = "Ada") {
  tab.visit("/")
  start_from(tab, "A bushing that's parted off")
  tab.type("Your name", member)
  tab.click("Submit to the steward")
}

pub fn approve(tab: BrowserTab) {
  tab.type("Steward's name", "Sam")
  tab.click("Approve")
}
