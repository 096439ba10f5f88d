import test_tabs { BrowserTab, css }

// Types in a field and presses Enter.
pub fn enter(tab: BrowserTab, field: Str, text: Str) {
  tab.type(field, text)
  tab.press("enter")
}

pub fn steps(tab: BrowserTab) -> List<Text> { tab.texts(css(".step-words b")) }

pub fn findings(tab: BrowserTab) -> List<Text> { tab.texts(css(".finding-words b")) }

pub fn dimensions(tab: BrowserTab) -> List<Text> { tab.texts(css(".viewer .dimension")) }

pub fn start_from(tab: BrowserTab, example: Str) {
  tab.click("New plan")
  tab.click(example)
}
