// A size that's typed is never dropped in silence.
import test_tabs { BrowserTab, css, open_tab, role }
import ./helpers { enter, start_from }

with test_tabs

fn bushing() -> BrowserTab {
  tab = open_tab("/")
  start_from(tab, "A bushing that's parted off")
  enter(tab, "Your name", "Ada")
  tab
}

fn listed(tab: BrowserTab) -> List<Text> { tab.texts(css(".finding-place")) }

// The notices that say that a size was kept.
fn notices(tab: BrowserTab) -> List<Text> { tab.texts(css(".toasts [data-kind=warning]")) }

test "both of a step's invalid sizes are listed, and both are named when they're dropped" {
  tab = bushing()
  tab.click("Step 3: Turn to Ø20")
  tab.type("Diameter", "19.055")
  enter(tab, "Length", "25,4")
  expect listed(tab) == ["Diameter", "Length"] and tab.is_visible("2 things to fix")
  tab.click("Step 4: Drill Ø12")
  expect notices(tab)
    == ["“Diameter” and “Length” weren't valid sizes, so they keep their old ones."]
  expect tab.texts(css(".step-words"))[2] == "Turn to Ø20 for 24 mm from end B"
  expect tab.is_visible("The plan is clean")
}

test "so are both of the bar's" {
  tab = bushing()
  tab.click("Starting bar")
  tab.type("Bar diameter", "31,75")
  enter(tab, "Bar length", "76,2")
  expect listed(tab) == ["Bar diameter", "Bar length"]
  tab.click(role(:tab, "Steps"))
  expect notices(tab)
    == ["“Bar diameter” and “Bar length” weren't valid sizes, so they keep their old ones."]
  tab.click("Starting bar")
  expect tab.value("Bar diameter") == "30.00" and tab.value("Bar length") == "75.00"
}
