import test_tabs { css, open_tab }
import ../helpers { enter, findings, findings_in_full, steps, verdict }

with test_tabs

test "a problem names its cause, and pressing it shows the step" {
  tab = open_tab("/")
  expect verdict(tab) == ["2 things to fix"]
  expect findings_in_full(tab)[0]
    == "Step 5 Surface removed too early Step 4 (Turn to Ø12) takes away metal that this step needs. 45 mm hangs from Ø12, which may carry 36 mm."
  tab.click("Starting bar")
  tab.click(css(".finding:not(.omission)"))
  expect tab.is_visible("Step 5 of 9")
  expect tab.texts(css(".gauge.over dd")) == ["45 mm at most 36 mm"]
}

test "a missing name leads to its field" {
  tab = open_tab("/")
  tab.click(css(".omission"))
  expect tab.is_focused("Your name")
  enter(tab, "Your name", "Ada")
  enter(tab, "What you're making", " ")
  expect findings(tab) == ["Surface removed too early", "The job has no name"]
}

test "the suggested move does what it says" {
  tab = open_tab("/")
  tab.click("Move step 4 after step 8")
  expect steps(tab)[6..8] == ["Grip end A", "Turn to Ø12"]
  expect findings(tab) == ["Your name is missing"]
  expect tab.count(css(".suggestion")) == 0 and tab.is_visible("Step 8 of 9")
}
