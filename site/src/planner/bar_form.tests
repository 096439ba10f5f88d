import test_tabs { css, open_tab }
import ../helpers { dimensions, enter, findings, findings_in_full }

with test_tabs

test "a new bar is drawn, and every step is rechecked against it" {
  tab = open_tab("/")
  tab.click("Starting bar")
  tab.click("Copper")
  enter(tab, "Bar diameter", "14")
  enter(tab, "Bar length", "90")
  enter(tab, "Bore, if a tube", "4")
  expect tab.texts(css(".viewer h2")) == ["Copper tube with a Ø4 bore, Ø14 × 90 mm"]
  expect dimensions(tab) == ["Ø14 × 90 bore 4"]
  expect findings_in_full(tab)[0]
    == "Step 1 Too much overhang 65 mm hangs from Ø14, which may carry 42 mm."
}

test "a tube that's all hole is pointed out, and can't be gripped" {
  tab = open_tab("/")
  tab.click("Starting bar")
  enter(tab, "Bore, if a tube", "32")
  expect tab.is_visible("The bore has to be smaller than the bar.")
  expect findings(tab)[0] == "Nothing to hold it by"
  tab.click(css(".findings li:first-child .finding"))
  expect tab.texts(css(".gauge.over b")) == ["Nothing"]
}
