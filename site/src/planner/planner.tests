import test_tabs { css, open_tab, role }
import ../helpers { dimensions, enter, findings, findings_in_full, start_from }

with test_tabs

test "a new bar is drawn, and every step is rechecked against it" {
  tab = open_tab("/")
  tab.click("Starting bar")
  tab.click("Copper")
  enter(tab, "Bar diameter", "14")
  enter(tab, "Bar length", "90")
  enter(tab, "Bore, if a tube", "4")
  expect tab.texts(css(".viewer h2")) == ["Copper tube with a Ø4 bore, Ø14 × 90 mm"]
  expect dimensions(tab) == ["Ø14 × 90 bore 4"]
  expect findings_in_full(tab)[0]
    == "Step 1 Too much overhang 65 mm hangs from Ø14, which may carry 42 mm."
}

test "a tube that's all hole is pointed out, and can't be gripped" {
  tab = open_tab("/")
  tab.click("Starting bar")
  enter(tab, "Bore, if a tube", "32")
  expect tab.is_visible("The bore has to be smaller than the bar.")
  expect findings(tab)[0] == "Nothing to hold it by"
  tab.click(css(".findings li:first-child .finding"))
  expect tab.texts(css(".gauge.over b")) == ["Nothing"]
}

test "a finished dimension that the steps miss is marked in the form and the drawing" {
  tab = open_tab("/")
  tab.click(role(:tab, "Finished part"))
  expect tab.is_visible("Your steps make this part exactly") and tab.is_visible("69 mm in all")
  enter(tab, "Diameter of section 4", "13")
  expect tab.is_visible("Your steps don't make this part yet")
  expect findings(tab).has("Section 4 is undersize")
  expect tab.texts(css(".sections .faulty .step-number")) == ["4"]

  // The section runs from 41 mm to 60 mm, at 7.5 units to the millimeter.
  expect tab.attribute(css(".fault-mark rect"), "x") == "488.75"
  expect tab.attribute(css(".fault-mark rect"), "width") == "142.5"
}

test "sections are added and removed" {
  tab = open_tab("/")
  tab.click(role(:tab, "Finished part"))
  tab.click("Remove section 2")
  expect tab.value("Length of section 2") == "7.00" and tab.is_visible("55 mm in all")
  tab.click("Add a section")
  enter(tab, "Length of section 6", "14")
  enter(tab, "Bore of section 6", "0")
  expect tab.is_visible("69 mm in all") and tab.is_visible("69 mm overall")
  expect findings(tab).has("Section 6 has the wrong bore")
  for _ in 0..6 { tab.click("Remove section 1") }
  expect findings(tab).has("There are no finished dimensions")
}

test "a bar that a groove cuts in two isn't said to make the part" {
  tab = open_tab("/")
  start_from(tab, "A blank plan")
  enter(tab, "Bore, if a tube", "10")
  tab.click(role(:tab, "Steps"))
  tab.click("Add a step: Groove")
  enter(tab, "Diameter", "10")
  tab.click(role(:tab, "Finished part"))
  tab.click("Add a section")
  enter(tab, "Length of section 1", "80")
  expect tab.texts(css(".viewer h2")) == ["Your steps don't make this part yet"]
  expect tab.count(css(".viewer .fault-mark")) == 1
  expect findings_in_full(tab)[1]
    == "Finished part Some of it is missing The steps leave no metal between 74 and 76 mm from end A."
}
