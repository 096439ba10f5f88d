import test_tabs { css, open_tab, role }
import ../helpers { enter, findings, findings_in_full, open_with, start_from }
import ../rules/examples { bolt }
import ../rules/plan { Plan }
import ../rules/samples { nut }

with test_tabs

test "a finished dimension that the steps miss is marked in the form and the drawing" {
  tab = open_tab("/")
  tab.click(role(:tab, "Finished part"))
  expect tab.is_visible("Your steps make this part exactly") and tab.is_visible("69 mm in all")
  enter(tab, "Diameter of section 4", "13")
  expect tab.is_visible("Your steps don't make this part yet")
  expect findings(tab).has("Section 4 is undersize")
  expect tab.texts(css(".sections .faulty .step-number")) == ["4"]

  // The section runs from 41 mm to 60 mm, at 7.5 units to the millimeter.
  expect tab.attribute(css(".fault-mark rect"), "x") == "488.75"
  expect tab.attribute(css(".fault-mark rect"), "width") == "142.5"
}

test "sections are added and removed" {
  tab = open_tab("/")
  tab.click(role(:tab, "Finished part"))
  tab.click("Remove section 2")
  expect tab.value("Length of section 2") == "7.00" and tab.is_visible("55 mm in all")
  tab.click("Add a section")
  enter(tab, "Length of section 6", "14")
  enter(tab, "Bore of section 6", "0")
  expect tab.is_visible("69 mm in all") and tab.is_visible("69 mm overall")
  expect findings(tab).has("Section 6 has the wrong bore")
  for _ in 0..6 { tab.click("Remove section 1") }
  expect findings(tab).has("There are no finished dimensions")
}

test "a bar that a groove cuts in two isn't said to make the part" {
  tab = open_tab("/")
  start_from(tab, "A blank plan")
  enter(tab, "Bore, if a tube", "10")
  tab.click(role(:tab, "Steps"))
  tab.click("Add a step: Groove")
  enter(tab, "Diameter", "10")
  tab.click(role(:tab, "Finished part"))
  tab.click("Add a section")
  enter(tab, "Length of section 1", "80")
  expect tab.texts(css(".viewer h2")) == ["Your steps don't make this part yet"]
  expect tab.count(css(".viewer .fault-mark")) == 1
  expect findings_in_full(tab)[1]
    == "Finished part Some of it is missing The steps leave no metal between 74 and 76 mm from end A."
}

test "a thread that's different, unwanted or missing is a problem that gives both" {
  tab = open_with(Plan { ..bolt, member: "Ada" })
  tab.click(role(:tab, "Finished part"))
  enter(tab, "Pitch of section 3", "1.5")
  expect tab.texts(css(".finding-words")) == [
    "Section 3 has the wrong outside thread The steps leave M12 × 1.75 where you want M12 × 1.5.",
  ]
  tab.click("Outside thread on section 3")
  tab.click("Outside thread on section 2")
  expect tab.texts(css(".finding-words")) == [
    "Section 2 is missing its outside thread The steps leave no thread where you want M12 × 1.75.",
    "Section 3 has an unwanted outside thread The steps leave M12 × 1.75 where you want no thread.",
  ]
  expect tab.texts(css(".sections .faulty .step-number")) == ["2", "3"]
  expect tab.count(css(".fault-mark")) == 2
}

test "each of a section's tap fields is compared with the steps" {
  tab = open_with(nut)
  tab.click(role(:tab, "Finished part"))
  enter(tab, "Tap diameter of section 1", "12.01")
  expect findings(tab) == ["Section 1 has the wrong tapped thread"]
  enter(tab, "Tap pitch of section 1", "1.5")
  expect tab.is_visible("The steps leave M12 × 1.75 where you want M12.01 × 1.5.")
  tab.click("Tapped hole in section 1")
  expect findings(tab) == ["Section 1 has an unwanted tapped thread"]
  tab.click("Tapped hole in section 1")
  expect tab.is_visible("The plan is clean")
}
