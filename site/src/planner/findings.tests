import test_tabs { BrowserTab, css, role, wait }
import ../helpers { enter, finding_places, findings, open_clean_bushing, step_details, verdict }

with test_tabs

fn expect_refused(tab: BrowserTab, field: Str, typed: Str) {
  expect tab.address() == "/" and tab.stored(:local, "desk") is none
  expect tab.value(field) == typed and tab.is_focused(field)
  expect verdict(tab) == ["1 thing to fix"] and finding_places(tab) == [field]
  expect findings(tab) == ["That isn't a valid size"]
}

test "a size that isn't valid stops Submit, however its field is left" {
  set_time_limit(120s)
  tab = open_clean_bushing()
  tab.type("Take off", "0.755")
  match each("at once", "enter", "tab", "another field") {
    "enter" => tab.press("enter")
    "tab" => tab.press("tab")
    "another field" => tab.click("Your name")
    else => {}
  }

  for _ in 0..2 {
    tab.click("Submit to the steward")
    expect_refused(tab, "Take off", "0.755")
  }
}

test "so does a finger on Submit" {
  tab = open_clean_bushing()
  tab.type("Take off", "0.755")
  tab.tap("Submit to the steward")
  expect_refused(tab, "Take off", "0.755")
}

test "it stops Download too, since the file would have the size from before" {
  tab = open_clean_bushing()
  tab.type("Take off", "0.755")
  tab.click("Download")
  expect tab.downloads().is_empty()
  expect_refused(tab, "Take off", "0.755")
}

test "no control drops it without a word" {
  set_time_limit(120s)
  tab = open_clean_bushing()
  tab.set_frame_rate(4)
  tab.type("Take off", "0.755")
  if each(true, false) { tab.press("enter") }
  control = each(
    "Play",
    "Previous step",
    "Step 1: Grip end A",
    "Add a step: Face",
    "Size as: To length",
    "Starting bar",
    "Undo",
    "Job cards",
  )

  tab.click(control)
  wait(3s)
  is_listed = finding_places(tab).has("Take off")
  expect is_listed != tab.is_visible("“Take off” wasn't a valid size, so it keeps its old one.")
}

test "a size that's mended isn't said to have been dropped, however its field is left" {
  set_time_limit(120s)
  tab = open_clean_bushing()
  enter(tab, "Take off", "0.755")
  size = each("0.75", "0.5")
  tab.type("Take off", size)
  match each("enter", "tab", "another step") {
    "enter" => tab.press("enter")
    "tab" => tab.press("tab")
    else => tab.click("Previous step")
  }

  wait(1s)
  expect step_details(tab).last() == "{size} mm off"
  expect not tab.has_text(css("body"), "wasn't a valid size")
}

test "nor is one that's still there when another goes wrong" {
  tab = open_clean_bushing()
  tab.click("Starting bar")
  enter(tab, "Bar length", "long")
  enter(tab, "Bar diameter", "wide")
  expect finding_places(tab) == ["Bar diameter", "Bar length"]
  expect not tab.has_text(css("body"), "wasn't a valid size")
}

test "the bar's and the finished part's sizes stop it too" {
  set_time_limit(120s)
  (part, field, typed) = each(
    ("Starting bar", "Bar length", "0"),
    ("Starting bar", "Bore, if a tube", "-1"),
    ("Finished part", "Diameter of section 2", "2000.01"),
    ("Finished part", "Bore of section 1", ""),
  )

  tab = open_clean_bushing()
  tab.click(role(:tab, part))
  tab.type(field, typed)
  tab.click("Submit to the steward")
  expect_refused(tab, field, typed)
}

test "a bore that's left blank isn't told to be at least 0.01" {
  tab = open_clean_bushing()
  tab.click("Starting bar")
  enter(tab, "Bore, if a tube", "")
  expect tab.texts(css(".finding-words > span"))
    == ["Use up to 2000 mm, with at most two decimals. Only a bore or a groove's start may be 0."]
  enter(tab, "Bore, if a tube", "0")
  expect verdict(tab) == ["The plan is clean"]
}

test "once the size is mended, the card has what the form shows" {
  tab = open_clean_bushing()
  enter(tab, "Take off", "0.755")
  expect verdict(tab) == ["1 thing to fix"]
  tab.click("Your name")
  tab.click(css(".finding"))
  expect tab.is_focused("Take off")
  enter(tab, "Take off", "0.5")
  expect verdict(tab) == ["The plan is clean"]

  // This size is still being typed when Submit is pressed.
  tab.click("Step 1: Grip end A")
  tab.type("Into the chuck", "31.25")
  tab.click("Submit to the steward")
  expect tab.texts(css(".operations small"))[0] == "31.25 mm into the chuck"
}

test "the form is clean again only when no field shows an invalid size" {
  tab = open_clean_bushing()
  tab.click("Starting bar")
  enter(tab, "Bar diameter", "wide")
  enter(tab, "Bar length", "long")
  enter(tab, "Bar diameter", "30")
  expect finding_places(tab) == ["Bar length"]
  tab.click(role(:tab, "Steps"))
  expect verdict(tab) == ["The plan is clean"]
  tab.click("Starting bar")
  expect tab.value("Bar length") == "75.00"
}
