import test_tabs { css, open_tab }
import ../helpers { choose_file, enter, findings, open_with, start_from, step_details, steps }
import ../rules/examples { bolt }
import ../rules/samples { nut, spacer }

with test_tabs

test "the plan is still there after a reload" {
  tab = open_tab("/")
  start_from(tab, "A bushing that's parted off")
  enter(tab, "Take off", "0.75")
  tab.reload()
  expect tab.value("What you're making") == "Flanged bushing"
  expect tab.texts(css(".step-words")).last() == "Face end A 0.75 mm off"
}

test "a saved plan that can't be read doesn't turn into the example in silence" {
  tab = open_tab("/")
  tab.store(:local, "draft", `{"title": "Pulley", "bar"`)
  tab.reload()
  expect tab.texts(css(".form > .alert"))
    == ["The saved plan couldn't be read. Your next change to this one will replace it."]
  tab.click("Add a step: Face")
  expect tab.count(css(".form > .alert")) == 0
}

test "a new plan keeps the member's name, and can be undone" {
  tab = open_tab("/")
  enter(tab, "Your name", "Ada")
  start_from(tab, "A blank plan")
  expect tab.value("Your name") == "Ada" and tab.value("Bar length") == "80.00"
  tab.click("Undo")
  expect tab.value("What you're making") == "Hose nozzle" and tab.value("Bar length") == "70.00"
}

test "undo and redo recheck the plan" {
  tab = open_tab("/")
  expect tab.is_disabled("Undo") and tab.is_disabled("Redo")
  tab.click("Step 1: Grip end A")
  tab.click("Remove step")
  expect findings(tab)[0] == "Nothing is holding it"
  tab.press("ctrl+z")
  expect steps(tab).size == 9 and findings(tab)[0] == "Surface removed too early"
  tab.click("Redo")
  expect steps(tab).size == 8 and findings(tab)[0] == "Nothing is holding it"
}

test "two tabs share the plan, and neither can undo the other's work" {
  (first, second) = (open_tab("/"), open_tab("/"))
  enter(first, "Your name", "Ada")
  second.click("Add a step: Face")
  expect steps(first).size == 10 and second.value("Your name") == "Ada"
  expect first.is_disabled("Undo")
}

test "the form still works when nothing can be saved" {
  tab = open_tab("/")
  tab.set_storage_full(true)
  tab.click("Add a step: Face")
  tab.click("Add a step: Turn")
  expect steps(tab).size == 11
}

test "a plan that's downloaded opens in another browser" {
  tab = open_tab("/")
  start_from(tab, "A shaft on the tailstock")
  tab.click("Download")
  other = open_tab("/", browser: "steward")
  choose_file(other, tab.downloads()[0].body)
  expect other.texts(css(".step-words")) == tab.texts(css(".step-words"))
  expect other.value("What you're making") == "Idler shaft"
}

test "a plan keeps its threads through a reload, and through Download and Open" {
  plan = each(Plan { ..bolt, member: "Ada" }, nut)
  tab = open_with(plan)
  enter(tab, "Your name", "Grace")
  listed = tab.texts(css(".step-words"))
  expect listed[2].contains("M12 × 1.75")
  tab.reload()
  tab.click("Download")
  other = open_tab("/", browser: "steward")
  choose_file(other, tab.downloads()[0].body)
  for opened in [tab, other] {
    expect opened.texts(css(".step-words")) == listed and opened.is_visible("The plan is clean")
  }
}

test "a length to face to is kept through a reload, through Download and Open, and on its card" {
  tab = open_with(spacer)
  enter(tab, "Your name", "Grace")
  tab.reload()
  expect tab.value("To length") == "60.00"
  tab.click("Download")
  other = open_tab("/", browser: "steward")
  choose_file(other, tab.downloads()[0].body)
  expect other.value("To length") == "60.00" and other.is_visible("The plan is clean")

  tab.click("Submit to the steward")
  tab.visit("/")
  enter(tab, "To length", "50")
  tab.visit("/cards/1")
  expect step_details(tab)[1] == "to 60 mm long, 2 mm off"
  tab.click("Copy to the form")
  expect tab.value("To length") == "60.00"
}

const bar = `"bar": {"material": "brass", "diameter": 20, "length": 50}`

test "a file that isn't a plan changes nothing" {
  text = each("", "hello", "\{}", "\{{bar.replace("20", "-20")}}")
  tab = open_tab("/")
  choose_file(tab, text.bytes)
  expect tab.is_visible("That file isn't a lathe plan, so nothing was opened.")
  expect steps(tab).size == 9
}

test "steps that share an id in a file are still two steps" {
  step = `{"id": 7, "end": "b", "action": {"face": 1}}`
  tab = open_tab("/")
  choose_file(tab, "\{{bar}, \"steps\": [{step}, {step}]}".bytes)
  enter(tab, "Take off", "2")
  expect step_details(tab) == ["2 mm off", "1 mm off"]
}
