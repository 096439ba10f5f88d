import json
import test_tabs { BrowserTab, css, open_tab, role }
import ../helpers { approve, enter, open_with, start_from, submit_bushing }
import ../rules/samples { hollow_stud, nut }

with test_tabs

test "a plan with a problem makes no card" {
  tab = open_tab("/")
  enter(tab, "Your name", "Ada")
  tab.click("Starting bar")
  tab.click("Submit to the steward")
  expect tab.is_visible("Only a clean plan can be submitted.") and tab.is_visible("Step 5 of 9")
  tab.visit("/cards/1")
  expect tab.is_visible("There's no job card 1 here")
}

test "a clean plan becomes a card that has all of its figures" {
  tab = open_tab("/")
  submit_bushing(tab)
  expect tab.texts(css(".job-card header")) == ["Lathe job card 1 Flanged bushing Waiting"]
  expect tab.texts(css(".facts dd"))[..2] == ["Ada", "Aluminum, Ø30 × 75 mm"]
  expect tab.texts(css(".part li")) == ["Ø30 × 6, bore 12", "Ø20 × 24, bore 12"]
  expect tab.texts(css(".part .dimension")) == ["Ø30 × 6 bore 12", "Ø20 × 24 bore 12"]
  expect tab.count(css(".operations .thumbnail")) == 7

  // The blade's near side is 32.5 mm from end B, which is 42.5 mm out of the jaws.
  expect tab.texts(css(".operations li:nth-child(5) .gauge b"))
    == ["25 mm of Ø30", "42.5 mm", "10 mm"]
  expect tab.texts(css(".operations li:nth-child(7) .gauge b"))
    == ["20 mm of Ø20", "10 mm", "10 mm"]
}

test "the bolt is clean, and its card has the thread in its step and in the finished part" {
  tab = open_tab("/")
  start_from(tab, "A bolt with a thread")
  enter(tab, "Your name", "Ada")
  expect tab.is_visible("The plan is clean")
  tab.click("Submit to the steward")
  expect tab.texts(css(".step-words"))[2] == "Thread M12 × 1.75 for 21.5 mm from end B"
  expect tab.texts(css(".part li")) == ["Ø20 × 8", "Ø12 × 3.5", "Ø12 × 21.5, threaded M12 × 1.75"]

  // The tool travels 25 mm with its run-out, and 55 mm of bar is out of the jaws.
  expect tab.texts(css(".operations li:nth-child(3) .gauge b"))[2] == "30 mm"
}

test "a nut is made in one grip" {
  tab = open_with(nut)
  expect tab.is_visible("The plan is clean")
  tab.click("Submit to the steward")
  expect tab.texts(css(".part li")) == ["Ø16 × 12, bore 10.2, tapped M12 × 1.75"]
  expect tab.texts(css(".gauge dd")).last() == "13.5 mm inside a tap may pass"
  expect tab.count(css(".gauge.over")) == 0
}

test "the form links to its waiting card, which later changes don't reach" {
  tab = open_tab("/")
  submit_bushing(tab)
  tab.click("Plan a job")
  expect tab.is_visible("It's waiting as job card 1.")
  tab.click("Submit to the steward")
  expect tab.is_visible("Lathe job card 1")
  tab.click("Plan a job")
  enter(tab, "What you're making", "Another bushing")
  expect not tab.is_visible("It's waiting as job card 1.")
  tab.visit("/cards/1")
  expect tab.texts(css("h1")) == ["Flanged bushing"]
}

test "a plan that was reordered is recognized as the one that's waiting" {
  tab = open_tab("/")
  tab.click("Move step 4 after step 8")
  enter(tab, "Your name", "Ada")
  tab.click("Submit to the steward")
  tab.click("Plan a job")
  expect tab.is_visible("It's waiting as job card 1.")
}

test "an approval has to be signed, and is kept" {
  tab = open_tab("/")
  submit_bushing(tab)
  tab.click("Approve")
  expect tab.is_visible("Sign the decision with your name.")
  approve(tab)
  tab.reload()
  expect tab.texts(css(".stamp")) == ["Approved"] and not tab.is_visible("Approve")
  expect tab.texts(css(".facts dd"))[3].starts_with("Sam, ")
}

test "a card is sent back with a reason, and its plan can be submitted again" {
  tab = open_tab("/")
  submit_bushing(tab)
  tab.type("Steward's name", "Sam")
  tab.click("Send back")
  expect tab.texts(role(:alert)).has("Say in the note what has to change.")
  tab.type("Note", "Drill a pilot hole first.")
  tab.click("Send back")
  expect tab.texts(css(".stamp")) == ["Sent back"]
  expect tab.texts(css(".note dd")) == ["Drill a pilot hole first."]

  tab.click("Copy to the form")
  tab.click("Submit to the steward")
  expect tab.texts(css(".job-card header")) == ["Lathe job card 2 Flanged bushing Waiting"]
}

test "a note that's half written is still there after a look at the limits" {
  tab = open_tab("/")
  submit_bushing(tab)
  tab.type("Note", "Use the collet, and")
  tab.click("Shop limits")
  tab.back()
  expect tab.value("Note") == "Use the collet, and"
}

test "each card keeps its own note, wherever the steward goes, and is decided with it" {
  set_time_limit(120s)
  tab = open_tab("/")
  submit_bushing(tab, member: "Ada")
  submit_bushing(tab, member: "Grace")
  tab.type("Note", "For Grace")
  tab.click(each("Plan a job", "Shop limits", "Copy to the form"))
  open_card(tab, 1)
  expect tab.value("Note") == ""
  tab.type("Note", "For Ada")
  for (number, note) in [(2, "For Grace"), (1, "For Ada")] {
    open_card(tab, number)
    approve(tab)
    expect tab.texts(css(".note dd")) == [note]
  }
}

test "the next member doesn't find the steward's name filled in" {
  tab = open_tab("/")
  submit_bushing(tab)
  approve(tab)
  tab.click("Plan a job")
  enter(tab, "Your name", "Grace")
  tab.click("Submit to the steward")
  expect tab.address() == "/cards/2" and tab.value("Steward's name") == ""
  tab.click("Approve")
  expect tab.is_visible("Sign the decision with your name.")

  tab.type("Steward's name", "Sam")
  tab.type("Note", "Use the collet.")
  tab.click("Shop limits")
  tab.back()
  expect tab.value("Note") == "Use the collet." and tab.value("Steward's name") == ""
}

test "the steward's name is empty whenever a card is opened, however the last one was left" {
  set_time_limit(120s)
  tab = open_tab("/")
  submit_bushing(tab, member: "Ada")
  submit_bushing(tab, member: "Grace")
  for way in ["Plan a job", "Shop limits", "Copy to the form", "history", "reload", "Send back"] {
    for number in [1, 2] {
      open_card(tab, 2)
      tab.type("Steward's name", "Sam")
      match way {
        "history" => {
          tab.back()
          tab.forward()
        }
        "reload" => tab.reload()
        else => tab.click(way)
      }

      if way is "history" | "reload" { expect tab.value("Steward's name") == "" }
      open_card(tab, number)
      expect tab.value("Steward's name") == ""
    }
  }

  // Nor may the browser fill it in.
  expect tab.attribute("Steward's name", "autocomplete") == "off"
}

fn open_card(tab: BrowserTab, number: Int) {
  tab.click(css("nav a[href='/cards']"))
  tab.click(css("a[href='/cards/{number}']"))
}

test "when two stewards have a card open, the first decision stands" {
  first = open_tab("/")
  submit_bushing(first)
  second = open_tab("/cards/1")
  second.type("Steward's name", "Kim")
  second.type("Note", "No.")
  expect second.is_visible("Send back")
  approve(first)
  expect second.texts(css(".stamp")) == ["Approved"] and not second.is_visible("Send back")
}

test "a card that was approved with a run-out that cuts through is outside the limits" {
  desk = `{"limits":{},"cards":[{"number":1,"plan":`
    + json.encode(hollow_stud(10))
    + `,"submitted":"2027-03-01T09:00:00Z",`
    + `"verdict":{"approved":{"steward":"Sam","note":"","at":"2027-03-01T09:00:00Z"}}}]}`
  tab = open_tab("/cards/1")
  tab.store(:local, "desk", desk)
  expect tab.texts(css(".stamp")) == ["Outside the limits"]
  expect tab.texts(css(".breaches li")) == [
    "Step 5: It comes apart 46.5 mm from end A. That's because a thread's run-out counts as cut to Ø9.81.",
  ]
}
