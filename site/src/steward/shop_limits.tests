import json
import test_tabs { css, open_tab, role }
import ../helpers { approve, enter, findings, submit_bushing }
import ../rules/desk { Desk }

with test_tabs

test "each field sets its own limit" {
  tab = open_tab("/limits")
  labels = [
    "Smallest diameter", "Largest diameter", "Jaw length", "Spindle bore", "Spindle length",
    "Least contact", "Least wall in the jaws", "Unsupported", "With the tailstock",
    "Largest center hole", "Clearance from the jaws", "Least joining wall", "Parting blade width",
    "Smallest center hole",
  ]

  for i, label in labels { enter(tab, label, "{i + 11}") }

  tab.reload()
  for i, label in labels { expect tab.value(label).to_float() == F64(i + 11) }

  expect json.decode<Desk>(tab.stored(:local, "desk") else "").limits == Limits {
    smallest_grip: 11,
    largest_grip: 12,
    jaw_length: 13,
    spindle_bore: 14,
    spindle_length: 15,
    least_contact: 16,
    least_gripped_wall: 17,
    overhang_ratio: 18,
    tailstock_ratio: 19,
    largest_center_hole: 20,
    jaw_clearance: 21,
    least_wall: 22,
    blade_width: 23,
    smallest_center_hole: 24,
  }

  expect tab.count(css(".alert.warning")) == 1
}

test "the run-out is 0 to 5 whole pitches" {
  (typed, kept) = each(("0", "0"), ("5", "5"), ("6", "2"), ("-1", "2"), ("1.5", "2"), ("", "2"))
  tab = open_tab("/limits")
  enter(tab, "Thread run-out", typed)
  tab.reload()
  expect tab.value("Thread run-out") == kept
}

test "a ratio and the run-out have their own units, and the run-out asks for a whole number" {
  tab = open_tab("/limits")
  expect tab.texts(css(".size-field .muted")).filter(unit => unit != "mm")
    == ["× Ø", "× Ø", "pitches"]
  expect tab.attribute("Unsupported", "inputmode") == "decimal"
  expect tab.attribute("Thread run-out", "inputmode") == "numeric"
}

test "new limits recheck the form, even in another tab" {
  (member, steward) = (open_tab("/"), open_tab("/limits"))
  expect findings(member) == ["Surface removed too early", "Your name is missing"]
  enter(steward, "Unsupported", "3.8")
  expect findings(member) == ["Your name is missing"]
  expect member.is_visible("Rechecked steps 1 to 9.")
  steward.click("Plan a job")
  expect steward.texts(css(".gauge dd"))[1] == "45 mm at most 45.6 mm"
}

test "a card can't be approved under limits that it breaks, and says so if it already was" {
  tab = open_tab("/")
  submit_bushing(tab, member: "Ada")
  approve(tab)
  submit_bushing(tab, member: "Grace")
  tab.click("Shop limits")
  enter(tab, "Clearance from the jaws", "11")
  tab.visit("/cards")
  expect tab.texts(css("tbody .badge")) == ["Outside the limits", "Outside the limits"]
  tab.visit("/cards/2")
  expect tab.is_disabled("Approve")
  tab.visit("/cards/1")
  expect tab.texts(css(".breaches li")) == [
    "Step 5: The tool comes to 10 mm from the jaws. It has to stay 11 mm clear.",
    "Step 7: The tool comes to 10 mm from the jaws. It has to stay 11 mm clear.",
  ]
  expect tab.texts(css(".stamp")) == ["Outside the limits"]
}

test "an approved card follows the limits as they're tightened, and as they're eased again" {
  may_run = "This job may go on the lathe, exactly as the card has it."
  lapsed = "The limits have changed since this was approved, so it needs a new plan."
  tab = open_tab("/")
  submit_bushing(tab)
  approve(tab)
  expect tab.texts(css(".decision p")) == [may_run]
  for (clearance, stamp, words) in [
    ("11", "Outside the limits", lapsed),
    ("10", "Approved", may_run),
  ] {
    tab.click("Shop limits")
    enter(tab, "Clearance from the jaws", clearance)
    tab.back()
    expect tab.texts(css(".stamp")) == [stamp] and tab.texts(css(".decision p")) == [words]
  }
}

test "the limits are reset only if that's confirmed" {
  tab = open_tab("/limits")
  expect tab.is_disabled("Reset")
  enter(tab, "Jaw length", "30")
  tab.click("Reset")
  tab.press("escape")
  expect tab.value("Jaw length") == "30"
  tab.click("Reset")
  tab.click(role(:button, "Reset them"))
  expect tab.value("Jaw length") == "25.00"
}

test "limits that can't be read aren't replaced in silence" {
  tab = open_tab("/")
  expect tab.count(css(".shell > .alert")) == 0
  tab.store(:local, "desk", `{"limits": {"overhang_ratio": -3}, "cards": []}`)
  expect tab.has_text(css(".shell > .alert"), "nothing can be submitted or approved")
}

const damaged = `{"limits": {"jaw_clearance": 9, "overhang_ratio": -3}, "cards": []}`

test "limits that can't be read aren't replaced by Submit, which would go by the default ones" {
  tab = open_tab("/")
  tab.store(:local, "desk", damaged)
  submit_bushing(tab)
  expect tab.address() == "/" and tab.stored(:local, "desk") == damaged
  expect tab.has_text(css(".shell > .alert"), "couldn't be read")
}

test "no save replaces limits that can't be read, even in a tab that hasn't heard of the damage" {
  set_time_limit(120s)
  tab = open_tab("/limits")
  enter(tab, "Jaw length", "26")
  submit_bushing(tab)
  tab.type("Steward's name", "Sam")
  tab.type("Note", "Use the collet.")
  control = each("Approve", "Send back", "Submit to the steward", "Jaw length", "Reset")
  if control == "Submit to the steward" {
    tab.click("Plan a job")
    enter(tab, "Your name", "Grace")
  }

  if control is "Jaw length" | "Reset" { tab.click("Shop limits") }
  tab.store(:local, "desk", damaged, is_heard: false)
  if control == "Jaw length" { enter(tab, control, "30") } else { tab.click(control) }
  if control == "Reset" { tab.click(role(:button, "Reset them")) }

  expect tab.stored(:local, "desk") == damaged
  expect tab.has_text(css(".shell > .alert"), "couldn't be read")
}

test "the steward can confirm replacing limits that can't be read, and then plans are taken again" {
  tab = open_tab("/limits")
  tab.store(:local, "desk", damaged)
  tab.reload()
  tab.click("Replace what can't be read")
  expect tab.is_visible("The shop will be left with the limits on this page and 0 job cards.")
  tab.press("escape")
  expect tab.stored(:local, "desk") == damaged
  tab.click("Replace what can't be read")
  tab.click("Replace them")
  expect tab.count(css(".shell > .alert")) == 0 and tab.stored(:local, "desk.unread") == damaged
  submit_bushing(tab)
  expect tab.address() == "/cards/1"
}

test "a tab that was open before the saved desk was damaged puts back its limits and cards" {
  tab = open_tab("/limits")
  enter(tab, "Jaw length", "26")
  submit_bushing(tab)
  good = tab.stored(:local, "desk")
  tab.click("Shop limits")
  tab.store(:local, "desk", damaged)
  tab.click("Replace what can't be read")
  tab.click("Replace them")
  expect tab.stored(:local, "desk") == good
}

test "the words on the limits agree with the rules" {
  tab = open_tab("/limits")
  expect tab.texts(css("section hgroup p")) == [
    "Metal that goes in past the jaws has to fit inside the spindle. A drill that goes that far has to fit its bore.",
    "The jaws stop on the widest metal between them. A ridge that's shorter than the least wall gives them no contact.",
    "How many diameters of bar may hang from the jaws, or from any neck, even one between them, unless they have the least contact in front of it. The smallest center hole is both a width and a depth.",
    "Tools keep clear of the jaws, but a drill from the free end may pass between them. The joining wall links each stretch of the bar to the next. The steward judges a thin floor or washer.",
    "A threading tool or a tap travels this far beyond its thread, and needs room there. A tap follows the rules for a drill.",
  ]
}
