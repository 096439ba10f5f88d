// Text that isn't a size never reaches the plan, and nothing that's typed is dropped in silence.
import test_tabs { BrowserTab, css, open_tab, role, wait }
import ./helpers {
  enter, finding_places, findings, findings_in_full, open_clean_bushing, open_window, open_with,
  start_from, step_details, steps, verdict,
}
import ./rules/examples { numbered }
import ./rules/plan { Action, Plan }
import ./rules/samples { m12, nut, rod, stud }

with test_tabs

// The notices that say that a size was kept.
fn notices(tab: BrowserTab) -> List<Text> {
  tab.texts(css(".toasts [data-kind=warning]")).map(text => text.replace(" ×", ""))
}

fn expect_refused(tab: BrowserTab, field: Str, typed: Str) {
  expect tab.address() == "/" and tab.stored(:local, "desk") is none
  expect tab.value(field) == typed and tab.is_focused(field)
  expect verdict(tab) == ["1 thing to fix"] and finding_places(tab) == [field]
  expect findings(tab) == ["That isn't a valid size"]
}

test "a size that isn't one leaves the step as it was" {
  tab = open_tab("/")
  tab.click("Step 4: Turn to Ø12")
  for typed in ["", "wide", "0", "-3", "1.234", "99999"] {
    enter(tab, "Diameter", typed)
    expect steps(tab)[3] == "Turn to Ø12"
  }
}

const every_kind_of_step: List<(Action, List<Text>)> = [
  (:grip(25, false), ["Into the chuck"]),
  (:face(1), ["Take off"]),
  (:face_to(60), ["To length"]),
  (:turn(12, 20), ["Diameter", "Length"]),
  (:groove(10, 5, 2), ["Diameter", "Starts at", "Width"]),
  (:drill(6, 10), ["Diameter", "Depth"]),
  (:part_off(30), ["Length to keep"]),
  (:thread(m12, 10), ["Diameter", "Pitch", "Length"]),
  (:tap(m12, 10), ["Diameter", "Pitch", "Length"]),
]

fn expect_range(tab: BrowserTab, field: Str) {
  may_be_zero = field.starts_with("Bore") or field == "Starts at"
  for (typed, is_valid) in [
    ("-0.01", false),
    ("0", may_be_zero),
    ("2000.01", false),
    ("2000", true),
  ] {
    enter(tab, field, typed)
    expect finding_places(tab).has(field) == not is_valid
  }
}

test "each of a step's fields takes up to 2000 mm, and only a groove's start may be 0" {
  (action, fields) = every_kind_of_step[each(0..every_kind_of_step.size)]
  tab = open_with(Plan { bar: rod, steps: numbered([(:a, action)]) })
  for field in fields { expect_range(tab, field) }
}

test "each field of the bar and of a section takes up to 2000 mm, and only a bore may be 0" {
  set_time_limit(120s)
  tab = open_with(nut)
  tab.click("Starting bar")
  for field in ["Bar diameter", "Bar length", "Bore, if a tube"] { expect_range(tab, field) }

  tab.click(role(:tab, "Finished part"))
  tab.click("Outside thread on section 1")
  for field in ["Length", "Diameter", "Bore", "Pitch", "Tap diameter", "Tap pitch"] {
    expect_range(tab, "{field} of section 1")
  }
}

test "a size that isn't valid stops Submit, however its field is left" {
  set_time_limit(120s)
  tab = open_clean_bushing()
  tab.type("Take off", "0.755")
  match each("at once", "enter", "tab", "another field") {
    "enter" => tab.press("enter")
    "tab" => tab.press("tab")
    "another field" => tab.click("Your name")
    else => {}
  }

  for _ in 0..2 {
    tab.click("Submit to the steward")
    expect_refused(tab, "Take off", "0.755")
  }
}

test "a size that isn't valid stops a finger on Submit" {
  tab = open_clean_bushing()
  tab.type("Take off", "0.755")
  tab.tap("Submit to the steward")
  expect_refused(tab, "Take off", "0.755")
}

test "a size that isn't valid stops Download, since the file would have the size from before" {
  tab = open_clean_bushing()
  tab.type("Take off", "0.755")
  tab.click("Download")
  expect tab.downloads().is_empty()
  expect_refused(tab, "Take off", "0.755")
}

test "an invalid size of the bar or of the finished part stops Submit" {
  set_time_limit(120s)
  (part, field, typed) = each(
    ("Starting bar", "Bar length", "0"),
    ("Starting bar", "Bore, if a tube", "-1"),
    ("Finished part", "Diameter of section 2", "2000.01"),
    ("Finished part", "Bore of section 1", ""),
  )

  tab = open_clean_bushing()
  tab.click(role(:tab, part))
  tab.type(field, typed)
  tab.click("Submit to the steward")
  expect_refused(tab, field, typed)
}

test "a pitch that isn't a valid size stops Submit" {
  tab = open_with(nut)
  tab.click(role(:tab, "Finished part"))
  enter(tab, "Tap pitch of section 1", "1.755")
  tab.press_in("Submit to the steward", "enter")
  expect tab.address() == "/" and findings(tab) == ["That isn't a valid size"]
}

test "no control drops an invalid size without a word" {
  set_time_limit(120s)
  tab = open_clean_bushing()
  tab.set_frame_rate(4)
  tab.type("Take off", "0.755")
  if each(true, false) { tab.press("enter") }
  control = each(
    "Play",
    "Previous step",
    "Step 1: Grip end A",
    "Add a step: Face",
    "Size as: To length",
    "Starting bar",
    "Undo",
    "Job cards",
  )

  tab.click(control)
  wait(3s)
  is_listed = finding_places(tab).has("Take off")
  expect is_listed != tab.is_visible("“Take off” wasn't a valid size, so it keeps its old one.")
}

test "a size that's mended isn't said to have been dropped, however its field is left" {
  set_time_limit(120s)
  tab = open_clean_bushing()
  enter(tab, "Take off", "0.755")
  size = each("0.75", "0.5")
  tab.type("Take off", size)
  match each("enter", "tab", "another step") {
    "enter" => tab.press("enter")
    "tab" => tab.press("tab")
    else => tab.click("Previous step")
  }

  wait(1s)
  expect step_details(tab).last() == "{size} mm off"
  expect not tab.has_text(css("body"), "wasn't a valid size")
}

test "an invalid size isn't said to have been dropped when another goes wrong" {
  tab = open_clean_bushing()
  tab.click("Starting bar")
  enter(tab, "Bar length", "long")
  enter(tab, "Bar diameter", "wide")
  expect finding_places(tab) == ["Bar diameter", "Bar length"]
  expect not tab.has_text(css("body"), "wasn't a valid size")
}

test "a bore that's left blank isn't told to be at least 0.01" {
  tab = open_clean_bushing()
  tab.click("Starting bar")
  enter(tab, "Bore, if a tube", "")
  expect tab.texts(css(".finding-words > span"))
    == ["Use up to 2000 mm, with at most two decimals. Only a bore or a groove's start may be 0."]
  enter(tab, "Bore, if a tube", "0")
  expect verdict(tab) == ["The plan is clean"]
}

test "once an invalid size is mended, the card has what the form shows" {
  tab = open_clean_bushing()
  enter(tab, "Take off", "0.755")
  expect verdict(tab) == ["1 thing to fix"]
  tab.click("Your name")
  tab.click(css(".finding"))
  expect tab.is_focused("Take off")
  enter(tab, "Take off", "0.5")
  expect verdict(tab) == ["The plan is clean"]

  // This size is still being typed when Submit is pressed.
  tab.click("Step 1: Grip end A")
  tab.type("Into the chuck", "31.25")
  tab.click("Submit to the steward")
  expect tab.texts(css(".operations small"))[0] == "31.25 mm into the chuck"
}

test "the form is clean again only when no field shows an invalid size" {
  tab = open_clean_bushing()
  tab.click("Starting bar")
  enter(tab, "Bar diameter", "wide")
  enter(tab, "Bar length", "long")
  enter(tab, "Bar diameter", "30")
  expect finding_places(tab) == ["Bar length"]
  tab.click(role(:tab, "Steps"))
  expect verdict(tab) == ["The plan is clean"]
  tab.click("Starting bar")
  expect tab.value("Bar length") == "75.00"
}

test "both of a step's invalid sizes are listed, and both are named when they're dropped" {
  tab = open_clean_bushing()
  tab.click("Step 3: Turn to Ø20")
  tab.type("Diameter", "19.055")
  enter(tab, "Length", "25,4")
  expect finding_places(tab) == ["Diameter", "Length"] and tab.is_visible("2 things to fix")
  for field in ["Diameter", "Length"] {
    tab.click(css(".finding", showing: field))
    expect tab.is_focused(field)
  }

  tab.click("Step 4: Drill Ø12")
  expect notices(tab)
    == ["“Diameter” and “Length” weren't valid sizes, so they keep their old ones."]
  expect tab.texts(css(".step-words"))[2] == "Turn to Ø20 for 24 mm from end B"
  expect tab.is_visible("The plan is clean")
}

test "both of the bar's invalid sizes are listed, and both are named when they're dropped" {
  tab = open_clean_bushing()
  tab.click("Starting bar")
  tab.type("Bar diameter", "31,75")
  enter(tab, "Bar length", "76,2")
  expect finding_places(tab) == ["Bar diameter", "Bar length"]
  tab.click(role(:tab, "Steps"))
  expect notices(tab)
    == ["“Bar diameter” and “Bar length” weren't valid sizes, so they keep their old ones."]
  tab.click("Starting bar")
  expect tab.value("Bar diameter") == "30.00" and tab.value("Bar length") == "75.00"
}

test "three invalid sizes are listed in order, and one notice names them all" {
  tab = open_tab("/")
  tab.click("Step 9: Groove to Ø10")
  enter(tab, "Diameter", "9,5")
  enter(tab, "Starts at", "-1")
  enter(tab, "Width", "0")
  expect finding_places(tab)[..3] == ["Diameter", "Starts at", "Width"]
  tab.click("Step 8: Grip end A")
  expect notices(tab)
    == ["“Diameter”, “Starts at” and “Width” weren't valid sizes, so they keep their old ones."]
  expect tab.texts(css(".step-words"))[8] == "Groove to Ø10 3 mm wide, 6 mm from end B"
}

test "an invalid size is named once, though the next step has a field of the same name" {
  tab = open_with(Plan { bar: rod, steps: numbered(stud) })
  tab.click("Step 3: Thread M12 × 1.75")
  enter(tab, "Pitch", "1,5")
  enter(tab, "Length", "long")
  tab.type("Length", "longer")
  tab.fire_event("Step 2: Turn to Ø12", "click")
  expect notices(tab) == [
    "“Pitch” wasn't a valid size, so it keeps its old one.",
    "“Length” wasn't entered, so it keeps its old size.",
  ]
}

table Place       | label: Str {
  first_length    | "Length of section 1"
  first_bore      | "Bore of section 1"
  second_length   | "Length of section 2"
  second_diameter | "Diameter of section 2"
}

table Typed | text: Str | is_valid: Bool {
  comma     | "7,5"     | false
  too_fine  | "7.555"   | false
  size      | "7.50"    | true
}

type Entries = List<(Place, Typed)> where it.size <= 6

// Each of these drops the text in some of the fields, or in all of them.
table Exit       | control: Str {
  other_tab      | "Starting bar"
  other_screen   | "Job cards"
  first_section  | "Remove section 1"
  second_section | "Remove section 2"
  undo           | "Undo"
}

test "however many fields are invalid, each is listed until it's mended or named in a notice" (
  entries: Entries,
  exit: Exit,
) {
  set_time_limit(120s)
  tab = open_clean_bushing()
  tab.click(role(:tab, "Finished part"))
  enter(tab, "Length of section 1", "5")
  var texts = Map<Place, Typed>(), wrong = List<Place>()
  for (place, typed) in entries {
    enter(tab, place.label, typed.text)
    texts[place] = typed
    wrong = Place.all.filter(it => texts.get(it)?.is_valid == false)
    expect finding_places(tab).filter(is_field) == wrong.map(it => Text(it.label))
  }

  expect notices(tab) == []
  tab.click(exit.control)
  for place in Place.all {
    is_shown = tab.count(place.label) == 1 and tab.value(place.label) == texts.get(place)?.text
    expect finding_places(tab).has(place.label) == (wrong.has(place) and is_shown)
    expect notices(tab).count(it => it.contains(place.label))
      == if wrong.has(place) and not is_shown { 1 } else { 0 }
  }
}

fn is_field(place: Text) -> Bool { place.contains(" of section ") }

// A finger that drags leaves the focus in the field, as a tap or a mouse wouldn't.
fn drag_drill_above_turn(tab: BrowserTab) {
  tab.finger_down("Move Drill Ø12", 10.0, 10.0)
  wait(600ms)
  tab.finger_move(css(".steps > li:nth-child(3)"), 10.0, 12.0)
  wait(300ms)
  tab.finger_up()
  wait(600ms)
  expect steps(tab)[2..4] == ["Drill Ø12", "Turn to Ø20"]
}

test "a size that's still being typed is taken when a finger drags a step" {
  set_time_limit(120s)
  (width, height) = each((390, 844), (1180, 820))
  tab = open_window(width, height, has_touch: true)
  start_from(tab, "A bushing that's parted off")
  tab.tap("Step 1: Grip end A")
  tab.type("Into the chuck", "40")
  drag_drill_above_turn(tab)
  expect step_details(tab)[0] == "40 mm into the chuck" and notices(tab) == []
  expect findings_in_full(tab)[0]
    == "Step 5 Cut too close to the jaws The tool comes to 2 mm from the jaws. It has to stay 3 mm clear."
}

test "text that isn't a size gets its notice when a finger drags a step" {
  set_time_limit(120s)
  (width, height) = each((390, 844), (1180, 820))
  tab = open_window(width, height, has_touch: true)
  start_from(tab, "A bushing that's parted off")
  tab.tap("Step 3: Turn to Ø20")
  tab.type("Diameter", "19.055")
  drag_drill_above_turn(tab)
  expect notices(tab) == ["“Diameter” wasn't a valid size, so it keeps its old one."]
}

// A `bare_click` presses a button and doesn't move the focus, as voice control may.
type Way = finger_drag | mouse_drag | keys | tap | bare_click | form_tab | link | back

fn go(way: Way, tab: BrowserTab) {
  match way {
    :finger_drag => drag_drill_above_turn(tab)
    :mouse_drag => tab.drag("Move Drill Ø12", "Move Face end B")
    :keys => for key in ["space", "up", "space"] { tab.press_in("Move Drill Ø12", key) }
    :tap => tab.tap("Step 2: Face end B")
    :bare_click => tab.fire_event("Step 2: Face end B", "click")
    :form_tab => tab.tap(role(:tab, "Starting bar"))
    :link => tab.tap("Job cards")
    :back => tab.back()
  }
}

test "however the member moves on, a typed size is taken, still shown or named in a notice" {
  set_time_limit(120s)
  way = Way.all[each(0..Way.all.size)]
  (step, field) = each(("Step 3: Turn to Ø20", "Length"), ("Step 4: Drill Ø12", "Depth"))
  typed = each("23.25", "23,25")
  tab = open_tab("/limits")
  tab.click("Plan a job")
  start_from(tab, "A bushing that's parted off")
  tab.click(step)
  tab.type(field, typed)
  go(way, tab)

  is_taken = (tab.stored(:local, "draft") else "").contains("23.25")
  is_shown = finding_places(tab).has(field) and tab.value(field) == typed
  is_named = notices(tab).any(notice => notice.contains("“{field}”"))
  expect [is_taken, is_shown, is_named].count(it => it) == 1
}

test "a limit that's being typed is named in a notice when the steward goes Back" {
  field = each("Jaw length", "Clearance from the jaws", "Unsupported", "Thread run-out")
  tab = open_tab("/")
  tab.click("Shop limits")
  tab.type(field, each("4", "four"))
  tab.back()
  expect tab.stored(:local, "desk") is none
  expect notices(tab) == ["“{field}” wasn't entered, so it keeps its old size."]
}

test "a limit that isn't valid doesn't stay on the screen as if it were in force" {
  tab = open_tab("/limits")
  tab.type("Jaw length", "30.555")
  tab.press("tab")
  expect tab.value("Jaw length") == "25.00" and tab.is_disabled("Reset")
}
