// A size that's typed is never dropped in silence.
import test_tabs { BrowserTab, css, open_tab, role, wait }
import ./helpers {
  enter, finding_places, findings_in_full, open_clean_bushing, open_window, start_from,
  step_details, steps,
}

with test_tabs

// The notices that say that a size was kept.
fn notices(tab: BrowserTab) -> List<Text> {
  tab.texts(css(".toasts [data-kind=warning]")).map(text => text.replace(" ×", ""))
}

test "both of a step's invalid sizes are listed, and both are named when they're dropped" {
  tab = open_clean_bushing()
  tab.click("Step 3: Turn to Ø20")
  tab.type("Diameter", "19.055")
  enter(tab, "Length", "25,4")
  expect finding_places(tab) == ["Diameter", "Length"] and tab.is_visible("2 things to fix")
  for field in ["Diameter", "Length"] {
    tab.click(css(".finding", showing: field))
    expect tab.is_focused(field)
  }

  tab.click("Step 4: Drill Ø12")
  expect notices(tab)
    == ["“Diameter” and “Length” weren't valid sizes, so they keep their old ones."]
  expect tab.texts(css(".step-words"))[2] == "Turn to Ø20 for 24 mm from end B"
  expect tab.is_visible("The plan is clean")
}

test "so are both of the bar's" {
  tab = open_clean_bushing()
  tab.click("Starting bar")
  tab.type("Bar diameter", "31,75")
  enter(tab, "Bar length", "76,2")
  expect finding_places(tab) == ["Bar diameter", "Bar length"]
  tab.click(role(:tab, "Steps"))
  expect notices(tab)
    == ["“Bar diameter” and “Bar length” weren't valid sizes, so they keep their old ones."]
  tab.click("Starting bar")
  expect tab.value("Bar diameter") == "30.00" and tab.value("Bar length") == "75.00"
}

table Place       | label: Str {
  first_length    | "Length of section 1"
  first_bore      | "Bore of section 1"
  second_length   | "Length of section 2"
  second_diameter | "Diameter of section 2"
}

table Typing | text: Str | is_valid: Bool {
  comma      | "7,5"     | false
  too_fine   | "7.555"   | false
  size       | "7.50"    | true
}

type Entries = List<(Place, Typing)> where it.size <= 6

// Each of these drops the text in some of the fields, or in all of them.
table Exit       | control: Str {
  other_tab      | "Starting bar"
  other_screen   | "Job cards"
  first_section  | "Remove section 1"
  second_section | "Remove section 2"
  undo           | "Undo"
}

test "however many fields are invalid, each is listed until it's mended or named in a notice" (
  entries: Entries,
  exit: Exit,
) {
  set_time_limit(120s)
  tab = open_clean_bushing()
  tab.click(role(:tab, "Finished part"))
  enter(tab, "Length of section 1", "5")
  var texts = Map<Place, Typing>(), wrong = List<Place>()
  for (place, typing) in entries {
    enter(tab, place.label, typing.text)
    texts[place] = typing
    wrong = Place.all.filter(it => texts.get(it)?.is_valid == false)
    expect finding_places(tab).filter(is_field) == wrong.map(it => Text(it.label))
  }

  expect notices(tab) == []
  tab.click(exit.control)
  for place in Place.all {
    is_shown = tab.count(place.label) == 1 and tab.value(place.label) == texts.get(place)?.text
    expect finding_places(tab).has(place.label) == (wrong.has(place) and is_shown)
    expect notices(tab).count(it => it.contains(place.label))
      == if wrong.has(place) and not is_shown { 1 } else { 0 }
  }
}

fn is_field(place: Text) -> Bool { place.contains(" of section ") }

// A finger that drags leaves the focus in the field, as a tap or a mouse wouldn't.
fn drag_drill_above_turn(tab: BrowserTab) {
  tab.finger_down("Move Drill Ø12", 10.0, 10.0)
  wait(600ms)
  tab.finger_move(css(".steps > li:nth-child(3)"), 10.0, 12.0)
  wait(300ms)
  tab.finger_up()
  wait(600ms)
  expect steps(tab)[2..4] == ["Drill Ø12", "Turn to Ø20"]
}

test "a size that's still being typed is taken when a finger drags a step" {
  set_time_limit(120s)
  (width, height) = each((390, 844), (1180, 820))
  tab = open_window(width, height, has_touch: true)
  start_from(tab, "A bushing that's parted off")
  tab.tap("Step 1: Grip end A")
  tab.type("Into the chuck", "40")
  drag_drill_above_turn(tab)
  expect step_details(tab)[0] == "40 mm into the chuck" and notices(tab) == []
  expect findings_in_full(tab)[0]
    == "Step 5 Cut too close to the jaws The tool comes to 2 mm from the jaws. It has to stay 3 mm clear."
}

test "text that isn't a size gets its notice then" {
  set_time_limit(120s)
  (width, height) = each((390, 844), (1180, 820))
  tab = open_window(width, height, has_touch: true)
  start_from(tab, "A bushing that's parted off")
  tab.tap("Step 3: Turn to Ø20")
  tab.type("Diameter", "19.055")
  drag_drill_above_turn(tab)
  expect notices(tab) == ["“Diameter” wasn't a valid size, so it keeps its old one."]
}

// A `bare_click` presses a button and doesn't move the focus, as voice control may.
type Way = finger_drag | mouse_drag | keys | tap | bare_click | form_tab | link | back

fn go(way: Way, tab: BrowserTab) {
  match way {
    :finger_drag => drag_drill_above_turn(tab)
    :mouse_drag => tab.drag("Move Drill Ø12", "Move Face end B")
    :keys => for key in ["space", "up", "space"] { tab.press_in("Move Drill Ø12", key) }
    :tap => tab.tap("Step 2: Face end B")
    :bare_click => tab.fire_event("Step 2: Face end B", "click")
    :form_tab => tab.tap(role(:tab, "Starting bar"))
    :link => tab.tap("Job cards")
    :back => tab.back()
  }
}

test "however the member moves on, a typed size is taken, still shown or named in a notice" {
  set_time_limit(120s)
  way = Way.all[each(0..Way.all.size)]
  (step, field) = each(("Step 3: Turn to Ø20", "Length"), ("Step 4: Drill Ø12", "Depth"))
  typed = each("23.25", "23,25")
  tab = open_tab("/limits")
  tab.click("Plan a job")
  start_from(tab, "A bushing that's parted off")
  tab.click(step)
  tab.type(field, typed)
  go(way, tab)

  is_taken = (tab.stored(:local, "draft") else "").contains("23.25")
  is_shown = finding_places(tab).has(field) and tab.value(field) == typed
  is_named = notices(tab).any(notice => notice.contains("“{field}”"))
  expect [is_taken, is_shown, is_named].count(it => it) == 1
}

test "so is a limit, when the steward goes Back" {
  field = each("Jaw length", "Clearance from the jaws", "Unsupported", "Thread run-out")
  tab = open_tab("/")
  tab.click("Shop limits")
  tab.type(field, each("4", "four"))
  tab.back()
  expect tab.stored(:local, "desk") is none
  expect notices(tab) == ["“{field}” wasn't entered, so it keeps its old size."]
}
