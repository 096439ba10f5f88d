import test_tabs { BrowserTab, becomes_true, css, open_tab, role, wait }
import ../helpers { dimensions, open_pulley, open_with, start_from, step_details }
import ../rules/examples { bolt }
import ../rules/measure { End }
import ../rules/samples { nut, spacer }

with test_tabs

fn playing_nozzle() -> BrowserTab {
  tab = open_tab("/")
  tab.set_frame_rate(10)
  tab.click("Play")
  tab
}

test "playing starts at the first step, and stops at the first problem" {
  tab = playing_nozzle()
  expect tab.is_visible("Step 1 of 9")
  wait(30s)
  expect tab.is_visible("Step 5 of 9") and tab.is_visible("Play")
}

test "a clean plan plays to its end" {
  tab = open_tab("/")
  tab.set_frame_rate(10)
  start_from(tab, "A bushing that's parted off")
  tab.click("Play")
  wait(30s)
  expect tab.is_visible("Step 7 of 7") and tab.count(css(".swarf")) == 0
}

// The hole's depth in the drawing, in millimeters. The nozzle is drawn at 6.125 units to each.
fn hole_depth(tab: BrowserTab) -> F64 {
  (tab.attribute(css(".workpiece .hole"), "width")?.to_float() else panic("no width")) / 6.125
}

test "a hole gets deeper as it's played, and is whole once that's stopped" {
  tab = playing_nozzle()
  expect becomes_true(10s, () => tab.count(css(".workpiece .hole")) == 1)
  early = hole_depth(tab)
  wait(400ms)
  expect early < hole_depth(tab) < 36.0
  tab.click("Stop")
  expect hole_depth(tab) == 36.0
}

test "a size that's being typed isn't swept away by the next step" {
  tab = playing_nozzle()
  tab.type("Into the chuck", "24")
  wait(10s)
  expect tab.is_visible("Step 1 of 9") and tab.is_visible("Play")
  tab.press("enter")
  expect step_details(tab)[0] == "24 mm into the chuck"
}

test "playing gives way to whatever the member does" {
  tab = playing_nozzle()
  wait(2500ms)
  expect tab.count(css(".swarf")) == 1
  match each("select", "remove", "leave") {
    "select" => tab.click("Step 1: Grip end A")
    "remove" => tab.click("Remove step")
    else => {
      tab.click("Starting bar")
      tab.click(role(:tab, "Steps"))
    }
  }

  shown = tab.texts(css(".viewer hgroup"))
  wait(10s)
  expect tab.texts(css(".viewer hgroup")) == shown
  expect tab.is_visible("Play") and tab.count(css(".swarf")) == 0
}

// How far the drill's point is past the pulley's free end, in millimeters. That end is drawn at
// x = 522.67, with 196 units to 60 mm.
fn drill_depth(tab: BrowserTab) -> F64 {
  place = tab.attribute(css(".scene .tool"), "transform") else panic("no drill")
  x = place.strip_prefix("translate(")?.cut(' ').0.to_float() else panic("no x")
  (522.67 - x) * 60.0 / 196.0
}

test "the drill is drawn through the piece, and Play takes it in and out of the back" {
  held = each(End.a, End.b)
  tab = open_pulley(held, held.other(), 12, 30)
  expect drill_depth(tab).to_fixed(1) == "30.0"
  tab.set_frame_rate(10)
  tab.click("Play")
  expect becomes_true(5s, () => tab.count(css(".swarf")) == 1)
  expect 0.0 < drill_depth(tab) < 10.0
  expect becomes_true(2s, () => 20.0 < drill_depth(tab) < 29.9)
  expect dimensions(tab) == ["Ø60 × 20 bore 12"]
}

// The bar is drawn at 540 units to 62 mm from x = 220, so its last 2 mm run from 742.6 to 760.
test "facing to a length is drawn, and Play feeds it in toward the axis" {
  tab = open_with(spacer)
  tab.click("Step 2: Face end B")
  whole = "M742.6 174.0H760.0V86.9H742.6ZM742.6 174.0H760.0V261.1H742.6Z"
  expect tab.attribute(css(".scene .chips"), "d") == whole
  tab.set_frame_rate(10)
  tab.click("Play")
  expect becomes_true(5s, () => tab.count(css(".swarf")) == 1)
  begun = tab.attribute(css(".scene .chips"), "d") else panic("no chips")
  expect begun != whole and begun.contains("H760.0V86.9H742.6Z")
  expect becomes_true(5s, () => tab.attribute(css(".scene .chips"), "d") == whole)
}

// How many turns of thread the large drawing shows.
fn turns(tab: BrowserTab) -> Int {
  if tab.count(css(".workpiece .turns")) == 0 { return 0 }
  path = tab.attribute(css(".workpiece .turns"), "d") else panic("no path")
  path.bytes.count(it => it == 'M')
}

// The bolt's 21.5 mm holds 12 turns, and its run-out would add two more. The nut's 12 mm holds 7.
test "Play cuts a thread a turn at a time, and leaves none in the run-out" {
  (plan, all) = each((bolt, 12), (nut, 7))
  tab = open_with(plan)
  tab.set_frame_rate(20)
  tab.click("Play")
  expect becomes_true(10s, () => turns(tab) > 0)
  expect turns(tab) < all / 2 and tab.count(css(".tool.tap")) == if plan == nut { 1 } else { 0 }
  always(() => turns(tab) <= all, () => wait(1400ms))
  expect turns(tab) == all
}
